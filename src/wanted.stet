// Works out which files of the wanted folders the borrower lacks. A file is known by its size and
// by its path from the wanted folder down, so it doesn't matter where each member keeps that
// folder.
import ./catalog { Catalog, Source, Version, key_of }
import ./destinations { Destinations }
import ./drive { Drive }
import ./listing { Listing }
import ./sizes { ByteCount }

// A wanted folder. It's one name, or several that have to follow each other in a path.
pub type Wish { pub readonly label: Text, keys: List<Text> } where not keys.is_empty()

const separators = ascii_set(`/\`)

// Returns none if the text names no folder. A drive's letter is dropped, since members' letters
// vary.
pub fn Wish.parse(text: Str) -> Wish? {
  path = if text.bytes is [_, ':'] | [_, ':', '/' | '\\', ..] { text[2..] } else { text }
  names = path.split_in(separators).filter(name => name is not "" | ".")
  if names.is_empty() { return none }
  Wish { label: names.join("/"), keys: names.map(name => folder_key(name)) }
}

// A wanted folder is still itself after it has given way to a file of the same name.
fn folder_key(name: Str) -> Text { key_of(destinations.untagged_folder(name)) }

// Returns where the wanted folder first starts in a path.
fn Wish.start_in(self, keys: [Text]) -> Size? {
  for start in 0..keys.size {
    if keys[start..].first_items(@keys.size) == @keys { return start }
  }

  none
}

// A file to fetch, and where it will go.
pub data Need { version: Version, destination: Text }

// `needs` are positions in the collection's needs. Folders share some if one is inside another.
pub data WantedFolder { label: Text, owned_count: Size, needs: List<Size> }

pub data Collection { folders: List<WantedFolder>, needs: List<Need> }

// The borrower's listing would have to prove that files are absent, and it can't.
pub type OwnListingIncomplete {}

pub fn collect(wishes: [Wish], lenders: [Drive], own: Listing?) -> Collection {
  claim fails == (own is some(listing) and not listing.flaws.is_empty())

  if own is some(listing) and not listing.is_complete() { fail OwnListingIncomplete {} }
  var survey = Survey { contents: List.filled(wishes.size, Set<Size>()) }
  for index, lender in lenders { survey.add_lender(index, lender.listing, wishes) }
  if own is some(listing) { survey.add_own(listing, wishes) }
  survey.finish(wishes, places_on(own, wishes))
}

// Records what's on the borrower's drive, whether or not it's wanted. A wanted file also takes the
// place that a copy of it would get, so that the borrower can merge the two folders.
fn places_on(own: Listing?, wishes: [Wish]) -> Destinations {
  listing = own else return Destinations([])
  var files = List<Text>(), folders = Set<Text>()
  for folder in listing.folders {
    for path in folder.paths_from_top() {
      if path.strip_suffix("/") is some(below_top) { folders.add(below_top) }
      for name in folder.subfolders { folders.add(path + name) }
      for name in folder.links { files.push(path + name) }
      for file in folder.files { files.push(path + file.name) }
    }
  }

  each_wanted_file(listing, wishes, matches => {
    for found in matches {
      folders.add(found.folder)
      files.push("{found.folder}/{found.name}")
    }
  })

  var places = Destinations(files)
  for folder in folders { _ = places.make_folders(folder) }
  places
}

// A listed file that's in a wanted folder. `folder` is its folder's path from the wanted one down.
data Match { wish: Size, folder: Text, name: Text, path: Text, size: ByteCount }

fn Match.plain_path(self) -> Text { destinations.untagged_path(@folder, @name, @size) }

// Passes `visit` each wanted file's matches, starting with that of the outermost wanted folder.
fn each_wanted_file(listing: Listing, wishes: [Wish], visit: fn([Match])) {
  for folder in listing.folders {
    keys = folder.names.map(name => folder_key(name))
    var starts = List<(Size, Size)>()
    for position, wish in wishes {
      if wish.start_in(keys) is some(start) { starts.push((start, position)) }
    }

    if starts.is_empty() { continue }
    starts.sort()
    for file in folder.files {
      visit(starts.map(((start, wish)) => Match {
        wish,
        folder: folder.names[start..].join("/"),
        name: file.name,
        path: folder.path_of(file.name),
        size: file.size,
      }))
    }
  }
}

// Every Size in here is a position in the catalog's versions.
type Survey {
  catalog: Catalog = Catalog(),
  contents: List<Set<Size>>,  // What's in each wanted folder.
  owned: Set<Size> = Set(),
  // If both A and B are wanted, then fetching A/B/x also brings B/x. This maps B/x to A/B/x.
  brought_by: Map<Size, Size> = Map(),
}

fn Survey.add_lender(edit self, drive: Size, listing: Listing, wishes: [Wish]) {
  each_wanted_file(listing, wishes, matches => {
    var outermost: Size? = none
    for found in matches {
      path = found.plain_path()
      position =
        @catalog.add(key_of(path), path, Source { drive, path: found.path, size: found.size })
      @contents[found.wish].add(position)
      outer = outermost else position
      outermost = outer
      if position != outer and not @brought_by.has(position) { @brought_by[position] = outer }
    }
  })
}

fn Survey.add_own(edit self, listing: Listing, wishes: [Wish]) {
  each_wanted_file(listing, wishes, matches => {
    for found in matches {
      path = found.plain_path()
      position = @catalog.position_or_new(key_of(path), path, found.size)
      @contents[found.wish].add(position)
      @owned.add(position)
    }
  })
}

// Returns the version that has to be fetched to get this one, or none if the borrower has it. Each
// step leads to a longer path, so there's no cycle.
fn Survey.to_fetch(self, position: Size) -> Size? {
  var current = position
  while not @owned.has(current) { current = @brought_by.get(current) else return current }
  none
}

fn Survey.finish(take self, wishes: [Wish], take places: Destinations) -> Collection {
  versions = @catalog.versions
  var numbers = Map<Size, Size>(), folders = List<WantedFolder>()
  for index, wish in wishes {
    var missing = @contents[index].filter_map(position => @to_fetch(position))
    owned_count = @contents[index].size - missing.size

    // Of two sizes, the larger keeps the plain name, since a failed download is the smaller.
    missing.sort_by(position => (versions[position].key[..], -versions[position].size))
    missing.dedup()
    var needs = List<Size>()
    for position in missing { needs.push(numbers.get_or_insert(position, numbers.size)) }
    folders.push(WantedFolder { label: wish.label, owned_count, needs })
  }

  needed = numbers.keys().map(position => versions[position])
  Collection { folders, needs: with_destinations(needed, places) }
}

fn with_destinations(take versions: List<Version>, take places: Destinations) -> List<Need> {
  var folders = List<Text>(), needs = List<Need>()
  for version in versions {
    folders.push(places.make_folders(version.name.cut_last('/').0))
  }

  for index, version in take versions {
    name = version.name.cut_last('/').1 else panic("a wanted file is in a folder")
    destination = places.place(folders[index], name, version.size)
    needs.push(Need { version, destination })
  }

  needs
}
