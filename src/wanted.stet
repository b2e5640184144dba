// Works out which files of the wanted folders the borrower lacks. A file is known by its size and
// by its path from the wanted folder down, so it doesn't matter where each member keeps that
// folder.
import ./catalog { Catalog, Source, Version, key_of }
import ./destinations { Destinations, is_clear_of, is_made, is_reachable, path_key }
import ./drive { Drive }
import ./listing { File, Folder, Listing }

// A wanted folder. It's one name, or several that have to follow each other in a path.
pub type Wish { pub readonly label: Text, keys: List<Text> } where not keys.is_empty()

const separators = ascii_set(`/\`)

// Returns none if the text names no folder. A drive's letter is dropped, since members' letters
// vary.
pub fn Wish.parse(text: Str) -> Wish? {
  path = if text.bytes is [_, ':'] | [_, ':', '/' | '\\', ..] { text[2..] } else { text }
  names = path.split_in(separators).filter(name => name is not "" | ".")
  if names.is_empty() { return none }
  Wish { label: names.join("/"), keys: names.map(name => folder_key(name)) }
}

// A wanted folder is still itself after it has given way to a file of the same name.
fn folder_key(name: Str) -> Text { key_of(destinations.untagged_folder(name)) }

// Returns where the wanted folder first starts in a path.
fn Wish.start_in(self, keys: [Text]) -> Size? {
  for start in 0..keys.size {
    if keys[start..].first_items(@keys.size) == @keys { return start }
  }

  none
}

// A file to fetch, and where it will go.
pub data Need { version: Version, destination: Text }

pub spec fn are_apart(needs: [Need]) -> Bool {
  every at, need in needs {
    every other in 0..needs.size {
      other == at or is_clear_of(need.destination, needs[other].destination)
    }
  }
}

// `needs` are positions in the collection's needs. Folders share some if one is inside another.
pub data WantedFolder { label: Text, owned_count: Size, needs: List<Size> }

pub data Collection { folders: List<WantedFolder>, needs: List<Need> }

// The borrower's listing would have to prove that files are absent, and it can't.
pub type OwnListingIncomplete {}

pub fn collect(wishes: [Wish], lenders: [Drive], own: Listing?) -> Collection {
  claim fails == (own is some(listing) and not listing.flaws.is_empty())

  // Every source is in its lender's listing, at that path and size.
  claim if succeeds {
    every need in result.needs {
      every source in need.version.sources { source.is_listed(lenders) }
    }
  }

  // No copy is sent on top of the borrower's files or another copy, or to a path through one.
  claim if succeeds { are_apart(result.needs) }
  claim if succeeds and own is some(listing) {
    every path: Text {
      if listing.occupies(path) {
        every need in result.needs { is_clear_of(need.destination, path) }
      }
    }
  }

  if own is some(listing) and not listing.is_complete() { fail OwnListingIncomplete {} }
  var survey = Survey { contents: List.filled(wishes.size, Set<Size>()) }
  for drive in 0..lenders.size {
    invariant survey.is_from(lenders)

    survey.add_lender(lenders, drive, wishes)
  }

  if own is some(listing) { survey.add_own(listing, wishes) }
  survey.finish(wishes, places_on(own, wishes))
}

// Records what's on the borrower's drive, whether or not it's wanted. A wanted file also takes the
// place that a copy of it would get, so that the borrower can merge the two folders.
fn places_on(own: Listing?, wishes: [Wish]) -> Destinations {
  claim every path: Text {
    if own is some(listing) and listing.occupies(path) { result.files.has(path_key(path)) }
  }

  listing = own else return Destinations([])
  var files = List<Text>(), folders = Set<Text>()
  for folder in listing.folders {
    for path in folder.paths_from_top() {
      if path.strip_suffix("/") is some(below_top) { folders.add(below_top) }
      for name in folder.subfolders { folders.add(path + name) }
    }
  }

  for folder in listing.folders {
    for found in matches_of(folder, wishes) {
      folders.add(found.path)
      for file in folder.files { files.push("{found.path}/{file.name}") }
    }
  }

  var places = Destinations(listing.occupied_paths() + files)
  for folder in folders { _ = places.make_folders(folder) }
  places
}

// A wanted folder that a listed one is in. `path` is the listed one's, from the wanted one down,
// and `plain_path` is the same without any tags.
data Match { wish: Size, path: Text, plain_path: Text, key: Text }

// Returns the key and the name that a file in this folder has in the catalog.
fn Match.identify(self, file: File) -> (Text, Text) {
  name = destinations.untagged_file(file.name, file.size)
  ("{@key}/{key_of(name)}", "{@plain_path}/{name}")
}

// The outermost wanted folder comes first.
fn matches_of(folder: Folder, wishes: [Wish]) -> List<Match> {
  keys = folder.names.map(name => folder_key(name))
  var starts = List<(Size, Size)>()
  for position, wish in wishes {
    if wish.start_in(keys) is some(start) { starts.push((start, position)) }
  }

  starts.sorted().map(((start, wish)) => {
    names = folder.names[start..]
    plain_path = names.map(name => destinations.untagged_folder(name)).join("/")
    Match { wish, path: names.join("/"), plain_path, key: keys[start..].join("/") }
  })
}

// Every Size in here is a position in the catalog's versions.
type Survey {
  catalog: Catalog = Catalog(),
  contents: List<Set<Size>>,  // What's in each wanted folder.
  owned: Set<Size> = Set(),
  // If both A and B are wanted, then fetching A/B/x also brings B/x. This maps B/x to A/B/x.
  brought_by: Map<Size, Size> = Map(),
}

spec fn Survey.is_from(self, lenders: [Drive]) -> Bool {
  every source: Source {
    if @catalog.has_source(source) { source.is_listed(lenders) }
  }
}

fn Survey.add_lender(edit self, lenders: [Drive], drive: Size, wishes: [Wish]) {
  require drive < lenders.size
  claim if (old self).is_from(lenders) { @is_from(lenders) }

  for folder in lenders[drive].listing.folders {
    matches = matches_of(folder, wishes)
    if matches.is_empty() { continue }
    for file in folder.files {
      source = Source { drive, path: folder.path_of(file.name), size: file.size }
      prove source.is_listed(lenders)
      @add_lent_file(source, file, matches)
    }
  }
}

fn Survey.add_lent_file(edit self, source: Source, file: File, matches: [Match]) {
  claim every other: Source {
    if @catalog.has_source(other) { other == source or (old @catalog).has_source(other) }
  }

  var outermost: Size? = none
  for found in matches {
    (key, name) = found.identify(file)
    position = @catalog.add(key, name, copy source)
    @contents[found.wish].add(position)
    outer = outermost else position
    outermost = outer
    if position != outer and not @brought_by.has(position) { @brought_by[position] = outer }
  }
}

fn Survey.add_own(edit self, listing: Listing, wishes: [Wish]) {
  claim every source: Source {
    if @catalog.has_source(source) { (old @catalog).has_source(source) }
  }

  for folder in listing.folders {
    for found in matches_of(folder, wishes) {
      for file in folder.files {
        (key, name) = found.identify(file)
        position = @catalog.position_or_new(key, name, file.size)
        @contents[found.wish].add(position)
        @owned.add(position)
      }
    }
  }
}

// Returns the version that has to be fetched to get this one, or none if the borrower has it. Each
// step leads to a longer path, so there's no cycle.
fn Survey.to_fetch(self, position: Size) -> Size? {
  var current = position
  while not @owned.has(current) { current = @brought_by.get(current) else return current }
  none
}

fn Survey.finish(take self, wishes: [Wish], take places: Destinations) -> Collection {
  claim every need in result.needs { (old @catalog).versions.has(need.version) }
  claim are_apart(result.needs) and are_clear_of(result.needs, (old places).files)

  versions = @catalog.versions
  var numbers = Map<Size, Size>(), folders = List<WantedFolder>()
  for index, wish in wishes {
    var missing = @contents[index].filter_map(position => @to_fetch(position))
    owned_count = @contents[index].size - missing.size

    // Of two sizes, the larger keeps the plain name, since a failed download is the smaller.
    missing.sort_by(position => (versions[position].key[..], -versions[position].size))
    missing.dedup()
    var needs = List<Size>()
    for position in missing { needs.push(numbers.get_or_insert(position, numbers.size)) }
    folders.push(WantedFolder { label: wish.label, owned_count, needs })
  }

  needed = numbers.keys().map(position => versions[position])
  Collection { folders, needs: with_destinations(needed, places) }
}

spec fn are_clear_of(needs: [Need], files: Set<Text>) -> Bool {
  every path: Text {
    if files.has(path_key(path)) {
      every need in needs { is_clear_of(need.destination, path) }
    }
  }
}

fn with_destinations(take versions: List<Version>, take places: Destinations) -> List<Need> {
  claim result.map(need => need.version) == old versions
  claim are_apart(result) and are_clear_of(result, (old places).files)

  var folders = List<Text>(), needs = List<Need>()
  for version in versions {
    invariant identical(places.files, (old places).files)
    invariant every folder in folders { is_made(folder, places.folder_spellings) }

    folders.push(places.make_folders(version.name.cut_last('/').0))
  }

  for index, version in take versions {
    invariant needs.map(need => need.version) == (old versions)[..index]
    invariant places.files.has_all((old places).files)
    invariant every folder in folders { is_made(folder, places.folder_spellings) }
    invariant every need in needs { path_key(need.destination) returns _ }
    invariant every need in needs {
      places.files.has(path_key(need.destination))
        and not (old places).files.has(path_key(need.destination))
        and is_reachable(need.destination, places.folder_spellings)
    }

    invariant every at, need in needs {
      every earlier in 0..at {
        path_key(needs[earlier].destination) != path_key(need.destination)
      }
    }

    name = version.name.cut_last('/').1 else panic("a wanted file is in a folder")
    destination = places.place(folders[index], name, version.size)
    needs.push(Need { version, destination })
  }

  needs
}
