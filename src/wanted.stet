// Works out which files of the wanted folders the borrower lacks. A file is known by its size and
// by its path from the wanted folder down, so it doesn't matter where each member keeps that
// folder.
import ./catalog { Catalog, FileId, Source, Version, key_of }
import ./destinations { Destinations, is_clear_of, is_made, is_reachable, path_key }
import ./drive { Drive }
import ./listing { File, Folder, Listing }

// A wanted folder. It's one name, or several that have to follow each other in a path.
pub type Wish { pub readonly label: Text, keys: List<Text> } where not keys.is_empty()

const separators = ascii_set(`/\`)

// Returns none if the text names no folder. A drive's letter is dropped, since members' letters
// vary.
pub fn Wish.parse(text: Str) -> Wish? {
  path = if text.bytes is [_, ':'] | [_, ':', '/' | '\\', ..] { text[2..] } else { text }
  names = path.split_in(separators).filter(name => name is not "" | ".")
  if names.is_empty() { return none }
  Wish { label: names.join("/"), keys: names.map(name => folder_key(name)) }
}

// A wanted folder is still itself after it has given way to a file of the same name.
fn folder_key(name: Str) -> Text { key_of(destinations.untagged_folder(name)) }

// Returns where the wanted folder first starts in a path.
fn Wish.start_in(self, keys: [Text]) -> Size? {
  for start in 0..keys.size {
    if keys[start..].first_items(@keys.size) == @keys { return start }
  }

  none
}

// A file to fetch, and where it will go.
pub data Need { version: Version, destination: Text }

pub spec fn are_apart(needs: [Need]) -> Bool {
  every at, need in needs {
    every other in 0..needs.size {
      other == at or is_clear_of(need.destination, needs[other].destination)
    }
  }
}

// `needs` are positions in the collection's needs. Folders share some if one is inside another.
pub data WantedFolder { label: Text, owned_count: Size, needs: List<Size> }

pub spec fn WantedFolder.brings(self, id: FileId, all: [Need]) -> Bool {
  any position in @needs {
    all.get(position) is some(need) and stands_for(need.version.id(), id)
  }
}

// Whether having one file means having the other. /a/b/x stands for /b/x, if their sizes are equal.
pub spec fn stands_for(one: FileId, other: FileId) -> Bool {
  one.1 == other.1 and one.0.ends_with(other.0)
}

// Whether these folders of a listing have the file in that wanted folder.
pub spec fn shows(folders: [Folder], wishes: [Wish], wish: Int, id: FileId) -> Bool {
  any folder in folders { is_among(matches_of(folder, wishes), folder.files, wish, id) }
}

spec fn is_among(matches: [Match], files: [File], wish: Int, id: FileId) -> Bool {
  any found in matches {
    found.wish == wish and any file in files { id == (found.key_for(file), file.size) }
  }
}

pub spec fn owns(own: Listing?, wishes: [Wish], id: FileId) -> Bool {
  own is some(listing) and any mine: FileId {
    stands_for(mine, id) and any wish: Size { shows(listing.folders, wishes, wish, mine) }
  }
}

pub data Collection { folders: List<WantedFolder>, needs: List<Need> }

// The borrower's listing would have to prove that files are absent, and it can't.
pub type OwnListingIncomplete {}

pub fn collect(wishes: [Wish], lenders: [Drive], own: Listing?) -> Collection {
  claim fails == (own is some(listing) and not listing.flaws.is_empty())

  // Whatever a lender has in a wanted folder is among that folder's needs, unless the borrower has
  // it.
  claim if succeeds { result.folders.size == wishes.size }
  claim if succeeds {
    every wish, folder in result.folders {
      every id: FileId {
        if any lender in lenders { shows(lender.listing.folders, wishes, wish, id) } {
          folder.brings(id, result.needs) or owns(own, wishes, id)
        }
      }
    }
  }

  // No file is needed twice.
  claim if succeeds { result.needs.all_distinct(need => need.version.id()) }

  // Every source is in its lender's listing, at that path and size.
  claim if succeeds {
    every need in result.needs {
      every source in need.version.sources { source.is_listed(lenders) }
    }
  }

  // No copy is sent on top of the borrower's files or another copy, or to a path through one.
  claim if succeeds { are_apart(result.needs) }
  claim if succeeds and own is some(listing) {
    every path: Text {
      if listing.occupies(path) {
        every need in result.needs { is_clear_of(need.destination, path) }
      }
    }
  }

  if own is some(listing) and not listing.is_complete() { fail OwnListingIncomplete {} }
  var survey = Survey { contents: List.filled(wishes.size, Set<Size>()) }
  for drive in 0..lenders.size {
    invariant survey.is_from(lenders)
      and survey.contents.size == wishes.size
      and survey.owned.is_empty()
    invariant every lender in lenders[..drive] { survey.covers(lender.listing.folders, wishes) }

    survey.add_lender(lenders, drive, wishes)
  }

  if own is some(listing) { survey.add_own(listing, wishes) }
  survey.finish(wishes, places_on(own, wishes))
}

// Records what's on the borrower's drive, whether or not it's wanted. A wanted file also takes the
// place that a copy of it would get, so that the borrower can merge the two folders.
fn places_on(own: Listing?, wishes: [Wish]) -> Destinations {
  claim every path: Text {
    if own is some(listing) and listing.occupies(path) { result.files.has(path_key(path)) }
  }

  listing = own else return Destinations([])
  var files = List<Text>(), folders = Set<Text>()
  for folder in listing.folders {
    for path in folder.paths_from_top() {
      if path.strip_suffix("/") is some(below_top) { folders.add(below_top) }
      for name in folder.subfolders { folders.add(path + name) }
    }
  }

  for folder in listing.folders {
    for found in matches_of(folder, wishes) {
      folders.add(found.path)
      for file in folder.files { files.push("{found.path}/{file.name}") }
    }
  }

  var places = Destinations(listing.occupied_paths() + files)
  for folder in folders { _ = places.make_folders(folder) }
  places
}

// A wanted folder that a listed one is in. `path` is the listed one's, from the wanted one down,
// and `plain_path` is the same without any tags.
data Match { wish: Size, path: Text, plain_path: Text, key: Text }

// The key and the name that a file of this folder has in the catalog.
fn Match.key_for(self, file: File) -> Text { "{@key}/{key_of(plain_name(file))}" }

fn Match.name_for(self, file: File) -> Text { "{@plain_path}/{plain_name(file)}" }

fn plain_name(file: File) -> Text { destinations.untagged_file(file.name, file.size) }

// The outermost wanted folder comes first.
fn matches_of(folder: Folder, wishes: [Wish]) -> List<Match> {
  claim every found in result { result[0].key.ends_with(found.key) }

  keys = folder.names.map(name => folder_key(name))
  var starts = List<(Size, Size)>()
  for position, wish in wishes {
    if wish.start_in(keys) is some(start) { starts.push((start, position)) }
  }

  starts.sort()
  starts.map(((start, wish)) => {
    names = folder.names[start..]
    plain_path = names.map(name => destinations.untagged_folder(name)).join("/")
    Match { wish, path: names.join("/"), plain_path, key: key_from(keys, start) }
  })
}

// Joins the keys from `start` on, with a slash before each.
fn key_from(keys: [Text], start: Size) -> Text {
  require start <= keys.size
  claim result.bytes == slashed(keys[start..])

  var path = ""
  for key in keys[start..] { path.add("/{key}") }
  path
}

spec fn slashed(keys: [Text]) -> [u8] { keys.flat_map(key => "/{key}".bytes) }

// Every Size in here is a position in the catalog's versions.
type Survey {
  catalog: Catalog = Catalog(),
  contents: List<Set<Size>>,  // What's in each wanted folder.
  owned: Set<Size> = Set(),
  // If both A and B are wanted, then fetching A/B/x also brings B/x. This maps B/x to A/B/x.
  brought_by: Map<Size, Size> = Map(),
}
  claim every inner, outer in @brought_by {
    inner < @catalog.versions.size
      and outer < @catalog.versions.size
      and stands_for(@catalog.ids()[outer], @catalog.ids()[inner])
  }

spec fn Survey.has(self, wish: Int, id: FileId) -> Bool {
  @contents.get(wish) is some(positions)
    and any position in positions { @catalog.ids().get(position) == id }
}

spec fn Survey.covers(self, folders: [Folder], wishes: [Wish]) -> Bool {
  every wish: Size {
    every id: FileId {
      if shows(folders, wishes, wish, id) { @has(wish, id) }
    }
  }
}

spec fn Survey.extends(self, earlier: Survey) -> Bool {
  @contents.size == earlier.contents.size and every wish: Size {
    every id: FileId {
      if earlier.has(wish, id) { @has(wish, id) }
    }
  }
}

spec fn Survey.is_from(self, lenders: [Drive]) -> Bool {
  every source: Source {
    if @catalog.has_source(source) { source.is_listed(lenders) }
  }
}

fn Survey.add_lender(edit self, lenders: [Drive], drive: Size, wishes: [Wish]) {
  require drive < lenders.size
  claim if (old self).is_from(lenders) { @is_from(lenders) }
  claim @extends(old self) and @covers(lenders[drive].listing.folders, wishes)

  folders = lenders[drive].listing.folders
  for at, folder in folders {
    invariant @extends(old self) and @covers(folders[..at], wishes)

    matches = matches_of(folder, wishes)
    if matches.is_empty() { continue }
    spec before = self
    for done, file in folder.files {
      invariant @extends(before)
      invariant every wish: Size {
        every id: FileId {
          if is_among(matches, folder.files[..done], wish, id) { @has(wish, id) }
        }
      }

      source = Source { drive, path: folder.path_of(file.name), size: file.size }
      @add_lent_file(source, file, matches)
    }
  }
}

fn Survey.add_lent_file(edit self, source: Source, file: File, matches: [Match]) {
  require not matches.is_empty()
  proved require every found in matches { matches[0].key.ends_with(found.key) }
  proved require source.size == file.size
  claim every other: Source {
    if @catalog.has_source(other) { other == source or (old @catalog).has_source(other) }
  }

  claim @extends(old self)
  claim every found in matches { @has(found.wish, (found.key_for(file), file.size)) }

  outer = @add_source(matches[0], file, source)
  for at in 1..matches.size {
    invariant @extends(old self)
      and @catalog.ids().get(outer) == (matches[0].key_for(file), file.size)
    invariant every found in matches[..at] { @has(found.wish, (found.key_for(file), file.size)) }

    inner = @add_source(matches[at], file, source)
    if inner != outer and not @brought_by.has(inner) { @brought_by[inner] = outer }
  }
}

fn Survey.add_source(edit self, found: Match, file: File, source: Source) -> Size {
  claim every other: Source {
    if @catalog.has_source(other) { other == source or (old @catalog).has_source(other) }
  }

  claim @extends(old self) and (old @catalog).ids().is_prefix_of(@catalog.ids())
  claim @catalog.ids().get(result) == (found.key_for(file), source.size)
  claim @has(found.wish, (found.key_for(file), source.size))

  position = @catalog.add(found.key_for(file), found.name_for(file), source)
  @contents[found.wish].add(position)
  position
}

fn Survey.add_own(edit self, listing: Listing, wishes: [Wish]) {
  proved require @owned.is_empty()
  claim every source: Source {
    if @catalog.has_source(source) { (old @catalog).has_source(source) }
  }

  claim @extends(old self) and @only_owns(listing, wishes)

  for folder in listing.folders {
    invariant @only_owns(listing, wishes)

    for found in matches_of(folder, wishes) {
      invariant @only_owns(listing, wishes)

      for file in folder.files {
        invariant @only_owns(listing, wishes)

        @add_own_file(found, file)
        prove shows(listing.folders, wishes, found.wish, (found.key_for(file), file.size))
      }
    }
  }
}

spec fn Survey.only_owns(self, listing: Listing, wishes: [Wish]) -> Bool {
  every position in @owned {
    @catalog.ids().get(position) is some(id)
      and any wish: Size { shows(listing.folders, wishes, wish, id) }
  }
}

fn Survey.add_own_file(edit self, found: Match, file: File) {
  claim every source: Source {
    if @catalog.has_source(source) { (old @catalog).has_source(source) }
  }

  claim @extends(old self) and (old @catalog).ids().is_prefix_of(@catalog.ids())
  claim every position in @owned {
    (old @owned).has(position) or @catalog.ids().get(position) == (found.key_for(file), file.size)
  }

  position = @catalog.position_or_new(found.key_for(file), found.name_for(file), file.size)
  @contents[found.wish].add(position)
  @owned.add(position)
}

// Returns the version that has to be fetched to get this one, or none if the borrower has it. Each
// step leads to a longer path, so there's no cycle.
fn Survey.to_fetch(self, position: Size) -> Size? {
  claim if position < @catalog.versions.size {
    if result is some(outer) {
      @brings(outer, position)
    } else {
      any mine in @owned { @brings(mine, position) }
    }
  }

  var current = position
  while not @owned.has(current) { current = @brought_by.get(current) else return current }
  none
}

spec fn Survey.brings(self, one: Size, other: Size) -> Bool {
  ids = @catalog.ids()
  one < ids.size and other < ids.size and stands_for(ids[one], ids[other])
}

// Whether the borrower would have this version after fetching those.
spec fn Survey.is_supplied(self, position: Size, fetched: [Size]) -> Bool {
  (any mine in @owned { @brings(mine, position) })
    or any outer in fetched { @brings(outer, position) }
}

// Returns what has to be fetched to get these versions, and how many of them the borrower has.
fn Survey.missing(self, positions: Set<Size>) -> (List<Size>, Size) {
  claim every position in positions {
    position >= @catalog.versions.size or @is_supplied(position, result.0)
  }

  versions = @catalog.versions
  var missing = positions.filter_map(position => @to_fetch(position))
  owned_count = positions.size - missing.size

  // Of two sizes, the larger keeps the plain name, since a failed download is the smaller.
  missing.sort_by(position => (versions[position].key[..], -versions[position].size))
  missing.dedup()
  (missing, owned_count)
}

// Adds the versions to those that are `needed`, and returns their numbers there.
fn numbered(edit needed: Set<Size>, positions: [Size]) -> List<Size> {
  claim (old needed).keys().is_prefix_of(needed.keys())
  claim every position in positions {
    any number in result { needed.keys().get(number) == position }
  }

  var numbers = List<Size>()
  for position in positions {
    needed.add(position)
    numbers.push(needed.position(position) else panic("it was just added"))
  }

  numbers
}

spec fn Survey.is_served(self, wish: Size, folder: WantedFolder, needed: [Size]) -> Bool {
  @contents.get(wish) is some(positions) and every position in positions {
    position >= @catalog.versions.size
      or (any mine in @owned { @brings(mine, position) })
      or any number in folder.needs {
        needed.get(number) is some(outer) and @brings(outer, position)
      }
  }
}

fn Survey.finish(self, wishes: [Wish], take places: Destinations) -> Collection {
  claim every need in result.needs { @catalog.versions.has(need.version) }
  claim are_apart(result.needs) and are_clear_of(result.needs, (old places).files)
  claim result.needs.all_distinct(need => need.version.id())
  claim result.folders.size == wishes.size
  claim every wish, folder in result.folders {
    every id: FileId {
      if @has(wish, id) {
        folder.brings(id, result.needs) or any mine in @owned {
          @catalog.ids().get(mine) is some(owned) and stands_for(owned, id)
        }
      }
    }
  }

  var needed = Set<Size>(), folders = List<WantedFolder>()
  for index, wish in wishes {
    invariant folders.size == index
    invariant every at, folder in folders { @is_served(at, folder, needed.keys()) }

    (missing, owned_count) = @missing(@contents[index])
    folders.push(WantedFolder {
      label: wish.label,
      owned_count,
      needs: numbered(edit needed, missing),
    })
  }

  needs = with_destinations(needed.keys().map(position => @catalog.versions[position]), places)
  Collection { folders, needs }
}

spec fn are_clear_of(needs: [Need], files: Set<Text>) -> Bool {
  every path: Text {
    if files.has(path_key(path)) {
      every need in needs { is_clear_of(need.destination, path) }
    }
  }
}

fn with_destinations(take versions: List<Version>, take places: Destinations) -> List<Need> {
  claim result.map(need => need.version) == old versions
  claim are_apart(result) and are_clear_of(result, (old places).files)

  var folders = List<Text>(), needs = List<Need>()
  for version in versions {
    invariant every folder in folders { is_made(folder, places.folder_spellings) }

    folders.push(places.make_folders(version.name.cut_last('/').0))
  }

  for index, version in take versions {
    invariant needs.map(need => need.version) == (old versions)[..index]
    invariant places.files.has_all((old places).files)
    invariant every folder in folders { is_made(folder, places.folder_spellings) }
    invariant every need in needs { path_key(need.destination) returns _ }
    invariant every need in needs {
      places.files.has(path_key(need.destination))
        and not (old places).files.has(path_key(need.destination))
        and is_reachable(need.destination, places.folder_spellings)
    }

    invariant every at, need in needs {
      every earlier in 0..at {
        path_key(needs[earlier].destination) != path_key(need.destination)
      }
    }

    name = version.name.cut_last('/').1 else panic("a wanted file is in a folder")
    destination = places.place(folders[index], name, version.size)
    needs.push(Need { version, destination })
  }

  needs
}
