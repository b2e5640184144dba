// Gathers the wanted files from every listing, and takes away those that the borrower has.
part of wanted

// Why a file needn't be fetched.
type Ownership =
  | itself    // The borrower has it.
  | by_twins  // The borrower has twins that had its name before they were numbered.

// Every Size in here is a position in the catalog's versions.
type Survey {
  catalog: Catalog = Catalog(),
  contents: List<Set<Size>>,  // What's in each wanted folder.
  owned: Map<Size, Ownership> = Map(),
  // If both A and B are wanted, then fetching A/B/x also brings B/x. This maps B/x to A/B/x.
  brought_by: Map<Size, Size> = Map(),
}
  claim every inner, outer in @brought_by {
    inner < @catalog.versions.size
      and outer < @catalog.versions.size
      and stands_for(@catalog.ids()[outer], @catalog.ids()[inner])
  }

// Whether the file is recorded for that wanted folder.
spec fn Survey.has(self, wish: Int, id: FileId) -> Bool {
  @contents.get(wish) is some(positions)
    and any position in positions { @catalog.ids().get(position) == id }
}

// Whether every wanted file of that drive is recorded.
spec fn Survey.covers(self, lender: Holdings) -> Bool {
  every wish: Size {
    every id: FileId {
      if lender.offers(wish, id) { @has(wish, id) }
    }
  }
}

// Whether the file is recorded for each wanted folder that it's in.
spec fn Survey.covers_file(self, lender: Holdings, folder: Folder, file: File) -> Bool {
  every found in matches_of(folder, lender.wishes) {
    @has(found.wish, found.id_for(lender.known(folder, file).name, file.size))
  }
}

// Whether all that was recorded earlier still is.
spec fn Survey.extends(self, earlier: Survey) -> Bool {
  @contents.size == earlier.contents.size and every wish: Size {
    every id: FileId {
      if earlier.has(wish, id) { @has(wish, id) }
    }
  }
}

spec fn Survey.is_from(self, lenders: [Drive]) -> Bool {
  every source: Source {
    if @catalog.has_source(source) { source.is_listed(lenders) }
  }
}

// `drive` is the lender's position in the list of drives.
fn Survey.add_lender(edit self, lender: Holdings, drive: Size) {
  claim every source: Source {
    if @catalog.has_source(source) {
      (old @catalog).has_source(source) or (source.drive == drive and source.is_in(lender.listing))
    }
  }

  claim @extends(old self) and @covers(lender)

  for at, folder in lender.listing.folders {
    invariant every earlier in lender.listing.folders[..at] {
      every file in earlier.files {
        if is_held(earlier.names, file.name) { @covers_file(lender, earlier, file) }
      }
    }

    matches = matches_of(folder, lender.wishes)
    if matches.is_empty() { continue }
    spec before = self
    files = held_files(folder)
    for done, file in files {
      invariant @extends(before)
      invariant every earlier in files[..done] { @covers_file(lender, folder, earlier) }

      source = Source { drive, path: folder.path_of(file.name), size: file.size }
      @add_lent_file(source, lender.known(folder, file).name, matches)
    }
  }
}

fn Survey.add_lent_file(edit self, source: Source, name: Str, matches: [Match]) {
  require not matches.is_empty()
  proved require every found in matches { matches[0].key.ends_with(found.key) }
  claim every other: Source {
    if @catalog.has_source(other) { other == source or (old @catalog).has_source(other) }
  }

  claim @extends(old self)
  claim every found in matches { @has(found.wish, found.id_for(name, source.size)) }

  outer = @add_source(matches[0], name, source)
  for at in 1..matches.size {
    invariant @extends(old self)
      and @catalog.ids().get(outer) == matches[0].id_for(name, source.size)

    inner = @add_source(matches[at], name, source)
    if inner != outer and not @brought_by.has(inner) { @brought_by[inner] = outer }
  }
}

fn Survey.add_source(edit self, found: Match, name: Str, source: Source) -> Size {
  claim every other: Source {
    if @catalog.has_source(other) { other == source or (old @catalog).has_source(other) }
  }

  claim @extends(old self) and (old @catalog).ids().is_prefix_of(@catalog.ids())
  claim @catalog.ids().get(result) == found.id_for(name, source.size)
  claim @has(found.wish, found.id_for(name, source.size))

  size = source.size
  position = @catalog.add(found.key_for(name, size), found.name_for(name, size), source)
  @contents[found.wish].add(position)
  position
}

fn Survey.add_own(edit self, mine: Holdings) {
  proved require @owned.is_empty()
  claim every source: Source {
    if @catalog.has_source(source) { (old @catalog).has_source(source) }
  }

  claim @extends(old self) and @only_owns(mine)

  for folder in mine.listing.folders {
    for found in matches_of(folder, mine.wishes) {
      invariant @only_owns(mine)

      for file in held_files(folder) { @add_own_file(found, mine.known(folder, file)) }
    }
  }
}

// Whether each version that counts as owned is on this drive.
spec fn Survey.only_owns(self, mine: Holdings) -> Bool {
  every position, _ in @owned { @catalog.ids().get(position) is some(id) and mine.keeps(id) }
}

// The file is in the wanted folder under one name. If it's a twin, it also stands for a lender's
// lone file of any of its former names.
fn Survey.add_own_file(edit self, found: Match, file: KnownFile) {
  claim every source: Source {
    if @catalog.has_source(source) { (old @catalog).has_source(source) }
  }

  claim @extends(old self) and (old @catalog).ids().is_prefix_of(@catalog.ids())
  claim every position, _ in @owned {
    (old @owned).has(position)
      or (@catalog.ids().get(position) is some(id) and file.answers_to(id, found))
  }

  for name in file.former_names {
    lone = @position_of(found, name, file.size)
    _ = @owned.get_or_insert(lone, :by_twins)
  }

  position = @position_of(found, file.name, file.size)
  @owned[position] = :itself
  @contents[found.wish].add(position)
}

// The file's version, which is added with no source if no lender has it.
fn Survey.position_of(edit self, found: Match, name: Str, size: ByteCount) -> Size {
  @catalog.position_or_new(found.key_for(name, size), found.name_for(name, size), size)
}

// How many files of that wanted folder are "already yours". A lone file that the borrower only has
// by their twins isn't one more, since each of those is counted.
fn Survey.owned_count(self, wish: Size) -> Size {
  @contents[wish].count(position => match @owned.get(position) {
    some(:itself) => true
    some(:by_twins) => false
    none => @to_fetch(position) is none  // They may have it by way of an outer wanted folder.
  })
}

// Returns the version that has to be fetched to get this one, or none if the borrower has it. Each
// step leads to a longer path, so there's no cycle.
fn Survey.to_fetch(self, position: Size) -> Size? {
  claim if position < @catalog.versions.size {
    if result is some(outer) {
      @brings(outer, position)
    } else {
      any mine, _ in @owned { @brings(mine, position) }
    }
  }

  var current = position
  while not @owned.has(current) { current = @brought_by.get(current) else return current }
  none
}

spec fn Survey.brings(self, one: Size, other: Size) -> Bool {
  ids = @catalog.ids()
  one < ids.size and other < ids.size and stands_for(ids[one], ids[other])
}

// Whether the borrower would have this version after fetching those.
spec fn Survey.is_supplied(self, position: Size, fetched: [Size]) -> Bool {
  (any mine, _ in @owned { @brings(mine, position) })
    or any outer in fetched { @brings(outer, position) }
}

// Returns what has to be fetched to get these versions.
fn Survey.missing(self, positions: Set<Size>) -> List<Size> {
  claim every position in positions {
    position >= @catalog.versions.size or @is_supplied(position, result)
  }

  versions = @catalog.versions
  var missing = positions.filter_map(position => @to_fetch(position))

  // Of two sizes, the larger keeps the plain name, since a failed download is the smaller.
  missing.sort_by(position => (versions[position].key[..], -versions[position].size))
  missing.dedup()
  missing
}

// Adds the versions to those that are `needed`, and returns their numbers there.
fn numbered(edit needed: Set<Size>, positions: [Size]) -> List<Size> {
  claim (old needed).keys().is_prefix_of(needed.keys())
  claim every position in positions {
    any number in result { needed.keys().get(number) == position }
  }

  var numbers = List<Size>()
  for position in positions {
    needed.add(position)
    numbers.push(needed.position(position) else panic("it was just added"))
  }

  numbers
}

// Whether each version in that wanted folder is owned, or comes with one of the folder's needs.
spec fn Survey.is_served(self, wish: Size, folder: WantedFolder, needed: [Size]) -> Bool {
  @contents.get(wish) is some(positions) and every position in positions {
    position >= @catalog.versions.size
      or (any mine, _ in @owned { @brings(mine, position) })
      or any number in folder.needs {
        needed.get(number) is some(outer) and @brings(outer, position)
      }
  }
}

fn Survey.finish(self, wishes: [Wish], take places: Destinations) -> Collection {
  claim every need in result.needs { @catalog.versions.has(need.version) }
  claim are_apart(result.needs) and are_clear_of(result.needs, (old places).files)
  claim every need in result.needs { new_names_fit(need.destination, (old places).existing) }
  claim result.needs.all_distinct(need => need.version.id())
  claim result.folders.size == wishes.size
  claim every wish, folder in result.folders {
    every id: FileId {
      if @has(wish, id) {
        folder.brings(id, result.needs) or any mine, _ in @owned {
          @catalog.ids().get(mine) is some(owned) and stands_for(owned, id)
        }
      }
    }
  }

  var needed = Set<Size>(), folders = List<WantedFolder>()
  for index, wish in wishes {
    invariant folders.size == index
    invariant every at, folder in folders { @is_served(at, folder, needed.keys()) }

    missing = @missing(@contents[index])
    folders.push(WantedFolder {
      label: wish.label,
      owned_count: @owned_count(index),
      needs: numbered(edit needed, missing),
    })
  }

  needs = with_destinations(needed.keys().map(position => @catalog.versions[position]), places)
  Collection { folders, needs }
}
