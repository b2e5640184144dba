// Gathers the wanted files from every listing, and takes away those that the borrower has.
part of wanted

// Every Size in here is a position in the catalog's versions.
type Survey {
  catalog: Catalog = Catalog(),
  contents: List<Set<Size>>,  // What's in each wanted folder.
  owned: Set<Size> = Set(),
  // The lone files that are only owned since the borrower's twins stand for them.
  stood_for: Set<Size> = Set(),
  // If both A and B are wanted, then fetching A/B/x also brings B/x. This maps B/x to A/B/x.
  brought_by: Map<Size, Size> = Map(),
}
  claim every inner, outer in @brought_by {
    inner < @catalog.versions.size
      and outer < @catalog.versions.size
      and stands_for(@catalog.ids()[outer], @catalog.ids()[inner])
  }

// Whether the file is recorded for that wanted folder.
spec fn Survey.has(self, wish: Int, id: FileId) -> Bool {
  @contents.get(wish) is some(positions)
    and any position in positions { @catalog.ids().get(position) == id }
}

// Whether every wanted file of these folders is recorded.
spec fn Survey.covers(self, folders: [Folder], twins: Twins, wishes: [Wish]) -> Bool {
  every wish: Size {
    every id: FileId {
      if shows(folders, twins, wishes, wish, id) { @has(wish, id) }
    }
  }
}

// Whether all that was recorded earlier still is.
spec fn Survey.extends(self, earlier: Survey) -> Bool {
  @contents.size == earlier.contents.size and every wish: Size {
    every id: FileId {
      if earlier.has(wish, id) { @has(wish, id) }
    }
  }
}

spec fn Survey.is_from(self, lenders: [Drive]) -> Bool {
  every source: Source {
    if @catalog.has_source(source) { source.is_listed(lenders) }
  }
}

fn Survey.add_lender(edit self, lenders: [Drive], drive: Size, wishes: [Wish]) {
  require drive < lenders.size
  claim if (old self).is_from(lenders) { @is_from(lenders) }
  claim @extends(old self)
  claim @covers(
    lenders[drive].listing.folders,
    Twins.of(lenders[drive].listing.folders, wishes),
    wishes,
  )

  folders = lenders[drive].listing.folders
  twins = Twins.of(folders, wishes)
  for at, folder in folders {
    invariant @extends(old self) and @covers(folders[..at], twins, wishes)

    matches = matches_of(folder, wishes)
    if matches.is_empty() { continue }
    spec before = self
    for done, file in folder.files {
      invariant @extends(before)
      invariant every wish: Size {
        every id: FileId {
          if is_among(matches, folder, folder.files[..done], twins, wish, id) { @has(wish, id) }
        }
      }

      if is_scrap(file.name) { continue }
      source = Source { drive, path: folder.path_of(file.name), size: file.size }
      @add_lent_file(source, twins.known(folder, file), matches)
    }
  }
}

fn Survey.add_lent_file(edit self, source: Source, file: File, matches: [Match]) {
  require not matches.is_empty()
  proved require every found in matches { matches[0].key.ends_with(found.key) }
  proved require source.size == file.size
  claim every other: Source {
    if @catalog.has_source(other) { other == source or (old @catalog).has_source(other) }
  }

  claim @extends(old self)
  claim every found in matches { @has(found.wish, (found.key_for(file), file.size)) }

  outer = @add_source(matches[0], file, source)
  for at in 1..matches.size {
    invariant @extends(old self)
      and @catalog.ids().get(outer) == (matches[0].key_for(file), file.size)
    invariant every found in matches[..at] { @has(found.wish, (found.key_for(file), file.size)) }

    inner = @add_source(matches[at], file, source)
    if inner != outer and not @brought_by.has(inner) { @brought_by[inner] = outer }
  }
}

fn Survey.add_source(edit self, found: Match, file: File, source: Source) -> Size {
  claim every other: Source {
    if @catalog.has_source(other) { other == source or (old @catalog).has_source(other) }
  }

  claim @extends(old self) and (old @catalog).ids().is_prefix_of(@catalog.ids())
  claim @catalog.ids().get(result) == (found.key_for(file), source.size)
  claim @has(found.wish, (found.key_for(file), source.size))

  position = @catalog.add(found.key_for(file), found.name_for(file), source)
  @contents[found.wish].add(position)
  position
}

fn Survey.add_own(edit self, listing: Listing, twins: Twins, wishes: [Wish]) {
  proved require @owned.is_empty()
  claim every source: Source {
    if @catalog.has_source(source) { (old @catalog).has_source(source) }
  }

  claim @extends(old self) and @only_owns(listing, twins, wishes)

  for folder in listing.folders {
    invariant @only_owns(listing, twins, wishes)

    for found in matches_of(folder, wishes) {
      invariant @only_owns(listing, twins, wishes)

      for file in folder.files {
        invariant @only_owns(listing, twins, wishes)

        if is_scrap(file.name) { continue }
        aliases = twins.aliases(folder, file)
        for at, alias in aliases {
          invariant @only_owns(listing, twins, wishes)

          @add_own_file(found, alias, is_counted: at == aliases.size - 1)
          prove keeps(listing.folders, twins, wishes, (found.key_for(alias), alias.size))
        }
      }
    }
  }
}

// Whether each version that counts as owned is in this listing.
spec fn Survey.only_owns(self, listing: Listing, twins: Twins, wishes: [Wish]) -> Bool {
  every position in @owned {
    @catalog.ids().get(position) is some(id) and keeps(listing.folders, twins, wishes, id)
  }
}

fn Survey.add_own_file(edit self, found: Match, file: File, is_counted: Bool) {
  claim every source: Source {
    if @catalog.has_source(source) { (old @catalog).has_source(source) }
  }

  claim @extends(old self) and (old @catalog).ids().is_prefix_of(@catalog.ids())
  claim every position in @owned {
    (old @owned).has(position) or @catalog.ids().get(position) == (found.key_for(file), file.size)
  }

  position = @catalog.position_or_new(found.key_for(file), found.name_for(file), file.size)
  is_new = @owned.add(position)
  if is_counted {
    @contents[found.wish].add(position)
    _ = @stood_for.swap_remove(position)
  } else if is_new {
    @stood_for.add(position)
  }
}

// Returns the version that has to be fetched to get this one, or none if the borrower has it. Each
// step leads to a longer path, so there's no cycle.
fn Survey.to_fetch(self, position: Size) -> Size? {
  claim if position < @catalog.versions.size {
    if result is some(outer) {
      @brings(outer, position)
    } else {
      any mine in @owned { @brings(mine, position) }
    }
  }

  var current = position
  while not @owned.has(current) { current = @brought_by.get(current) else return current }
  none
}

spec fn Survey.brings(self, one: Size, other: Size) -> Bool {
  ids = @catalog.ids()
  one < ids.size and other < ids.size and stands_for(ids[one], ids[other])
}

// Whether the borrower would have this version after fetching those.
spec fn Survey.is_supplied(self, position: Size, fetched: [Size]) -> Bool {
  (any mine in @owned { @brings(mine, position) })
    or any outer in fetched { @brings(outer, position) }
}

// Returns what has to be fetched to get these versions, and how many of them the borrower has.
fn Survey.missing(self, positions: Set<Size>) -> (List<Size>, Size) {
  claim every position in positions {
    position >= @catalog.versions.size or @is_supplied(position, result.0)
  }

  versions = @catalog.versions
  var missing = positions.filter_map(position => @to_fetch(position))
  owned_count = positions.count(position => not @stood_for.has(position)) - missing.size

  // Of two sizes, the larger keeps the plain name, since a failed download is the smaller.
  missing.sort_by(position => (versions[position].key[..], -versions[position].size))
  missing.dedup()
  (missing, owned_count)
}

// Adds the versions to those that are `needed`, and returns their numbers there.
fn numbered(edit needed: Set<Size>, positions: [Size]) -> List<Size> {
  claim (old needed).keys().is_prefix_of(needed.keys())
  claim every position in positions {
    any number in result { needed.keys().get(number) == position }
  }

  var numbers = List<Size>()
  for position in positions {
    needed.add(position)
    numbers.push(needed.position(position) else panic("it was just added"))
  }

  numbers
}

// Whether each version in that wanted folder is owned, or comes with one of the folder's needs.
spec fn Survey.is_served(self, wish: Size, folder: WantedFolder, needed: [Size]) -> Bool {
  @contents.get(wish) is some(positions) and every position in positions {
    position >= @catalog.versions.size
      or (any mine in @owned { @brings(mine, position) })
      or any number in folder.needs {
        needed.get(number) is some(outer) and @brings(outer, position)
      }
  }
}

fn Survey.finish(self, wishes: [Wish], take places: Destinations) -> Collection {
  claim every need in result.needs { @catalog.versions.has(need.version) }
  claim are_apart(result.needs) and are_clear_of(result.needs, (old places).files)
  claim every need in result.needs { new_names_fit(need.destination, (old places).existing) }
  claim result.needs.all_distinct(need => need.version.id())
  claim result.folders.size == wishes.size
  claim every wish, folder in result.folders {
    every id: FileId {
      if @has(wish, id) {
        folder.brings(id, result.needs) or any mine in @owned {
          @catalog.ids().get(mine) is some(owned) and stands_for(owned, id)
        }
      }
    }
  }

  var needed = Set<Size>(), folders = List<WantedFolder>()
  for index, wish in wishes {
    invariant folders.size == index
    invariant every at, folder in folders { @is_served(at, folder, needed.keys()) }

    (missing, owned_count) = @missing(@contents[index])
    folders.push(WantedFolder {
      label: wish.label,
      owned_count,
      needs: numbered(edit needed, missing),
    })
  }

  needs = with_destinations(needed.keys().map(position => @catalog.versions[position]), places)
  Collection { folders, needs }
}
