// Works out which files of the wanted folders the borrower lacks. A file is known by its size and
// by its path from the wanted folder down, so it doesn't matter where each member keeps that
// folder.
part holdings, placing, survey, twins

import ./catalog { Catalog, FileId, Source, Version }
import ./destinations { Destinations, is_clear_of, is_reachable, new_names_fit }
import ./discarded { held_files, is_held, is_in_trash }
import ./drive { Drive }
import ./listing { File, Folder, Listing }
import ./naming { fits_fat, path_key, plan_file_key, plan_folder_key }
import ./paths { is_above, parent_of }
import ./sizes { ByteCount }

// A wanted folder. It's one name, or several that have to follow each other in a path.
pub type Wish { pub readonly label: Text, keys: List<Text> } where not keys.is_empty()

const separators = ascii_set(`/\`)

// Returns none if the text names no folder. A drive's letter is dropped, since members' letters
// vary.
pub fn Wish.parse(text: Str) -> Wish? {
  path = if text.bytes is [_, ':'] | [_, ':', '/' | '\\', ..] { text[2..] } else { text }
  names = path.split_in(separators).filter(name => name is not "" | ".")
  if names.is_empty() { return none }
  Wish { label: names.join("/"), keys: names.map(name => plan_folder_key(name)) }
}

// Returns where the wanted folder first starts in a path.
fn Wish.start_in(self, keys: [Text]) -> Size? {
  for start in 0..keys.size {
    if keys[start..].first_items(@keys.size) == @keys { return start }
  }

  none
}

// A file to fetch, and where it will go.
pub data Need { version: Version, destination: Text }

// Whether each can be saved without harm to the others.
pub spec fn are_apart(needs: [Need]) -> Bool {
  every at, need in needs {
    every other in 0..needs.size {
      other == at or is_clear_of(need.destination, needs[other].destination)
    }
  }
}

// `needs` are positions in the collection's needs. Folders share some if one is inside another.
pub data WantedFolder { label: Text, owned_count: Size, needs: List<Size> }

pub spec fn WantedFolder.brings(self, id: FileId, all: [Need]) -> Bool {
  any position in @needs {
    all.get(position) is some(need) and stands_for(need.version.id(), id)
  }
}

// Whether having one file means having the other. /a/b/x stands for /b/x, if their sizes are equal.
pub spec fn stands_for(one: FileId, other: FileId) -> Bool {
  one.1 == other.1 and one.0.ends_with(other.0)
}

// Whether the listing has the file in that wanted folder, to lend.
pub spec fn offers(listing: Listing, wishes: [Wish], wish: Int, id: FileId) -> Bool {
  Holdings.of(listing, wishes).offers(wish, id)
}

// Whether the borrower's listing has a file that stands for this one.
pub spec fn owns(own: Listing?, wishes: [Wish], id: FileId) -> Bool {
  own is some(listing) and any mine: FileId {
    stands_for(mine, id) and Holdings.of(listing, wishes).keeps(mine)
  }
}

pub data Collection { folders: List<WantedFolder>, needs: List<Need> }

// The borrower's listing would have to prove that files are absent, and it can't.
pub type OwnListingIncomplete {}

pub fn collect(wishes: [Wish], lenders: [Drive], own: Listing?) -> Collection {
  claim fails == (own is some(listing) and not listing.flaws.is_empty())

  // Whatever a lender has in a wanted folder is among that folder's needs, unless the borrower has
  // it.
  claim if succeeds { result.folders.size == wishes.size }
  claim if succeeds {
    every wish, folder in result.folders {
      every id: FileId {
        if any lender in lenders { offers(lender.listing, wishes, wish, id) } {
          folder.brings(id, result.needs) or owns(own, wishes, id)
        }
      }
    }
  }

  // No file is needed twice.
  claim if succeeds { result.needs.all_distinct(need => need.version.id()) }

  // Every source is held in its lender's listing, at that path and size.
  claim if succeeds {
    every need in result.needs {
      every source in need.version.sources { source.is_listed(lenders) }
    }
  }

  // No copy is sent on top of the borrower's files or another copy, or to a path through one.
  claim if succeeds { are_apart(result.needs) }
  claim if succeeds and own is some(listing) {
    every path: Text {
      if listing.occupies(path) {
        every need in result.needs { is_clear_of(need.destination, path) }
      }
    }
  }

  // A character that FAT can't hold is only ever in a path of folders that the borrower has
  // already.
  claim if succeeds {
    every need in result.needs {
      fits_fat(need.destination) or any folder: Text {
        own is some(listing)
          and has_folder(listing, folder)
          and is_above(folder, need.destination)
          and fits_fat(need.destination.bytes[folder.size..])
      }
    }
  }

  if own is some(listing) and not listing.is_complete() { fail OwnListingIncomplete {} }
  var survey = Survey { contents: List.filled(wishes.size, Set<Size>()) }
  for drive, lender in lenders {
    invariant survey.is_from(lenders)
      and survey.contents.size == wishes.size
      and survey.owned.is_empty()
    invariant every earlier in lenders[..drive] {
      survey.covers(Holdings.of(earlier.listing, wishes))
    }

    survey.add_lender(Holdings.of(lender.listing, wishes), drive)
  }

  listing = own else return survey.finish(wishes, Destinations([]))
  mine = Holdings.of(listing, wishes)
  survey.add_own(mine)
  survey.finish(wishes, places_on(mine))
}

// A wanted folder that a listed one is in. `path` is the listed one's, from the wanted one down,
// and `plain_path` is the same without any tags. `depth` is how far below the wanted one it is.
data Match { wish: Size, depth: Size, path: Text, plain_path: Text, key: Text }

// The key and the name that a file of this folder has in the catalog.
fn Match.key_for(self, name: Str, size: ByteCount) -> Text { "{@key}/{plan_file_key(name, size)}" }

fn Match.name_for(self, name: Str, size: ByteCount) -> Text {
  "{@plain_path}/{naming.untagged_file(name, size)}"
}

spec fn Match.id_for(self, name: Str, size: ByteCount) -> FileId { (@key_for(name, size), size) }

// The outermost wanted folder comes first. A folder in the trash is in none, so that what the
// borrower has deleted takes no place from a copy.
fn matches_of(folder: Folder, wishes: [Wish]) -> List<Match> {
  claim every found in result { result[0].key.ends_with(found.key) }

  if is_in_trash(folder.names) { return [] }

  // The drive's letter is left out, or `E:` would pass for a folder `E_`.
  all_names = folder.names_from_top()
  keys = all_names.map(name => plan_folder_key(name))
  var starts = List<(Size, Size)>()
  for position, wish in wishes {
    if wish.start_in(keys) is some(start) { starts.push((start, position)) }
  }

  starts.sort()
  starts.map(((start, wish)) => {
    names = all_names[start..]
    plain_path = names.map(name => naming.untagged_folder(name)).join("/")
    depth = names.size - wishes[wish].keys.size
    Match { wish, depth, path: names.join("/"), plain_path, key: key_from(keys, start) }
  })
}

// Joins the keys from `start` on, with a slash before each.
fn key_from(keys: [Text], start: Size) -> Text {
  require start <= keys.size
  claim result.bytes == slashed(keys[start..])

  var path = ""
  for key in keys[start..] { path.add("/{key}") }
  path
}

spec fn slashed(keys: [Text]) -> [u8] { keys.flat_map(key => "/{key}".bytes) }
