// Finds paths on a drive that's plugged in, and compares names as the catalog does. It only reads.
import io
import ./naming { disk_key }
import ./paths { joined }

// What's at a path. `other` is also anything but a folder that's on the way there.
pub type Occupant = nothing | file(size: Int) | other

// `folders` and `name` are spelled as on the drive, as far as they exist.
pub data Place { folders: List<Text>, name: Text, occupant: Occupant }

pub fn Place.folder(self) -> Text { @folders.join("/") }

pub fn Place.path(self) -> Text { joined(@folder(), @name) }

// The names in one folder by their keys, each key's in byte order.
type Names = Map<Text, List<Text>>

// A folder may hold all of a list's files, so each is listed just once.
pub type Tree { pub readonly top: io.Folder, listed: Map<Text, Names> = Map() }

pub fn Tree.new(take top: io.Folder) -> Tree { Tree { top } }

// Follows no link. Fails if a folder on the way can't be looked into.
pub fn Tree.find(edit self, names: [Text]) -> Place {
  require not names.is_empty()

  var spelled = copy names, folder = "", occupant = Occupant.other
  for at, name in names {
    (spelling, stat) = @entry(folder, name) else {
      occupant = :nothing
      break
    }

    if stat.kind is :file and at == names.size - 1 { occupant = :file(stat.size) }
    folder = joined(folder, spelling)
    spelled[at] = spelling
    if stat.kind is not :folder { break }
  }

  Place { folders: copy spelled[..names.size - 1], name: spelled[names.size - 1], occupant }
}

// The names that `find` has seen in this folder. There are none if it didn't get that far.
pub fn Tree.listed_in(self, folder: Str) -> List<Text> {
  names = @listed.get(folder) else return []
  names.values().join([])
}

// Notes the names that are about to be made for this place. It's no harm if they never are.
pub fn Tree.note_new(edit self, place: Place) {
  var folder = ""
  for name in copy place.folders + [place.name] {
    if edit @listed.get(folder) is some(names) {
      names.get_or_insert(disk_key(name), []).push_unique(name)
    }

    folder = joined(folder, name)
  }
}

// Each spelling is looked up afresh, since names may have come or gone since they were listed.
fn Tree.entry(edit self, folder: Str, name: Str) -> (Text, io.Stat)? {
  if not @listed.has(folder) { @listed[folder] = by_key(@top.list_names(folder)) }

  matches = @listed[folder].get(disk_key(name)) else []
  exact: List<Text> = [name]
  for spelling in if matches.has(name) { exact + matches } else { copy matches + exact } {
    if @stat(folder, spelling) is some(stat) { return (spelling, stat) }
  }

  none
}

// A name that this disk can't hold, such as one that's too long, isn't on it.
fn Tree.stat(self, folder: Str, name: Str) -> io.Stat? {
  @top.stat(joined(folder, name)) catch io.Error { reason: :invalid, .. } { none }
}

fn by_key(sorted_names: [Text]) -> Names {
  var names = Names()
  for name in sorted_names { names.get_or_insert(disk_key(name), []).push(name) }
  names
}
