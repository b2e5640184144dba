// Nobody holds a file that's in the trash, or that's an unfinished copy. It takes up a place on its
// drive, but it's never cataloged or fetched, and never stands in for a wanted file.
import ./listing { File, Folder }
import ./unfinished { is_unfinished_copy }

// The rule, for claims. `folders` are the names on the way to the file.
pub spec fn is_held(folders: [Text], name: Str) -> Bool {
  not is_unfinished_copy(name) and every folder in folders { not is_trash(folder) }
}

pub fn is_discarded(folders: [Text], name: Str) -> Bool {
  claim result == not is_held(folders, name)

  is_unfinished_copy(name) or is_in_trash(folders)
}

// The files of a listed folder that aren't discarded. Its path is only looked at once.
pub fn held_files(folder: Folder) -> List<read File> {
  claim every file in result { folder.files.has(file) and is_held(folder.names, file.name) }
  claim every file in folder.files {
    if is_held(folder.names, file.name) { result.has(file) }
  }

  var held = List<read File>()
  if is_in_trash(folder.names) { return held }
  for file in folder.files {
    if not is_unfinished_copy(file.name) { held.push(file) }
  }

  held
}

pub fn is_in_trash(folders: [Text]) -> Bool { folders.any(folder => is_trash(folder)) }

// Whether a folder of this name is the trash of some system.
pub fn is_trash(name: Str) -> Bool {
  if not name.starts_with(".") and not name.starts_with("$") { return false }

  lower = name.lower_ascii()
  if lower.strip_prefix(".trash-") is some(user) {
    return not user.is_empty() and user.bytes.all(c => c.is_digit())
  }

  lower is ".trash" | ".trashes" | "$recycle.bin"
}
