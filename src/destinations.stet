// Where copies go on the borrower's drive. No two get the same place, even on a disk that ignores
// case, and none gets the place of a file that's already there.
import ./catalog { key_of }
import ./sizes { ByteCount }

// A file that can't have its own name is saved as in `guide (1234 bytes).pdf`.
fn size_tag(size: ByteCount) -> Text { " ({size} bytes)" }

fn tagged(name: Str, size: ByteCount) -> Text {
  match name.cut_last('.') {
    (stem, some(extension)) if not stem.is_empty() => "{stem}{size_tag(size)}.{extension}"
    else => name + size_tag(size)
  }
}

// A folder gets this after its name if one of the borrower's files has that name.
const folder_tag = " (folder)"

// Returns the name that a file had before a plan tagged it, so that it isn't fetched again.
pub fn untagged_file(name: Str, size: ByteCount) -> Text { untagged(name, size_tag(size)) }

pub fn untagged_folder(name: Str) -> Text { untagged(name, folder_tag) }

fn untagged(name: Str, tag: Str) -> Text {
  plain = name.replace(tag, "")
  if plain is "" | "." | ".." { name } else { plain }
}

// Whether the path leads through this folder.
pub spec fn is_above(folder: [u8], path: [u8]) -> Bool {
  folder.size < path.size and path[folder.size] == '/' and path[..folder.size] == folder
}

// Returns the folder that a path is in, or none if it's at the top.
pub fn parent_of(path: Str) -> Str? {
  claim every folder: Text {
    is_above(folder, path)
      == (result is some(parent) and (folder == parent or is_above(folder, parent)))
  }

  path[..try path.find_last('/')]
}

// Two paths are one place if they have the same key.
pub fn path_key(path: Str) -> Text { path.split('/').map(name => key_of(name)).join("/") }

// The paths that are in use, by their keys. Paths have a slash between their names.
pub type Destinations { files: Set<Text> = Set(), folder_spellings: Map<Text, Text> = Map() }

// Starts with the paths of the files that are already on the drive.
pub fn Destinations.new(taken: [Text]) -> Destinations {
  var files = Set<Text>()
  for path in taken { files.put(path_key(path)) }
  Destinations { files }
}

// Returns how this path of folders is spelled on the drive, which is as it was first seen. Do this
// for every file before placing any, so that it's a file that gives way and not a whole folder.
pub fn Destinations.make_folders(edit self, path: Str) -> Text {
  if @folder_spellings.get(path_key(path)) is some(known) { return known }

  var made = ""
  for name in path.split('/') {
    var folder = if made.is_empty() { "{name}" } else { "{made}/{name}" }
    while @files.has(path_key(folder)) { folder.add(folder_tag) }
    made = @folder_spellings.get_or_insert(path_key(folder), folder)
  }

  made
}

// Returns a free place for a file, in a folder that `make_folders` returned.
pub fn Destinations.place(edit self, folder: Str, name: Str, size: ByteCount) -> Text {
  // The place was free, and from now on it and all the earlier ones are taken.
  claim not (old @files).has(path_key(result)) and not @folder_spellings.has(path_key(result))
  claim @files.has(path_key(result)) and @files.has_all(old @files)

  var free_name = "{name}"
  loop {
    path = "{folder}/{free_name}"
    key = path_key(path)
    if not @folder_spellings.has(key) and @files.add(key) { return path }
    free_name = tagged(free_name, size)
  }
}

test "a tag can be taken off again" {
  name = each("guía.pdf", "README", ".profile", "a.tar.gz", "a (7 bytes).txt", " (5 bytes)x.")
  expect untagged_file(tagged(tagged(name, 6), 6), 6) == name
  expect untagged_folder("{name} (folder)") == name
}

expect untagged_folder(".. (folder)") == ".. (folder)"
expect untagged_file(".. (5 bytes)", 5) == ".. (5 bytes)"

test "a file gives way to files and folders that are already there" {
  var places = Destinations(["Python/guía.pdf", "Python/guía (5 bytes).pdf", "Python/docs/a"])
  _ = places.make_folders("Python/docs")
  folder = places.make_folders("PYTHON")
  expect places.place(folder, "GUÍA.pdf", 5) == "Python/GUÍA (5 bytes) (5 bytes).pdf"
  expect places.place(folder, "docs", 1) == "Python/docs (1 bytes)"
  expect places.place(folder, "new", 1) == "Python/new"
  expect places.place(folder, "New", 2) == "Python/New (2 bytes)"
  expect places.make_folders("python/new/a") == "Python/new (folder)/a"
}
