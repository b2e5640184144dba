// Where copies go on the borrower's drive. No two get the same place, even on a disk that ignores
// case, and none gets the place of a file that's already there. New names are ones that FAT can
// hold.
import ./discarded { is_trash }
import ./unfinished { is_unfinished_copy }
import ./naming { disk_key, fits_fat, folder_tag, for_fat, path_key, tagged }
import ./paths { is_above, joined }
import ./sizes { ByteCount }

// Whether a file can be saved at this path without replacing that file, or taking it for a folder.
pub spec fn is_clear_of(path: Str, file: Str) -> Bool {
  path_key(path) != path_key(file) and every above: Text {
    if is_above(above, path) { path_key(above) != path_key(file) }
  }
}

// Whether FAT can hold all of the path, or all that comes after one of the `existing` folders.
pub spec fn new_names_fit(path: Str, existing: Set<Text>) -> Bool {
  fits_fat(path) or any folder in existing {
    is_above(folder, path) and fits_fat(path.bytes[folder.size..])
  }
}

// The paths that are in use, by their keys. Paths have a slash between their names.
pub type Destinations {
  pub readonly files: Set<Text> = Set(),
  pub readonly folder_spellings: Map<Text, Text> = Map(),
  // The keys of the files that were there already, as they'd be on a FAT drive.
  namesakes: Set<Text> = Set(),
  // The exact paths of the folders that were there already.
  pub readonly existing: Set<Text> = Set(),
  // Those folders, by the keys that they'd have if their last names were changed for FAT.
  originals: Map<Text, Text> = Map(),
}
  claim every key, spelling in @folder_spellings {
    not @files.has(key) and is_made(spelling, @folder_spellings)
  }
  claim every _, spelling in @originals {
    is_made(spelling, @folder_spellings) and @existing.has(spelling)
  }
  claim every _, spelling in @folder_spellings { is_fit_folder(spelling, @existing) }

pub spec fn is_fit_folder(path: Str, existing: Set<Text>) -> Bool {
  existing.has(path) or new_names_fit(path, existing)
}

// Whether each folder on the way to the path is one of these.
pub spec fn is_reachable(path: Str, folders: Map<Text, Text>) -> Bool {
  every above: Text {
    if is_above(above, path) { folders.has(path_key(above)) }
  }
}

// Whether the path is the top of the drive, or a reachable one of these folders.
pub spec fn is_made(path: Str, folders: Map<Text, Text>) -> Bool {
  path.is_empty() or (folders.has(path_key(path)) and is_reachable(path, folders))
}

// Whether copies may go in this folder.
pub spec fn Destinations.is_usable(self, folder: Str) -> Bool {
  is_made(folder, @folder_spellings) and is_fit_folder(folder, @existing)
}

pub spec fn Destinations.only_adds_folders_to(self, earlier: Destinations) -> Bool {
  identical(@files, earlier.files)
    and identical(@existing, earlier.existing)
    and every key, _ in earlier.folder_spellings { @folder_spellings.has(key) }
}

// Starts with the paths of the files and of the folders that are already on the drive.
pub fn Destinations.new(taken: [Text], existing: Set<Text> = Set()) -> Destinations {
  claim every path in taken { result.files.has(path_key(path)) }
  claim identical(result.existing, existing)

  var files = Set<Text>()
  for path in taken { files.put(path_key(path)) }

  // Nothing may go into a folder of the trash, so it takes its place as a file does.
  var usable = List<Text>()
  for folder in existing {
    if folder.split('/').any(name => is_trash(name)) {
      files.put(path_key(folder))
    } else {
      usable.push(folder)
    }
  }

  var places = Destinations { namesakes: Set.of(files.map(key => for_fat(key))), files, existing }
  for folder in usable { _ = places.make_folders(folder) }
  places
}

// Whether a file has this place, or has a name that this one would stand for.
fn Destinations.has_file(self, key: Str) -> Bool { @files.has(key) or @namesakes.has(for_fat(key)) }

// Returns how this path of folders is spelled on the drive, which is as it was first seen. Do this
// for every file before placing any, so that it's a file that gives way and not a whole folder.
pub fn Destinations.make_folders(edit self, path: Str) -> Text {
  claim @is_usable(result) and @only_adds_folders_to(old self)

  if @folder_spellings.get(path_key(path)) is some(known) { return known }

  var made = ""
  for name in path.split('/') { made = @make_folder(made, name) }

  made
}

fn Destinations.make_folder(edit self, parent: Str, name: Str) -> Text {
  proved require @is_usable(parent) and not name.has('/')
  claim @is_usable(result) and @only_adds_folders_to(old self)

  var free_name = "{name}"
  loop {
    if @try_folder(parent, free_name) is some(made) { return made }
    free_name.add(folder_tag)
  }
}

// Returns the folder to use for this name, or none if it needs a tag. The name is tried as the
// lender spells it before it's changed for FAT, so that the borrower's own `a:b` is used even if
// they have an `a_b` too.
fn Destinations.try_folder(edit self, parent: Str, name: Str) -> Text? {
  proved require @is_usable(parent) and not name.has('/')
  claim if result is some(made) { @is_usable(made) }
  claim @only_adds_folders_to(old self)

  path = joined(parent, name)
  key = path_key(path)

  // A file comes first. Even if the borrower has a folder beside it, `copy` could find the file.
  if @files.has(key) { return none }

  // The first spelling is kept, so that two which a disk could confuse share one folder.
  if @folder_spellings.get(key) is some(known) { return known }

  if not @existing.has(path) { return @try_changed_folder(parent, name) }

  // It's on the drive already, so the drive can hold its name.
  @folder_spellings[key] = path
  _ = @originals.get_or_insert(path_key(joined(parent, for_fat(name))), path)
  path
}

// The same, for a name that the drive doesn't have as it's spelled.
fn Destinations.try_changed_folder(edit self, parent: Str, name: Str) -> Text? {
  proved require @is_usable(parent) and not name.has('/')
  claim if result is some(made) { @is_usable(made) }
  claim @only_adds_folders_to(old self)

  path = joined(parent, for_fat(name))
  key = path_key(path)

  // Here a folder comes first, since only one that's still to be made has to give way.
  if @folder_at(key) is some(known) { return known }
  if @has_file(key) or is_trash(disk_key(name)) { return none }
  @folder_spellings.get_or_insert(key, path)
}

// The folder that has this place, or else one whose name this one would stand for.
fn Destinations.folder_at(self, key: Str) -> Text? {
  @folder_spellings.get(key) else @originals.get(key)
}

// Returns a free place for a file, in a folder that `make_folders` returned. Under the name of an
// unfinished copy it wouldn't count, and would be fetched again.
pub fn Destinations.place(edit self, folder: Str, name: Str, size: ByteCount) -> Text {
  proved require @is_usable(folder) and not name.has('/')
  claim new_names_fit(result, @existing) and identical(@existing, old @existing)

  // The place was free, and from now on it and all the earlier ones are taken.
  claim not (old @files).has(path_key(result)) and not @folder_spellings.has(path_key(result))
  claim @files.has(path_key(result)) and @files.has_all(old @files)

  // Only folders are on the way to it.
  claim is_reachable(result, @folder_spellings)
    and identical(@folder_spellings, old @folder_spellings)

  var free_name = for_fat(name)
  loop {
    invariant not free_name.has('/') and fits_fat(free_name) and identical(self, old self)

    path = joined(folder, free_name)
    key = path_key(path)
    if @folder_at(key) is none
        and not @has_file(key)
        and not is_unfinished_copy(key.cut_last('/').1 else key) {
      @files.put(key)
      return path
    }

    free_name = tagged(free_name, size)
  }
}

test "a file gives way to files and folders that are already there" {
  var places = Destinations(["Python/guía.pdf", "Python/guía (5 bytes).pdf", "Python/docs/a"])
  _ = places.make_folders("Python/docs")
  folder = places.make_folders("PYTHON")
  expect places.place(folder, "GUÍA.pdf", 5) == "Python/GUÍA (5 bytes) (5 bytes).pdf"
  expect places.place(folder, "docs", 1) == "Python/docs (1 bytes)"
  expect places.place(folder, "new", 1) == "Python/new"
  expect places.place(folder, "New", 2) == "Python/New (2 bytes)"
  expect places.make_folders("python/new/a") == "Python/new (folder)/a"
}
