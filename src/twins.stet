// Tells apart the files below one wanted folder of one drive that would be taken for copies.
part of wanted

// The names that each twin was given, by its path and size. A name such as `a (twin 1)` may be
// another file's already, and then those two are twins in their turn, so there can be several.
pub type Twins { names: Map<(Text, ByteCount), List<Text>> = Map() }

// The file as a plan knows it.
fn Twins.known(self, folder: Folder, file: File) -> File {
  File { name: @names_of(folder, file).last() else file.name, size: file.size }
}

// The file under each of its names, from the listed one to the one that a plan knows it by.
fn Twins.aliases(self, folder: Folder, file: File) -> List<File> {
  [file] + @names_of(folder, file).map(name => File { name, size: file.size })
}

fn Twins.names_of(self, folder: Folder, file: File) -> [Text] {
  @names.get((folder.path_of(file.name), file.size)) else []
}

fn Twins.of(folders: [Folder], wishes: [Wish]) -> Twins {
  var twins = Twins {}
  for positions in merged_folders(folders, wishes) {
    var entries = List<Entry>()
    for at in positions {
      for file in folders[at].files {
        if not is_scrap(file.name) { entries.push(Entry { folder: folders[at], file }) }
      }
    }

    for _, same_size in entries.group_by(entry => entry.file.size) {
      while same_size.size > 1 and twins.number_namesakes(same_size) {}
    }
  }

  twins
}

// Groups the positions of the folders that a plan takes for one, below the very same wanted folder.
fn merged_folders(folders: [Folder], wishes: [Wish]) -> List<List<Size>> {
  var merged = Map<(List<Text>, Text), List<Size>>()
  for at, folder in folders {
    if folder.files.is_empty() { continue }

    // Files that share a deeper wanted folder share the highest one too.
    matches = matches_of(folder, wishes)
    highest = matches.max_by(found => found.depth) else continue
    wanted_folder = folder.names[..folder.names.size - highest.depth]
    merged.get_or_insert((copy wanted_folder, highest.key), []).push(at)
  }

  merged.values()
}

// One line of a listing.
data Entry { folder: read Folder, file: read File }

// It's the same however the listing spells it, since a folder may have been listed twice.
fn Entry.path(self) -> Text { "{@folder.names.join("/")}/{@file.name}" }

// Numbers the files whose names count as the same, and returns whether there were any.
fn Twins.number_namesakes(edit self, entries: [Entry]) -> Bool {
  var renamed = Map<(Text, ByteCount), Text>()
  by_name = entries.group_by(entry => name_key(plain_name(@known(entry.folder, entry.file))))
  for _, namesakes in by_name {
    if namesakes.size == 1 { continue }

    by_path = namesakes.sorted_by(entry => entry.path()).group_by(entry => entry.path()).values()
    if by_path.size == 1 { continue }
    for at, twin in by_path {
      for entry in twin {
        renamed[(entry.folder.path_of(entry.file.name), entry.file.size)] =
          destinations.twin_name(@known(entry.folder, entry.file).name, at + 1)
      }
    }
  }

  for key, name in renamed { @names.get_or_insert(key, []).push(name) }
  not renamed.is_empty()
}
