// Tells apart the files below one wanted folder of one drive that would be taken for copies.
part of wanted

// The twins of one drive, by their listed paths and their sizes.
type Twins { by_path: Map<(Text, ByteCount), Twin> = Map() }

// A twin that was numbered more than once has several former names. The listed one is first.
data Twin { name: Text, former_names: List<Text> }

fn Twins.known(self, folder: Folder, file: File) -> KnownFile {
  // Most drives have no twins, and then no path has to be spelled out.
  if not @by_path.is_empty()
      and @by_path.get((folder.path_of(file.name), file.size)) is some(twin) {
    return KnownFile { name: twin.name, size: file.size, former_names: twin.former_names }
  }

  KnownFile { name: file.name, size: file.size, former_names: [] }
}

fn Twins.of(folders: [Folder], wishes: [Wish]) -> Twins {
  var twins = Twins {}
  for positions in merged_folders(folders, wishes) {
    var entries = List<Entry>()
    for at in positions {
      for file in held_files(folders[at]) { entries.push(Entry { folder: folders[at], file }) }
    }

    for _, same_size in entries.group_by(entry => entry.file.size) {
      if same_size.size > 1 { twins.tell_apart(same_size) }
    }
  }

  twins
}

// Groups the positions of the folders that a plan takes for one, below the very same wanted folder.
fn merged_folders(folders: [Folder], wishes: [Wish]) -> List<List<Size>> {
  var merged = Map<(List<Text>, Text), List<Size>>()
  for at, folder in folders {
    if folder.files.is_empty() { continue }

    // Files that share a deeper wanted folder share the highest one too.
    matches = matches_of(folder, wishes)
    highest = matches.max_by(found => found.depth) else continue
    wanted_folder = folder.names[..folder.names.size - highest.depth]
    merged.get_or_insert((copy wanted_folder, highest.key), []).push(at)
  }

  merged.values()
}

// One line of a listing.
data Entry { folder: read Folder, file: read File }

// It's the same however the listing spells it, since a folder may have been listed twice.
fn Entry.path(self) -> Text { "{@folder.names.join("/")}/{@file.name}" }

// Numbers files of one size until no two count as the same. A new name such as `a (twin 1)` may be
// another file's already, and then those two are twins in their turn, so it can take several
// rounds.
fn Twins.tell_apart(edit self, entries: [Entry]) {
  loop {
    renamed = @numbered_namesakes(entries)
    if renamed.is_empty() { return }
    for place, twin in take renamed { @by_path[place] = twin }
  }
}

// One round. Returns the files whose names count as the same so far, each with its number added.
fn Twins.numbered_namesakes(self, entries: [Entry]) -> Map<(Text, ByteCount), Twin> {
  by_name =
    entries.group_by(entry => plan_file_key(@known(entry.folder, entry.file).name, entry.file.size))

  var renamed = Map<(Text, ByteCount), Twin>()
  for _, namesakes in by_name {
    if namesakes.size == 1 { continue }

    // A path that's listed twice is one file, and isn't its own twin.
    files = namesakes.sorted_by(entry => entry.path()).group_by(entry => entry.path()).values()
    if files.size == 1 { continue }
    for at, lines in files {
      for entry in lines {
        renamed[(entry.folder.path_of(entry.file.name), entry.file.size)] =
          @known(entry.folder, entry.file).numbered(at + 1)
      }
    }
  }

  renamed
}

fn KnownFile.numbered(self, number: Int) -> Twin {
  Twin { name: naming.twin_name(@name, number), former_names: copy @former_names + ["{@name}"] }
}
