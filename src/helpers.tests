import ./drive { Drive }
import ./listing { Listing }

// Returns each file's path and size, for the readers' tests to compare.
pub fn files_of(listing: Listing) -> List<(Text, Int)> {
  listing.folders.flat_map(
    folder => folder.files.map(file => (folder.path_of(file.name), file.size))
  )
}

// Makes a drive from an `ls` listing of these paths and sizes.
pub fn drive_with(member: Str, files: [(Text, Int)], is_complete: Bool = true) -> Drive {
  Drive.read(member, ls_listing(files, is_complete))
}

pub fn ls_listing(files: [(Text, Int)], is_complete: Bool = true) -> Text {
  var top = ".:\ntotal 0\n", below = ""
  for (path, size) in files {
    columns = "-rw-r--r-- 1 a a {size} Mar 15 14:30"
    match path.cut_last('/') {
      (folder, some(name)) => below.add("\n./{folder}:\n{columns} {name}\n")
      (name, none) => top.add("{columns} {name}\n")
    }
  }

  top + below + if is_complete { "END\n" } else { "" }
}
