import ./decoding { Encoding, from_cp850, from_windows_1252 }
import ./drive { Drive }
import ./listing { Lister, Listing }
import ./wanted { Wish }

// Returns each file's path and size, for the readers' tests to compare.
pub fn files_of(listing: Listing) -> List<(Text, Int)> {
  listing.folders.flat_map(
    folder => folder.files.map(file => (folder.path_of(file.name), file.size))
  )
}

pub fn wishes_of(texts: [Text]) -> List<Wish> {
  texts.map(text => Wish.parse(text) else panic("it names no folder"))
}

// Makes a drive from a sparse listing of these paths and sizes.
pub fn drive_with(member: Str, files: [(Text, Int)], is_complete: Bool = true) -> Drive {
  Drive.read(member, sparse_listing(files, is_complete))
}

// The least that passes for an `ls` listing of these files. Unlike `listing_by`, it keeps the files
// below the top in the order given, repeats a folder's heading for each, and leaves out the
// entries for subfolders, and the folders that are only on the way to others.
pub fn sparse_listing(files: [(Text, Int)], is_complete: Bool = true) -> Text {
  var top = ".:\ntotal 0\n", below = ""
  for (path, size) in files {
    match path.cut_last('/') {
      (folder, some(name)) => below.add("\n./{folder}:\n" + ls_line(name, size))
      (name, none) => top.add(ls_line(name, size))
    }
  }

  top + below + if is_complete { "END\n" } else { "" }
}

fn ls_line(name: Str, size: Int) -> Text { "-rw-r--r-- 1 a a {size} Mar 15 14:30 {name}\n" }

// What's directly in one folder. Its path is empty at the top, and otherwise starts with a slash.
data Contents { path: Text, subfolders: List<Text> = [], files: List<(Text, Int)> = [] }

fn folders_of(files: [(Text, Int)]) -> List<Contents> {
  var folders = Map<Text, Contents>()
  folders[""] = Contents { path: "" }
  for (path, size) in files {
    names = path.split('/').list()
    var folder = ""
    for name in names[..names.size - 1] {
      folders[folder].subfolders.push_unique(name)
      folder.add("/{name}")
      _ = folders.get_or_insert(folder, Contents { path: copy folder })
    }

    folders[folder].files.push((names[names.size - 1], size))
  }

  folders.values()
}

// Lists a drive that holds these files as that program would, with or without its closing line.
pub fn listing_by(lister: Lister, files: [(Text, Int)], is_complete: Bool = true) -> Text {
  blocks = folders_of(files).map(folder => match lister {
    :ls => ls_block(folder)
    :dir => dir_block(folder)
    :powershell => powershell_block(folder)
  })

  ending = match lister {
    :ls | :powershell => "END\n"
    :dir => "Total de archivos en la lista:\n{dir_total(files)}  0 dirs  1.024 bytes libres\n"
  }

  blocks.join("\n") + if is_complete { ending } else { "" }
}

// Lists a drive that holds these files as `ls -lAR TOP` would.
pub fn ls_listing_of(top: Str, files: [(Text, Int)]) -> Text {
  top + listing_by(:ls, files).trim_prefix(".").replace("\n./", "\n{top}/")
}

// How that program spells a path that starts with a slash.
pub fn spelled_by(lister: Lister, path: Str) -> Text {
  if lister == :ls { ".{path}" } else { "E:\\" + path.trim_prefix("/").replace("/", `\`) }
}

fn ls_block(folder: Contents) -> Text {
  var text = "{spelled_by(:ls, folder.path)}:\ntotal 0\n"
  for name in folder.subfolders { text.add("drwxr-xr-x 2 a a 4096 Mar 15 14:30 {name}\n") }
  for (name, size) in folder.files { text.add(ls_line(name, size)) }
  text
}

fn dir_block(folder: Contents) -> Text {
  var text = " Directorio de {spelled_by(:dir, folder.path)}\n\n"
  for name in folder.subfolders { text.add("15/03/2024  14:30    <DIR>          {name}\n") }
  for (name, size) in folder.files {
    text.add("15/03/2024  14:30{"{size}".pad_start(18)} {name}\n")
  }

  text + dir_total(folder.files)
}

fn dir_total(files: [(Text, Int)]) -> Text {
  "  {files.size} archivos  {files.sum(file => file.1)} bytes\n"
}

fn powershell_block(folder: Contents) -> Text {
  var text = "    Directory: {spelled_by(:powershell, folder.path)}\n\n"
  for name in folder.subfolders {
    text.add("d-----  3/15/2024  2:30 PM{" ".repeat(15)} {name}\n")
  }

  for (name, size) in folder.files {
    text.add("-a----  3/15/2024  2:30 PM{"{size}".pad_start(15)} {name}\n")
  }

  text
}

// The code pages are the program's own, backward. decoding.tests checks them against known bytes.
pub fn bytes_in(encoding: Encoding, text: Str) -> List<u8> {
  match encoding {
    :utf8 => copy text.bytes
    :cp850 => in_code_page(text, from_cp850)
    :windows_1252 => in_code_page(text, from_windows_1252)
    :utf16 => text.char_list().flat_map(c => u16(Int(c)).le_bytes().map(byte => byte))
  }
}

fn in_code_page(text: Str, character: fn(u8) -> Char) -> List<u8> {
  characters = List.filled_by(256, byte => character(u8(byte)))
  text.char_list().map(c => u8(characters.find(c) else panic("the code page has it")))
}

// The lines that a Spanish `dir` prints before its first heading.
pub const dir_header =
  " El volumen de la unidad E es ANA\n El número de serie del volumen es: 5C1A-90F2\n\n"

pub const unfinished_name = ".drives-b97f1d88370305ac8dd550a89ee4646a-887783d5eccbc8d5.part"

// An English `dir` listing with names that start with spaces, and an unfinished copy.
pub const spaced_dir = """
   Volume in drive E is DATA
   Volume Serial Number is 1A2B-3C4D

   Directory of E:\\

  03/15/2024  02:30 PM    <DIR>          P
                 0 File(s)              0 bytes

   Directory of E:\\P

  03/15/2024  02:30 PM    <DIR>          .
  03/15/2024  02:30 PM    <DIR>          ..
  03/15/2024  02:30 PM    <DIR>           01 Intro
  03/15/2024  02:30 PM                 7   b.mp4
  03/15/2024  02:30 PM               300 .drives-df0f3c3059b794c02c85116248961423-9593e274bb45afeb.part
                 2 File(s)            307 bytes

   Directory of E:\\P\\ 01 Intro

  03/15/2024  02:30 PM    <DIR>          .
  03/15/2024  02:30 PM    <DIR>          ..
  03/15/2024  02:30 PM                 5 a.mp4
                 1 File(s)              5 bytes

       Total Files Listed:
                 3 File(s)            312 bytes
                 9 Dir(s)  10,000,000,000 bytes free

  """.replace("\n", "\r\n")
