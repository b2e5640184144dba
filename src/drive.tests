import ./helpers { bytes_in, dir_header, files_of, listing_by, spelled_by }
import ./listing { Lister }

const ana: [u8] = embed "../examples/club/ana.txt"
const beto: [u8] = embed "../examples/club/beto.txt"
const carla: [u8] = embed "../examples/club/carla.txt"
const dani: [u8] = embed "../examples/club/dani.txt"

fn text_of(bytes: [u8]) -> Text { decoding.decode(encoding_choice.guess(bytes), bytes) }

fn summary(bytes: [u8]) -> (Dialect, Encoding, Int, List<listing.Flaw>) {
  drive = Drive.read("member", bytes)
  (drive.dialect, drive.encoding, files_of(drive.listing).size, drive.listing.flaws)
}

test summary {
  ana                                   => (:dir_spanish, :cp850, 5, [])
  beto                                  => (:ls, :utf8, 4, [])
  carla                                 => (:powershell_english, :utf16, 1, [])
  dani                                  => (:dir_english, :cp850, 3, [:cut_short])
  ""                                    => (:unknown, :utf8, 0, [:unknown_dialect])
  "Hola\n"                              => (:unknown, :utf8, 0, [:unknown_dialect])
  "Directory of films:\ntotal 0\nEND\n" => (:ls, :utf8, 0, [:no_start])
  "  Directorio: E:\\\nFIN\n"           => (:powershell_spanish, :utf8, 0, [])
}

test "a listing that's cut at any byte is incomplete, and invents no file" {
  // All that `dir` may lose is its last line break.
  (bytes, spare) = each((ana, 2), (beto, 0), (carla, 0))
  all_files = files_of(Drive.read("member", bytes).listing)
  for size in 0..bytes.size - spare {
    listing = Drive.read("member", bytes[..size]).listing
    expect not listing.is_complete()
    expect files_of(listing).all(file => all_files.has(file))
  }
}

expect Drive.read("ana", ana[..ana.size - 2]).listing.is_complete()

test "a whole listing doesn't vouch for a second one that was cut" {
  whole = text_of(each(ana, beto, carla))
  lines = whole.lines()
  var second = ""
  for line in lines[..lines.size - 1] {
    second.add("{line}\n")
    expect read_text(whole + second).1.is_complete() == second.is_blank()
  }

  expect read_text(whole + whole).1.is_complete()
  expect read_text(whole + "\n  \n").1.is_complete()
}

expect summary(".:\ntotal 0\nEND\n.:\n") == (:ls, :utf8, 0, [:no_end_mark])

test "a listing that lost its first lines is only complete if it lost no file" {
  text = text_of(each(ana, beto, carla))
  whole = read_text(text).1
  lines = text.lines()
  for lost in 1..lines.size {
    rest = read_text(lines[lost..].join("\n") + "\n").1
    if rest.is_complete() { expect rest.folders == whole.folders }
  }
}

test "a listing that was cut isn't made whole by another drive's" {
  text = text_of(carla)
  first_folder = text.lines()[..9].join("\n") + "\n"
  expect not read_text(first_folder + text.replace("G:", each("G:", "H:"))).1.is_complete()
}

test "a name in capitals doesn't make a CP850 listing pass for Windows-1252" {
  bytes = concat([" Directorio de E:\\M", [0xe9], "SICA\n"])
  expect Drive.read("eva", bytes).listing.folders[0].path == `E:\MÚSICA`
}

test "no-break spaces in times don't make a Windows-1252 listing pass for CP850" {
  entry = concat(["15/03/2024  02:30 p.", [0xa0], "m.                 5 a\n"])
  bytes = concat([" Directorio de E:\\\n", entry])
  expect files_of(Drive.read("eva", bytes).listing) == [(`E:\a`, 5)]
}

// Windows prints a question mark for a character that its code page lacks.
type Letter = plain | accented | beyond_code_page
type Spelling = List<Letter> where 1 <= it.size <= 3

fn spelled(letters: [Letter], beyond: Str) -> Text {
  letters
    .map(letter => match letter {
      :plain => "a"
      :accented => "ñ"
      :beyond_code_page => beyond
    })
    .join("")
}

test "a path is listed as it is on the drive, or else the listing is incomplete" (
  folder: Spelling,
  name: Spelling,
) {
  (lister, real, printed) =
    each((Lister.dir, "я", "?"), (Lister.powershell, "я", "?"), (Lister.ls, "?", "?"))
  path = "{spelled(folder, real)}/{spelled(name, real)}"
  text = listing_by(lister, [("{spelled(folder, printed)}/{spelled(name, printed)}", 5)])
  listing = read_text(text).1
  if text.contains(spelled(folder, real)) and text.contains(spelled(name, real)) {
    expect listing.is_complete() and files_of(listing) == [(spelled_by(lister, "/{path}"), 5)]
  } else {
    expect not listing.is_complete() and files_of(listing).is_empty()
  }
}

test "a listing from cmd /u is UTF-16 with no mark at its start" {
  bytes = bytes_in(:utf16, text_of(ana))
  expect summary(bytes) == (:dir_spanish, :utf16, 5, [])
}

test "the last folder of a listing doesn't pass for the whole drive" {
  heading = each("/media/usb/Zig:", "ig:")
  expect summary("{heading}\ntotal 8\n-rw-r--r-- 1 a a 5 Mar 15 14:30 x\nEND\n").3 == [:no_start]
}

test "a listing of any path that lost its first bytes is only complete if it lost no file" {
  (lister, top) = each(
    (Lister.ls, "."),
    (Lister.ls, "/media/usb"),
    (Lister.ls, "usb"),
    (Lister.dir, "E:"),
    (Lister.dir, `E:\Club`),
    (Lister.powershell, "E:"),
    (Lister.powershell, `\\nas\club`),
  )

  files: List<(Text, Int)> = [("a", 1), ("GIMP/b", 2), ("Zig/c", 3), ("Zig/docs/d", 4)]
  text = listing_by(lister, files).replace(if lister == :ls { "." } else { "E:" }, top)
  for lost in 0..text.size {
    rest = read_text(text[lost..]).1
    if rest.is_complete() { expect files_of(rest).size == files.size }
  }
}

test "half of a name that a mail program wrapped isn't taken for a file" {
  text = listing_by(each(Lister.all), [("01 Introducción a Python.mp4", 5), ("b", 6)])
  wrapped = read_text(text.replace("a Python", "a\nPython")).1
  expect not wrapped.is_complete() and files_of(wrapped).map(file => file.1) == [6]
}

test "a listing with any one line wrapped is incomplete, and invents no file" {
  files: List<(Text, Int)> = [
    ("léeme antes de copiar.txt", 1),
    ("Cursos del club/Tema 1: listas y tuplas/01 Qué son.mp4", 1_234_567),
    ("Cursos del club/Tema 1: listas y tuplas/02 Cómo se usan.mp4", 3),
    ("Software libre/gimp-setup.exe", 4),
  ]

  text = listing_by(each(Lister.all), files)
  whole = files_of(read_text(text).1)
  indent = each("", "    ")
  narrowest = 16
  lines = text.lines()
  for index, line in lines {
    for width in narrowest..line.char_count() {
      start = line.first_chars(width)
      rest = indent + line[start.size..].trim_start()
      wrapped =
        read_text((lines[..index] + [start, rest[..]] + lines[index + 1..]).join("\n") + "\n").1
      expect files_of(wrapped).all(file => whole.has(file))
      expect not wrapped.is_complete()
    }
  }
}

// The bytes of some of these are better Spanish in the wrong code page.
table Word  | text: Str {
  ascii     | "notas"
  small     | "guía"
  capitals  | "MÚSICA"
  first_e   | "éxito"
  exclaimed | "¡Hola!"
  dotted    | "1 · 2 · 3"
  cubed     | "m³"
  serial    | "El número de serie del volumen es 1"
}

const byte_encodings: List<Encoding> = [:utf8, :cp850, :windows_1252]

test "a dir listing with its serial number is read as it was written, whatever else it says" (
  names: List<Word>,
  greeting: List<Word>,
) {
  files = List.filled_by(names.size, at => ("{names[at].text} {at}", 5))
  text = dir_header + listing_by(:dir, files)
  before = bytes_in(each(byte_encodings), greeting.map(word => "{word.text}\n").join(""))
  encoding = each(byte_encodings)
  drive = Drive.read("ana", concat([before, bytes_in(encoding, text)]))
  expect drive.encoding == encoding and drive.listing.is_complete()
  expect files_of(drive.listing) == files.map(((name, size)) => ("E:\\{name}", size))
}

data Named { word: Word, is_link: Bool, is_utf8: Bool }

test "one name in UTF-8 has all of an ls listing read so, and each bad name reported" (
  entries: List<Named>,
  greeting: Word,
) {
  code_page = each(Encoding.cp850, :windows_1252)
  var bytes = concat(["{greeting.text}:\n\n.:\ntotal 0\n"])
  var files = List<(Text, Int)>(), flaws = List<listing.Flaw>()
  for at, entry in entries {
    name = "{entry.word.text} {at}"
    (mode, target) = if entry.is_link { ("lrwxrwxrwx", " -> año") } else { ("-rw-r--r--", "") }
    bytes.extend("{mode} 1 josé josé 5 Mar 15 14:30 ")
    bytes.extend(bytes_in(if entry.is_utf8 { :utf8 } else { code_page }, name))
    bytes.extend("{target}\n")
    if not entry.is_utf8 and entry.word != :ascii {
      flaws.push(:unreadable(at + 5))
    } else if not entry.is_link {
      files.push(("./{name}", 5))
    }
  }

  bytes.extend("END\n")
  drive = Drive.read("ana", bytes)
  if entries.any(entry => entry.is_utf8 and entry.word != :ascii) {
    expect drive.encoding == :utf8
    expect files_of(drive.listing) == files and drive.listing.flaws == flaws
  } else {
    expect drive.encoding == encoding_choice.guess(bytes)
  }
}

test "a greeting's serial number doesn't decide, if the listing has none of its own" {
  greeting = bytes_in(:windows_1252, "El número de serie del volumen es: 5C1A-90F2\nSaludos\n")
  text = listing_by(each(Lister.all), [("guía", 1), ("canción", 2), ("año", 3)])
  expect Drive.read("ana", concat([greeting, bytes_in(:cp850, text)])).encoding == :cp850
}

test "a name in UTF-8 counts wherever ls prints it, even if the file is left out" {
  bad = bytes_in(:windows_1252, "-rw-r--r-- 1 a a 5 Mar 15 14:30 año\n".repeat(3))
  good = each(
    concat(["/media/josé:\ntotal 0\n"]),
    concat(["./a", [0xf1], "o/guía:\ntotal 0\n"]),
    concat(["drwxr-xr-x 1 jos", [0xe9], " a 5 Mar 15 14:30 guía\n"]),
    concat(["-rw-r--r-- 1 a a 4K Mar 15 14:30 guía\n"]),
    concat(["-rw-r--r-- 1 a a 5 Mar 15 14:30 'mi guía'\n"]),
    concat(["-rw-r--r-- 1 a a 5 Mar 15 14:30 gu\u{fffd}a\n"]),
  )

  expect Drive.read("ana", concat([good, bad])).encoding == :utf8
}

type Indent = Int where 0 <= it <= 20

test "names keep the spaces that they start with, in every dialect" (
  paths: List<(Indent, Indent)>,
) {
  lister = each(Lister.all)
  name = each("a", "01 Intro", "234 a.mp4")
  files =
    paths.map(((folder, file)) => ("P/{" ".repeat(folder)}{name}/{" ".repeat(file)}{name}", 1))
  listing = read_text(listing_by(lister, files)).1
  expect listing.is_complete()
  expect files_of(listing).sorted()
    == files.map(((path, size)) => (spelled_by(lister, "/{path}"), size)).sorted()
  expect listing.folders.flat_map(folder => folder.subfolders.map(inner => folder.path_of(inner)))
    == listing.folders[1..].map(folder => folder.path)
}
