import ./helpers { files_of }

const gnu = """
  Aquí va mi lista:

  .:
  total 12
  drwx------ 2 root root 16384 ene  5  2019 lost+found
  drwxr-xr-x 2 beto beto  4096 mar 15 14:30 mis cursos
  lrwxrwxrwx 1 beto beto    10 mar 15 14:30 atajo -> mis cursos
  -rw-r--r-- 1 beto beto    12 mar 15 14:30 notas:

  ./mis cursos:
  total 1.208
  -rw-r--r-- 1 beto beto 1.234.567 ago  1  2023  dos  espacios.pdf
  FIN
  """

test "a GNU listing, with a greeting, a link and misleading names" {
  listing = read(gnu.lines())
  expect listing.is_complete()
  expect files_of(listing) == [("./notas:", 12), ("./mis cursos/ dos  espacios.pdf", 1_234_567)]
}

test "the size is found whatever the owner and date look like" {
  owner = each("ana users", "1000 1000", "mar mar", "ana", "", "ana domain users", "10 15")
  date = each("Mar 15 14:30", "15 mar  2024", "dic. 5 2019", "2024-03-15 14:30")
  expect parse_line("-rw-r--r--+ 1 {owner} 15 {date} 20 may 2020 x") is :file(entry, 15)
    and entry.name == "20 may 2020 x"
}

test "a BSD listing's top folder is named by the heading after it" {
  (top, flaws) = each((".", List<listing.Flaw>()), ("/Volumes/USB", [:no_start]))
  bsd = read([
    "total 8",
    "-rw-r--r--@ 1 eva staff 7 Mar 15 14:30 a",
    "drwxr-xr-x  2 eva staff 64 Mar 15 14:30 b",
    "",
    "{top}/b:",
    "total 0",
    "END",
  ])

  expect bsd.flaws == flaws and files_of(bsd) == [("{top}/a", 7)]
}

test "without its end mark, a listing has its files but isn't complete" {
  listing = read(gnu.trim_suffix("FIN").lines())
  expect listing.flaws == [:no_end_mark] and files_of(listing).size == 2
}

test "a folder that couldn't be read is a flaw, with or without a heading" {
  last_lines = each(List<Str>(), ["", "./mis cursos:"])
  expect read(gnu.lines()[..8] + last_lines + ["END"]).flaws == [:unlisted_folder("./mis cursos")]
}

test "a rounded size is a flaw, and never a file's size" {
  text = gnu.replace("1.234.567", "1,2M")
  listing = read(text.lines())
  expect listing.flaws == [:rounded_size(12)] and files_of(listing) == [("./notas:", 12)]
}

test "files whose heading was lost don't join another folder" {
  text = gnu.replace("./mis cursos:\n", "")
  listing = read(text.lines())
  expect not listing.is_complete() and files_of(listing) == [("./notas:", 12)]
}

const lesson = "-rw-r--r-- 1 a a 5 Mar 15 14:30 b.mp4"

test "a listing that starts below the top has its files but isn't complete" {
  listing = read(["./Python:", "total 8", lesson, "END"])
  expect listing.flaws == [:no_start] and files_of(listing) == [("./Python/b.mp4", 5)]
}

test "a listing of any path but . may have lost its start" {
  expect read(["./:", "total 0", "", "./b:", "total 0", "END"]).is_complete()
  expect read(["/media/usb:", "total 0", "", "/media/usb/b:", "total 0", "END"]).flaws
    == [:no_start]
  expect read(["/media/usb/a:", "total 0", "", "/media/usb/b:", "total 0", "END"]).flaws
    == [:no_start]
}

test "a folder whose heading was lost isn't taken for the top of a BSD listing" {
  listing = read(["total 8", lesson, "", "./cursos/Zig:", "total 0", "END"])
  expect listing.flaws == [:no_start, :unreadable(2)] and files_of(listing).is_empty()
  subfolder = "drwxr-xr-x 2 a a 64 Mar 15 14:30 docs"
  expect read(["total 8", lesson, subfolder, "", "./cursos/Zig:", "END"]).folders.is_empty()
  expect read(["total 8", lesson, "END"]).flaws == [:no_start]
  expect read(["lrwxrwxrwx 1 a a 1 Mar 15 14:30 a -> b", "END"]).flaws
    == [:no_start, :unreadable(1)]
}

// The columns between the number of links and the size, which may look like part of a size.
table Owner    | columns: Str       | is_plainly_no_size: Bool {
  names        | "ana users"        | true
  three_words  | "ana domain users" | true
  long_numbers | "1000 1000"        | true
  short_group  | "ana 100"          | false
  two_numbers  | "501 501"          | false
  no_group     | "ana"              | false
  left_out     | ""                 | false
}

test "a file is listed at its true size or not at all, however digits are grouped" (
  numbers: List<u32>,
  owner: Owner,
) {
  mark = each("", ",", ".", "'", " ", "\u{a0}", "\u{202f}")
  date = each("Mar 15 14:30", "15 mar  2024", "2024-03-15 14:30")

  // The numbers are shifted so that sizes of every length are drawn.
  all_sizes = numbers.map(number => Int(number) >> (number % 32)) + [504, 318_504_112]
  var text = ".:\ntotal 0\n", files = List<(Text, Int)>()
  for index, size in all_sizes {
    digits = size.with_commas().replace(",", mark)
    text.add("-rw-r--r-- 1 {owner.columns} {digits} {date} {index}\n")
    files.push(("./{index}", size))
  }

  listing = read("{text}END".lines())
  expect files_of(listing).all(file => files.has(file))
  expect listing.is_complete() == (files_of(listing) == files)
  if mark != " " or owner.is_plainly_no_size { expect listing.is_complete() }
}

table Quotes  | opening: Str | closing: Str | is_quoted: Bool {
  bare        | ""           | ""           | false
  single      | "'"          | "'"          | true
  double      | "\""         | "\""         | true
  with_escape | "'"          | `'$'\t'`     | true
  unclosed    | "'"          | ""           | false
  unopened    | ""           | "'"          | false
  unlike      | "'"          | "\""         | false
}

fn Quotes.around(self, name: Str) -> Text { "{@opening}{name}{@closing}" }

table Kind | columns: Str            | target: Str {
  file     | "-rw-r--r-- 1 a a 5000" | ""
  folder   | "drwxr-xr-x 2 a a 4096" | ""
  link     | "lrwxrwxrwx 1 a a 1"    | " -> x"
  pipe     | "prw-r--r-- 1 a a 0"    | ""
}

data Block { heading: Quotes, entries: List<(Kind, Quotes)> }

test "each quoted line is a flaw, and costs the files of just its own folder" (
  blocks: List<Block>,
) {
  var lines: List<Text> = [".:", "total 0"]
  var quoted_lines = List<Int>(), files = List<(Text, Int)>()
  for number, block in blocks {
    path = block.heading.around("d{number}")
    lines.append(["", "{path}:"])
    if block.heading.is_quoted { quoted_lines.push(lines.size) }
    lines.push("total 0")

    is_padded = block.entries.any(entry => entry.1.is_quoted)
    is_sound = not is_padded and not block.heading.is_quoted
    var subfolders = List<Text>()
    for at, (kind, quotes) in block.entries {
      name = quotes.around("a {at}")
      padding = if is_padded and not quotes.is_quoted { " " } else { "" }
      lines.push("{kind.columns} Mar 15 14:30 {padding}{name}{kind.target}")
      if quotes.is_quoted { quoted_lines.push(lines.size) }
      if is_sound and kind == :file { files.push(("{path}/{name}", 5_000)) }
      if is_sound and kind == :folder { subfolders.append(["", "./{path}/{name}:", "total 0"]) }
    }

    lines.append(subfolders)
  }

  lines.push("END")
  listing = read(lines.map(line => line[..]))
  expect files_of(listing) == files
  expect listing.flaws.map(flaw => flaw.message())
    == quoted_lines.map(number => "line {number} has a quoted name, so save the listing with >")
}

fn is_read_as_quoted(mode: Str, size: Str, name: Str) -> Bool {
  with_spaced_size(parse_line("{mode}rw-r--r-- 1 a {size} Mar 15 14:30 {name}")) is :quoted_entry(_)
}

test is_read_as_quoted {
  "-", "5", "'"             => false
  "-", "5", "''"            => true
  "-", "5", "'a' -> b"      => false
  "-", "4,0K", "'a b'"      => true
  "-", "100 234", "'a b'"   => true
  "l", "5", "'a -> b' -> c" => true
  "l", "5", "'a b'"         => true
  "l", "5", "a -> 'b c'"    => false
}

test "a quoted greeting is ignored, but a quoted heading is a flaw even if it's first or empty" {
  expect read([`"Mi lista":`, "", ".:", "total 0", "END"]).is_complete()
  expect read([`".":`, "total 8", lesson, "END"]).flaws == [:quoted_name(1)]
  expect read([".:", "total 0", "", each("'./a b':", "'d0/a 0':"), "END"]).flaws
    == [:quoted_name(4)]
}

test "a quoted name whose heading was lost costs no other folder its files" {
  listing = read([".:", lesson, "", "-rw-r--r-- 1 a a 5 Mar 15 14:30 'a b'", "END"])
  expect listing.flaws == [:quoted_name(4)] and files_of(listing) == [("./b.mp4", 5)]
}

test "a quoted heading still names the top of a listing that has no first heading" {
  subfolder = "drwxr-xr-x 2 a a 64 Mar 15 14:30 a:b"
  listing = read(["total 8", lesson, subfolder, "", "'./a:b':", "total 8", lesson, "END"])
  expect listing.flaws == [:quoted_name(5)] and files_of(listing) == [("./b.mp4", 5)]
}
