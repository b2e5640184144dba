import ./helpers { files_of }

const english: List<Text> = [
  `E:\>dir /s`,
  ` Volume in drive E has no label.`,
  ` Directory of E:\`,
  "",
  `03/15/2024  02:30 PM    <DIR>          My videos`,
  `03/15/2024  02:30 PM    <DIR>          System Volume Information`,
  `03/15/2024  02:30 PM    <JUNCTION>     old [E:\My videos]`,
  `03/15/2024  02:30 PM    <SYMLINK>      latest [notes.txt]`,
  `03/15/2024  02:30 PM                12 345 notes.txt`,
  `               2 File(s)             12 bytes`,
  "",
  ` Directory of E:\My videos`,
  "",
  `03/15/2024  02:30 PM    <DIR>          .`,
  `03/15/2024  02:30 PM    <DIR>          ..`,
  `03/15/2024  02:30 PM         1,234,567 2 File(s)  1 bytes`,
  `               1 File(s)      1,234,567 bytes`,
  "",
  `     Total Files Listed:`,
  `               3 File(s)      1,234,579 bytes`,
  `               5 Dir(s)   2,147,483,648 bytes free`,
]

fn read_texts(lines: [Text]) -> Listing { read(lines.map(line => line[..])) }

test "an English listing, with links and misleading names" {
  listing = read_texts(english)
  expect listing.is_complete()
  expect files_of(listing)
    == [(`E:\345 notes.txt`, 12), (`E:\My videos\2 File(s)  1 bytes`, 1_234_567)]
}

test "a Spanish listing, however its digits are grouped" {
  size = each("1.234.567", "1,234,567", "1 234 567", "1\u{a0}234\u{a0}567", "  1234567")
  word = each("archivos", "archivo(s)")
  listing = read_texts([
    ` Directorio de E:\Guías`,
    "15/03/2024  14:30         {size} 100 años.pdf",
    "               1 {word}      {size} bytes",
    "     Total de archivos en la lista:",
    "               1 {word}      {size} bytes",
    "               2 dirs  {size} bytes libres",
  ])

  expect listing.flaws == [:no_start]
  expect files_of(listing) == [(`E:\Guías\100 años.pdf`, 1_234_567)]
}

test "losing any run of lines that held a file leaves the listing incomplete" {
  start = each(0..english.size)
  for end in start + 1..=english.size {
    listing = read_texts(english[..start] + english[end..])
    if files_of(listing) != files_of(read_texts(english)) { expect not listing.is_complete() }
  }
}

test "a changed size is caught by both totals" {
  listing = read_texts(english.map(line => line.replace("12 345", "13 345")))
  expect listing.flaws == [:wrong_total(10), :wrong_total(20)]
}

test "a listing made without /s is incomplete" {
  expect read_texts(english[..10] + english[20..]).flaws
    == [:cut_short, :unlisted_folder(`E:\My videos`)]
}

test "an entry out of its columns is only read if its size is certain" {
  expect parse_entry(" 1.234 my notes.txt") is some(:file("my notes.txt", 1_234))
  expect parse_entry(" 12 01 intro.mp4") is some(:file("01 intro.mp4", 12))
  expect parse_entry(" 1 234 notes.txt") is none
  expect with_short_name(
    parse_line("03/15/2024  02:30 PM             1,234              notes.txt")
  ) is :other
}

test "the blank short names of dir /x aren't taken for spaces in the names" {
  listing = read_texts([
    ` Directory of E:\`,
    `03/15/2024  02:30 PM    <DIR>                       P`,
    `03/15/2024  02:30 PM    <DIR>          SYSTEM~1     System Volume Information`,
    `03/15/2024  02:30 PM                12              notes.txt`,
  ])

  expect listing.flaws.has(:unreadable(4)) and files_of(listing).is_empty()
  expect listing.folders[0].subfolders[0] == "P"
}

test "another user's part of the recycle bin needn't be listed" {
  bin: List<Text> = [
    ` Directory of E:\$RECYCLE.BIN`,
    `03/15/2024  02:30 PM    <DIR>          S-1-5-21-1001`,
    `               0 File(s)              0 bytes`,
  ]

  expect read_texts(english[..11] + bin + english[11..]).is_complete()
}
