import ./helpers { listing_by, ls_listing_of, wishes_of }
import ./listing { Lister }
import ./space { Room }
import ./wanted

const sample_heading = "# Copy from ana's drive: 2 files, 1,005 bytes\n# bytes\tfrom\tto\n"
const first_row = "1000\t./Python/guía.pdf\tPython/guía.pdf\n"
const sample = sample_heading + first_row + "5\tE:\\Python\\a.mp4\tPython/a (5 bytes).mp4\n"

test source_names {
  "./Cursos/a.mp4"        => ["Cursos", "a.mp4"]
  "/media/usb/a.mp4"      => ["media", "usb", "a.mp4"]
  ".oculto//./a.mp4"      => [".oculto", "a.mp4"]
  `E:\Cursos\a.mp4`       => ["Cursos", "a.mp4"]
  `\\?\E:\a.mp4`          => ["a.mp4"]
  `Temp:\a.mp4`           => ["a.mp4"]
  `\Cursos\a.mp4`         => ["Cursos", "a.mp4"]
  "e:/a.mp4"              => ["a.mp4"]
  "./E:/a.mp4"            => ["E:", "a.mp4"]
  "notas:/¿qué es?..mp4"  => ["notas:", "¿qué es?..mp4"]
  "../a.mp4"              => none
  `E:\Cursos\..\a.mp4`    => none
  `./Cursos\..\a.mp4`     => none
  `E:\Cursos/../../a.mp4` => none
  "./Cursos/"             => none
  `E:\`                   => none
  "."                     => none
  ""                      => none
}

test "what a plan writes is read back, in any dialect and through Windows" {
  files: List<(Text, Int)> = [("Cursos/Python/ guía.pdf", 1_234_567), ("Cursos/Python/t 1/#", 0)]
  member = each("ana", "ana's drive: 1 file, 1 byte")
  drives = [Drive.read(member, listing_by(each(Lister.all), files))]
  room = Room { free: 2_000_000, cluster: 1 }
  plan = Plan.of(wanted.collect(wishes_of(["Python"]), drives, none), room)
  text = lists_of(plan, drives)[0].text

  rows = read(each("", "\u{feff}") + text.replace("\n", each("\n", "\r\n")))
  expect rows.map(row => (row.size, row.from, row.to))
    == plan.transfers.map(one => (one.source.size, one.source.path, one.destination))
  expect rows.size == 2
  for row in rows {
    expect row.destination.join("/") == row.to and row.source.join("/") == "Cursos/{row.to}"
  }
}

// The rows of the list that a plan for all of P writes, as `copy` reads them.
fn rows_for(listed: Str) -> List<Row> {
  drives = [Drive.read("ana", listed)]
  room = Room { free: 1_000_000, cluster: 1 }
  plan = Plan.of(wanted.collect(wishes_of(["P"]), drives, none), room)
  lists_of(plan, drives).flat_map(list => read(list.text))
}

table Step | text: Str {
  nothing  | ""
  here     | "."
  up       | ".."
  dotted   | "..a"
  name     | "media"
  wanted   | "P"
  letter   | "E:"
  long     | `\\?\E:`
}

test "copy accepts the list for any listing, whatever paths it was made of" (
  tops: List<List<Step>>,
) {
  lister = each(Lister.all)
  var listed = ""
  for at, steps in tops {
    top = steps.map(step => step.text).join(lister.separator.text)
    files: List<(Text, Int)> = [("P/a", at)]
    listed.add(
      if lister == :ls {
        ls_listing_of(top, files)
      } else {
        listing_by(lister, files).replace("E:", top)
      }
    )
  }

  files = helpers.files_of(Drive.read("ana", listed).listing)
  expect rows_for(listed).map(row => Int(row.size)).sorted() == files.map(file => file.1)
}

type Branch = Int where 0 <= it <= 2
type Branches = List<List<Branch>> where it.size > 0

test "a row starts at the deepest folder that holds a whole listing from / or .." (
  branches: Branches,
) {
  start = each("", "/media/ana", "..", "../ana", "../../P/ana", "./../ana", "/../media//ana/")
  tops = branches.map(branch => branch.map(number => "d{number}"))
  var listed = "", shared = tops[0].size
  for at, top in tops {
    listed.add(ls_listing_of(start + top.map(name => "/{name}").join(""), [("P/a", at)]))
    while top.first_items(shared) != tops[0][..shared] { shared -= 1 }
  }

  rows = rows_for(listed).sorted_by(row => row.size)
  expect rows.map(row => row.from)
    == tops.map(top => "./" + top[shared..].map(name => "{name}/").join("") + "P/a")
}

test "a relative path is kept, and paths that start in different places share no folder" {
  (other, from) = each(("usb", "usb/P/a"), ("/usb", "./usb/P/a"), ("../../usb", "./usb/P/a"))
  listed = ls_listing_of(other, [("P/a", 2)]) + ls_listing_of("../usb", [("P/a", 1)])
  expect rows_for(listed).map(row => row.from) == [from, "./usb/P/a"]
}

test "a list that's cut at any byte is refused" {
  text = sample.replace("\n", each("\n", "\r\n"))
  expect read(text).size == 2
  for size in 0..text.size { expect read(text.bytes[..size]) fails :cut_short }
}

test "the rows have to add up to the heading's files and bytes" {
  largest = "{Int.max_value()}\t./a\tA/a\n"
  rows = each(
    "1005\t./a\tA/a\n",
    first_row + "6\t./a\tA/a\n",
    first_row + "5\t./a\tA/a\n0\t./b\tA/b\n",
    largest + largest,
  )

  expect read(sample_heading + rows) fails :cut_short
}

test "a row that no plan would write is refused by its number" {
  row = each(
    "",
    "# a comment",
    "5\t./a",
    "5\t./a\tA/a\t",
    "5 ./a A/a",
    "-5\t./a\tA/a",
    "+5\t./a\tA/a",
    "05\t./a\tA/a",
    "1,005\t./a\tA/a",
    "99999999999999999999\t./a\tA/a",
    "5\t\tA/a",
    "5\t./a\t",
    "5\t./../a\tA/a",
    "5\t./a\t/A/a",
    "5\t./a\t\\A\\a",
    "5\t./a\tA/../../a",
    "5\t./a\tA/.. /a",
    "5\t./a\tA\\..\\a",
    "5\t./a\tA//a",
    "5\t./a\t./a",
    "5\t./a\tA/",
    "5\t./a\tA/\u{1b}[2J",
    "5\t./a\rb\tA/a",
  )

  expect read("{sample_heading}{first_row}{row}\n") fails :unreadable(4)
}

expect read(concat([sample_heading, "5\t./a", [0xf1], "o\tA/a\n", first_row])) fails :unreadable(3)
expect read(sample.replace("\tto\n", "\n")) fails :unreadable(2)

test "a heading that no plan would write is refused" {
  (right, wrong) = each(
    ("# Copy", "Copy"),
    ("'s drive", ""),
    ("2 files", "2 file"),
    ("1,005", "1005"),
    (", ", " "),
    ("5 bytes\n", "5 bytes \n"),
  )

  expect read(sample.replace(right, wrong)) fails :unreadable(1)
}
