// The copy list, which `plan` writes and `copy` reads. Its columns are separated by tabs, so that a
// person or a script can follow it too:
//     # Copy from ana's drive: 1 file, 1,000 bytes
//     # bytes  from            to
//     1000     ./Cursos/C/a.c  C/a.c
import ./counts { counted }
import ./drive { Drive }
import ./listing { Folder, Listing }
import ./naming { is_name }
import ./paths { Separator, is_readable_name, names_along, separator_in }
import ./plan { Plan, Transfer }
import ./sizes { ByteCount }

const before_member = "# Copy from "
const after_member = "'s drive"
const column_titles = "# bytes\tfrom\tto"

// Writing

pub data CopyList { member: Text, text: Text }

pub fn lists_of(plan: Plan, drives: [Drive]) -> List<CopyList> {
  // Each lender's list has a heading, a row for each file of their share, and nothing else.
  claim result.size == plan.shares().size
  claim every at, share in plan.shares() {
    drives.get(share.drive) is some(drive)
      and result[at].member == drive.member
      and result[at].text.bytes
        == heading(drive.member, share.transfers).bytes
          + row_bytes(share.transfers, base_depth(drive.listing))
  }

  plan.shares().map(share => list_of(drives[share.drive], share.transfers))
}

pub spec fn row_bytes(transfers: [Transfer], depth: Size) -> [u8] {
  transfers.flat_map(each => {
    "{each.source.size}\t{path_to_follow(each.source.path, depth)}\t{each.destination}\n".bytes
  })
}

fn list_of(drive: Drive, transfers: [Transfer]) -> CopyList {
  claim result.member == drive.member
  claim result.text.bytes
    == heading(drive.member, transfers).bytes + row_bytes(transfers, base_depth(drive.listing))

  depth = base_depth(drive.listing)
  var text = heading(drive.member, transfers)
  for transfer in transfers {
    from = path_to_follow(transfer.source.path, depth)
    text.add("{transfer.source.size}\t{from}\t{transfer.destination}\n")
  }

  CopyList { member: drive.member, text }
}

fn heading(member: Str, transfers: [Transfer]) -> Text {
  "{before_member}{member}{after_member}: {amount(transfers)}\n{column_titles}\n"
}

// A list's totals, which the plan's summary shows too.
pub fn amount(transfers: [Transfer]) -> Text {
  total = transfers.sum(transfer => i128(transfer.source.size))
  "{counted(transfers.size, "file")}, {counted(total, "byte")}"
}

// How a row spells `from`. A path from `/` or `..` only leads to the file on the lender's own
// computer, so it loses its first `depth` names, and starts at the folder that holds the whole
// listing instead.
fn path_to_follow(path: Str, depth: Size) -> Text {
  separator = separator_in(path)
  if not path.starts_with("/") and not path.split_text(separator.text).has("..") { return path }

  names = names_along(path, separator) else panic("a listed path can be read")
  "./" + names[depth..].join("/")
}

// How many names lead to the deepest folder that holds the whole listing.
fn base_depth(listing: Listing) -> Size {
  first = listing.folders.first() else return 0
  var shared: [Text] = first.names
  for folder in listing.folders {
    if origin(folder) != origin(first) { return 0 }
    while not folder.names.starts_with(shared) { shared = shared[..shared.size - 1] }
  }

  shared.size
}

// What a folder's names are counted from: whether that's `/`, and how often `..` leads up first.
fn origin(folder: Folder) -> (Bool, Int) {
  ups = folder.path.split_text(folder.separator.text).count(name => name == "..")
  (folder.path_of("").starts_with("/"), ups)
}

// Reading

// A file to copy. `from` and `to` are spelled as in the list, and `source` and `destination` are
// the names along them, from the top of each drive.
pub type Row {
  pub readonly size: ByteCount,
  pub readonly from: Text,
  pub readonly to: Text,
  pub readonly source: List<Text>,
  pub readonly destination: List<Text>,
} where not source.is_empty() and not destination.is_empty()
  // No name leads up or across, so neither path can leave its drive.
  claim every name in @source { is_step_down(name) }
  claim every name in @destination { is_step_down(name) }

spec fn is_step_down(name: Str) -> Bool {
  name != "" and name != "." and name != ".." and not name.has('/') and not name.has('\\')
}

pub type Damage = cut_short | unreadable(line_number: Int)

pub fn Damage.message(self) -> Text {
  match self {
    :cut_short => "the list was cut short or changed"
    :unreadable(line_number) => "line {line_number} can't be read"
  }
}

pub fn read(bytes: [u8]) -> List<Row> {
  // A list is only followed if it ends with a line break, and its rows add up to its heading.
  claim if succeeds { bytes.ends_with("\n") }
  claim if succeeds {
    lines_of(bytes) is some(lines)
      and parse_heading(lines[0]) is some(totals)
      and result.size == totals.files
      and result.size == lines.size - 2
      and result.sum(row => row.size) == totals.bytes
  }

  lines = lines_of(bytes) else fail Damage.cut_short
  totals = parse_heading(lines[0]) else fail Damage.unreadable(1)
  columns = lines.get(1) else fail Damage.cut_short
  if columns != column_titles.bytes { fail Damage.unreadable(2) }

  var rows = List<Row>()
  for at in 2..lines.size {
    rows.push(parse_row(lines[at]) else fail Damage.unreadable(at + 1))
  }

  if rows.size != totals.files or rows.sum(row => i128(row.size)) != totals.bytes {
    fail Damage.cut_short
  }

  rows
}

const byte_order_mark = "\u{feff}"

// Returns none if the last line has no line break.
fn lines_of(bytes: [u8]) -> List<[u8]>? {
  text = try (bytes.strip_prefix(byte_order_mark) else bytes).strip_suffix("\n")
  text.split('\n').map(line => line.strip_suffix("\r") else line)
}

data Totals { files: Int, bytes: Int }

// A member's name can have a colon in it, so the totals are found from the end.
fn parse_heading(line: [u8]) -> Totals? {
  (title, totals) = (try line.utf8()).cut_last(':')
  if not title.starts_with(before_member) or not title.ends_with(after_member) { return none }

  (files, bytes) = (try totals?.strip_prefix(" ")).cut_text(", ")
  Totals { files: try parse_counted(files, "file"), bytes: try parse_counted(try bytes, "byte") }
}

fn parse_counted(text: Str, noun: Str) -> Int? {
  count = try sizes.parse_exact(text.cut(' ').0)
  if counted(count, noun) == text { count } else { none }
}

fn parse_row(line: [u8]) -> Row? {
  [digits, from, to] = (try line.utf8()).split('\t').list() else return none
  size = try sizes.parse_exact(digits)
  if "{size}" != digits { return none }

  destination = to.split_text("/")
  if not destination.all(name => is_name(name)) { return none }
  Row {
    size,
    from,
    to,
    source: try source_names(from),
    destination: destination.map(name => "{name}"),
  }
}

fn source_names(from: Str) -> List<Text>? {
  separator = separator_in(from)
  parts = from.split_text(separator.text)
  if parts.has("..") or not is_readable_name(parts[parts.size - 1], separator) { return none }

  var names = try names_along(from, separator)
  if names.size > 1 and starts_at_letter(from, names[0], separator) { names.remove(0) }
  names
}

// PowerShell's drives can have longer names. In `ls`, `./E:` and `notes:` are just folders.
fn starts_at_letter(from: Str, first: Str, separator: Separator) -> Bool {
  match separator {
    :backslash => first.ends_with(":")
    :slash => from.bytes is [letter, ':', '/', ..] and letter.is_letter()
  }
}
