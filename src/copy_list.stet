// Reads back a copy list that a plan wrote.
import ./naming { is_name }
import ./paths { Separator, is_readable_name, names_along, separator_in }
import ./reports
import ./sizes { ByteCount }

// A file to copy. `from` and `to` are spelled as in the list, and `source` and `destination` are
// the names along them, from the top of each drive.
pub type Row {
  pub readonly size: ByteCount,
  pub readonly from: Text,
  pub readonly to: Text,
  pub readonly source: List<Text>,
  pub readonly destination: List<Text>,
} where not source.is_empty() and not destination.is_empty()
  // No name leads up or across, so neither path can leave its drive.
  claim every name in @source { is_step_down(name) }
  claim every name in @destination { is_step_down(name) }

spec fn is_step_down(name: Str) -> Bool {
  name != "" and name != "." and name != ".." and not name.has('/') and not name.has('\\')
}

pub type Damage = cut_short | unreadable(line_number: Int)

pub fn Damage.message(self) -> Text {
  match self {
    :cut_short => "the list was cut short or changed"
    :unreadable(line_number) => "line {line_number} can't be read"
  }
}

pub fn read(bytes: [u8]) -> List<Row> {
  // A list is only followed if it ends with a line break, and its rows add up to its heading.
  claim if succeeds { bytes.ends_with("\n") }
  claim if succeeds {
    lines_of(bytes) is some(lines)
      and parse_heading(lines[0]) is some(totals)
      and result.size == totals.files
      and result.size == lines.size - 2
      and result.sum(row => row.size) == totals.bytes
  }

  lines = lines_of(bytes) else fail Damage.cut_short
  totals = parse_heading(lines[0]) else fail Damage.unreadable(1)
  columns = lines.get(1) else fail Damage.cut_short
  if columns != "# bytes\tfrom\tto".bytes { fail Damage.unreadable(2) }

  var rows = List<Row>()
  for at in 2..lines.size {
    rows.push(parse_row(lines[at]) else fail Damage.unreadable(at + 1))
  }

  if rows.size != totals.files or rows.sum(row => i128(row.size)) != totals.bytes {
    fail Damage.cut_short
  }

  rows
}

const byte_order_mark = "\u{feff}"

// Returns none if the last line has no line break.
fn lines_of(bytes: [u8]) -> List<[u8]>? {
  text = try (bytes.strip_prefix(byte_order_mark) else bytes).strip_suffix("\n")
  text.split('\n').map(line => line.strip_suffix("\r") else line)
}

data Totals { files: Int, bytes: Int }

// A member's name can have a colon in it, so the totals are found from the end.
fn parse_heading(line: [u8]) -> Totals? {
  (title, amount) = (try line.utf8()).cut_last(':')
  if not title.starts_with("# Copy from ") or not title.ends_with("'s drive") { return none }

  (files, bytes) = (try amount?.strip_prefix(" ")).cut_text(", ")
  Totals { files: try parse_counted(files, "file"), bytes: try parse_counted(try bytes, "byte") }
}

fn parse_counted(text: Str, noun: Str) -> Int? {
  count = try sizes.parse_exact(text.cut(' ').0)
  if reports.counted(count, noun) == text { count } else { none }
}

fn parse_row(line: [u8]) -> Row? {
  [digits, from, to] = (try line.utf8()).split('\t').list() else return none
  size = try sizes.parse_exact(digits)
  if "{size}" != digits { return none }

  destination = to.split_text("/")
  if not destination.all(name => is_name(name)) { return none }
  Row {
    size,
    from,
    to,
    source: try source_names(from),
    destination: destination.map(name => "{name}"),
  }
}

fn source_names(from: Str) -> List<Text>? {
  separator = separator_in(from)
  parts = from.split_text(separator.text)
  if parts.has("..") or not is_readable_name(parts[parts.size - 1], separator) { return none }

  var names = try names_along(from, separator)
  if names.size > 1 and starts_at_letter(from, names[0], separator) { names.remove(0) }
  names
}

// PowerShell's drives can have longer names. In `ls`, `./E:` and `notes:` are just folders.
fn starts_at_letter(from: Str, first: Str, separator: Separator) -> Bool {
  match separator {
    :backslash => first.ends_with(":")
    :slash => from.bytes is [letter, ':', '/', ..] and letter.is_letter()
  }
}
