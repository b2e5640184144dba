// Reads one line of `ls -l`.
part of unix_ls

type Line =
  | heading(path: Str)
  | total
  | file(entry: Entry, size: ByteCount)
  | rounded_file
  | subfolder(name: Str)
  | special(name: Str)       // A link, a device, a pipe or a socket, which holds nothing to copy.
  | quoted_entry(name: Str)  // An entry of any kind whose name is in quotes.
  | end_mark
  | blank
  | other

// This comes between a link's name and its target.
const arrow = " -> "

fn is_content(line: Line) -> Bool {
  line is :total | :file(_, _) | :rounded_file | :subfolder(_) | :special(_) | :quoted_entry(_)
}

// Whether only `ls` would print this line.
pub fn is_typical(line: Str) -> Bool { is_content(parse_line(line)) }

// The names of the files and folders that a line gives. An owner or a link's target isn't one, and
// only the line after a heading tells it from a greeting.
pub fn names_in(line: Str, next: [u8]) -> List<Str> {
  if starts_with_mode(line) {
    entry = split_entry(line) else return []
    return [if line[0] == 'l' { entry.name.cut_text(arrow).0 } else { entry.name }]
  }

  :heading(path) = parse_line(line) else return []
  if is_typical(next.utf8_lossy()) { path.split_text("/") } else { [] }
}

// Reads a line by itself, which is enough to tell its kind. A file's size is taken to be one word.
fn parse_line(line: Str) -> Line {
  claim if result is :end_mark { is_end_mark(line) }

  if line.is_blank() { return :blank }
  if is_end_mark(line) { return :end_mark }
  if starts_with_mode(line) { return parse_entry(line) else :other }
  if line.strip_suffix(":") is some(path) { return :heading(path) }

  blocks = line.strip_prefix("total ") else return :other
  if sizes.parse_exact(blocks) is not none or sizes.is_rounded(blocks) { :total } else { :other }
}

const kinds = ascii_set("-dlbcps")
const permissions = ascii_set("-rwxsStT")

// A mode may end with a mark for an access list or for attributes, as in `-rw-r--r--+`.
fn starts_with_mode(line: Str) -> Bool {
  word = line.cut(' ').0
  10 <= word.size <= 11 and kinds.has(word[0]) and word.bytes[1..10].all(c => permissions.has(c))
}

fn parse_entry(line: Str) -> Line? {
  entry = try split_entry(line)
  has_quotes = if line[0] == 'l' { is_link_quoted(entry.name) } else { is_quoted(entry.name) }
  if has_quotes { return :quoted_entry(entry.name) }
  if line[0] == 'd' { return :subfolder(entry.name) }
  if line[0] != '-' { return :special(entry.name) }

  size = sizes.parse_exact(entry.size) else return :rounded_file
  :file(entry, size)
}

// `owners` are the words between the number of links and `size`, which is the word before the date.
data Entry { owners: List<Str>, size: Str, name: Str }

// The owner and the group may be left out or have spaces, so the size is found by the date after
// it.
fn split_entry(line: Str) -> Entry? {
  words = line.words().list()
  for index in 2..words.size {
    size = words[index]
    if sizes.parse_exact(size) is none and not sizes.is_rounded(size) { continue }

    date_words = dates.unix_date_words(words[index + 1..]) else continue
    name = try after_words(line, index + 1 + date_words)
    return Entry { owners: copy words[2..index], size, name }
  }

  none
}

// One size of more than three characters shows that spaces don't group this listing's digits.
fn may_group_by_spaces(lines: [Str]) -> Bool {
  not lines.any(
    line => starts_with_mode(line) and split_entry(line) is some(entry) and entry.size.size > 3
  )
}

// Corrects a line of a listing whose digits may be grouped by spaces.
fn with_spaced_size(take line: Line) -> Line {
  match take line {
    :file(entry, _) => if spaced_size(entry) is some(size) { :file(entry, size) } else { :other }
    unchanged => unchanged
  }
}

// Reads a size such as `1 234 567`, whose first groups were taken for owners. It gives up if the
// first could be the number of the owner or the group, as in `ana 100 234`.
fn spaced_size(entry: Entry) -> ByteCount? {
  for first in 0..entry.owners.size {
    size = sizes.parse_exact("{entry.owners[first..].join(" ")} {entry.size}") else continue
    return if first < 2 { none } else { size }
  }

  sizes.parse_exact(entry.size)
}

// Skips the words and one space, since any more spaces are part of the name.
fn after_words(line: Str, count: Int) -> Str? {
  var rest = line
  for _ in 0..count { rest = try rest.trim_start().cut(' ').1 }
  rest
}
