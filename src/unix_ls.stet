// Reads the output of `ls -lR`, from GNU, BusyBox or BSD.
import ./dates
import ./decoding { lost_character }
import ./layout { final_line, is_end_mark }
import ./listing { Listing }
import ./listing_builder { Builder }
import ./sizes { ByteCount }

type Line =
  | heading(path: Str)
  | total
  | file(entry: Entry, size: ByteCount)
  | rounded_file
  | subfolder(name: Str)
  | special(name: Str)       // A link, a device, a pipe or a socket, which holds nothing to copy.
  | quoted_entry(name: Str)  // An entry of any kind whose name is in quotes.
  | end_mark
  | blank
  | other

// This comes between a link's name and its target.
const arrow = " -> "

pub fn read(lines: [Str]) -> Listing {
  // A listing is only complete if its end mark comes last.
  claim if result.is_complete() { final_line(lines) is some(last) and is_end_mark(last) }

  may_be_spaced = may_group_by_spaces(lines)
  var builder = Builder(:ls), has_begun = false

  // `ls` may print the heading of a folder that it then can't read, so a heading alone opens
  // nothing.
  var heading: Str? = none

  // On a terminal, `ls` quotes some names, and puts a space before the others in their folder.
  var is_folder_quoted = false
  for index, text in lines {
    invariant if builder.has_ended {
      final_line(lines[..index]) is some(last) and is_end_mark(last)
    }

    line_number = index + 1
    if not text.is_blank() { builder.resume() }
    line = if may_be_spaced { with_spaced_size(parse_line(text)) } else { parse_line(text) }
    if is_content(line) {
      if heading.take() is some(path) {
        open_headed_folder(edit builder, path, line_number - 1)
        is_folder_quoted = is_quoted(path)

        // Until now, the first heading could have been a greeting.
        if is_folder_quoted and not has_begun { builder.report(:quoted_name(line_number - 1)) }
      } else if line is :total and not has_begun {
        open_unnamed_top(edit builder, lines[index..], line_number)
      }

      has_begun = true
    }

    if has_begun and line is :heading(path) and is_quoted(path) {
      builder.report(:quoted_name(line_number))
    }

    match line {
      // The end of a wrapped heading looks like a whole one.
      :heading(_) if has_begun and parse_line(lines[index - 1]) is :other | :heading(_) => {
        builder.report(:unreadable(line_number))
        builder.close_folder()
        heading = none
      }
      :heading(path) => {
        if builder.is_folder_open { builder.report(:unreadable(line_number)) }
        heading = path
      }
      :quoted_entry(_) => {
        builder.report(:quoted_name(line_number))
        builder.empty_folder()
        is_folder_quoted = true
      }
      :file(_, _) | :subfolder(_) | :special(_) if is_folder_quoted => {}
      :file(entry, size) => builder.add_file(entry.name, size, line_number)
      :rounded_file => builder.report(:rounded_size(line_number))
      :subfolder(name) => builder.add_subfolder(name, line_number)
      :special(name) => builder.add_link(name, arrow, line_number)
      :total => {}
      :end_mark => builder.end()
      :blank => {
        builder.close_folder()
        is_folder_quoted = false
        heading = none
      }
      // A prompt or a greeting may come before the listing.
      :other => if has_begun { builder.report_stray(line_number) }
    }
  }

  builder.finish(:no_end_mark)
}

// Whether only `ls` would print this line.
pub fn is_typical(line: Str) -> Bool { is_content(parse_line(line)) }

// Whether any name is well-formed UTF-8 beyond ASCII. A greeting, an owner and a link's target
// aren't names.
pub fn has_utf8_name(bytes: [u8]) -> Bool {
  lines = bytes.lines()
  for at, line in lines {
    if not decoding.has_utf8_character(line) { continue }

    text = line.utf8_lossy()
    for name in names_in(text, next: lines.get(at + 1) else []) {
      is_well_formed = line.utf8() is not none or not name.contains(lost_character)
      if is_well_formed and not name.is_ascii() { return true }
    }
  }

  false
}

// Only the line after a heading tells it from a greeting.
fn names_in(line: Str, next: [u8]) -> List<Str> {
  if starts_with_mode(line) {
    entry = split_entry(line) else return []
    return [if line[0] == 'l' { entry.name.cut_text(arrow).0 } else { entry.name }]
  }

  :heading(path) = parse_line(line) else return []
  if is_typical(next.utf8_lossy()) { path.split_text("/") } else { [] }
}

fn is_content(line: Line) -> Bool {
  line is :total | :file(_, _) | :rounded_file | :subfolder(_) | :special(_) | :quoted_entry(_)
}

fn is_quoted(text: Str) -> Bool {
  text.size >= 2 and text[0] is '\'' | '"' and text[text.size - 1] == text[0]
}

fn unquoted(text: Str) -> Str {
  if is_quoted(text) { text[1..text.size - 1] } else { text }
}

// Only the link's own name counts, and it may have an arrow in it.
fn is_link_quoted(text: Str) -> Bool {
  if not text.contains(arrow) { return is_quoted(text) }
  ["'", "\""].any(quote => text.strip_prefix(quote) is some(rest) and rest.contains(quote + arrow))
}

// A quoted folder is opened too, so that it isn't also called missing. Escapes aren't worked out.
fn open_headed_folder(edit builder: Builder, path: Str, line_number: Int) {
  if is_quoted(path) and path.has('\\') { return builder.close_folder() }
  builder.open_folder(unquoted(path), line_number)
}

// BSD's `ls` gives the top folder no heading, and nor does a listing that lost its start. Only the
// next heading can tell them apart, by naming one of this folder's subfolders. If it names some
// other folder, nobody knows where these files are, so they're left out.
fn open_unnamed_top(edit builder: Builder, lines: [Str], line_number: Int) {
  var subfolders = List<Str>()
  for text in lines {
    line = parse_line(text)
    if line is :subfolder(name) | :quoted_entry(name) { subfolders.push(unquoted(name)) }
    if line is :heading(path) and unquoted(path).cut_last('/') is (parent, some(name)) {
      if subfolders.has(unquoted(name)) {
        builder.open_folder(parent, line_number)
      } else {
        builder.doubt_start()
      }

      return
    }
  }

  builder.doubt_start()
  builder.open_folder(".", line_number)
}

// Reads a line by itself, which is enough to tell its kind. A file's size is taken to be one word.
fn parse_line(line: Str) -> Line {
  claim if result is :end_mark { is_end_mark(line) }

  if line.is_blank() { return :blank }
  if is_end_mark(line) { return :end_mark }
  if starts_with_mode(line) { return parse_entry(line) else :other }
  if line.strip_suffix(":") is some(path) { return :heading(path) }

  blocks = line.strip_prefix("total ") else return :other
  if sizes.parse_exact(blocks) is not none or sizes.is_rounded(blocks) { :total } else { :other }
}

const kinds = ascii_set("-dlbcps")
const permissions = ascii_set("-rwxsStT")

// A mode may end with a mark for an access list or for attributes, as in `-rw-r--r--+`.
fn starts_with_mode(line: Str) -> Bool {
  word = line.cut(' ').0
  10 <= word.size <= 11 and kinds.has(word[0]) and word.bytes[1..10].all(c => permissions.has(c))
}

fn parse_entry(line: Str) -> Line? {
  entry = try split_entry(line)
  has_quotes = if line[0] == 'l' { is_link_quoted(entry.name) } else { is_quoted(entry.name) }
  if has_quotes { return :quoted_entry(entry.name) }
  if line[0] == 'd' { return :subfolder(entry.name) }
  if line[0] != '-' { return :special(entry.name) }

  size = sizes.parse_exact(entry.size) else return :rounded_file
  :file(entry, size)
}

// `owners` are the words between the number of links and `size`, which is the word before the date.
data Entry { owners: List<Str>, size: Str, name: Str }

// The owner and the group may be left out or have spaces, so the size is found by the date after
// it.
fn split_entry(line: Str) -> Entry? {
  words = line.words().list()
  for index in 2..words.size {
    size = words[index]
    if sizes.parse_exact(size) is none and not sizes.is_rounded(size) { continue }

    date_words = dates.unix_date_words(words[index + 1..]) else continue
    name = try after_words(line, index + 1 + date_words)
    return Entry { owners: copy words[2..index], size, name }
  }

  none
}

// One size of more than three characters shows that spaces don't group this listing's digits.
fn may_group_by_spaces(lines: [Str]) -> Bool {
  not lines.any(
    line => starts_with_mode(line) and split_entry(line) is some(entry) and entry.size.size > 3
  )
}

// Corrects a line of a listing whose digits may be grouped by spaces.
fn with_spaced_size(take line: Line) -> Line {
  match take line {
    :file(entry, _) => if spaced_size(entry) is some(size) { :file(entry, size) } else { :other }
    unchanged => unchanged
  }
}

// Reads a size such as `1 234 567`, whose first groups were taken for owners. It gives up if the
// first could be the number of the owner or the group, as in `ana 100 234`.
fn spaced_size(entry: Entry) -> ByteCount? {
  for first in 0..entry.owners.size {
    size = sizes.parse_exact("{entry.owners[first..].join(" ")} {entry.size}") else continue
    return if first < 2 { none } else { size }
  }

  sizes.parse_exact(entry.size)
}

// Skips the words and one space, since any more spaces are part of the name.
fn after_words(line: Str, count: Int) -> Str? {
  var rest = line
  for _ in 0..count { rest = try rest.trim_start().cut(' ').1 }
  rest
}
