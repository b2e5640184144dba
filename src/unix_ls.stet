// Reads the output of `ls -lR`, from GNU, BusyBox or BSD.
import ./dates
import ./listing { Draft, Listing }
import ./sizes { ByteCount }

type Line =
  | heading(path: Str)
  | total
  | file(name: Str, size: ByteCount)
  | rounded_file
  | subfolder(name: Str)
  | special(name: Str)  // A link, a device, a pipe or a socket, which holds nothing to copy.
  | end_mark
  | blank
  | other

pub fn read(lines: [Str]) -> Listing {
  // A listing is only complete if its end mark comes last.
  claim if result.is_complete() {
    listing.final_line(lines) is some(last) and listing.is_end_mark(last)
  }

  // It isn't complete if its paths show that the top of the drive is missing.
  claim if result.is_complete() { listing.has_top(result.folders) }

  var draft = Draft(:ls), has_begun = false

  // `ls` may print the heading of a folder that it then can't read, so a heading alone opens
  // nothing.
  var heading: Str? = none
  for index, text in lines {
    invariant if draft.has_ended {
      listing.final_line(lines[..index]) is some(last) and listing.is_end_mark(last)
    }

    line_number = index + 1
    if not text.is_blank() { draft.resume() }
    line = parse_line(text)
    if is_content(line) {
      if heading.take() is some(path) {
        draft.open_folder(path, line_number - 1)
      } else if line is :total and not has_begun {
        open_unnamed_top(edit draft, lines[index..], line_number)
      }

      has_begun = true
    }

    match line {
      :heading(path) => {
        if draft.is_folder_open { draft.report(:unreadable(line_number)) }
        heading = path
      }
      :file(name, size) => draft.add_file(name, size, line_number)
      :rounded_file => draft.report(:rounded_size(line_number))
      :subfolder(name) => draft.add_subfolder(name, line_number)
      :special(name) => draft.add_link(name, " -> ", line_number)
      :total => {}
      :end_mark => draft.end()
      :blank => {
        draft.close_folder()
        heading = none
      }
      // A prompt or a greeting may come before the listing.
      :other => if has_begun { draft.report(:unreadable(line_number)) }
    }
  }

  draft.finish(:no_end_mark)
}

// Whether only `ls` would print this line.
pub fn is_typical(line: Str) -> Bool { is_content(parse_line(line)) }

fn is_content(line: Line) -> Bool {
  line is :total | :file(_, _) | :rounded_file | :subfolder(_) | :special(_)
}

// BSD's `ls` gives the top folder no heading, and nor does a listing that lost its start. Only the
// next heading can tell them apart, by naming one of this folder's subfolders. If it names some
// other folder, nobody knows where these files are, so they're left out.
fn open_unnamed_top(edit draft: Draft, lines: [Str], line_number: Int) {
  var subfolders = List<Str>()
  for text in lines {
    line = parse_line(text)
    if line is :subfolder(name) { subfolders.push(name) }
    if line is :heading(path) and path.cut_last('/') is (parent, some(name)) {
      if subfolders.has(name) {
        draft.open_folder(parent, line_number)
      } else {
        draft.doubt_start()
      }

      return
    }
  }

  draft.doubt_start()
  draft.open_folder(".", line_number)
}

fn parse_line(line: Str) -> Line {
  claim if result is :end_mark { listing.is_end_mark(line) }

  if line.is_blank() { return :blank }
  if listing.is_end_mark(line) { return :end_mark }
  if is_mode(line.cut(' ').0) { return parse_entry(line) else :other }
  if line.strip_suffix(":") is some(path) { return :heading(path) }

  blocks = line.strip_prefix("total ") else return :other
  if sizes.parse_exact(blocks) is not none or sizes.is_rounded(blocks) { :total } else { :other }
}

const kinds = ascii_set("-dlbcps")
const permissions = ascii_set("-rwxsStT")

// A mode may end with a mark for an access list or for attributes, as in `-rw-r--r--+`.
fn is_mode(word: Str) -> Bool {
  10 <= word.size <= 11 and kinds.has(word[0]) and word.bytes[1..10].all(c => permissions.has(c))
}

// The owner and the group may be left out or have spaces, so the size is found by the date after
// it.
fn parse_entry(line: Str) -> Line? {
  words = line.words().list()
  for index in 2..words.size {
    size = sizes.parse_exact(words[index])
    if size is none and not sizes.is_rounded(words[index]) { continue }

    date_words = dates.unix_date_words(words[index + 1..]) else continue
    name = try after_words(line, index + 1 + date_words)
    if line[0] == 'd' { return :subfolder(name) }
    if line[0] != '-' { return :special(name) }
    return if size is some(exact) { :file(name, exact) } else { :rounded_file }
  }

  none
}

// Skips the words and one space, since any more spaces are part of the name.
fn after_words(line: Str, count: Int) -> Str? {
  var rest = line
  for _ in 0..count { rest = try rest.trim_start().cut(' ').1 }
  rest
}
