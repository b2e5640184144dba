// Reads the output of `dir /s`. It gives a total for each folder and for the whole listing, so lost
// lines show wherever they were.
import ./dates
import ./layout { after_padding, final_line }
import ./listing { Listing }
import ./listing_builder { Builder }
import ./sizes { ByteCount }

data Total { files: Int = 0, bytes: i128 = 0 }

fn Total.add(edit self, size: ByteCount) {
  @files += 1
  @bytes += size
}

type Line =
  | heading(path: Str)
  | file(name: Str, size: ByteCount)
  | subfolder(name: Str)
  | file_link(name: Str)
  | folder_link(name: Str)
  | total(Total)
  | grand_total_heading
  | free_space
  | filler
  | other

pub fn read(lines: [Str]) -> Listing {
  // A listing is only complete if the line that gives the free space comes last.
  claim if result.is_complete() { final_line(lines) is some(last) and is_last_line(last) }

  has_short_names = may_have_short_names(lines)
  var builder = Builder(:dir), in_folder = Total {}, in_all = Total {}
  var has_begun = false, is_summing_up = false, has_grand_total = false
  for index, text in lines {
    invariant if builder.has_ended {
      final_line(lines[..index]) is some(last) and is_last_line(last)
    }

    line_number = index + 1
    if not text.is_blank() { builder.resume() }
    line = if has_short_names { with_short_name(parse_line(text)) } else { parse_line(text) }
    match line {
      :heading(path) => {
        if builder.is_folder_open { builder.report(:unreadable(line_number)) }
        builder.open_folder(path, line_number)
        in_folder = Total {}
        has_begun = true
        is_summing_up = false
        has_grand_total = false
      }
      :file(name, size) => {
        builder.add_file(name, size, line_number)
        in_folder.add(size)
        in_all.add(size)
      }
      :subfolder(name) => builder.add_subfolder(name, line_number)
      :folder_link(name) => builder.add_link(name, " [", line_number)
      :file_link(name) => {  // The totals count it as an empty file.
        builder.add_link(name, " [", line_number)
        in_folder.add(0)
        in_all.add(0)
      }
      :total(total) => {
        counted = if is_summing_up { replace(edit in_all, Total {}) } else { in_folder }
        if total != counted { builder.report(:wrong_total(line_number)) }
        builder.close_folder()
        has_grand_total = is_summing_up
      }
      :grand_total_heading => is_summing_up = true
      :free_space => if has_grand_total { builder.end() }
      :filler => {}
      // A prompt or a greeting may come before the listing.
      :other => if has_begun { builder.report_stray(line_number) }
    }
  }

  builder.finish(:cut_short)
}

const filler_starts: List<Text> = [
  "Volume in drive",
  "Volume Serial Number",
  "El volumen de la unidad",
  "El número de serie",
]

// Reads a line by itself, so any spaces before a name are taken to be part of it.
fn parse_line(line: Str) -> Line {
  claim if result is :free_space { is_last_line(line) and not line.is_blank() }

  if line.is_blank() { return :filler }
  if dates.after_windows_date(line) is some(rest) { return parse_entry(rest) else :other }

  text = line.trim_start()
  heading = text.strip_prefix("Directory of ") else text.strip_prefix("Directorio de ")
  if heading is some(path) { return :heading(path) }
  if parse_total(text) is some(total) { return :total(total) }
  if is_last_line(line) { return :free_space }
  if text.starts_with("Total Files Listed") or text.starts_with("Total de archivos") {
    return :grand_total_heading
  }

  if filler_starts.any(start => text.starts_with(start)) { :filler } else { :other }
}

// Whether this is the line that gives the drive's free space.
pub fn is_last_line(line: Str) -> Bool {
  text = line.trim()
  is_counted_by(text, " Dir(s) ", " bytes free") or is_counted_by(text, " dir", " bytes libres")
}

fn is_counted_by(text: Str, word: Str, ending: Str) -> Bool {
  text.ends_with(ending) and sizes.parse_exact(text.cut_text(word).0) is not none
}

const file_words: List<Text> = [" File(s) ", " archivos ", " archivo(s) ", " archivo "]

fn parse_total(text: Str) -> Total? {
  word = try file_words.first_where(word => text.contains(word))
  (files, rest) = text.cut_text(word)
  bytes = try (try rest).trim().strip_suffix(" bytes")
  Total { files: try sizes.parse_exact(files), bytes: try sizes.parse_exact(bytes) }
}

// `dir /x` puts a column of short names before the names, and leaves it blank where there's none.
const short_name_width = 12

// One entry without that column shows that a name's leading spaces are its own.
fn may_have_short_names(lines: [Str]) -> Bool {
  lines.all(line => match parse_line(line) {
    :file(name, _) | :subfolder(name) => starts_with_short_name(name)
    else => true
  })
}

fn starts_with_short_name(text: Str) -> Bool {
  column = text.first_chars(short_name_width)
  not column.trim_end().has(' ') and text[column.size..].starts_with(" ")
}

// Corrects a line of a listing that may have that column. Spaces before a name may then be a blank
// short name, so a file's can't be trusted. A folder's name is given again by its heading.
fn with_short_name(line: Line) -> Line {
  match line {
    :subfolder(name) => :subfolder(name.trim_start())
    :file(name, _) if name.starts_with(" ") => :other
    else => line
  }
}

// How many characters after the start of a mark such as `<DIR>` the next column starts.
const mark_width = 15

// Reads what follows an entry's date.
fn parse_entry(columns: Str) -> Line? {
  text = columns.trim_start()
  if name_after("<DIR> ", text) is some(name) { return :subfolder(name) }

  if name_after("<SYMLINK> ", text) is some(name) { return :file_link(name) }
  folder_link = name_after("<SYMLINKD> ", text) else name_after("<JUNCTION> ", text)
  if folder_link is some(name) { return :folder_link(name) }

  (size, name) = try (split_at_column(columns) else split_at_space(text))
  :file(name, size)
}

fn name_after(mark: Str, text: Str) -> Str? {
  after_padding(try text.strip_prefix(mark), mark_width - mark.size)
}

// How many characters after the time a size ends.
const size_width = 18

// If digits are grouped by spaces, only the column tells `1 234 notes.txt` from `234 notes.txt`.
fn split_at_column(columns: Str) -> (ByteCount, Str)? {
  field = columns.first_chars(size_width)
  (try sizes.parse_exact(field.trim_start()), try columns[field.size..].strip_prefix(" "))
}

// This is for a listing whose columns have slipped. It gives up if the size might go on.
fn split_at_space(text: Str) -> (ByteCount, Str)? {
  (size, some(name)) = text.cut(' ') else return none
  if name.cut(' ') is (group, some(_)) and sizes.parse_exact("{size} {group}") is not none {
    return none
  }

  (try sizes.parse_exact(size), name)
}
