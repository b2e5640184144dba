// Reads the output of `Get-ChildItem -Recurse`. It prints nothing for an empty folder, so a folder
// whose contents never follow is no sign of a flaw here.
import ./dates
import ./layout { after_padding, final_line, is_end_mark }
import ./listing { Listing }
import ./listing_builder { Builder }
import ./sizes { ByteCount }

type Line =
  | heading(path: Str)
  | file(name: Str, size: ByteCount)
  | subfolder(name: Str)
  | link(name: Str)
  | end_mark
  | filler  // A blank line, or the column titles.
  | other

pub fn read(lines: [Str]) -> Listing {
  // A listing is only complete if its end mark comes last.
  claim if result.is_complete() { final_line(lines) is some(last) and is_end_mark(last) }

  var builder = Builder(:powershell), has_begun = false
  for index, text in lines {
    invariant if builder.has_ended {
      final_line(lines[..index]) is some(last) and is_end_mark(last)
    }

    line_number = index + 1
    if not text.is_blank() { builder.resume() }
    match parse_line(text) {
      :heading(path) => {
        has_begun = true
        builder.open_folder(path, line_number)
      }
      :file(name, size) => builder.add_file(name, size, line_number)
      :subfolder(name) => builder.add_subfolder(name, line_number)
      :link(name) => builder.add_link(name, " -> ", line_number)
      :end_mark => builder.end()
      :filler => {}
      // A prompt or a greeting may come before the listing.
      :other => if has_begun { builder.report_stray(line_number) }
    }
  }

  builder.finish(:no_end_mark)
}

const mode_letters = ascii_set("darhsl-")

fn parse_line(line: Str) -> Line {
  claim if result is :end_mark { is_end_mark(line) }

  text = line.trim()
  if is_end_mark(line) { return :end_mark }
  if text.bytes.all(c => c is '-' | ' ') { return :filler }
  if line.starts_with("Mode ") and text.ends_with("Length Name") { return :filler }

  heading = text.strip_prefix("Directory:") else text.strip_prefix("Directorio:")
  if heading is some(path) { return :heading(path.trim_start()) }
  parse_entry(line.trim_end()) else :other
}

// How many characters after the time a name starts.
const length_width = 16

fn parse_entry(line: Str) -> Line? {
  (mode, some(after_mode)) = line.cut(' ') else return none
  if not (5 <= mode.size <= 6 and mode.bytes.all(c => mode_letters.has(c))) { return none }

  columns = try dates.after_windows_date(after_mode)

  // Version 7 starts a link's mode with l. Version 5 ends it with l, as it does a OneDrive file's.
  if mode[0] == 'd' { return :subfolder(after_padding(columns, length_width)) }

  if mode[0] == 'l' { return :link(columns.trim_start().trim_prefix("0 ")) }
  (length, some(name)) = columns.trim_start().cut(' ') else return none
  size = try sizes.parse_exact(length)
  if mode.ends_with("l") and size == 0 { :link(name) } else { :file(name, size) }
}
