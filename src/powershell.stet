// Reads the output of `Get-ChildItem -Recurse`. It prints nothing for an empty folder, so a folder
// whose contents never follow is no sign of a flaw here.
import ./dates
import ./listing { Draft, Listing }
import ./sizes { ByteCount }

type Line =
  | heading(path: Str)
  | file(name: Str, size: ByteCount)
  | subfolder(name: Str)
  | link(name: Str)
  | end_mark
  | filler  // A blank line, or the column titles.
  | other

pub fn read(lines: [Str]) -> Listing {
  // A listing is only complete if its end mark comes last.
  claim if result.is_complete() {
    listing.final_line(lines) is some(last) and listing.is_end_mark(last)
  }

  var draft = Draft(:powershell), has_begun = false
  for index, text in lines {
    invariant if draft.has_ended {
      listing.final_line(lines[..index]) is some(last) and listing.is_end_mark(last)
    }

    line_number = index + 1
    if not text.is_blank() { draft.resume() }
    match parse_line(text) {
      :heading(path) => {
        has_begun = true
        draft.open_folder(path, line_number)
      }
      :file(name, size) => draft.add_file(name, size, line_number)
      :subfolder(name) => draft.add_subfolder(name, line_number)
      :link(name) => draft.add_link(name, " -> ", line_number)
      :end_mark => draft.end()
      :filler => {}
      // A prompt or a greeting may come before the listing.
      :other => if has_begun { draft.report_stray(line_number) }
    }
  }

  draft.finish(:no_end_mark)
}

const mode_letters = ascii_set("darhsl-")

fn parse_line(line: Str) -> Line {
  claim if result is :end_mark { listing.is_end_mark(line) }

  text = line.trim()
  if listing.is_end_mark(line) { return :end_mark }
  if text.bytes.all(c => c is '-' | ' ') { return :filler }
  if line.starts_with("Mode ") and text.ends_with("Length Name") { return :filler }

  heading = text.strip_prefix("Directory:") else text.strip_prefix("Directorio:")
  if heading is some(path) { return :heading(path.trim_start()) }
  parse_entry(line.trim_end()) else :other
}

// How many characters after the time a name starts.
const length_width = 16

fn parse_entry(line: Str) -> Line? {
  (mode, some(after_mode)) = line.cut(' ') else return none
  if not (5 <= mode.size <= 6 and mode.bytes.all(c => mode_letters.has(c))) { return none }

  columns = try dates.after_windows_date(after_mode)

  // Version 7 starts a link's mode with l. Version 5 ends it with l, as it does a OneDrive file's.
  if mode[0] == 'd' {
    return :subfolder(listing.after_padding(columns, length_width))
  }

  if mode[0] == 'l' { return :link(columns.trim_start().trim_prefix("0 ")) }
  (length, some(name)) = columns.trim_start().cut(' ') else return none
  size = try sizes.parse_exact(length)
  if mode.ends_with("l") and size == 0 { :link(name) } else { :file(name, size) }
}
