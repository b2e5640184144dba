// Reads the output of `ls -lR`, from GNU, BusyBox or BSD.
part ls_lines, ls_quotes

import ./dates
import ./layout { final_line, is_end_mark }
import ./listing { Listing }
import ./listing_builder { Builder }
import ./sizes { ByteCount }

pub fn read(lines: [Str]) -> Listing {
  // A listing is only complete if its end mark comes last.
  claim if result.is_complete() { final_line(lines) is some(last) and is_end_mark(last) }

  may_be_spaced = may_group_by_spaces(lines)
  var reader = Reader {}
  for index, text in lines {
    invariant if reader.builder.has_ended {
      final_line(lines[..index]) is some(last) and is_end_mark(last)
    }

    if not text.is_blank() { reader.builder.resume() }
    line = if may_be_spaced { with_spaced_size(parse_line(text)) } else { parse_line(text) }
    if is_content(line) { reader.enter_folder(line, lines, index) }
    is_left_out = reader.screen_for_quotes(line, index + 1)
    if not is_left_out { reader.add(line, lines, index) }
  }

  (take reader.builder).finish(:no_end_mark)
}

// What the lines so far have shown. Its methods take a line with its `index` among all the `lines`.
type Reader {
  builder: Builder = Builder(:ls),
  // Whether any folder's contents have come. A prompt or a greeting may come before them.
  has_begun: Bool = false,
  // A heading whose folder isn't open yet, since `ls` may print one that it then can't read.
  heading: Str? = none,
  is_folder_quoted: Bool = false,  // See ls_quotes.stet.
}

// Opens the folder that this line of contents is in, if it's the first there.
fn Reader.enter_folder(edit self, line: Line, lines: [Str], index: Size) {
  line_number = index + 1
  if @heading.take() is some(path) {
    @open_headed_folder(path, line_number - 1)
  } else if line is :total and not @has_begun {
    @open_unnamed_top(lines[index..], line_number)
  }

  @has_begun = true
}

fn Reader.add(edit self, line: Line, lines: [Str], index: Size) {
  from line

  line_number = index + 1
  match line {
    // The end of a wrapped heading looks like a whole one.
    :heading(_) if @has_begun and parse_line(lines[index - 1]) is :other | :heading(_) => {
      @builder.report(:unreadable(line_number))
      @leave_folder()
    }
    :heading(path) => {
      if @builder.is_folder_open { @builder.report(:unreadable(line_number)) }
      @heading = path
    }
    :file(entry, size) => @builder.add_file(entry.name, size, line_number)
    :rounded_file => @builder.report(:rounded_size(line_number))
    :subfolder(name) => @builder.add_subfolder(name, line_number)
    :special(name) => @builder.add_link(name, arrow, line_number)
    :total | :quoted_entry(_) => {}
    :end_mark => @builder.end()
    :blank => @leave_folder()
    :other => if @has_begun { @builder.report_stray(line_number) }
  }
}

fn Reader.leave_folder(edit self) {
  @builder.close_folder()
  @heading = none
}

// BSD's `ls` gives the top folder no heading, and nor does a listing that lost its start. Only the
// next heading can tell them apart, by naming one of this folder's subfolders. If it names some
// other folder, nobody knows where these files are, so they're left out.
fn Reader.open_unnamed_top(edit self, lines: [Str], line_number: Int) {
  var subfolders = List<Str>()
  for text in lines {
    line = parse_line(text)
    if line is :subfolder(name) | :quoted_entry(name) { subfolders.push(unquoted(name)) }
    if line is :heading(path) and unquoted(path).cut_last('/') is (parent, some(name)) {
      if subfolders.has(unquoted(name)) {
        @builder.open_folder(parent, line_number)
      } else {
        @builder.doubt_start()
      }

      return
    }
  }

  @builder.doubt_start()
  @builder.open_folder(".", line_number)
}
