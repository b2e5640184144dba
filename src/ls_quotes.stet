// On a terminal, `ls` puts quotes around some names, and a space before the others in their folder.
// So each quoted line is a flaw, and no name in that line's folder can be trusted.
part of unix_ls

fn is_quoted(text: Str) -> Bool {
  text.size >= 2 and text[0] is '\'' | '"' and text[text.size - 1] == text[0]
}

fn unquoted(text: Str) -> Str {
  if is_quoted(text) { text[1..text.size - 1] } else { text }
}

// Only the link's own name counts, and it may have an arrow in it.
fn is_link_quoted(text: Str) -> Bool {
  if not text.contains(arrow) { return is_quoted(text) }
  ["'", "\""].any(quote => text.strip_prefix(quote) is some(rest) and rest.contains(quote + arrow))
}

// Reports the line if it's quoted, and returns whether it has to be left out.
fn Reader.screen_for_quotes(edit self, line: Line, line_number: Int) -> Bool {
  match line {
    :heading(path) => if @has_begun and is_quoted(path) {
      @builder.report(:quoted_name(line_number))
    }
    :quoted_entry(_) => {
      @builder.report(:quoted_name(line_number))
      @builder.empty_folder()
      @is_folder_quoted = true
    }
    :blank => @is_folder_quoted = false
    else => {}
  }

  @is_folder_quoted and line is :file(_, _) | :subfolder(_) | :special(_)
}

// A quoted folder is opened too, so that it isn't also called missing. Escapes aren't worked out.
fn Reader.open_headed_folder(edit self, path: Str, line_number: Int) {
  @is_folder_quoted = is_quoted(path)
  if @is_folder_quoted and path.has('\\') {
    @builder.close_folder()
  } else {
    @builder.open_folder(unquoted(path), line_number)
  }

  // The first heading wasn't reported when it was read, since it could have been a greeting.
  if @is_folder_quoted and not @has_begun { @builder.report(:quoted_name(line_number)) }
}
