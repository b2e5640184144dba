// What the dialects have in common in how their lines are laid out.

// Members add this line in the dialects that have no last line of their own.
pub fn is_end_mark(line: Str) -> Bool { line.trim_end() is "END" | "FIN" }

// Drops the spaces that pad a column, and keeps any more, which start the name in the next. If
// there are too few, the columns have slipped, and they're all dropped.
pub fn after_padding(text: Str, width: Size) -> Str {
  text.strip_prefix(" ".repeat(width)) else text.trim_start()
}

// The last line that isn't blank.
pub spec fn final_line(lines: [Str]) -> Str? {
  last = try lines.last()
  if last.is_blank() { final_line(lines[..lines.size - 1]) } else { last }
}
