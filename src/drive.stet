// A member's drive, as known from the bytes of its listing.
import ./decoding { ByteEncoding, Encoding }
import ./layout { final_line, is_end_mark }
import ./listing { Listing }
import ./powershell
import ./unix_ls
import ./windows_dir

pub table Dialect    | label: Str {
  dir_english        | "dir, English"
  dir_spanish        | "dir, Spanish"
  powershell_english | "PowerShell, English"
  powershell_spanish | "PowerShell, Spanish"
  ls                 | "ls"
  unknown            | "unknown"
}

pub data Drive { member: Text, dialect: Dialect, encoding: Encoding, listing: Listing }

pub fn Drive.read(member: Str, bytes: [u8]) -> Drive {
  (guess, text) = decoding.decode(bytes)
  drive = Drive.of_text(member, guess, text)
  shown = shown_encoding(drive, bytes) else return drive
  if shown == guess {
    drive
  } else {
    Drive.of_text(member, shown, decoding.decode_as(shown, bytes))
  }
}

fn Drive.of_text(member: Str, encoding: Encoding, text: Str) -> Drive {
  (dialect, listing) = read_text(text)
  Drive { member, dialect, encoding, listing }
}

// A sign in the listing itself outranks the guess that the drive was read by.
fn shown_encoding(guessed: Drive, bytes: [u8]) -> ByteEncoding? {
  match guessed.dialect {
    :dir_english | :dir_spanish => windows_dir.shown_encoding(bytes)
    :ls if guessed.encoding is :cp850 | :windows_1252 and unix_ls.has_utf8_name(bytes) => :utf8
    else => none
  }
}

fn read_text(text: Str) -> (Dialect, Listing) {
  // A text that stops in the middle of a line is never a complete listing.
  claim if is_cut_mid_line(text) { not result.1.is_complete() }

  // Nor is one that has anything but blank lines after its closing line.
  claim if result.1.is_complete() {
    final_line(text.lines()) is some(last) and (is_end_mark(last) or windows_dir.is_last_line(last))
  }

  is_cut = is_cut_mid_line(text)
  var lines = text.lines()
  if is_cut { _ = lines.pop() }  // It may hold half of a name.

  dialect = detect(lines)
  var listing = match dialect {
    :dir_english | :dir_spanish => windows_dir.read(lines)
    :powershell_english | :powershell_spanish => powershell.read(lines)
    :ls => unix_ls.read(lines)
    :unknown => Listing.unusable(:unknown_dialect)
  }

  if is_cut { listing.mark_cut_short() }
  (dialect, listing)
}

// The last line of `dir` is plainly whole even without its line break, which pasting often drops.
fn is_cut_mid_line(text: Str) -> Bool {
  last_line = text.cut_last('\n').1 else text
  not last_line.is_empty() and not windows_dir.is_last_line(last_line)
}

// The first line that belongs to only one dialect decides.
fn detect(lines: [Str]) -> Dialect {
  for line in lines {
    text = line.trim_start()
    if unix_ls.is_typical(line) { return :ls }
    if text.ends_with(":") { continue }  // It may be the heading of a folder in `ls`.
    if text.starts_with("Directory of ") { return :dir_english }
    if text.starts_with("Directorio de ") { return :dir_spanish }
    if text.starts_with("Directory: ") { return :powershell_english }
    if text.starts_with("Directorio: ") { return :powershell_spanish }
  }

  :unknown
}
