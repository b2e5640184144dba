// A member's drive, as known from the bytes of its listing.
import ./decoding { Encoding }
import ./dialect { Dialect, detect }
import ./encoding_choice
import ./layout { final_line, is_end_mark }
import ./listing { Listing }
import ./powershell
import ./unix_ls
import ./windows_dir

pub data Drive { member: Text, dialect: Dialect, encoding: Encoding, listing: Listing }

// Only the dialect tells which lines can show the encoding, and it can't be found without decoding.
// So the listing is read by a guess, which leaves enough intact for that, and is read again if its
// own lines then show that the guess was wrong.
pub fn Drive.read(member: Str, bytes: [u8]) -> Drive {
  guess = encoding_choice.guess(bytes)
  drive = Drive.read_as(guess, member, bytes)
  encoding = encoding_choice.settle(guess, drive.dialect, bytes)
  if encoding == guess { drive } else { Drive.read_as(encoding, member, bytes) }
}

fn Drive.read_as(encoding: Encoding, member: Str, bytes: [u8]) -> Drive {
  (dialect, listing) = read_text(decoding.decode(encoding, bytes))
  Drive { member, dialect, encoding, listing }
}

fn read_text(text: Str) -> (Dialect, Listing) {
  // A text that stops in the middle of a line is never a complete listing.
  claim if is_cut_mid_line(text) { not result.1.is_complete() }

  // Nor is one that has anything but blank lines after its closing line.
  claim if result.1.is_complete() {
    final_line(text.lines()) is some(last) and (is_end_mark(last) or windows_dir.is_last_line(last))
  }

  is_cut = is_cut_mid_line(text)
  var lines = text.lines()
  if is_cut { _ = lines.pop() }  // It may hold half of a name.

  dialect = detect(lines)
  var listing = match dialect {
    :dir_english | :dir_spanish => windows_dir.read(lines)
    :powershell_english | :powershell_spanish => powershell.read(lines)
    :ls => unix_ls.read(lines)
    :unknown => Listing.unusable(:unknown_dialect)
  }

  if is_cut { listing.mark_cut_short() }
  (dialect, listing)
}

// The last line of `dir` is plainly whole even without its line break, which pasting often drops.
fn is_cut_mid_line(text: Str) -> Bool {
  last_line = text.cut_last('\n').1 else text
  not last_line.is_empty() and not windows_dir.is_last_line(last_line)
}
