// The text that people read.
import unicode
import ./drive { Drive }

// A damaged listing can have a flaw on every line, and the first few show what's wrong.
const flaws_shown = 3

pub fn drives_table(drives: [Drive]) -> Text {
  var rows: List<List<Text>> = [["member", "dialect", "encoding", "files", "bytes", "listing"]]
  for drive in drives {
    folders = drive.listing.folders
    rows.push([
      drive.member,
      drive.dialect.label,
      drive.encoding.label,
      grouped(folders.sum(folder => folder.files.size)),
      grouped(folders.sum(folder => folder.files.sum(file => i128(file.size)))),
      if drive.listing.is_complete() { "complete" } else { "incomplete" },
    ])
  }

  unicode.format_table(rows, [:left, :left, :left, :right, :right, :left])
}

// Says why a drive's listing is incomplete. It's empty if the listing is complete.
pub fn flaws(drive: Drive) -> Text {
  all = drive.listing.flaws
  if all.is_empty() { return "" }

  var text = "{drive.member}'s listing is incomplete:\n"
  for flaw in all.first_items(flaws_shown) { text.add("  {flaw.message()}\n") }
  if all.size > flaws_shown { text.add("  and {grouped(all.size - flaws_shown)} more\n") }
  text
}

fn grouped(number: i128) -> Text { number.text().with_commas() }
