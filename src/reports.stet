// The text that people read.
import io
import text_search
import unicode
import ./catalog { Catalog, Presence, Source, Version }
import ./drive { Drive }

// A damaged listing can have a flaw on every line, and the first few show what's wrong.
const flaws_shown = 3

pub fn drives_table(drives: [Drive]) -> Text {
  var rows: List<List<Text>> = [["member", "dialect", "encoding", "files", "bytes", "listing"]]
  for drive in drives {
    folders = drive.listing.folders
    rows.push([
      drive.member,
      drive.dialect.label,
      drive.encoding.label,
      grouped(folders.sum(folder => folder.files.size)),
      grouped(folders.sum(folder => folder.files.sum(file => i128(file.size)))),
      if drive.listing.is_complete() { "complete" } else { "incomplete" },
    ])
  }

  unicode.format_table(rows, [:left, :left, :left, :right, :right, :left])
}

// Says why a drive's listing is incomplete. It's empty if the listing is complete.
pub fn flaws(drive: Drive) -> Text {
  all = drive.listing.flaws
  if all.is_empty() { return "" }

  var text = "{drive.member}'s listing is incomplete:\n"
  for flaw in all.first_items(flaws_shown) { text.add("  {flaw.message()}\n") }
  if all.size > flaws_shown { text.add("  and {grouped(all.size - flaws_shown)} more\n") }
  text
}

// Passes `add` an entry for each file that has `search` in one of its paths, or for every file.
pub fn write_catalog(drives: [Drive], search: Str?, add: fn([u8]) fails io.Error) {
  versions = Catalog.of(drives).versions
  var size_counts = Map<Text, Int>()
  for version in versions { size_counts.increment(version.key) }

  var shown = List<Size>()
  for position, version in versions {
    if search is not some(words)
        or version.sources.any(at => text_search.contains(at.path, words)) {
      shown.push(position)
    }
  }

  shown.sort_by(position => (versions[position].key[..], versions[position].size))
  for position in shown {
    add(catalog_entry(versions[position], size_counts[versions[position].key], drives))
  }

  if shown.is_empty() { add("No listed file matches.\n" + non_holders([], drives)) }
}

fn catalog_entry(version: Version, size_count: Int, drives: [Drive]) -> Text {
  warning = if size_count > 1 { " (this name has {size_count} sizes)" } else { "" }
  var text = "{version.name}, {bytes(version.size)}{warning}\n"
  for source in version.sources { text.add("  {drives[source.drive].member}: {source.path}\n") }
  text + non_holders(version.sources, drives)
}

fn non_holders(sources: [Source], drives: [Drive]) -> Text {
  var text = ""
  for (label, presence) in [("absent from", Presence.absent), ("unknown for", :unknown)] {
    names = members_with(presence, sources, drives)
    if not names.is_empty() { text.add("  {label} {names.join(", ")}\n") }
  }

  text
}

fn members_with(presence: Presence, sources: [Source], drives: [Drive]) -> List<Text> {
  var names = List<Text>()
  for index, drive in drives {
    if catalog.presence(sources, drives, index) == presence { names.push(drive.member) }
  }

  names
}

fn bytes(count: i128) -> Text {
  if count == 1 { "1 byte" } else { "{grouped(count)} bytes" }
}

fn grouped(number: i128) -> Text { number.text().with_commas() }
