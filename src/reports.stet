// The text that people read.
import io
import text_search
import unicode
import ./catalog { Catalog, Presence, Source, Version }
import ./copy_list { Row, amount }
import ./copying { Verdict }
import ./counts { counted, grouped }
import ./drive { Drive }
import ./plan { Outcome, Plan }

// A damaged listing can have a flaw on every line, and the first few show what's wrong.
const flaws_shown = 3

pub fn drives_table(drives: [Drive]) -> Text {
  var rows: List<List<Text>> = [["member", "dialect", "encoding", "files", "bytes", "listing"]]
  for drive in drives {
    folders = drive.listing.folders
    rows.push([
      drive.member,
      drive.dialect.label,
      drive.encoding.label,
      grouped(folders.sum(folder => folder.files.size)),
      grouped(folders.sum(folder => folder.files.sum(file => i128(file.size)))),
      if drive.listing.is_complete() { "complete" } else { "incomplete" },
    ])
  }

  unicode.format_table(rows, [:left, :left, :left, :right, :right, :left])
}

// Says why a drive's listing is incomplete. It's empty if the listing is complete.
pub fn flaws(drive: Drive) -> Text {
  all = drive.listing.flaws
  if all.is_empty() { return "" }

  var text = "{drive.member}'s listing is incomplete:\n"
  for flaw in all.first_items(flaws_shown) { text.add("  {flaw.message()}\n") }
  text + and_more(all.size - flaws_shown)
}

// Passes `add` an entry for each file that has `search` in one of its paths, or for every file.
pub fn write_catalog(drives: [Drive], search: Str?, add: fn([u8]) fails io.Error) {
  versions = Catalog.of(drives).versions
  var size_counts = Map<Text, Int>()
  for version in versions { size_counts.increment(version.key) }

  var shown = List<Size>()
  for position, version in versions {
    if search is not some(words) or version.sources.any(at => is_match(at.path, words)) {
      shown.push(position)
    }
  }

  shown.sort_by(position => (versions[position].key[..], versions[position].size))
  for position in shown {
    add(catalog_entry(versions[position], size_counts[versions[position].key], drives))
  }

  if shown.is_empty() { add("No listed file matches.\n" + non_holders([], drives)) }
}

// No name has a slash or a backslash in it, so either one stands for the other.
fn is_match(path: Str, search: Str) -> Bool {
  text_search.contains(path.replace(`\`, "/"), search.replace(`\`, "/"))
}

fn catalog_entry(version: Version, size_count: Int, drives: [Drive]) -> Text {
  warning = if size_count > 1 { " (this name has {size_count} sizes)" } else { "" }
  var text = "{version.name}, {bytes(version.size)}{warning}\n"
  for source in version.sources { text.add("  {drives[source.drive].member}: {source.path}\n") }
  text + non_holders(version.sources, drives)
}

fn non_holders(sources: [Source], drives: [Drive]) -> Text {
  var text = ""
  for (label, presence) in [("absent from", Presence.absent), ("unknown for", :unknown)] {
    names = members_with(presence, sources, drives)
    if not names.is_empty() { text.add("  {label} {names.join(", ")}\n") }
  }

  text
}

fn members_with(presence: Presence, sources: [Source], drives: [Drive]) -> List<Text> {
  var names = List<Text>()
  for index, drive in drives {
    if catalog.presence(sources, drives, index) == presence { names.push(drive.member) }
  }

  names
}

pub fn plan_summary(plan: Plan, free: Int, drives: [Drive]) -> Text {
  var text = borrowing(plan, free, drives) + "\n"
  for outcome in plan.outcomes { text.add(folder_outcome(outcome, drives)) }

  unsure = members_with(:unknown, [], drives)
  if not unsure.is_empty() {
    text.add("\nThese folders may have more files than are listed. Ask {unsure.join(", ")} ")
    text.add("for a complete listing.\n")
  }

  text
}

fn borrowing(plan: Plan, free: Int, drives: [Drive]) -> Text {
  lenders = plan.lenders.drives
  if lenders.is_empty() { return "Borrow no drives.\n" }

  var text = "Borrow {counted(lenders.size, "drive")}:\n"
  for share in plan.shares() {
    text.add("  {drives[share.drive].member}: {amount(share.transfers)}\n")
  }

  if not plan.lenders.is_fewest {
    text.add("Fewer might do, but there were too many combinations to try them all.\n")
  }

  text + "The copies take up {bytes(plan.used)} of the {grouped(free)} that are free.\n"
}

const left_out_shown = 10

fn folder_outcome(outcome: Outcome, drives: [Drive]) -> Text {
  if not outcome.is_found() {
    return "{outcome.label}: no files listed\n" + non_holders([], drives)
  }

  left_out = outcome.left_out
  var text = "{outcome.label}: {grouped(outcome.owned_count)} already yours, "
  text.add("{grouped(outcome.copied_count)} to copy")
  if left_out.is_empty() { return text + "\n" }

  total = left_out.sum(need => i128(need.version.size))
  text.add(", no room for {grouped(left_out.size)} ({bytes(total)})\n")
  for need in left_out.first_items(left_out_shown) {
    text.add("  no room: {need.destination}, {bytes(need.version.size)}\n")
  }

  text + and_more(left_out.size - left_out_shown)
}

// A file that's already there gets no line, so that a second run shows only what's left.
pub fn row_line(row: Row, verdict: Verdict) -> Text? {
  match verdict {
    :already_mine => none
    :in_the_way => "in the way: {row.to}\n"
    :missing => "missing: {row.from}\n"
    :changed(size) => "changed: {row.from}, now {bytes(size)}\n"
    :copied => "copied: {row.to}\n"
    :failed(_) => "failed: {row.to}\n"
  }
}

pub fn copy_summary(copied: Int, owned: Int, not_copied: Int) -> Text {
  "{grouped(copied)} copied, {grouped(owned)} already yours, {grouped(not_copied)} not copied\n"
}

fn and_more(count: Int) -> Text {
  if count > 0 { "  and {grouped(count)} more\n" } else { "" }
}

fn bytes(count: i128) -> Text { counted(count, "byte") }
