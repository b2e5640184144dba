// Compares `drives copy` with a plain model, on generated drives and lists.
import server/scenarios { CommandResult, run_command }
import ./copying_helpers { Held, Line, command, files_on, list_of, with_drives }

// With so few names, rows often meet each other, and files that are spelled another way.
table Name | text: Str {
  lower    | "a"
  upper    | "A"
  dotted   | "a."
  other    | "b"
  trash    | ".Trash"
}

type Names = List<Name> where 1 <= it.size <= 3
type TinySize = Int where 1 <= it <= 2
data DrawnFile { names: Names, size: TinySize }
type DrawnFiles = List<DrawnFile> where it.size <= 6

// A row is mostly for one of the lender's files, so that many are copied.
data DrawnRow { lent: u8, unless: DrawnFile?, to: Names }
type DrawnRows = List<DrawnRow> where it.size <= 6

fn path_of(names: [Name]) -> Text { names.map(name => name.text).join("/") }

// Leaves out the files that clash with earlier ones. No two have the same bytes.
fn drive_of(files: [DrawnFile], first_letter: u8) -> List<Held> {
  var held = List<Held>()
  for at, file in files {
    path = path_of(file.names)
    if held.any(other => "{other.0}/".starts_with("{path}/") or path.starts_with("{other.0}/")) {
      continue
    }

    held.push((path, "{Char(first_letter + u8(at))}".repeat(file.size)))
  }

  held
}

// How the path is spelled on a drive that has these files.
fn spelled_on(files: [Held], path: Str) -> Text {
  var spelled = ""
  for name in path.split('/') {
    here = files.filter_map(file => file.0.strip_prefix(spelled).map(rest => "{rest.cut('/').0}"))
    like = here.filter(
      other => other.lower_ascii().trim_suffix(".") == name.lower_ascii().trim_suffix(".")
    )
    spelled.add(if like.has(name) or like.is_empty() { "{name}/" } else { "{like.sorted()[0]}/" })
  }

  spelled.trim_suffix("/")
}

// Follows a row as README.md's table says, and keeps rule 8. Returns its line, which may be empty.
fn follow_slowly(line: Line, lent: [Held], edit own: List<Held>) -> Text {
  (size, from, to) = line
  target = spelled_on(own, to)
  if own.any(file => file.0 == target and file.1.size == size) and not target.contains(".Trash/") {
    return ""
  }

  if own.any(file => "{file.0}/".starts_with("{target}/") or target.starts_with("{file.0}/")) {
    return "in the way: {to}\n"
  }

  source = spelled_on(lent, from.trim_prefix("./"))
  (_, text) = lent.first_where(file => file.0 == source and not source.contains(".Trash/"))
    else return "missing: {from}\n"
  if text.size != size {
    return "changed: {from}, now {text.size.with_noun("byte", "bytes")}\n"
  }

  own.push((target, text))
  "copied: {to}\n"
}

test "the command agrees with a plain model" (theirs: DrawnFiles, mine: DrawnFiles, rows: DrawnRows)
    with scenarios {
  lent = drive_of(theirs, 'a')
  own = drive_of(mine, 'm')
  lines: List<Line> = rows.filter_map(row => {
    file = copy row.unless else try theirs.get(row.lent % max(theirs.size, 1))
    (file.size, "./{path_of(file.names)}", path_of(row.to))
  })

  var after = copy own, printed = List<Text>()
  for line in lines { printed.push(follow_slowly(line, lent, edit after)) }
  copied = after.size - own.size
  owned = printed.count(line => line.is_empty())
  left = lines.size - copied - owned
  stdout = printed.join("") + "{copied} copied, {owned} already yours, {left} not copied\n"

  with_drives(lent, own, list_of(lines), () => {
    expect run_command(command) == CommandResult { exit_code: min(left, 1), stdout }
    expect files_on("me") == after.sorted() and files_on("ana") == lent.sorted()
  })
}
