// Sets up a simulated machine for `drives copy`, with the lender's drive in the folder ana and the
// borrower's in the folder me.
import io
import server/scenarios { CommandResult, main_host, write_file }
import ./counts { counted }
import ./main as drives

pub const command = "copy list.txt --from ana --to me"

// A path and what the file holds.
pub type Held = (Text, Text)

// A size, a `from` and a `to`.
pub type Line = (Int, Text, Text)

pub fn list_of(lines: [Line]) -> Text {
  total = counted(lines.sum(line => line.0), "byte")
  "# Copy from ana's drive: {counted(lines.size, "file")}, {total}\n# bytes\tfrom\tto\n"
    + lines.map(((size, from, to)) => "{size}\t{from}\t{to}\n").join("")
}

// Rows that copy each file to the path that it has on the lender's drive.
pub fn list_for(files: [Held]) -> Text {
  list_of(files.map(((path, text)) => (text.size, "./{path}", path)))
}

pub fn with_drives(lent: [Held], own: [Held], list: Str, scene: fn()) {
  scenarios.run(drives.main, autostart: false, () => {
    main_host().run_function(() => for top in ["ana", "me"] { io.make_folders("./{top}") })
    for (path, text) in lent { write_file("ana/{path}", text) }
    for (path, text) in own { write_file("me/{path}", text) }
    write_file("list.txt", list)
    scene()
  })
}

// Every file below that top, in order.
pub fn files_on(top: Str) -> List<Held> {
  main_host().run_function(() => {
    folder = io.Folder.open_to_read("./{top}")
    files = folder.walk(enter: _ => true).filter(entry => entry.stat.kind is :file)
    files.map(entry => (entry.name, folder.read_text(entry.name))).sorted()
  })
}

pub fn partly(stdout: Str) -> CommandResult { CommandResult { exit_code: 1, stdout } }

pub const course: List<Held> = [
  ("Python/tema 1/ejemplos/a.mp4", "a".repeat(9_000)),
  ("Python/tema 1/b", "bb"),
  ("c", ""),
]
