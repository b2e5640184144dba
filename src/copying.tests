// These tests run `drives copy` on a simulated machine, from the folder ana to the folder me.
import file_details
import io
import sim
import tasks
import server/scenarios {
  CommandResult, check_concurrent, main_host, power_loss, remove_file, run_command, wait,
  write_file,
}
import ./command_helpers { one_drive_plan, refused }
import ./counts { counted }
import ./helpers { listing_by, ls_listing_of, unfinished_name }
import ./listing { Lister }
import ./main as drives

const command = "copy list.txt --from ana --to me"

// A path and what the file holds.
type Held = (Text, Text)

// A size, a `from` and a `to`.
type Line = (Int, Text, Text)

fn list_of(lines: [Line]) -> Text {
  total = counted(lines.sum(line => line.0), "byte")
  "# Copy from ana's drive: {counted(lines.size, "file")}, {total}\n# bytes\tfrom\tto\n"
    + lines.map(((size, from, to)) => "{size}\t{from}\t{to}\n").join("")
}

fn with_drives(lent: [Held], own: [Held], list: Str, scene: fn()) {
  scenarios.run(drives.main, autostart: false, () => {
    main_host().run_function(() => for top in ["ana", "me"] { io.make_folders("./{top}") })
    for (path, text) in lent { write_file("ana/{path}", text) }
    for (path, text) in own { write_file("me/{path}", text) }
    write_file("list.txt", list)
    scene()
  })
}

// Every file below that top, in order.
fn files_on(top: Str) -> List<Held> {
  main_host().run_function(() => {
    folder = io.Folder.open_to_read("./{top}")
    files = folder.walk(enter: _ => true).filter(entry => entry.stat.kind is :file)
    files.map(entry => (entry.name, folder.read_text(entry.name))).sorted()
  })
}

fn is_there(path: Str) -> Bool {
  main_host().run_function(() => io.Folder.open_to_read(".").exists(path))
}

fn partly(stdout: Str) -> CommandResult { CommandResult { exit_code: 1, stdout } }

test "a plan's list is followed, and a second run has nothing left" with scenarios {
  lent: List<Held> = [
    ("Cursos/Python/a.mp4", "aaaaa"),
    ("Cursos/Python/guía.pdf", "guide 2"),
    ("Cursos/Python/tema 1/b.mp4", "bbbb"),
  ]
  own: List<Held> = [("Python/a.mp4", "aaaaa"), ("Python/guía.pdf", "old")]
  made: List<Held> = [("Python/guía (7 bytes).pdf", "guide 2"), ("Python/tema 1/b.mp4", "bbbb")]
  stdout = """
    copied: Python/guía (7 bytes).pdf
    copied: Python/tema 1/b.mp4
    2 copied, 0 already yours, 0 not copied

    """
  lister = each(Lister.all)
  with_drives(lent, own, "", () => {
    write_file("ana.txt", listing_by(lister, lent.map(file => (file.0, file.1.size))))
    write_file("me.txt", listing_by(:ls, own.map(file => (file.0, file.1.size))))
    expect run_command("plan ana.txt --have me.txt -w Python -f 1MB --cluster 1 -o lists").exit_code
      == 0

    follow = "copy lists/ana.txt --from ana --to me"
    expect run_command(follow) == CommandResult { stdout }
    expect run_command(follow)
      == CommandResult { stdout: "0 copied, 2 already yours, 0 not copied\n" }
    expect files_on("me") == (own + made).sorted() and files_on("ana") == lent
  })
}

test "a list from Windows finds names in another case, or with a Mac's accents" with scenarios {
  list = list_of([
    (5, `E:\Cursos\Python\a.mp4`, "Python/a.mp4"),
    (7, `E:\Cursos\Python\guía.pdf`, "Python/guía.pdf"),
    (0, `E:\Cursos\Python\__init__.py`, "Python/__init__.py"),
  ])
  lent: List<Held> = [
    ("cursos/PYTHON/gui\u{301}a.pdf", "guide 2"),
    ("cursos/PYTHON/__init__.py", ""),
  ]
  stdout = """
    copied: Python/guía.pdf
    copied: Python/__init__.py
    2 copied, 1 already yours, 0 not copied

    """
  with_drives(lent, [("python/A.MP4", "aaaaa")], "\u{feff}" + list.replace("\n", "\r\n"), () => {
    expect run_command(command) == CommandResult { stdout }
    expect files_on("me")
      == [("python/A.MP4", "aaaaa"), ("python/__init__.py", ""), ("python/guía.pdf", "guide 2")]
  })
}

// Rows that copy each file to the path that it has on the lender's drive.
fn list_for(files: [Held]) -> Text {
  list_of(files.map(((path, text)) => (text.size, "./{path}", path)))
}

test "what's in the way is left alone" with scenarios {
  lent: List<Held> = [
    ("Python/a.mp4", "aaaaa"),
    ("Python/docs", "ddd"),
    ("Python/tema/b.mp4", "bbbb"),
    ("Python/z.txt", "zz"),
  ]
  own: List<Held> = [
    ("Python/A.mp4", "my own"),
    ("Python/Tema", "notes"),
    ("Python/docs/x.txt", "x"),
  ]
  stdout = """
    in the way: Python/a.mp4
    in the way: Python/docs
    in the way: Python/tema/b.mp4
    copied: Python/z.txt
    1 copied, 0 already yours, 3 not copied

    """
  with_drives(lent, own, list_for(lent), () => {
    expect run_command(command) == partly(stdout)
    expect files_on("me") == own + [("Python/z.txt", "zz")]
  })
}

test "what the lender no longer has is reported, and makes no folder" with scenarios {
  list = list_of([
    (5, "./Python/a.mp4", "Python/a.mp4"),
    (4, "./Python/b.mp4", "Python/b.mp4"),
    (3, "./Python/docs", "Python/docs"),
    (2, "./.Trash-1000/Python/c.txt", "Python/c.txt"),
    (2, "./Python/z.txt", "Python/z.txt"),
    (2, "./one", "Other/one"),
    (2, "./long", "Other/long"),
    (2, "./one/x", "Other/x"),
  ])
  lent: List<Held> = [
    ("Python/b.mp4", "bbbbbbb"),
    ("Python/docs/x.txt", "xxx"),
    (".Trash-1000/Python/c.txt", "cc"),
    ("Python/z.txt", "zz"),
    ("one", "1"),
    ("long", "l".repeat(1_007)),
  ]
  stdout = """
    missing: ./Python/a.mp4
    changed: ./Python/b.mp4, now 7 bytes
    missing: ./Python/docs
    missing: ./.Trash-1000/Python/c.txt
    copied: Python/z.txt
    changed: ./one, now 1 byte
    changed: ./long, now 1,007 bytes
    missing: ./one/x
    1 copied, 0 already yours, 7 not copied

    """
  with_drives(lent, [("leeme.txt", "hola")], list, () => {
    expect run_command(command) == partly(stdout)
    expect files_on("me") == [("Python/z.txt", "zz"), ("leeme.txt", "hola")]
    expect not is_there("me/Other")
  })
}

test "the trash isn't fetched from under any spelling, and doesn't stand in" with scenarios {
  list = list_of([
    (1, "./.Trash./a", "A/a"),
    (1, "./.Trashes/b", "A/b"),
    (1, "./A/.Trash", "A/.Trash"),
    (1, "./A/.Trash", ".Trash./c"),
  ])
  lent: List<Held> = [(".Trash/a", "a"), (".Trashes./b", "b"), ("A/.Trash", "t")]
  stdout = """
    missing: ./.Trash./a
    missing: ./.Trashes/b
    copied: A/.Trash
    in the way: .Trash./c
    1 copied, 0 already yours, 3 not copied

    """
  with_drives(lent, [(".Trash/c", "c")], list, () => {
    expect run_command(command) == partly(stdout)
  })
}

test "an unfinished copy that an older list names isn't fetched, and doesn't stand in"
    with scenarios {
  lent: List<Held> = [("A/{unfinished_name}", "a"), ("B/{unfinished_name}", "b")]
  list = list_of([
    (1, "./A/{unfinished_name}", "A/{unfinished_name}"),
    (1, "./A/{unfinished_name}.", "A/a"),
    (1, "./B/{unfinished_name}", "B/{unfinished_name}"),
  ])
  stdout = """
    missing: ./A/{unfinished_name}
    missing: ./A/{unfinished_name}.
    in the way: B/{unfinished_name}
    0 copied, 0 already yours, 3 not copied

    """
  with_drives(lent, [lent[1]], list, () => { expect run_command(command) == partly(stdout) })
}

test "no link is followed below either top, though a top may be one" with scenarios {
  list = list_of([
    (1, "./to file", "A/1"),
    (1, "./to folder/a", "A/2"),
    (1, "./A/a", "to file"),
    (1, "./A/a", "to folder/a"),
    (1, "./A/a", "to folder/b"),
  ])
  stdout = """
    missing: ./to file
    missing: ./to folder/a
    in the way: to file
    in the way: to folder/a
    in the way: to folder/b
    0 copied, 0 already yours, 5 not copied

    """
  with_drives([("A/a", "a")], [("A/a", "m")], list, () => {
    main_host().run_function(
      () => for top in ["ana", "me"] {
        file_details.make_symlink("A/a", "./{top}/to file")
        file_details.make_symlink("A", "./{top}/to folder")
      }
    )
    main_host().run_function(() => file_details.make_symlink("me", "usb"))

    expect run_command("copy list.txt --from ana --to usb") == partly(stdout)
    expect run_command("copy list.txt --from me --to usb")
      == refused("--from and --to are the same folder")
  })
}

test "nothing is copied from a damaged list, or without two folders" with scenarios {
  lent: List<Held> = [("Python/a.mp4", "aaaaa"), ("Python/b.mp4", "bbbb")]
  list = list_for(lent)
  with_drives(lent, [], list, () => {
    expect run_command("copy list.txt --from eva --to me")
      == refused("--from needs an existing folder: eva: no such file or folder")
    expect run_command("copy list.txt --from ana --to list.txt")
      == refused("--to needs an existing folder: list.txt: it isn't a folder")
    expect run_command("copy list.txt --from ana --to me/../ana/")
      == refused("--from and --to are the same folder")
    expect run_command("copy eva.txt --from ana --to me")
      == refused("eva.txt: no such file or folder")

    write_file("list.txt", list.trim_suffix("4\t./Python/b.mp4\tPython/b.mp4\n"))
    expect run_command(command) == refused("the list was cut short or changed")
    write_file("list.txt", list.replace("\tPython/b.mp4", "\tPython/../../b.mp4"))
    expect run_command(command) == refused("line 4 can't be read")
    expect not is_there("me/Python")
  })
}

test "a row that fails leaves no file, and doesn't stop the rest" with scenarios {
  lent: List<Held> = [("A/large", "l".repeat(50_000)), ("B/b", "b"), ("C/c", "c"), ("D/d", "d")]
  stdout = """
    failed: A/large
    failed: B/b
    failed: C/c
    copied: D/d
    1 copied, 0 already yours, 3 not copied

    """
  with_drives(lent, [("C/mine", "m")], list_for(lent), () => {
    main_host().edit_disk(disk => {
      disk.free_bytes = 20_000
      disk.denied = ["ana/B", "me/C"]
    })

    result = run_command(command)
    expect result.exit_code == 1 and result.stdout == stdout
    expect result.stderr.lines().map(line => line.cut_last(':').1)
      == [some(" the disk is full"), some(" access is denied"), some(" access is denied")]

    main_host().edit_disk(disk => { disk.denied = [] })
    expect files_on("me") == [("C/mine", "m"), ("D/d", "d")] and not is_there("me/B")
  })
}

// More than a run makes to copy one file.
const file_operations = 70

// Runs the command, and does something else just before one of its file operations.
fn run_disturbed(disturb: concurrent fn()) -> CommandResult {
  operation = each(1..=file_operations)
  (result, disturbed) =
    sim.pause_at_file_operation(operation, 1m, () => run_command(command), _ => disturb())
  if operation == file_operations { expect disturbed is none }
  result
}

test "a file that changes meanwhile is copied as it was, as it is, or not at all" with scenarios {
  first = "1".repeat(20_000)
  second = "2".repeat(each(10_000, 20_000, 30_000))
  with_drives([("A/a", first)], [], list_for([("A/a", first)]), () => {
    result = run_disturbed(() => {
      wait(1s)
      main_host().run_function(() => {
        file = io.open_to_write("ana/A/a")
        file.write_at(0, second)
        file.resize(second.size)
      })
    })

    if result.exit_code == 0 {
      expect files_on("me") is [("A/a", text)]
        and text.size == first.size
        and (text == first or text == second)
    } else {
      expect result.stdout.starts_with("failed: A/a\n") or result.stdout.starts_with("changed: ")
      expect files_on("me").is_empty()
    }
  })
}

test "a file that I save at the same place meanwhile isn't replaced" with scenarios {
  lent: List<Held> = [("A/a", "lent")]
  with_drives(lent, [("A/b", "b")], list_for(lent), () => {
    result = run_disturbed(() => main_host().run_function(() => {
      io.save_new("me/A/a", "my own") catch io.Error { reason: :exists, .. } {}
    }))

    expect files_on("me")
      == [("A/a", if result.exit_code == 0 { "lent" } else { "my own" }), ("A/b", "b")]
  })
}

const course: List<Held> = [
  ("Python/tema 1/ejemplos/a.mp4", "a".repeat(9_000)),
  ("Python/tema 1/b", "bb"),
  ("c", ""),
]

// These look like the unfinished files of other programs, and of another list.
const lookalikes: List<Held> = [
  ("Python/tema 1/.b.part", "1"),
  ("Python/tema 1/.drives-{"0".repeat(32)}-{"0".repeat(16)}.part", "2"),
  ("c.tmp", "3"),
]

// Each copy is whole if it's there, and is there if it was reported. Nothing else has changed.
fn check_copies(own: [Held], stdout: Str) {
  now = files_on("me")
  expect own.all(file => now.has(file)) and files_on("ana") == course.sorted()
  for (path, text) in course {
    match now.first_where(file => file.0 == path) {
      some(file) => { expect file.1 == text }
      none => { expect not stdout.contains("copied: {path}\n") }
    }
  }
}

test "whatever stops a run, the copies are whole, and the next run finishes" with scenarios {
  set_time_limit(120s)
  own = each(copy lookalikes, [])
  is_cut_between = each(false, true)
  with_drives(course, own, list_for(course), () => {
    first = simulate(() => run_command(command))
    if is_cut_between { power_loss() }
    check_copies(own, first.stdout)

    second = run_command(command)
    expect second.exit_code == 0 and second.stderr == ""
    power_loss()
    expect files_on("me") == (copy course + own).sorted()
  })
}

test "unfinished copies are removed even if their row can no longer be copied" with scenarios {
  lent: List<Held> = [("A/a", "lent")]
  with_drives(lent, [], list_for(lent), () => {
    _ = simulate(only: [:crash], () => run_command(command))
    remove_file("ana/A/a")
    result = run_command(command)
    expect files_on("me") == if result.exit_code == 0 { copy lent } else { [] }
  })
}

test "two runs at once act as if one came after the other" with scenarios {
  other = each(list_for([("A/a", "1")]), list_of([(1, "./A/b", "a/A")]))
  with_drives([("A/a", "1"), ("A/b", "2")], [], list_for([("A/a", "1")]), () => {
    write_file("other.txt", other)
    check_concurrent(command, "copy other.txt --from ana --to me")
  })
}

test "two runs at once harm no file, on a disk like FAT that has no locks" with scenarios {
  with_drives(course, lookalikes, list_for(course), () => {
    main_host().edit_disk(disk => {
      disk.has_flock = false
      disk.supports_links = false
      disk.ignores_case = true
      disk.fixed_mode = 0o755
    })

    results = simulate(only: [:slow], () => tasks.map_index(2, _ => run_command(command)))
    for result in results { check_copies(lookalikes, result.stdout) }
    expect run_command(command).exit_code == 0
    expect files_on("me") == (copy course + lookalikes).sorted()
  })
}

// With so few names, rows often meet each other, and files that are spelled another way.
table Name | text: Str {
  lower    | "a"
  upper    | "A"
  dotted   | "a."
  other    | "b"
  trash    | ".Trash"
}

type Names = List<Name> where 1 <= it.size <= 3
type TinySize = Int where 1 <= it <= 2
data DrawnFile { names: Names, size: TinySize }
type DrawnFiles = List<DrawnFile> where it.size <= 6

// A row is mostly for one of the lender's files, so that many are copied.
data DrawnRow { lent: u8, unless: DrawnFile?, to: Names }
type DrawnRows = List<DrawnRow> where it.size <= 6

fn path_of(names: [Name]) -> Text { names.map(name => name.text).join("/") }

// Leaves out the files that clash with earlier ones. No two have the same bytes.
fn drive_of(files: [DrawnFile], first_letter: u8) -> List<Held> {
  var held = List<Held>()
  for at, file in files {
    path = path_of(file.names)
    if held.any(other => "{other.0}/".starts_with("{path}/") or path.starts_with("{other.0}/")) {
      continue
    }

    held.push((path, "{Char(first_letter + u8(at))}".repeat(file.size)))
  }

  held
}

// How the path is spelled on a drive that has these files.
fn spelled_on(files: [Held], path: Str) -> Text {
  var spelled = ""
  for name in path.split('/') {
    here = files.filter_map(file => file.0.strip_prefix(spelled).map(rest => "{rest.cut('/').0}"))
    like = here.filter(
      other => other.lower_ascii().trim_suffix(".") == name.lower_ascii().trim_suffix(".")
    )
    spelled.add(if like.has(name) or like.is_empty() { "{name}/" } else { "{like.sorted()[0]}/" })
  }

  spelled.trim_suffix("/")
}

// Follows a row as README.md's table says, and keeps rule 8. Returns its line, which may be empty.
fn follow_slowly(line: Line, lent: [Held], edit own: List<Held>) -> Text {
  (size, from, to) = line
  target = spelled_on(own, to)
  if own.any(file => file.0 == target and file.1.size == size) and not target.contains(".Trash/") {
    return ""
  }

  if own.any(file => "{file.0}/".starts_with("{target}/") or target.starts_with("{file.0}/")) {
    return "in the way: {to}\n"
  }

  source = spelled_on(lent, from.trim_prefix("./"))
  (_, text) = lent.first_where(file => file.0 == source and not source.contains(".Trash/"))
    else return "missing: {from}\n"
  if text.size != size {
    return "changed: {from}, now {text.size.with_noun("byte", "bytes")}\n"
  }

  own.push((target, text))
  "copied: {to}\n"
}

test "the command agrees with a plain model" (theirs: DrawnFiles, mine: DrawnFiles, rows: DrawnRows)
    with scenarios {
  lent = drive_of(theirs, 'a')
  own = drive_of(mine, 'm')
  lines: List<Line> = rows.filter_map(row => {
    file = copy row.unless else try theirs.get(row.lent % max(theirs.size, 1))
    (file.size, "./{path_of(file.names)}", path_of(row.to))
  })

  var after = copy own, printed = List<Text>()
  for line in lines { printed.push(follow_slowly(line, lent, edit after)) }
  copied = after.size - own.size
  owned = printed.count(line => line.is_empty())
  left = lines.size - copied - owned
  stdout = printed.join("") + "{copied} copied, {owned} already yours, {left} not copied\n"

  with_drives(lent, own, list_of(lines), () => {
    expect run_command(command) == CommandResult { exit_code: min(left, 1), stdout }
    expect files_on("me") == after.sorted() and files_on("ana") == lent.sorted()
  })
}

// Plans for all of one folder, follows the list, and checks that the next plan has nothing to
// fetch, and counts `owned` files as mine.
fn check_whole_job(want: Str, lent: [Held], own: [Held], planned: Str, made: [Held], owned: Int) {
  plan = "plan ana.txt --have me.txt --want '{want}' --free 1MB --cluster 1"
  copied = made.map(file => "copied: {file.0}\n").join("")
  with_drives(lent, own, "", () => {
    write_file("ana.txt", listing_of("ana"))
    write_file("me.txt", listing_of("me"))
    expect run_command("{plan} --out lists") == CommandResult { stdout: planned }
    expect run_command("copy lists/ana.txt --from ana --to me")
      == CommandResult { stdout: "{copied}{made.size} copied, 0 already yours, 0 not copied\n" }
    expect files_on("me") == (own + made).sorted() and files_on("ana") == lent.sorted()

    write_file("me.txt", listing_of("me"))
    expect run_command(plan).stdout
      == "Borrow no drives.\n\n{want}: {owned} already yours, 0 to copy\n"
  })
}

fn listing_of(top: Str) -> Text {
  listing_by(:ls, files_on(top).map(file => (file.0, file.1.size)))
}

test "files are copied under names that FAT can hold, and aren't fetched again" with scenarios {
  lent: List<Held> = [
    ("Cursos/C++: básico/Tema 1: ¿qué es?.mp4", "aaaaa"),
    ("Cursos/C++: básico/Tema 2: listas/a:b*c?d\"e<f>g|h.txt", "bbb"),
    ("Cursos/C++: básico/Tema 2: listas/aux.c", "cccc"),
  ]
  made: List<Held> = [
    ("C++_ básico/Tema 1_ ¿qué es_.mp4", "aaaaa"),
    ("C++_ básico/Tema 2_ listas/a_b_c_d_e_f_g_h.txt", "bbb"),
    ("C++_ básico/Tema 2_ listas/aux.c", "cccc"),
  ]
  planned = one_drive_plan("ana: 3 files, 12 bytes", "C++: básico: 0 already yours, 3 to copy")
  check_whole_job("C++: básico", lent, [("notas.txt", "n")], planned, made, owned: 3)
}

test "an older list is followed as it's written, even beside the changed name" with scenarios {
  file: Held = ("Python/¿qué es?.mp4", "aaaaa")
  own: Held = (each("notas.txt", "Python/¿qué es_.mp4"), "nnnnn")
  stdout = "copied: Python/¿qué es?.mp4\n1 copied, 0 already yours, 0 not copied\n"
  with_drives([file], [own], list_of([(5, "./{file.0}", file.0)]), () => {
    expect run_command(command) == CommandResult { stdout }
    expect files_on("me") == [file, own].sorted()
  })
}

test "on a Linux drive, my files and folders still count under their original names"
    with scenarios {
  own: List<Held> = [("Python/Tema 2: listas/a: uno.txt", "aaaaa")]
  lacked: List<Held> = [
    ("Python/Tema 2: listas/b: dos.txt", "bbb"),
    ("Python/Tema 3: mapas/c.txt", "cccc"),
  ]
  made: List<Held> = [
    ("Python/Tema 2: listas/b_ dos.txt", "bbb"),
    ("Python/Tema 3_ mapas/c.txt", "cccc"),
  ]
  planned = one_drive_plan("ana: 2 files, 7 bytes", "Python: 1 already yours, 2 to copy")
  check_whole_job("Python", own + lacked, own, planned, made, owned: 3)
}

// What a member learns from the listing of my drive, as its owner and as a borrower.
fn reports_on_my_drive(files: [Held]) -> List<CommandResult> {
  write_file("me.txt", listing_by(:ls, files.map(file => (file.0, file.1.size))))
  write_file("ana.txt", listing_of("ana"))
  [
    run_command("catalog me.txt"),
    run_command("plan me.txt -w Python -f 1GB"),
    run_command("plan ana.txt --have me.txt -w Python -f 1GB"),
  ]
}

test "wherever a run is killed, only its whole copies count in the next listing" with scenarios {
  with_drives(course, [], list_for(course), () => {
    _ = simulate(only: [:crash], () => run_command(command))
    left = files_on("me")
    expect reports_on_my_drive(left) == reports_on_my_drive(left.filter(file => course.has(file)))
  })
}

test "lists from listings of ../ana and /media/beto are followed from the drives' tops"
    with scenarios {
  ana = ls_listing_of("../ana", [("P/a.mp4", 5), ("leeme.txt", 1)])
  beto = ls_listing_of("/media/beto", [("Cursos/P/b.mp4", 6), ("Cursos/P/c.mp4", 7)])
  planned = """
    Borrow 2 drives:
      beto: 2 files, 13 bytes
      ana: 1 file, 5 bytes
    The copies take up 18 bytes of the 1,000,000 that are free.

    P: 0 already yours, 3 to copy

    These folders may have more files than are listed. Ask ana, beto for a complete listing.

    """
  from_beto = """
    copied: P/b.mp4
    missing: ./Cursos/P/c.mp4
    1 copied, 0 already yours, 1 not copied

    """
  with_drives([("P/a.mp4", "aaaaa"), ("leeme.txt", "b")], [("notas.txt", "n")], "", () => {
    write_file("beto/Cursos/P/b.mp4", "bbbbbb")
    write_file("ana.txt", ana)
    write_file("beto.txt", beto)
    result = run_command("plan ana.txt beto.txt --want P --free 1MB --cluster 1 --out lists")
    expect result.exit_code == 0 and result.stdout == planned
    expect run_command("copy lists/ana.txt --from ana --to me")
      == CommandResult { stdout: "copied: P/a.mp4\n1 copied, 0 already yours, 0 not copied\n" }
    expect run_command("copy lists/beto.txt --from beto --to me") == partly(from_beto)
    expect files_on("me") == [("P/a.mp4", "aaaaa"), ("P/b.mp4", "bbbbbb"), ("notas.txt", "n")]
  })
}

test "a lender's folder .Trash. isn't copied into my trash" with scenarios {
  planned = one_drive_plan("ana: 1 file, 1 byte", "P: 0 already yours, 1 to copy")
  own: Held = (each("P/.Trash/old", "notas.txt"), "n")
  check_whole_job(
    "P",
    [("P/.Trash./x", "i")],
    [own],
    planned,
    [("P/.Trash. (folder)/x", "i")],
    owned: 1,
  )
}

const with_twins: List<Held> = [
  ("P/.Trash./x", "i"),
  ("P/a<b.py", "aaaaa"),
  ("P/a>b.py", "bbbbb"),
  ("P/Makefile", "cc"),
  ("P/makefile", "dd"),
  ("P/solo.txt", "gggg"),
  ("P/T<1/n.txt", "eee"),
  ("P/T>1/n.txt", "fff"),
  ("Viejo/P/solo.txt", "hhhh"),
]

test "twins are all copied, and aren't fetched again" with scenarios {
  made: List<Held> = [
    ("P/.Trash. (folder)/x", "i"),
    ("P/a_b (twin 1).py", "aaaaa"),
    ("P/a_b (twin 2).py", "bbbbb"),
    ("P/Makefile (twin 1)", "cc"),
    ("P/makefile (twin 2)", "dd"),
    ("P/solo.txt", "gggg"),
    ("P/T_1/n (twin 1).txt", "eee"),
    ("P/T_1/n (twin 2).txt", "fff"),
  ]
  planned = one_drive_plan("ana: 8 files, 25 bytes", "P: 0 already yours, 8 to copy")
  check_whole_job("P", with_twins, [("notas.txt", "n")], planned, made, owned: 8)
}

test "my own twins count once each, and stand for a lone file too" with scenarios {
  own: List<Held> = [
    ("P/Makefile", "cc"),
    ("P/SOLO.txt", "ssss"),
    ("P/a_b (twin 1).py", "aaaaa"),
    ("P/solo.txt", "gggg"),
    ("P/.Trash. (folder)/x", "i"),
    ("P/T<1/n.txt", "eee"),
    ("P/T>1/n.txt", "fff"),
  ]
  made: List<Held> = [
    ("P/a_b (twin 2).py", "bbbbb"),
    ("P/Makefile (twin 1)", "cc"),
    ("P/makefile (twin 2)", "dd"),
  ]
  planned = one_drive_plan("ana: 3 files, 9 bytes", "P: 7 already yours, 3 to copy")
  check_whole_job("P", with_twins, own, planned, made, owned: 10)
}

test "twins of twins, twins of another size and a folder that gives way share one plan"
    with scenarios {
  lent: List<Held> = [
    ("P/{unfinished_name}", "g"),
    ("P/N", "fff"),
    ("P/a<b.py", "aaaaa"),
    ("P/a>b.py", "bbbbb"),
    ("P/a_b (twin 1).py", "ccccc"),
    ("P/n", "eee"),
    ("P/docs/x", "dd"),
  ]
  own: List<Held> = [("P/N", "5678"), ("P/docs", "mine"), ("P/n", "1234")]
  made: List<Held> = [
    ("P/a_b (twin 1) (twin 1).py", "aaaaa"),
    ("P/a_b (twin 1) (twin 2).py", "ccccc"),
    ("P/a_b (twin 2).py", "bbbbb"),
    ("P/docs (folder)/x", "dd"),
    ("P/N (twin 1) (3 bytes)", "fff"),
    ("P/n (twin 2) (3 bytes)", "eee"),
  ]
  planned = one_drive_plan("ana: 6 files, 23 bytes", "P: 3 already yours, 6 to copy")
  check_whole_job("P", lent, own, planned, made, owned: 9)
}

test "rows that meet an unfinished copy or my trash don't stop a later row" with scenarios {
  lent: List<Held> = [("A/{unfinished_name}", "a"), ("B/{unfinished_name}", "b"), ("A/c", "c")]
  own: List<Held> = [(".Trash/c", "c"), ("B/{unfinished_name}", "b")]
  list = list_of([
    (1, "./A/{unfinished_name}", "A/{unfinished_name}"),
    (1, "./B/{unfinished_name}", "B/{unfinished_name}"),
    (1, "./A/c", ".Trash/c"),
    (1, "./A/c", "A/c"),
  ])
  stdout = """
    missing: ./A/{unfinished_name}
    in the way: B/{unfinished_name}
    in the way: .Trash/c
    copied: A/c
    1 copied, 0 already yours, 3 not copied

    """
  with_drives(lent, own, list, () => {
    expect run_command(command) == partly(stdout)
    expect files_on("me") == (own + [("A/c", "c")]).sorted()
  })
}
