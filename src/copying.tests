// These tests run `drives copy` on a simulated machine, from the folder ana to the folder me.
import file_details
import io
import sim
import tasks
import server/scenarios {
  CommandResult, check_concurrent, main_host, power_loss, remove_file, run_command, wait,
  write_file,
}
import ./command_helpers { refused }
import ./copying_helpers { Held, command, course, files_on, list_for, list_of, partly, with_drives }
import ./helpers { unfinished_name }

fn is_there(path: Str) -> Bool {
  main_host().run_function(() => io.Folder.open_to_read(".").exists(path))
}

// Finding a row's files

test "a list from Windows finds names in another case, or with a Mac's accents" with scenarios {
  list = list_of([
    (5, `E:\Cursos\Python\a.mp4`, "Python/a.mp4"),
    (7, `E:\Cursos\Python\guía.pdf`, "Python/guía.pdf"),
    (0, `E:\Cursos\Python\__init__.py`, "Python/__init__.py"),
  ])
  lent: List<Held> = [
    ("cursos/PYTHON/gui\u{301}a.pdf", "guide 2"),
    ("cursos/PYTHON/__init__.py", ""),
  ]
  stdout = """
    copied: Python/guía.pdf
    copied: Python/__init__.py
    2 copied, 1 already yours, 0 not copied

    """
  with_drives(lent, [("python/A.MP4", "aaaaa")], "\u{feff}" + list.replace("\n", "\r\n"), () => {
    expect run_command(command) == CommandResult { stdout }
    expect files_on("me")
      == [("python/A.MP4", "aaaaa"), ("python/__init__.py", ""), ("python/guía.pdf", "guide 2")]
  })
}

test "an older list is followed as it's written, even beside the changed name" with scenarios {
  file: Held = ("Python/¿qué es?.mp4", "aaaaa")
  own: Held = (each("notas.txt", "Python/¿qué es_.mp4"), "nnnnn")
  stdout = "copied: Python/¿qué es?.mp4\n1 copied, 0 already yours, 0 not copied\n"
  with_drives([file], [own], list_of([(5, "./{file.0}", file.0)]), () => {
    expect run_command(command) == CommandResult { stdout }
    expect files_on("me") == [file, own].sorted()
  })
}

test "no link is followed below either top, though a top may be one" with scenarios {
  list = list_of([
    (1, "./to file", "A/1"),
    (1, "./to folder/a", "A/2"),
    (1, "./A/a", "to file"),
    (1, "./A/a", "to folder/a"),
    (1, "./A/a", "to folder/b"),
  ])
  stdout = """
    missing: ./to file
    missing: ./to folder/a
    in the way: to file
    in the way: to folder/a
    in the way: to folder/b
    0 copied, 0 already yours, 5 not copied

    """
  with_drives([("A/a", "a")], [("A/a", "m")], list, () => {
    main_host().run_function(
      () => for top in ["ana", "me"] {
        file_details.make_symlink("A/a", "./{top}/to file")
        file_details.make_symlink("A", "./{top}/to folder")
      }
    )
    main_host().run_function(() => file_details.make_symlink("me", "usb"))

    expect run_command("copy list.txt --from ana --to usb") == partly(stdout)
    expect run_command("copy list.txt --from me --to usb")
      == refused("--from and --to are the same folder")
  })
}

// Rows that aren't copied

test "what's in the way is left alone" with scenarios {
  lent: List<Held> = [
    ("Python/a.mp4", "aaaaa"),
    ("Python/docs", "ddd"),
    ("Python/tema/b.mp4", "bbbb"),
    ("Python/z.txt", "zz"),
  ]
  own: List<Held> = [
    ("Python/A.mp4", "my own"),
    ("Python/Tema", "notes"),
    ("Python/docs/x.txt", "x"),
  ]
  stdout = """
    in the way: Python/a.mp4
    in the way: Python/docs
    in the way: Python/tema/b.mp4
    copied: Python/z.txt
    1 copied, 0 already yours, 3 not copied

    """
  with_drives(lent, own, list_for(lent), () => {
    expect run_command(command) == partly(stdout)
    expect files_on("me") == own + [("Python/z.txt", "zz")]
  })
}

test "what the lender no longer has is reported, and makes no folder" with scenarios {
  list = list_of([
    (5, "./Python/a.mp4", "Python/a.mp4"),
    (4, "./Python/b.mp4", "Python/b.mp4"),
    (3, "./Python/docs", "Python/docs"),
    (2, "./.Trash-1000/Python/c.txt", "Python/c.txt"),
    (2, "./Python/z.txt", "Python/z.txt"),
    (2, "./one", "Other/one"),
    (2, "./long", "Other/long"),
    (2, "./one/x", "Other/x"),
  ])
  lent: List<Held> = [
    ("Python/b.mp4", "bbbbbbb"),
    ("Python/docs/x.txt", "xxx"),
    (".Trash-1000/Python/c.txt", "cc"),
    ("Python/z.txt", "zz"),
    ("one", "1"),
    ("long", "l".repeat(1_007)),
  ]
  stdout = """
    missing: ./Python/a.mp4
    changed: ./Python/b.mp4, now 7 bytes
    missing: ./Python/docs
    missing: ./.Trash-1000/Python/c.txt
    copied: Python/z.txt
    changed: ./one, now 1 byte
    changed: ./long, now 1,007 bytes
    missing: ./one/x
    1 copied, 0 already yours, 7 not copied

    """
  with_drives(lent, [("leeme.txt", "hola")], list, () => {
    expect run_command(command) == partly(stdout)
    expect files_on("me") == [("Python/z.txt", "zz"), ("leeme.txt", "hola")]
    expect not is_there("me/Other")
  })
}

test "a row that fails leaves no file, and doesn't stop the rest" with scenarios {
  lent: List<Held> = [("A/large", "l".repeat(50_000)), ("B/b", "b"), ("C/c", "c"), ("D/d", "d")]
  stdout = """
    failed: A/large
    failed: B/b
    failed: C/c
    copied: D/d
    1 copied, 0 already yours, 3 not copied

    """
  with_drives(lent, [("C/mine", "m")], list_for(lent), () => {
    main_host().edit_disk(disk => {
      disk.free_bytes = 20_000
      disk.denied = ["ana/B", "me/C"]
    })

    result = run_command(command)
    expect result.exit_code == 1 and result.stdout == stdout
    expect result.stderr.lines().map(line => line.cut_last(':').1)
      == [some(" the disk is full"), some(" access is denied"), some(" access is denied")]

    main_host().edit_disk(disk => { disk.denied = [] })
    expect files_on("me") == [("C/mine", "m"), ("D/d", "d")] and not is_there("me/B")
  })
}

// Files that nobody holds

test "the trash isn't fetched from under any spelling, and doesn't stand in" with scenarios {
  list = list_of([
    (1, "./.Trash./a", "A/a"),
    (1, "./.Trashes/b", "A/b"),
    (1, "./A/.Trash", "A/.Trash"),
    (1, "./A/.Trash", ".Trash./c"),
  ])
  lent: List<Held> = [(".Trash/a", "a"), (".Trashes./b", "b"), ("A/.Trash", "t")]
  stdout = """
    missing: ./.Trash./a
    missing: ./.Trashes/b
    copied: A/.Trash
    in the way: .Trash./c
    1 copied, 0 already yours, 3 not copied

    """
  with_drives(lent, [(".Trash/c", "c")], list, () => {
    expect run_command(command) == partly(stdout)
  })
}

test "an unfinished copy that an older list names isn't fetched, and doesn't stand in"
    with scenarios {
  lent: List<Held> = [("A/{unfinished_name}", "a"), ("B/{unfinished_name}", "b")]
  list = list_of([
    (1, "./A/{unfinished_name}", "A/{unfinished_name}"),
    (1, "./A/{unfinished_name}.", "A/a"),
    (1, "./B/{unfinished_name}", "B/{unfinished_name}"),
  ])
  stdout = """
    missing: ./A/{unfinished_name}
    missing: ./A/{unfinished_name}.
    in the way: B/{unfinished_name}
    0 copied, 0 already yours, 3 not copied

    """
  with_drives(lent, [lent[1]], list, () => { expect run_command(command) == partly(stdout) })
}

test "rows that meet an unfinished copy or my trash don't stop a later row" with scenarios {
  lent: List<Held> = [("A/{unfinished_name}", "a"), ("B/{unfinished_name}", "b"), ("A/c", "c")]
  own: List<Held> = [(".Trash/c", "c"), ("B/{unfinished_name}", "b")]
  list = list_of([
    (1, "./A/{unfinished_name}", "A/{unfinished_name}"),
    (1, "./B/{unfinished_name}", "B/{unfinished_name}"),
    (1, "./A/c", ".Trash/c"),
    (1, "./A/c", "A/c"),
  ])
  stdout = """
    missing: ./A/{unfinished_name}
    in the way: B/{unfinished_name}
    in the way: .Trash/c
    copied: A/c
    1 copied, 0 already yours, 3 not copied

    """
  with_drives(lent, own, list, () => {
    expect run_command(command) == partly(stdout)
    expect files_on("me") == (own + [("A/c", "c")]).sorted()
  })
}

// Refusals

test "nothing is copied from a damaged list, or without two folders" with scenarios {
  lent: List<Held> = [("Python/a.mp4", "aaaaa"), ("Python/b.mp4", "bbbb")]
  list = list_for(lent)
  with_drives(lent, [], list, () => {
    expect run_command("copy list.txt --from eva --to me")
      == refused("--from needs an existing folder: eva: no such file or folder")
    expect run_command("copy list.txt --from ana --to list.txt")
      == refused("--to needs an existing folder: list.txt: it isn't a folder")
    expect run_command("copy list.txt --from ana --to me/../ana/")
      == refused("--from and --to are the same folder")
    expect run_command("copy eva.txt --from ana --to me")
      == refused("eva.txt: no such file or folder")

    write_file("list.txt", list.trim_suffix("4\t./Python/b.mp4\tPython/b.mp4\n"))
    expect run_command(command) == refused("the list was cut short or changed")
    write_file("list.txt", list.replace("\tPython/b.mp4", "\tPython/../../b.mp4"))
    expect run_command(command) == refused("line 4 can't be read")
    expect not is_there("me/Python")
  })
}

// Files that change during a run

// More than a run makes to copy one file.
const file_operations = 70

// Runs the command, and does something else just before one of its file operations.
fn run_disturbed(disturb: concurrent fn()) -> CommandResult {
  operation = each(1..=file_operations)
  (result, disturbed) =
    sim.pause_at_file_operation(operation, 1m, () => run_command(command), _ => disturb())
  if operation == file_operations { expect disturbed is none }
  result
}

test "a file that changes meanwhile is copied as it was, as it is, or not at all" with scenarios {
  first = "1".repeat(20_000)
  second = "2".repeat(each(10_000, 20_000, 30_000))
  with_drives([("A/a", first)], [], list_for([("A/a", first)]), () => {
    result = run_disturbed(() => {
      wait(1s)
      main_host().run_function(() => {
        file = io.open_to_write("ana/A/a")
        file.write_at(0, second)
        file.resize(second.size)
      })
    })

    if result.exit_code == 0 {
      expect files_on("me") is [("A/a", text)]
        and text.size == first.size
        and (text == first or text == second)
    } else {
      expect result.stdout.starts_with("failed: A/a\n") or result.stdout.starts_with("changed: ")
      expect files_on("me").is_empty()
    }
  })
}

test "a file that I save at the same place meanwhile isn't replaced" with scenarios {
  lent: List<Held> = [("A/a", "lent")]
  with_drives(lent, [("A/b", "b")], list_for(lent), () => {
    result = run_disturbed(() => main_host().run_function(() => {
      io.save_new("me/A/a", "my own") catch io.Error { reason: :exists, .. } {}
    }))

    expect files_on("me")
      == [("A/a", if result.exit_code == 0 { "lent" } else { "my own" }), ("A/b", "b")]
  })
}

// Interrupted runs

// These look like the unfinished files of other programs, and of another list.
const lookalikes: List<Held> = [
  ("Python/tema 1/.b.part", "1"),
  ("Python/tema 1/.drives-{"0".repeat(32)}-{"0".repeat(16)}.part", "2"),
  ("c.tmp", "3"),
]

// Each copy is whole if it's there, and is there if it was reported. Nothing else has changed.
fn check_copies(own: [Held], stdout: Str) {
  now = files_on("me")
  expect own.all(file => now.has(file)) and files_on("ana") == course.sorted()
  for (path, text) in course {
    match now.first_where(file => file.0 == path) {
      some(file) => { expect file.1 == text }
      none => { expect not stdout.contains("copied: {path}\n") }
    }
  }
}

test "whatever stops a run, the copies are whole, and the next run finishes" with scenarios {
  set_time_limit(120s)
  own = each(copy lookalikes, [])
  is_cut_between = each(false, true)
  with_drives(course, own, list_for(course), () => {
    first = simulate(() => run_command(command))
    if is_cut_between { power_loss() }
    check_copies(own, first.stdout)

    second = run_command(command)
    expect second.exit_code == 0 and second.stderr == ""
    power_loss()
    expect files_on("me") == (copy course + own).sorted()
  })
}

test "unfinished copies are removed even if their row can no longer be copied" with scenarios {
  lent: List<Held> = [("A/a", "lent")]
  with_drives(lent, [], list_for(lent), () => {
    _ = simulate(only: [:crash], () => run_command(command))
    remove_file("ana/A/a")
    result = run_command(command)
    expect files_on("me") == if result.exit_code == 0 { copy lent } else { [] }
  })
}

// Two runs at once

test "two runs at once act as if one came after the other" with scenarios {
  other = each(list_for([("A/a", "1")]), list_of([(1, "./A/b", "a/A")]))
  with_drives([("A/a", "1"), ("A/b", "2")], [], list_for([("A/a", "1")]), () => {
    write_file("other.txt", other)
    check_concurrent(command, "copy other.txt --from ana --to me")
  })
}

test "two runs at once harm no file, on a disk like FAT that has no locks" with scenarios {
  with_drives(course, lookalikes, list_for(course), () => {
    main_host().edit_disk(disk => {
      disk.has_flock = false
      disk.supports_links = false
      disk.ignores_case = true
      disk.fixed_mode = 0o755
    })

    results = simulate(only: [:slow], () => tasks.map_index(2, _ => run_command(command)))
    for result in results { check_copies(lookalikes, result.stdout) }
    expect run_command(command).exit_code == 0
    expect files_on("me") == (copy course + lookalikes).sorted()
  })
}
