// These tests make a plan and follow it, on a simulated machine.
import server/scenarios { CommandResult, run_command, write_file }
import ./command_helpers { one_drive_plan }
import ./copying_helpers { Held, command, course, files_on, list_for, partly, with_drives }
import ./helpers { listing_by, ls_listing_of, unfinished_name }
import ./listing { Lister }

// Plans for all of one folder, follows the list, and checks that the next plan has nothing to
// fetch, and counts `owned` files as mine.
fn check_whole_job(want: Str, lent: [Held], own: [Held], planned: Str, made: [Held], owned: Int) {
  plan = "plan ana.txt --have me.txt --want '{want}' --free 1MB --cluster 1"
  copied = made.map(file => "copied: {file.0}\n").join("")
  with_drives(lent, own, "", () => {
    write_file("ana.txt", listing_of("ana"))
    write_file("me.txt", listing_of("me"))
    expect run_command("{plan} --out lists") == CommandResult { stdout: planned }
    expect run_command("copy lists/ana.txt --from ana --to me")
      == CommandResult { stdout: "{copied}{made.size} copied, 0 already yours, 0 not copied\n" }
    expect files_on("me") == (own + made).sorted() and files_on("ana") == lent.sorted()

    write_file("me.txt", listing_of("me"))
    expect run_command(plan).stdout
      == "Borrow no drives.\n\n{want}: {owned} already yours, 0 to copy\n"
  })
}

fn listing_of(top: Str) -> Text {
  listing_by(:ls, files_on(top).map(file => (file.0, file.1.size)))
}

// Lists from each kind of listing

test "a plan's list is followed, and a second run has nothing left" with scenarios {
  lent: List<Held> = [
    ("Cursos/Python/a.mp4", "aaaaa"),
    ("Cursos/Python/guía.pdf", "guide 2"),
    ("Cursos/Python/tema 1/b.mp4", "bbbb"),
  ]
  own: List<Held> = [("Python/a.mp4", "aaaaa"), ("Python/guía.pdf", "old")]
  made: List<Held> = [("Python/guía (7 bytes).pdf", "guide 2"), ("Python/tema 1/b.mp4", "bbbb")]
  stdout = """
    copied: Python/guía (7 bytes).pdf
    copied: Python/tema 1/b.mp4
    2 copied, 0 already yours, 0 not copied

    """
  lister = each(Lister.all)
  with_drives(lent, own, "", () => {
    write_file("ana.txt", listing_by(lister, lent.map(file => (file.0, file.1.size))))
    write_file("me.txt", listing_by(:ls, own.map(file => (file.0, file.1.size))))
    expect run_command("plan ana.txt --have me.txt -w Python -f 1MB --cluster 1 -o lists").exit_code
      == 0

    follow = "copy lists/ana.txt --from ana --to me"
    expect run_command(follow) == CommandResult { stdout }
    expect run_command(follow)
      == CommandResult { stdout: "0 copied, 2 already yours, 0 not copied\n" }
    expect files_on("me") == (own + made).sorted() and files_on("ana") == lent
  })
}

test "lists from listings of ../ana and /media/beto are followed from the drives' tops"
    with scenarios {
  ana = ls_listing_of("../ana", [("P/a.mp4", 5), ("leeme.txt", 1)])
  beto = ls_listing_of("/media/beto", [("Cursos/P/b.mp4", 6), ("Cursos/P/c.mp4", 7)])
  planned = """
    Borrow 2 drives:
      beto: 2 files, 13 bytes
      ana: 1 file, 5 bytes
    The copies take up 18 bytes of the 1,000,000 that are free.

    P: 0 already yours, 3 to copy

    These folders may have more files than are listed. Ask ana, beto for a complete listing.

    """
  from_beto = """
    copied: P/b.mp4
    missing: ./Cursos/P/c.mp4
    1 copied, 0 already yours, 1 not copied

    """
  with_drives([("P/a.mp4", "aaaaa"), ("leeme.txt", "b")], [("notas.txt", "n")], "", () => {
    write_file("beto/Cursos/P/b.mp4", "bbbbbb")
    write_file("ana.txt", ana)
    write_file("beto.txt", beto)
    result = run_command("plan ana.txt beto.txt --want P --free 1MB --cluster 1 --out lists")
    expect result.exit_code == 0 and result.stdout == planned
    expect run_command("copy lists/ana.txt --from ana --to me")
      == CommandResult { stdout: "copied: P/a.mp4\n1 copied, 0 already yours, 0 not copied\n" }
    expect run_command("copy lists/beto.txt --from beto --to me") == partly(from_beto)
    expect files_on("me") == [("P/a.mp4", "aaaaa"), ("P/b.mp4", "bbbbbb"), ("notas.txt", "n")]
  })
}

// Names that a plan changes

test "files are copied under names that FAT can hold, and aren't fetched again" with scenarios {
  lent: List<Held> = [
    ("Cursos/C++: básico/Tema 1: ¿qué es?.mp4", "aaaaa"),
    ("Cursos/C++: básico/Tema 2: listas/a:b*c?d\"e<f>g|h.txt", "bbb"),
    ("Cursos/C++: básico/Tema 2: listas/aux.c", "cccc"),
  ]
  made: List<Held> = [
    ("C++_ básico/Tema 1_ ¿qué es_.mp4", "aaaaa"),
    ("C++_ básico/Tema 2_ listas/a_b_c_d_e_f_g_h.txt", "bbb"),
    ("C++_ básico/Tema 2_ listas/aux.c", "cccc"),
  ]
  planned = one_drive_plan("ana: 3 files, 12 bytes", "C++: básico: 0 already yours, 3 to copy")
  check_whole_job("C++: básico", lent, [("notas.txt", "n")], planned, made, owned: 3)
}

test "on a Linux drive, my files and folders still count under their original names"
    with scenarios {
  own: List<Held> = [("Python/Tema 2: listas/a: uno.txt", "aaaaa")]
  lacked: List<Held> = [
    ("Python/Tema 2: listas/b: dos.txt", "bbb"),
    ("Python/Tema 3: mapas/c.txt", "cccc"),
  ]
  made: List<Held> = [
    ("Python/Tema 2: listas/b_ dos.txt", "bbb"),
    ("Python/Tema 3_ mapas/c.txt", "cccc"),
  ]
  planned = one_drive_plan("ana: 2 files, 7 bytes", "Python: 1 already yours, 2 to copy")
  check_whole_job("Python", own + lacked, own, planned, made, owned: 3)
}

test "a lender's folder .Trash. isn't copied into my trash" with scenarios {
  planned = one_drive_plan("ana: 1 file, 1 byte", "P: 0 already yours, 1 to copy")
  own: Held = (each("P/.Trash/old", "notas.txt"), "n")
  check_whole_job(
    "P",
    [("P/.Trash./x", "i")],
    [own],
    planned,
    [("P/.Trash. (folder)/x", "i")],
    owned: 1,
  )
}

// Twins

const with_twins: List<Held> = [
  ("P/.Trash./x", "i"),
  ("P/a<b.py", "aaaaa"),
  ("P/a>b.py", "bbbbb"),
  ("P/Makefile", "cc"),
  ("P/makefile", "dd"),
  ("P/solo.txt", "gggg"),
  ("P/T<1/n.txt", "eee"),
  ("P/T>1/n.txt", "fff"),
  ("Viejo/P/solo.txt", "hhhh"),
]

test "twins are all copied, and aren't fetched again" with scenarios {
  made: List<Held> = [
    ("P/.Trash. (folder)/x", "i"),
    ("P/a_b (twin 1).py", "aaaaa"),
    ("P/a_b (twin 2).py", "bbbbb"),
    ("P/Makefile (twin 1)", "cc"),
    ("P/makefile (twin 2)", "dd"),
    ("P/solo.txt", "gggg"),
    ("P/T_1/n (twin 1).txt", "eee"),
    ("P/T_1/n (twin 2).txt", "fff"),
  ]
  planned = one_drive_plan("ana: 8 files, 25 bytes", "P: 0 already yours, 8 to copy")
  check_whole_job("P", with_twins, [("notas.txt", "n")], planned, made, owned: 8)
}

test "my own twins count once each, and stand for a lone file too" with scenarios {
  own: List<Held> = [
    ("P/Makefile", "cc"),
    ("P/SOLO.txt", "ssss"),
    ("P/a_b (twin 1).py", "aaaaa"),
    ("P/solo.txt", "gggg"),
    ("P/.Trash. (folder)/x", "i"),
    ("P/T<1/n.txt", "eee"),
    ("P/T>1/n.txt", "fff"),
  ]
  made: List<Held> = [
    ("P/a_b (twin 2).py", "bbbbb"),
    ("P/Makefile (twin 1)", "cc"),
    ("P/makefile (twin 2)", "dd"),
  ]
  planned = one_drive_plan("ana: 3 files, 9 bytes", "P: 7 already yours, 3 to copy")
  check_whole_job("P", with_twins, own, planned, made, owned: 10)
}

test "twins of twins, twins of another size and a folder that gives way share one plan"
    with scenarios {
  lent: List<Held> = [
    ("P/{unfinished_name}", "g"),
    ("P/N", "fff"),
    ("P/a<b.py", "aaaaa"),
    ("P/a>b.py", "bbbbb"),
    ("P/a_b (twin 1).py", "ccccc"),
    ("P/n", "eee"),
    ("P/docs/x", "dd"),
  ]
  own: List<Held> = [("P/N", "5678"), ("P/docs", "mine"), ("P/n", "1234")]
  made: List<Held> = [
    ("P/a_b (twin 1) (twin 1).py", "aaaaa"),
    ("P/a_b (twin 1) (twin 2).py", "ccccc"),
    ("P/a_b (twin 2).py", "bbbbb"),
    ("P/docs (folder)/x", "dd"),
    ("P/N (twin 1) (3 bytes)", "fff"),
    ("P/n (twin 2) (3 bytes)", "eee"),
  ]
  planned = one_drive_plan("ana: 6 files, 23 bytes", "P: 3 already yours, 6 to copy")
  check_whole_job("P", lent, own, planned, made, owned: 9)
}

// Planning again after an interruption

// What a member learns from the listing of my drive, as its owner and as a borrower.
fn reports_on_my_drive(files: [Held]) -> List<CommandResult> {
  write_file("me.txt", listing_by(:ls, files.map(file => (file.0, file.1.size))))
  write_file("ana.txt", listing_of("ana"))
  [
    run_command("catalog me.txt"),
    run_command("plan me.txt -w Python -f 1GB"),
    run_command("plan ana.txt --have me.txt -w Python -f 1GB"),
  ]
}

test "wherever a run is killed, only its whole copies count in the next listing" with scenarios {
  with_drives(course, [], list_for(course), () => {
    _ = simulate(only: [:crash], () => run_command(command))
    left = files_on("me")
    expect reports_on_my_drive(left) == reports_on_my_drive(left.filter(file => course.has(file)))
  })
}
