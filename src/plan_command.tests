// These tests run `drives plan` on a simulated machine.
import server/scenarios {
  CommandResult, check_all_or_nothing, check_concurrent, read_file, run_command, write_file,
}
import ./command_helpers { dani_warning, everyone, one_drive_plan, refused, with_club }
import ./helpers { spaced_dir }
import ./listing { Lister }

const cluster_hint =
  "Counted in clusters of 128K. More may fit if you give your disk's with --cluster.\n"

// The summary and the lists

const big_plan = "plan {everyone} mine.txt --have mine.txt -w 'python básico' -w GIMP -w Blender -w Inkscape -f 600MB"

test "a plan says what to borrow and what's left, and writes a list for each lender"
    with scenarios {
  stdout = """
    Borrow 3 drives:
      ana: 3 files, 381,579,113 bytes
      beto: 2 files, 73,884,430 bytes
      dani: 1 file, 95,000,120 bytes
    The copies take up 551,298,048 bytes of the 600,000,000 that are free.

    python básico: 1 already yours, 4 to copy
    GIMP: 0 already yours, 1 to copy
    Blender: 0 already yours, 1 to copy, no room for 1 (402,653,184 bytes)
      no room: Blender/blender-4.1.zip, 402,653,184 bytes
    Inkscape: no files listed
      absent from ana, beto, carla
      unknown for dani

    These folders may have more files than are listed. Ask dani for a complete listing.

    """
  from_beto = """
    # Copy from beto's drive: 2 files, 73,884,430 bytes
    # bytes\tfrom\tto
    72904318\t./cursos/Python básico/03 Funciones.mp4\tPython básico/03 Funciones.mp4
    980112\t./cursos/Python básico/guía.pdf\tPython básico/guía (980112 bytes).pdf

    """
  with_club(() => {
    expect run_command("{big_plan} -o lists")
      == CommandResult { exit_code: 1, stdout, stderr: dani_warning + cluster_hint }
    expect read_file("lists/beto.txt") == from_beto
    expect ["ana", "carla", "dani"].map(name => read_file("lists/{name}.txt")?.count("\n"))
      == [some(5), none, some(3)]
  })
}

test "the saved lists together hold the plan's files, each once" with scenarios {
  with_club(() => {
    expect run_command("{big_plan} -o lists").exit_code == 1
    saved = ["ana", "beto", "dani"].map(name => read_file("lists/{name}.txt") else panic("no list"))
    text = saved.join("")
    expect text.lines().filter(line => not line.starts_with("#")) == [
      "61870450\tE:\\Tutoriales\\Python básico\\02 Variables.mp4\tPython básico/02 Variables.mp4",
      "1204551\tE:\\Tutoriales\\Python básico\\guía.pdf\tPython básico/guía.pdf",
      "318504112\tE:\\Software libre\\GIMP\\gimp-setup.exe\tGIMP/gimp-setup.exe",
      "72904318\t./cursos/Python básico/03 Funciones.mp4\tPython básico/03 Funciones.mp4",
      "980112\t./cursos/Python básico/guía.pdf\tPython básico/guía (980112 bytes).pdf",
      "95000120\tF:\\Blender\\donut part 1.mp4\tBlender/donut part 1.mp4",
    ]
  })
}

test "a file in two wanted folders counts in both, and a drive that others cover isn't borrowed"
    with scenarios {
  python: List<(Text, Int)> = [("Cursos/Python/1", 1), ("Cursos/Python/2", 2)]
  c: List<(Text, Int)> = [("Cursos/C/4", 8), ("Cursos/C/5", 16)]
  stdout = """
    Borrow 2 drives:
      beto: 3 files, 7 bytes
      carla: 3 files, 56 bytes
    The copies take up 63 bytes of the 1,000,000 that are free.

    Python: 0 already yours, 3 to copy
    Cursos: 0 already yours, 6 to copy
    Inkscape: no files listed
      absent from ana, beto, carla

    """
  wants = "--want Python --want Cursos --want Inkscape"
  with_club(() => {
    write_file("ana.txt", helpers.listing_by(:ls, c + python))
    write_file("beto.txt", helpers.listing_by(:dir, python + [("Cursos/Python/3", 4)]))
    write_file("carla.txt", helpers.listing_by(:powershell, c + [("Cursos/C/6", 32)]))
    expect run_command("plan ana.txt beto.txt carla.txt {wants} --free 1MB --cluster 1")
      == CommandResult { exit_code: 1, stdout }
  })
}

test "a wanted folder that nobody lists is a gap, even if all the rest fits" with scenarios {
  with_club(() => {
    expect run_command("plan ana.txt -w GIMP -f 1GB").exit_code == 0
    expect run_command("plan ana.txt -w GIMP -w Inkscape -f 1GB").exit_code == 1
  })
}

test "a listing that's among the arguments as the borrower's isn't a lender" with scenarios {
  with_club(() => {
    expect run_command("plan ana.txt ./mine.txt --have mine.txt -w C -f 1GB").stdout
      == "Borrow no drives.\n\nC: no files listed\n  absent from ana\n"
  })
}

// Refusals

test "no plan is made from bad options, or from the borrower's cut listing" with scenarios {
  with_club(() => {
    expect run_command("plan ana.txt -w GIMP -f lots")
      == refused("--free needs a size, such as 700MB")
    expect run_command("plan ana.txt -w / -f 1GB") == refused("--want needs a folder's name")
    expect run_command("plan ana.txt -w GIMP -f 1GB --cluster 0")
      == refused("--cluster needs a power of two, such as 32K")
    expect run_command("plan ana.txt -f 1GB").exit_code == 2

    stderr =
      dani_warning + "drives: your own listing can't show which files you lack, so make it again\n"
    expect run_command("plan ana.txt --have dani.txt -w GIMP -f 1GB -o lists")
      == CommandResult { exit_code: 2, stderr }
    expect read_file("lists/ana.txt") is none
  })
}

test "no plan is made if the borrower's dir listing lacks just its last line" with scenarios {
  own = helpers.dir_header + helpers.listing_by(:dir, [("P/b.mp4", 7)])
  stderr = """
    me's listing is incomplete:
      it was cut short
    drives: your own listing can't show which files you lack, so make it again

    """
  with_club(() => {
    write_file("ana.txt", helpers.listing_by(:ls, [("P/a.mp4", 5)]))
    write_file("me.txt", own.trim_suffix("  0 dirs  1.024 bytes libres\n"))
    expect run_command("plan ana.txt --have me.txt --want P --free 1MB")
      == CommandResult { exit_code: 2, stderr }
  })
}

// Saving the lists

test "the lists of two plans never mix" with scenarios {
  with_club(() => {
    expect run_command("plan ana.txt -w GIMP -f 1GB -o lists").exit_code == 0
    expect run_command("plan beto.txt -w GIMP -f 1GB -o lists")
      == refused("--out needs a new or empty folder that can be written: it already exists")
    expect read_file("lists/beto.txt") is none
  })
}

test "two plans at once act as if one came after the other" with scenarios {
  with_club(
    () => check_concurrent(
      "plan ana.txt -w GIMP -f 1GB -o lists",
      "plan beto.txt -w GIMP -f 1GB -o lists",
      busy: ["busy"],
    )
  )
}

test "whatever fails, there are all of the copy lists or none" with scenarios {
  with_club(() => check_all_or_nothing("plan ana.txt beto.txt -w 'Python básico' -f 1GB -o lists"))
}

// Space

test "a plan may use the last free byte, and no more" with scenarios {
  with_club(() => {
    expect run_command("plan carla.txt -w gimp --cluster 1 -f 318.504.112").exit_code == 0
    result = run_command("plan carla.txt -w gimp --cluster 1 -f 318.504.111")
    expect result.exit_code == 1 and result.stdout.starts_with("Borrow no drives.\n")
    expect run_command("plan carla.txt -w gimp -f 318.504.112").exit_code == 1
  })
}

test "a later folder that fits whole gets the space before an earlier one that doesn't"
    with scenarios {
  files: List<(Text, Int)> = [("A/1", 6), ("A/2", 5), ("A/3", 1), ("B/1", 4), ("B/2", 4)]
  stdout = one_drive_plan(
    "ana: 3 files, 9 bytes",
    """
      A: 0 already yours, 1 to copy, no room for 2 (11 bytes)
        no room: A/1, 6 bytes
        no room: A/2, 5 bytes
      B: 0 already yours, 2 to copy
      """,
    free: "11",
  )
  with_club(() => {
    write_file("ana.txt", helpers.listing_by(:ls, files))
    expect run_command("plan ana.txt --want A --want B --free 11 --cluster 1")
      == CommandResult { exit_code: 1, stdout }
  })
}

test "a file whose size has spaces in it isn't taken for its last three digits" with scenarios {
  entry = "-rw-r--r-- 1 eva eva 318 504 112 mar 15 14:30 gimp-setup.exe"
  with_club(() => {
    write_file("eva.txt", ".:\ntotal 0\n\n./GIMP:\ntotal 311 040\n{entry}\nEND\n")
    expect run_command("plan eva.txt -w GIMP -f 1MB").stdout
      .ends_with("  no room: GIMP/gimp-setup.exe, 318,504,112 bytes\n")
  })
}

fn with_three_small_files(scene: fn()) {
  files: List<(Text, Int)> = [("Python/a.txt", 100), ("Python/b.txt", 100), ("Python/c.txt", 100)]
  with_club(() => {
    write_file("ana.txt", helpers.listing_by(:ls, files))
    scene()
  })
}

fn two_of_three(used: Str, free: Str) -> Text {
  one_drive_plan(
    "ana: 2 files, 200 bytes",
    """
      Python: 0 already yours, 2 to copy, no room for 1 (100 bytes)
        no room: Python/c.txt, 100 bytes
      """,
    used: "{used} bytes",
    free,
  )
}

test "a plan leaves room for the names of its copies and their folders" with scenarios {
  stdout = one_drive_plan(
    "ana: 3 files, 300 bytes",
    "Python: 0 already yours, 3 to copy",
    used: "20,480 bytes",
    free: "20,480",
  )
  with_three_small_files(() => {
    expect run_command("plan ana.txt -w Python -f 20480 --cluster 4K") == CommandResult { stdout }
    expect run_command("plan ana.txt -w Python -f 20479 --cluster 4K")
      == CommandResult { exit_code: 1, stdout: two_of_three("15,360", "20,479") }
  })
}

test "a plan without --cluster fits a large exFAT drive" with scenarios {
  with_three_small_files(() => {
    result = run_command("plan ana.txt -w Python -f 400000")
    expect result.exit_code == 1 and result.stdout == two_of_three("396,288", "400,000")
  })
}

test "--cluster is suggested only if it wasn't given, and a file has no room" with scenarios {
  with_three_small_files(() => {
    expect run_command("plan ana.txt -w Python -f 400000").stderr == cluster_hint
    expect run_command("plan ana.txt -w Python -f 0").stderr == cluster_hint
    expect run_command("plan ana.txt -w Python -f 400000 --cluster 128K").stderr == ""
    expect run_command("plan ana.txt -w Python -w Inkscape -f 1MB").stderr == ""
  })
}

type SmallSize = Int where 0 <= it <= 300_000
type SmallFiles = List<SmallSize> where 1 <= it.size <= 5

test "without --cluster, files that would overfill any usual disk aren't all planned" (
  all_sizes: SmallFiles,
) with scenarios {
  files = List.filled_by(all_sizes.size, at => ("A/{at}", Int(all_sizes[at])))
  with_club(() => {
    write_file("ana.txt", helpers.listing_by(:ls, files))
    for cluster in [512, 4_096, 32_768, 131_072] {
      needed = files.sum(file => file.1.round_up(cluster) + 1_024) + cluster + 1_024
      expect run_command("plan ana.txt -w A -f {needed - 1}").stdout.contains("no room for")
    }
  })
}

// Files that nobody holds

test "a folder that the borrower deleted is fetched again, under its plain name" with scenarios {
  stdout = one_drive_plan("ana: 1 file, 5,000 bytes", "Python: 0 already yours, 1 to copy")
  deleted = ".Trash-1000/files/Python"
  lent: List<(Text, Int)> = [("{deleted}/old.mp4", 7_000), ("Python/a.mp4", 5_000)]
  own: List<(Text, Int)> = [("{deleted}/a.mp4", each(5_000, 6_000))]
  with_club(() => {
    write_file("ana.txt", helpers.listing_by(:ls, lent))
    write_file("me.txt", helpers.listing_by(:ls, own))
    expect run_command("plan ana.txt -w Python --have me.txt -f 1MB --cluster 1 -o lists")
      == CommandResult { stdout }
    expect read_file("lists/ana.txt")?.ends_with("\n5000\t./Python/a.mp4\tPython/a.mp4\n") == true
  })
}

test "an unfinished copy isn't mine, and nobody is asked for one" with scenarios {
  my_unfinished = ".drives-df0f3c3059b794c02c85116248961423-9593e274bb45afeb.part"
  ana: List<(Text, Int)> = [
    ("P/  b.mp4", 7),
    ("P/c.mp4", 9),
    ("P/d.mp4", 2),
    ("P/ 01 Intro/a.mp4", 5),
  ]
  stdout = one_drive_plan("ana: 2 files, 11 bytes", "P: 2 already yours, 2 to copy")
  with_club(() => {
    write_file("ana.txt", helpers.listing_by(:ls, ana))
    write_file("beto.txt", helpers.listing_by(:ls, [
      ("P/{helpers.unfinished_name}", 400),
      ("P/c.mp4", 9),
    ]))
    write_file("carla.txt", helpers.listing_by(:ls, [("P/{my_unfinished}", 500)]))
    write_file("me.txt", spaced_dir)
    expect run_command("plan ana.txt beto.txt carla.txt --have me.txt -w P -f 1MB --cluster 1")
      == CommandResult { stdout }
  })
}

// Names

test "either of two lenders can lend a file, if one has its changed name" with scenarios {
  original: (Text, Int) = ("Redes: inicio/¿qué es?.mp4", 5)
  changed: (Text, Int) = ("Redes_ inicio/¿qué es_.mp4", 5)
  command = "plan ana.txt beto.txt --free 1MB --cluster 1 --want"
  from_beto = one_drive_plan("beto: 2 files, 12 bytes", "Redes: inicio: 0 already yours, 2 to copy")
  from_ana = one_drive_plan("ana: 2 files, 8 bytes", "Redes_ inicio: 0 already yours, 2 to copy")
  with_club(() => {
    write_file("ana.txt", helpers.listing_by(:ls, [original]))
    write_file("beto.txt", helpers.listing_by(:dir, [("Redes_ inicio/b.pdf", 7), changed]))
    expect run_command("{command} 'Redes: inicio'") == CommandResult { stdout: from_beto }

    write_file("ana.txt", helpers.listing_by(:ls, [("Redes: inicio/c.pdf", 3), original]))
    write_file("beto.txt", helpers.listing_by(:dir, [changed]))
    expect run_command("{command} 'Redes_ inicio'") == CommandResult { stdout: from_ana }
  })
}

test "a changed name is mine already, and is what a file with no room is called" with scenarios {
  lent: List<(Text, Int)> = [
    ("Cursos/C++: básico/Tema 1: ¿qué es?.mp4", 5),
    ("Cursos/C++: básico/Tema 3: ¿y ahora?.mp4", 6),
    ("Cursos/C++: básico/Tema 4: ¿fin?.mp4", 50),
    ("Cursos/C++: básico/Tema 2: listas/a:b*c?d\"e<f>g|h.txt", 3),
    ("Cursos/C++: básico/Tema 2: listas/aux.c", 4),
  ]
  own: List<(Text, Int)> = [
    ("C++_ básico/Tema 1_ ¿qué es_.mp4", 5),
    ("C++_ básico/Tema 2_ listas/a_b_c_d_e_f_g_h.txt", 3),
    ("C++_ básico/Tema 2_ listas/aux.c", 4),
  ]
  stdout = one_drive_plan(
    "ana: 1 file, 6 bytes",
    """
      C++: básico: 3 already yours, 1 to copy, no room for 1 (50 bytes)
        no room: C++_ básico/Tema 4_ ¿fin_.mp4, 50 bytes
      """,
    free: "10",
  )
  with_club(() => {
    write_file("ana.txt", helpers.listing_by(:ls, lent))
    write_file("me.txt", helpers.listing_by(each(Lister.all), own))
    expect run_command("plan ana.txt --have me.txt --want 'C++: básico' --free 10 --cluster 1")
      == CommandResult { exit_code: 1, stdout }
  })
}

test "a dir listing in CP850 isn't misread for the dots in its names" with scenarios {
  names = ["guía.pdf", "Tema 1 · Listas.mp4", "Tema 2 · Bucles.mp4"]
  text = helpers.listing_by(:dir, names.map(name => ("Python básico/{name}", 5)))
  with_club(() => {
    write_file("ana.txt", helpers.bytes_in(:cp850, helpers.dir_header + text))
    expect run_command("plan ana.txt -w 'Python básico' -f 1GB").stdout
      .ends_with("\nPython básico: 0 already yours, 3 to copy\n")
  })
}
