// These tests run the real main on a simulated machine.
import server/scenarios {
  CommandResult, check_all_or_nothing, check_concurrent, read_file, run_command, write_file,
}
import ./command_helpers { one_drive_plan, refused }
import ./helpers
import ./listing { Lister }

const club = embed "../examples/club/"
const mine: [u8] = embed "../examples/mine.txt"
const dani_warning = "dani's listing is incomplete:\n  it was cut short\n"

const cluster_hint =
  "Counted in clusters of 128K. More may fit if you give your disk's with --cluster.\n"

const everyone = "dani.txt ana.txt beto.txt carla.txt"

fn with_club(scene: fn()) {
  scenarios.run(main, autostart: false, () => {
    for (name, bytes) in club { write_file(name, bytes) }
    write_file("mine.txt", mine)
    scene()
  })
}

test "check names each dialect, and says what's wrong with a listing" with scenarios {
  stdout = """
    member  dialect              encoding  files        bytes  listing
    ana     dir, Spanish         CP850         5  429,790,428  complete
    beto    ls                   UTF-8         4  440,599,545  complete
    carla   PowerShell, English  UTF-16        1  318,504,112  complete
    dani    dir, English         CP850         3  545,864,307  incomplete
    dani's listing is incomplete:
      it was cut short

    """
  with_club(() => {
    expect run_command("check {everyone}") == CommandResult { exit_code: 1, stdout }
    expect run_command("check ana.txt mine.txt").exit_code == 0
  })
}

test "only the first few flaws are shown" with scenarios {
  with_club(() => {
    write_file("eva.txt", ".:\ntotal 0\n?\n?\n?\n?\n")
    expect run_command("check eva.txt").stdout.ends_with("  line 4 can't be read\n  and 2 more\n")
  })
}

test "a listing has to exist, and to have a name of its own" with scenarios {
  with_club(() => {
    write_file("Ana.lst", mine)
    expect run_command("check eva.txt") == refused("eva.txt: no such file or folder")
    expect run_command("check ana.txt Ana.lst")
      == refused("two listings are named for Ana, so rename one")
    expect run_command("check").exit_code == 2
  })
}

test "the catalog keeps sizes apart, and absent apart from unknown" with scenarios {
  stdout = """
    guía.pdf, 980,112 bytes (this name has 2 sizes)
      beto: ./cursos/Python básico/guía.pdf
      absent from ana, carla
      unknown for dani
    guía.pdf, 1,204,551 bytes (this name has 2 sizes)
      ana: E:\\Tutoriales\\Python básico\\guía.pdf
      absent from beto, carla
      unknown for dani

    """
  with_club(() => {
    expect run_command("catalog -s GUIA {everyone}")
      == CommandResult { stdout, stderr: dani_warning }
    all = run_command("catalog {everyone}").stdout
    expect all.contains(stdout) and all.count(" bytes") == 9
  })
}

test "a search that finds nothing doesn't rule out a cut listing" with scenarios {
  with_club(() => {
    expect run_command("catalog -s inkscape {everyone}").stdout
      == "No listed file matches.\n  absent from ana, beto, carla\n  unknown for dani\n"
  })
}

const big_plan = "plan {everyone} mine.txt --have mine.txt -w 'python básico' -w GIMP -w Blender -w Inkscape -f 600MB"

test "a plan says what to borrow and what's left, and writes a list for each lender"
    with scenarios {
  stdout = """
    Borrow 3 drives:
      ana: 3 files, 381,579,113 bytes
      beto: 2 files, 73,884,430 bytes
      dani: 1 file, 95,000,120 bytes
    The copies take up 551,298,048 bytes of the 600,000,000 that are free.

    python básico: 1 already yours, 4 to copy
    GIMP: 0 already yours, 1 to copy
    Blender: 0 already yours, 1 to copy, no room for 1 (402,653,184 bytes)
      no room: Blender/blender-4.1.zip, 402,653,184 bytes
    Inkscape: no files listed
      absent from ana, beto, carla
      unknown for dani

    These folders may have more files than are listed. Ask dani for a complete listing.

    """
  from_beto = """
    # Copy from beto's drive: 2 files, 73,884,430 bytes
    # bytes\tfrom\tto
    72904318\t./cursos/Python básico/03 Funciones.mp4\tPython básico/03 Funciones.mp4
    980112\t./cursos/Python básico/guía.pdf\tPython básico/guía (980112 bytes).pdf

    """
  with_club(() => {
    expect run_command("{big_plan} -o lists")
      == CommandResult { exit_code: 1, stdout, stderr: dani_warning + cluster_hint }
    expect read_file("lists/beto.txt") == from_beto
    expect ["ana", "carla", "dani"].map(name => read_file("lists/{name}.txt")?.count("\n"))
      == [some(5), none, some(3)]
  })
}

test "the saved lists together hold the plan's files, each once" with scenarios {
  with_club(() => {
    expect run_command("{big_plan} -o lists").exit_code == 1
    saved = ["ana", "beto", "dani"].map(name => read_file("lists/{name}.txt") else panic("no list"))
    text = saved.join("")
    expect text.lines().filter(line => not line.starts_with("#")) == [
      "61870450\tE:\\Tutoriales\\Python básico\\02 Variables.mp4\tPython básico/02 Variables.mp4",
      "1204551\tE:\\Tutoriales\\Python básico\\guía.pdf\tPython básico/guía.pdf",
      "318504112\tE:\\Software libre\\GIMP\\gimp-setup.exe\tGIMP/gimp-setup.exe",
      "72904318\t./cursos/Python básico/03 Funciones.mp4\tPython básico/03 Funciones.mp4",
      "980112\t./cursos/Python básico/guía.pdf\tPython básico/guía (980112 bytes).pdf",
      "95000120\tF:\\Blender\\donut part 1.mp4\tBlender/donut part 1.mp4",
    ]
  })
}

test "a plan may use the last free byte, and no more" with scenarios {
  with_club(() => {
    expect run_command("plan carla.txt -w gimp --cluster 1 -f 318.504.112").exit_code == 0
    result = run_command("plan carla.txt -w gimp --cluster 1 -f 318.504.111")
    expect result.exit_code == 1 and result.stdout.starts_with("Borrow no drives.\n")
    expect run_command("plan carla.txt -w gimp -f 318.504.112").exit_code == 1
  })
}

test "a listing that's among the arguments as the borrower's isn't a lender" with scenarios {
  with_club(() => {
    expect run_command("plan ana.txt ./mine.txt --have mine.txt -w C -f 1GB").stdout
      == "Borrow no drives.\n\nC: no files listed\n  absent from ana\n"
  })
}

test "no plan is made from bad options, or from the borrower's cut listing" with scenarios {
  with_club(() => {
    expect run_command("plan ana.txt -w GIMP -f lots")
      == refused("--free needs a size, such as 700MB")
    expect run_command("plan ana.txt -w / -f 1GB") == refused("--want needs a folder's name")
    expect run_command("plan ana.txt -w GIMP -f 1GB --cluster 0")
      == refused("--cluster needs a power of two, such as 32K")
    expect run_command("plan ana.txt -f 1GB").exit_code == 2

    stderr =
      dani_warning + "drives: your own listing can't show which files you lack, so make it again\n"
    expect run_command("plan ana.txt --have dani.txt -w GIMP -f 1GB -o lists")
      == CommandResult { exit_code: 2, stderr }
    expect read_file("lists/ana.txt") is none
  })
}

test "the lists of two plans never mix" with scenarios {
  with_club(() => {
    expect run_command("plan ana.txt -w GIMP -f 1GB -o lists").exit_code == 0
    expect run_command("plan beto.txt -w GIMP -f 1GB -o lists")
      == refused("--out needs a new or empty folder that can be written: it already exists")
    expect read_file("lists/beto.txt") is none
  })
}

test "two plans at once act as if one came after the other" with scenarios {
  with_club(
    () => check_concurrent(
      "plan ana.txt -w GIMP -f 1GB -o lists",
      "plan beto.txt -w GIMP -f 1GB -o lists",
      busy: ["busy"],
    )
  )
}

test "whatever fails, there are all of the copy lists or none" with scenarios {
  with_club(() => check_all_or_nothing("plan ana.txt beto.txt -w 'Python básico' -f 1GB -o lists"))
}

test member_name {
  "club/ana.txt" => "ana"
  "../ana.2.txt" => "ana.2"
  "v1.0/ana"     => "ana"
  ".txt"         => ".txt"
}

test "each kind of damage is named" with scenarios {
  ls = ".:\ntotal 0\n"
  dir = " Directory of E:\\\n"
  end = "Total Files Listed:\n0 File(s) 0 bytes\n0 Dir(s) 0 bytes free\n"
  (text, message) = each(
    ("Hola\n", "it doesn't look like a listing from dir /s, ls -lR or Get-ChildItem"),
    ("{ls}", "it has no last line END or FIN, so it may have been cut short"),
    (
      "./x:\ntotal 0\nEND\n",
      "it doesn't start at . or a drive's letter, so its first lines may be lost",
    ),
    (
      ".:\ntotal 4K\n-rw-r--r-- 1 a a 4K mar 15 14:30 x\nEND\n",
      "line 3 has a rounded size, so list it without -h",
    ),
    ("{ls}drwxr-xr-x 1 a a 4 mar 15 14:30 x\nEND\n", "the contents of ./x are missing"),
    ("{ls}-rw-r--r-- 1 a a 4 März 15 14:30 x\nEND\n", "line 3 can't be read"),
    ("{ls}./x:\ntotal 0\nEND\n", "line 3 can't be read"),
    ("{ls}\na/../b:\ntotal 0\nEND\n", "line 4 can't be read"),
    ("{dir}1 File(s) 5 bytes\n{end}", "the files don't add up to the total on line 2"),
    ("{dir}03/15/2024  02:30 PM  12\n{end}", "line 2 can't be read"),
    ("Directory: E:\\\n-a----  3/15/2024  2:30 PM  12\nEND\n", "line 2 can't be read"),
  )

  with_club(() => {
    write_file("eva.txt", text)
    result = run_command("check eva.txt")
    expect result.exit_code == 1 and result.stdout.ends_with("incomplete:\n  {message}\n")
  })
}

test "a listing that lost its start doesn't show that a file is absent" with scenarios {
  with_club(() => {
    write_file("eva.txt", "./Python:\ntotal 8\n-rw-r--r-- 1 a a 5 Mar 15 14:30 b.mp4\nEND\n")
    expect run_command("catalog carla.txt eva.txt -s gimp").stdout
      == "gimp-setup.exe, 318,504,112 bytes\n  carla: G:\\GIMP\\gimp-setup.exe\n  unknown for eva\n"
  })
}

test "a wanted folder that nobody lists is a gap, even if all the rest fits" with scenarios {
  with_club(() => {
    expect run_command("plan ana.txt -w GIMP -f 1GB").exit_code == 0
    expect run_command("plan ana.txt -w GIMP -w Inkscape -f 1GB").exit_code == 1
  })
}

test "a file whose size has spaces in it isn't taken for its last three digits" with scenarios {
  entry = "-rw-r--r-- 1 eva eva 318 504 112 mar 15 14:30 gimp-setup.exe"
  with_club(() => {
    write_file("eva.txt", ".:\ntotal 0\n\n./GIMP:\ntotal 311 040\n{entry}\nEND\n")
    expect run_command("plan eva.txt -w GIMP -f 1MB").stdout
      .ends_with("  no room: GIMP/gimp-setup.exe, 318,504,112 bytes\n")
  })
}

test "a name that dir couldn't spell doesn't show that the file is absent" with scenarios {
  with_club(() => {
    write_file("eva.txt", helpers.listing_by(:dir, [("????.mp4", 5)]))
    write_file("ivan.txt", helpers.listing_by(:ls, [("Урок.mp4", 5)]))
    expect run_command("catalog eva.txt ivan.txt").stdout
      == "Урок.mp4, 5 bytes\n  ivan: ./Урок.mp4\n  unknown for eva\n"
  })
}

test "a search for a path finds it on Windows drives too" with scenarios {
  with_club(() => {
    expect run_command("catalog ana.txt -s libre/gimp").stdout
      == "gimp-setup.exe, 318,504,112 bytes\n  ana: E:\\Software libre\\GIMP\\gimp-setup.exe\n"
  })
}

fn with_three_small_files(scene: fn()) {
  files: List<(Text, Int)> = [("Python/a.txt", 100), ("Python/b.txt", 100), ("Python/c.txt", 100)]
  with_club(() => {
    write_file("ana.txt", helpers.listing_by(:ls, files))
    scene()
  })
}

fn two_of_three(used: Str, free: Str) -> Text {
  one_drive_plan(
    "ana: 2 files, 200 bytes",
    """
      Python: 0 already yours, 2 to copy, no room for 1 (100 bytes)
        no room: Python/c.txt, 100 bytes
      """,
    used: "{used} bytes",
    free,
  )
}

test "a plan leaves room for the names of its copies and their folders" with scenarios {
  stdout = one_drive_plan(
    "ana: 3 files, 300 bytes",
    "Python: 0 already yours, 3 to copy",
    used: "20,480 bytes",
    free: "20,480",
  )
  with_three_small_files(() => {
    expect run_command("plan ana.txt -w Python -f 20480 --cluster 4K") == CommandResult { stdout }
    expect run_command("plan ana.txt -w Python -f 20479 --cluster 4K")
      == CommandResult { exit_code: 1, stdout: two_of_three("15,360", "20,479") }
  })
}

test "a plan without --cluster fits a large exFAT drive" with scenarios {
  with_three_small_files(() => {
    result = run_command("plan ana.txt -w Python -f 400000")
    expect result.exit_code == 1 and result.stdout == two_of_three("396,288", "400,000")
  })
}

type SmallSize = Int where 0 <= it <= 300_000
type SmallFiles = List<SmallSize> where 1 <= it.size <= 5

test "without --cluster, files that would overfill any usual disk aren't all planned" (
  all_sizes: SmallFiles,
) with scenarios {
  files = List.filled_by(all_sizes.size, at => ("A/{at}", Int(all_sizes[at])))
  with_club(() => {
    write_file("ana.txt", helpers.listing_by(:ls, files))
    for cluster in [512, 4_096, 32_768, 131_072] {
      needed = files.sum(file => file.1.round_up(cluster) + 1_024) + cluster + 1_024
      expect run_command("plan ana.txt -w A -f {needed - 1}").stdout.contains("no room for")
    }
  })
}

test "--cluster is suggested only if it wasn't given, and a file has no room" with scenarios {
  with_three_small_files(() => {
    expect run_command("plan ana.txt -w Python -f 400000").stderr == cluster_hint
    expect run_command("plan ana.txt -w Python -f 0").stderr == cluster_hint
    expect run_command("plan ana.txt -w Python -f 400000 --cluster 128K").stderr == ""
    expect run_command("plan ana.txt -w Python -w Inkscape -f 1MB").stderr == ""
  })
}

test "a folder that the borrower deleted is fetched again, under its plain name" with scenarios {
  stdout = one_drive_plan("ana: 1 file, 5,000 bytes", "Python: 0 already yours, 1 to copy")
  deleted = ".Trash-1000/files/Python"
  lent: List<(Text, Int)> = [("{deleted}/old.mp4", 7_000), ("Python/a.mp4", 5_000)]
  own: List<(Text, Int)> = [("{deleted}/a.mp4", each(5_000, 6_000))]
  with_club(() => {
    write_file("ana.txt", helpers.listing_by(:ls, lent))
    write_file("me.txt", helpers.listing_by(:ls, own))
    expect run_command("plan ana.txt -w Python --have me.txt -f 1MB --cluster 1 -o lists")
      == CommandResult { stdout }
    expect read_file("lists/ana.txt")?.ends_with("\n5000\t./Python/a.mp4\tPython/a.mp4\n") == true
  })
}

test "files in the trash aren't cataloged, though check counts them" with scenarios {
  bin = "$Recycle.Bin/S-1-5-21"
  deleted: List<(Text, Int)> = [("{bin}/a.mp4", 5_000), ("{bin}/old/a.mp4", 6_000)]
  stdout = "a.mp4, 5,000 bytes\n  ana: ./.Trash-talk/a.mp4\n  absent from beto\n"
  with_club(() => {
    write_file("ana.txt", helpers.listing_by(:ls, [(".Trash-talk/a.mp4", 5_000)]))
    write_file("beto.txt", helpers.listing_by(:dir, deleted))
    expect run_command("catalog ana.txt beto.txt") == CommandResult { stdout }
    expect run_command("check beto.txt").stdout.ends_with(" 2  11,000  complete\n")
  })
}

test "a dir of one folder doesn't pass for the whole drive" with scenarios {
  one_folder = """
     Directory of E:\\Cursos

    03/15/2024  02:30 PM    <DIR>          .
    03/15/2024  02:30 PM    <DIR>          ..
    03/15/2024  02:30 PM             1,000 x.pdf
                   1 File(s)          1,000 bytes

         Total Files Listed:
                   1 File(s)          1,000 bytes
                   2 Dir(s)  10,000,000 bytes free

    """
  stdout = """
    a.mp4, 5,000 bytes
      ana: ./Python/a.mp4
      unknown for beto
    x.pdf, 1,000 bytes
      beto: E:\\Cursos\\x.pdf
      absent from ana

    """
  stderr = """
    beto's listing is incomplete:
      it doesn't start at . or a drive's letter, so its first lines may be lost

    """
  with_club(() => {
    write_file("ana.txt", helpers.listing_by(:ls, [("Python/a.mp4", 5_000)]))
    write_file("beto.txt", one_folder)
    expect run_command("catalog ana.txt beto.txt") == CommandResult { stdout, stderr }
    expect run_command("plan ana.txt --have beto.txt -w Python -f 1GB").exit_code == 2
  })
}

test "a listing that was pasted from a terminal doesn't invent names" with scenarios {
  pasted = """
    .:
    total 8
    -rw-r--r-- 1 ana ana 2000 Mar 15 14:30 leeme.txt
    drwxr-xr-x 2 ana ana 4096 Mar 15 14:30 Python

    ./Python:
    total 12
    -rw-r--r-- 1 ana ana 5000 Mar 15 14:30 'a b.mp4'
    -rw-r--r-- 1 ana ana 1000 Mar 15 14:30  c.pdf
    END

    """
  stdout = """
    member  dialect  encoding  files  bytes  listing
    ana     ls       UTF-8         1  2,000  incomplete
    ana's listing is incomplete:
      line 8 has a quoted name, so save the listing with >

    """
  with_club(() => {
    write_file("ana.txt", pasted)
    expect run_command("check ana.txt") == CommandResult { exit_code: 1, stdout }
  })
}

test "a Mac's listing is complete without the folders that ls can't open" with scenarios {
  mac = """
    .:
    total 8
    drwx------  4 ana  staff   128 Mar 15 14:30 .Spotlight-V100
    d-wx--x--t  3 ana  staff    96 Mar 15 14:30 .Trashes
    -rw-r--r--  1 ana  staff  5000 Mar 15 14:30 a.mp4

    ./.Spotlight-V100:

    ./.Trashes:
    END

    """
  stdout = """
    member  dialect  encoding  files  bytes  listing
    ana     ls       UTF-8         1  5,000  complete

    """
  with_club(() => {
    write_file("ana.txt", mac)
    expect run_command("check ana.txt") == CommandResult { stdout }
  })
}

test "either of two lenders can lend a file, if one has its changed name" with scenarios {
  original: (Text, Int) = ("Redes: inicio/¿qué es?.mp4", 5)
  changed: (Text, Int) = ("Redes_ inicio/¿qué es_.mp4", 5)
  command = "plan ana.txt beto.txt --free 1MB --cluster 1 --want"
  from_beto = one_drive_plan("beto: 2 files, 12 bytes", "Redes: inicio: 0 already yours, 2 to copy")
  from_ana = one_drive_plan("ana: 2 files, 8 bytes", "Redes_ inicio: 0 already yours, 2 to copy")
  with_club(() => {
    write_file("ana.txt", helpers.listing_by(:ls, [original]))
    write_file("beto.txt", helpers.listing_by(:dir, [("Redes_ inicio/b.pdf", 7), changed]))
    expect run_command("{command} 'Redes: inicio'") == CommandResult { stdout: from_beto }

    write_file("ana.txt", helpers.listing_by(:ls, [("Redes: inicio/c.pdf", 3), original]))
    write_file("beto.txt", helpers.listing_by(:dir, [changed]))
    expect run_command("{command} 'Redes_ inicio'") == CommandResult { stdout: from_ana }
  })
}

test "the catalog keeps a changed name apart from the original" with scenarios {
  stdout = """
    a?, 5 bytes
      ana: ./a?
      absent from beto
    a_, 5 bytes
      beto: ./a_
      absent from ana

    """
  with_club(() => {
    write_file("ana.txt", helpers.listing_by(:ls, [("a?", 5)]))
    write_file("beto.txt", helpers.listing_by(:ls, [("a_", 5)]))
    expect run_command("catalog ana.txt beto.txt") == CommandResult { stdout }
  })
}

test "a changed name is mine already, and is what a file with no room is called" with scenarios {
  lent: List<(Text, Int)> = [
    ("Cursos/C++: básico/Tema 1: ¿qué es?.mp4", 5),
    ("Cursos/C++: básico/Tema 3: ¿y ahora?.mp4", 6),
    ("Cursos/C++: básico/Tema 4: ¿fin?.mp4", 50),
    ("Cursos/C++: básico/Tema 2: listas/a:b*c?d\"e<f>g|h.txt", 3),
    ("Cursos/C++: básico/Tema 2: listas/aux.c", 4),
  ]
  own: List<(Text, Int)> = [
    ("C++_ básico/Tema 1_ ¿qué es_.mp4", 5),
    ("C++_ básico/Tema 2_ listas/a_b_c_d_e_f_g_h.txt", 3),
    ("C++_ básico/Tema 2_ listas/aux.c", 4),
  ]
  stdout = one_drive_plan(
    "ana: 1 file, 6 bytes",
    """
      C++: básico: 3 already yours, 1 to copy, no room for 1 (50 bytes)
        no room: C++_ básico/Tema 4_ ¿fin_.mp4, 50 bytes
      """,
    free: "10",
  )
  with_club(() => {
    write_file("ana.txt", helpers.listing_by(:ls, lent))
    write_file("me.txt", helpers.listing_by(each(Lister.all), own))
    expect run_command("plan ana.txt --have me.txt --want 'C++: básico' --free 10 --cluster 1")
      == CommandResult { exit_code: 1, stdout }
  })
}

test "a dir listing in CP850 isn't misread for the dots in its names" with scenarios {
  names = ["guía.pdf", "Tema 1 · Listas.mp4", "Tema 2 · Bucles.mp4"]
  text = helpers.listing_by(:dir, names.map(name => ("Python básico/{name}", 5)))
  with_club(() => {
    write_file("ana.txt", helpers.bytes_in(:cp850, helpers.dir_header + text))
    expect run_command("plan ana.txt -w 'Python básico' -f 1GB").stdout
      .ends_with("\nPython básico: 0 already yours, 3 to copy\n")
  })
}

test "badly encoded names in an ls listing are unreadable, and garble no other" with scenarios {
  file = "-rw-r--r-- 1 a a 5 Mar 15 14:30"
  badly_encoded = helpers.bytes_in(:windows_1252, "{file} año.txt\n{file} canción.mp3\n")
  stdout = "guía.pdf, 5 bytes\n  me: ./guía.pdf\n"
  stderr = "me's listing is incomplete:\n  line 4 can't be read\n  line 5 can't be read\n"
  with_club(() => {
    write_file("me.txt", concat([".:\ntotal 8\n{file} guía.pdf\n", badly_encoded, "END\n"]))
    expect run_command("catalog me.txt") == CommandResult { stdout, stderr }
  })
}

const spaced_dir = """
   Volume in drive E is DATA
   Volume Serial Number is 1A2B-3C4D

   Directory of E:\\

  03/15/2024  02:30 PM    <DIR>          P
                 0 File(s)              0 bytes

   Directory of E:\\P

  03/15/2024  02:30 PM    <DIR>          .
  03/15/2024  02:30 PM    <DIR>          ..
  03/15/2024  02:30 PM    <DIR>           01 Intro
  03/15/2024  02:30 PM                 7   b.mp4
  03/15/2024  02:30 PM               300 .drives-df0f3c3059b794c02c85116248961423-9593e274bb45afeb.part
                 2 File(s)            307 bytes

   Directory of E:\\P\\ 01 Intro

  03/15/2024  02:30 PM    <DIR>          .
  03/15/2024  02:30 PM    <DIR>          ..
  03/15/2024  02:30 PM                 5 a.mp4
                 1 File(s)              5 bytes

       Total Files Listed:
                 3 File(s)            312 bytes
                 9 Dir(s)  10,000,000,000 bytes free

  """.replace("\n", "\r\n")

test "a dir listing is complete, though names in it start with spaces" with scenarios {
  stdout = """
    member  dialect       encoding  files  bytes  listing
    me      dir, English  UTF-8         3    312  complete

    """
  with_club(() => {
    write_file("me.txt", spaced_dir)
    expect run_command("check me.txt") == CommandResult { stdout }
    expect run_command("catalog me.txt -s b.mp4").stdout
      == "  b.mp4, 7 bytes\n  me: E:\\P\\  b.mp4\n"
  })
}

test "an unfinished copy isn't mine, and nobody is asked for one" with scenarios {
  my_unfinished = ".drives-df0f3c3059b794c02c85116248961423-9593e274bb45afeb.part"
  ana: List<(Text, Int)> = [
    ("P/  b.mp4", 7),
    ("P/c.mp4", 9),
    ("P/d.mp4", 2),
    ("P/ 01 Intro/a.mp4", 5),
  ]
  stdout = one_drive_plan("ana: 2 files, 11 bytes", "P: 2 already yours, 2 to copy")
  with_club(() => {
    write_file("ana.txt", helpers.listing_by(:ls, ana))
    write_file("beto.txt", helpers.listing_by(:ls, [
      ("P/{helpers.unfinished_name}", 400),
      ("P/c.mp4", 9),
    ]))
    write_file("carla.txt", helpers.listing_by(:ls, [("P/{my_unfinished}", 500)]))
    write_file("me.txt", spaced_dir)
    expect run_command("plan ana.txt beto.txt carla.txt --have me.txt -w P -f 1MB --cluster 1")
      == CommandResult { stdout }
  })
}

test "check lists members by name, and gives each one's flaws in turn" with scenarios {
  ana = helpers.listing_by(:powershell, [("leeme.txt", 12), ("Cursos/guía larga.pdf", 1_234)])
  beto = """
    .:
    total 20M
    -rw-r--r-- 1 beto beto 4,0K mar 15 14:30 a.pdf
    -rw-r--r-- 1 beto beto  12M mar 15 14:30 b.mp4
    -rw-r--r-- 1 beto beto 7,5M mar 15 14:30 c.mp4
    -rw-r--r-- 1 beto beto   12 mar 15 14:30 d.txt

    """
  stdout = """
    member  dialect              encoding  files  bytes  listing
    ana     PowerShell, Spanish  UTF-8         2  1,246  complete
    beto    ls                   UTF-8         1     12  incomplete
    carla   unknown              UTF-8         0      0  incomplete
    beto's listing is incomplete:
      it has no last line END or FIN, so it may have been cut short
      line 3 has a rounded size, so list it without -h
      line 4 has a rounded size, so list it without -h
      and 1 more
    carla's listing is incomplete:
      it doesn't look like a listing from dir /s, ls -lR or Get-ChildItem

    """
  with_club(() => {
    write_file("ana.txt", ana.replace("Directory:", "Directorio:"))
    write_file("beto.txt", beto)
    write_file("carla.txt", "Hola, luego mando mi listado.\n")
    expect run_command("check carla.txt ana.txt beto.txt") == CommandResult { exit_code: 1, stdout }
  })
}

test "a search shows every copy of what it finds, and counts the sizes that it doesn't show"
    with scenarios {
  ana: List<(Text, Int)> = [("Python básico/a.mp4", 5), ("Python básico/guía.pdf", 2_000)]
  beto: List<(Text, Int)> = [("Viejo/GUÍA.pdf", 2_000), ("python básico/guía.pdf", 1_999)]
  stdout = """
    guía.pdf, 1,999 bytes (this name has 3 sizes)
      beto: ./python básico/guía.pdf
      absent from ana
      unknown for carla
    guía.pdf, 2,000 bytes (this name has 3 sizes)
      ana: E:\\Python básico\\guía.pdf
      beto: ./Viejo/GUÍA.pdf
      unknown for carla

    """
  stderr = """
    carla's listing is incomplete:
      it has no last line END or FIN, so it may have been cut short

    """
  with_club(() => {
    write_file("ana.txt", helpers.listing_by(:dir, ana))
    write_file("beto.txt", helpers.listing_by(:ls, beto))
    write_file("carla.txt", helpers.listing_by(:ls, [("GIMP/guía.pdf", 30)], is_complete: false))
    expect run_command("catalog ana.txt beto.txt carla.txt --search BASICO/guia")
      == CommandResult { stdout, stderr }
  })
}

test "a file in two wanted folders counts in both, and a drive that others cover isn't borrowed"
    with scenarios {
  python: List<(Text, Int)> = [("Cursos/Python/1", 1), ("Cursos/Python/2", 2)]
  c: List<(Text, Int)> = [("Cursos/C/4", 8), ("Cursos/C/5", 16)]
  stdout = """
    Borrow 2 drives:
      beto: 3 files, 7 bytes
      carla: 3 files, 56 bytes
    The copies take up 63 bytes of the 1,000,000 that are free.

    Python: 0 already yours, 3 to copy
    Cursos: 0 already yours, 6 to copy
    Inkscape: no files listed
      absent from ana, beto, carla

    """
  wants = "--want Python --want Cursos --want Inkscape"
  with_club(() => {
    write_file("ana.txt", helpers.listing_by(:ls, c + python))
    write_file("beto.txt", helpers.listing_by(:dir, python + [("Cursos/Python/3", 4)]))
    write_file("carla.txt", helpers.listing_by(:powershell, c + [("Cursos/C/6", 32)]))
    expect run_command("plan ana.txt beto.txt carla.txt {wants} --free 1MB --cluster 1")
      == CommandResult { exit_code: 1, stdout }
  })
}

test "a later folder that fits whole gets the space before an earlier one that doesn't"
    with scenarios {
  files: List<(Text, Int)> = [("A/1", 6), ("A/2", 5), ("A/3", 1), ("B/1", 4), ("B/2", 4)]
  stdout = one_drive_plan(
    "ana: 3 files, 9 bytes",
    """
      A: 0 already yours, 1 to copy, no room for 2 (11 bytes)
        no room: A/1, 6 bytes
        no room: A/2, 5 bytes
      B: 0 already yours, 2 to copy
      """,
    free: "11",
  )
  with_club(() => {
    write_file("ana.txt", helpers.listing_by(:ls, files))
    expect run_command("plan ana.txt --want A --want B --free 11 --cluster 1")
      == CommandResult { exit_code: 1, stdout }
  })
}

test "no plan is made if the borrower's dir listing lacks just its last line" with scenarios {
  own = helpers.dir_header + helpers.listing_by(:dir, [("P/b.mp4", 7)])
  stderr = """
    me's listing is incomplete:
      it was cut short
    drives: your own listing can't show which files you lack, so make it again

    """
  with_club(() => {
    write_file("ana.txt", helpers.listing_by(:ls, [("P/a.mp4", 5)]))
    write_file("me.txt", own.trim_suffix("  0 dirs  1.024 bytes libres\n"))
    expect run_command("plan ana.txt --have me.txt --want P --free 1MB")
      == CommandResult { exit_code: 2, stderr }
  })
}
