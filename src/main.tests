// These tests run `drives check` and `drives catalog` on a simulated machine. The other commands'
// are in plan_command.tests, copying.tests, copying_model.tests and whole_job.tests.
import server/scenarios { CommandResult, run_command, write_file }
import ./command_helpers { dani_warning, everyone, mine, refused, with_club }
import ./helpers { spaced_dir }

// The listings that a command is given

test member_name {
  "club/ana.txt" => "ana"
  "../ana.2.txt" => "ana.2"
  "v1.0/ana"     => "ana"
  ".txt"         => ".txt"
}

test "a listing has to exist, and to have a name of its own" with scenarios {
  with_club(() => {
    write_file("Ana.lst", mine)
    expect run_command("check eva.txt") == refused("eva.txt: no such file or folder")
    expect run_command("check ana.txt Ana.lst")
      == refused("two listings are named for Ana, so rename one")
    expect run_command("check").exit_code == 2
  })
}

// What check shows

test "check names each dialect, and says what's wrong with a listing" with scenarios {
  stdout = """
    member  dialect              encoding  files        bytes  listing
    ana     dir, Spanish         CP850         5  429,790,428  complete
    beto    ls                   UTF-8         4  440,599,545  complete
    carla   PowerShell, English  UTF-16        1  318,504,112  complete
    dani    dir, English         CP850         3  545,864,307  incomplete
    dani's listing is incomplete:
      it was cut short

    """
  with_club(() => {
    expect run_command("check {everyone}") == CommandResult { exit_code: 1, stdout }
    expect run_command("check ana.txt mine.txt").exit_code == 0
  })
}

test "check lists members by name, and gives each one's flaws in turn" with scenarios {
  ana = helpers.listing_by(:powershell, [("leeme.txt", 12), ("Cursos/guía larga.pdf", 1_234)])
  beto = """
    .:
    total 20M
    -rw-r--r-- 1 beto beto 4,0K mar 15 14:30 a.pdf
    -rw-r--r-- 1 beto beto  12M mar 15 14:30 b.mp4
    -rw-r--r-- 1 beto beto 7,5M mar 15 14:30 c.mp4
    -rw-r--r-- 1 beto beto   12 mar 15 14:30 d.txt

    """
  stdout = """
    member  dialect              encoding  files  bytes  listing
    ana     PowerShell, Spanish  UTF-8         2  1,246  complete
    beto    ls                   UTF-8         1     12  incomplete
    carla   unknown              UTF-8         0      0  incomplete
    beto's listing is incomplete:
      it has no last line END or FIN, so it may have been cut short
      line 3 has a rounded size, so list it without -h
      line 4 has a rounded size, so list it without -h
      and 1 more
    carla's listing is incomplete:
      it doesn't look like a listing from dir /s, ls -lR or Get-ChildItem

    """
  with_club(() => {
    write_file("ana.txt", ana.replace("Directory:", "Directorio:"))
    write_file("beto.txt", beto)
    write_file("carla.txt", "Hola, luego mando mi listado.\n")
    expect run_command("check carla.txt ana.txt beto.txt") == CommandResult { exit_code: 1, stdout }
  })
}

test "each kind of damage is named" with scenarios {
  ls = ".:\ntotal 0\n"
  dir = " Directory of E:\\\n"
  end = "Total Files Listed:\n0 File(s) 0 bytes\n0 Dir(s) 0 bytes free\n"
  (text, message) = each(
    ("Hola\n", "it doesn't look like a listing from dir /s, ls -lR or Get-ChildItem"),
    ("{ls}", "it has no last line END or FIN, so it may have been cut short"),
    (
      "./x:\ntotal 0\nEND\n",
      "it doesn't start at . or a drive's letter, so its first lines may be lost",
    ),
    (
      ".:\ntotal 4K\n-rw-r--r-- 1 a a 4K mar 15 14:30 x\nEND\n",
      "line 3 has a rounded size, so list it without -h",
    ),
    ("{ls}drwxr-xr-x 1 a a 4 mar 15 14:30 x\nEND\n", "the contents of ./x are missing"),
    ("{ls}-rw-r--r-- 1 a a 4 März 15 14:30 x\nEND\n", "line 3 can't be read"),
    ("{ls}./x:\ntotal 0\nEND\n", "line 3 can't be read"),
    ("{ls}\na/../b:\ntotal 0\nEND\n", "line 4 can't be read"),
    ("{dir}1 File(s) 5 bytes\n{end}", "the files don't add up to the total on line 2"),
    ("{dir}03/15/2024  02:30 PM  12\n{end}", "line 2 can't be read"),
    ("Directory: E:\\\n-a----  3/15/2024  2:30 PM  12\nEND\n", "line 2 can't be read"),
  )

  with_club(() => {
    write_file("eva.txt", text)
    result = run_command("check eva.txt")
    expect result.exit_code == 1 and result.stdout.ends_with("incomplete:\n  {message}\n")
  })
}

test "only the first few flaws are shown" with scenarios {
  with_club(() => {
    write_file("eva.txt", ".:\ntotal 0\n?\n?\n?\n?\n")
    expect run_command("check eva.txt").stdout.ends_with("  line 4 can't be read\n  and 2 more\n")
  })
}

test "a listing that was pasted from a terminal doesn't invent names" with scenarios {
  pasted = """
    .:
    total 8
    -rw-r--r-- 1 ana ana 2000 Mar 15 14:30 leeme.txt
    drwxr-xr-x 2 ana ana 4096 Mar 15 14:30 Python

    ./Python:
    total 12
    -rw-r--r-- 1 ana ana 5000 Mar 15 14:30 'a b.mp4'
    -rw-r--r-- 1 ana ana 1000 Mar 15 14:30  c.pdf
    END

    """
  stdout = """
    member  dialect  encoding  files  bytes  listing
    ana     ls       UTF-8         1  2,000  incomplete
    ana's listing is incomplete:
      line 8 has a quoted name, so save the listing with >

    """
  with_club(() => {
    write_file("ana.txt", pasted)
    expect run_command("check ana.txt") == CommandResult { exit_code: 1, stdout }
  })
}

test "a Mac's listing is complete without the folders that ls can't open" with scenarios {
  mac = """
    .:
    total 8
    drwx------  4 ana  staff   128 Mar 15 14:30 .Spotlight-V100
    d-wx--x--t  3 ana  staff    96 Mar 15 14:30 .Trashes
    -rw-r--r--  1 ana  staff  5000 Mar 15 14:30 a.mp4

    ./.Spotlight-V100:

    ./.Trashes:
    END

    """
  stdout = """
    member  dialect  encoding  files  bytes  listing
    ana     ls       UTF-8         1  5,000  complete

    """
  with_club(() => {
    write_file("ana.txt", mac)
    expect run_command("check ana.txt") == CommandResult { stdout }
  })
}

test "a dir listing is complete, though names in it start with spaces" with scenarios {
  stdout = """
    member  dialect       encoding  files  bytes  listing
    me      dir, English  UTF-8         3    312  complete

    """
  with_club(() => {
    write_file("me.txt", spaced_dir)
    expect run_command("check me.txt") == CommandResult { stdout }
    expect run_command("catalog me.txt -s b.mp4").stdout
      == "  b.mp4, 7 bytes\n  me: E:\\P\\  b.mp4\n"
  })
}

// What the catalog shows

test "the catalog keeps sizes apart, and absent apart from unknown" with scenarios {
  stdout = """
    guía.pdf, 980,112 bytes (this name has 2 sizes)
      beto: ./cursos/Python básico/guía.pdf
      absent from ana, carla
      unknown for dani
    guía.pdf, 1,204,551 bytes (this name has 2 sizes)
      ana: E:\\Tutoriales\\Python básico\\guía.pdf
      absent from beto, carla
      unknown for dani

    """
  with_club(() => {
    expect run_command("catalog -s GUIA {everyone}")
      == CommandResult { stdout, stderr: dani_warning }
    all = run_command("catalog {everyone}").stdout
    expect all.contains(stdout) and all.count(" bytes") == 9
  })
}

test "the catalog keeps a changed name apart from the original" with scenarios {
  stdout = """
    a?, 5 bytes
      ana: ./a?
      absent from beto
    a_, 5 bytes
      beto: ./a_
      absent from ana

    """
  with_club(() => {
    write_file("ana.txt", helpers.listing_by(:ls, [("a?", 5)]))
    write_file("beto.txt", helpers.listing_by(:ls, [("a_", 5)]))
    expect run_command("catalog ana.txt beto.txt") == CommandResult { stdout }
  })
}

test "files in the trash aren't cataloged, though check counts them" with scenarios {
  bin = "$Recycle.Bin/S-1-5-21"
  deleted: List<(Text, Int)> = [("{bin}/a.mp4", 5_000), ("{bin}/old/a.mp4", 6_000)]
  stdout = "a.mp4, 5,000 bytes\n  ana: ./.Trash-talk/a.mp4\n  absent from beto\n"
  with_club(() => {
    write_file("ana.txt", helpers.listing_by(:ls, [(".Trash-talk/a.mp4", 5_000)]))
    write_file("beto.txt", helpers.listing_by(:dir, deleted))
    expect run_command("catalog ana.txt beto.txt") == CommandResult { stdout }
    expect run_command("check beto.txt").stdout.ends_with(" 2  11,000  complete\n")
  })
}

test "badly encoded names in an ls listing are unreadable, and garble no other" with scenarios {
  file = "-rw-r--r-- 1 a a 5 Mar 15 14:30"
  badly_encoded = helpers.bytes_in(:windows_1252, "{file} año.txt\n{file} canción.mp3\n")
  stdout = "guía.pdf, 5 bytes\n  me: ./guía.pdf\n"
  stderr = "me's listing is incomplete:\n  line 4 can't be read\n  line 5 can't be read\n"
  with_club(() => {
    write_file("me.txt", concat([".:\ntotal 8\n{file} guía.pdf\n", badly_encoded, "END\n"]))
    expect run_command("catalog me.txt") == CommandResult { stdout, stderr }
  })
}

// Searching the catalog

test "a search shows every copy of what it finds, and counts the sizes that it doesn't show"
    with scenarios {
  ana: List<(Text, Int)> = [("Python básico/a.mp4", 5), ("Python básico/guía.pdf", 2_000)]
  beto: List<(Text, Int)> = [("Viejo/GUÍA.pdf", 2_000), ("python básico/guía.pdf", 1_999)]
  stdout = """
    guía.pdf, 1,999 bytes (this name has 3 sizes)
      beto: ./python básico/guía.pdf
      absent from ana
      unknown for carla
    guía.pdf, 2,000 bytes (this name has 3 sizes)
      ana: E:\\Python básico\\guía.pdf
      beto: ./Viejo/GUÍA.pdf
      unknown for carla

    """
  stderr = """
    carla's listing is incomplete:
      it has no last line END or FIN, so it may have been cut short

    """
  with_club(() => {
    write_file("ana.txt", helpers.listing_by(:dir, ana))
    write_file("beto.txt", helpers.listing_by(:ls, beto))
    write_file("carla.txt", helpers.listing_by(:ls, [("GIMP/guía.pdf", 30)], is_complete: false))
    expect run_command("catalog ana.txt beto.txt carla.txt --search BASICO/guia")
      == CommandResult { stdout, stderr }
  })
}

test "a search for a path finds it on Windows drives too" with scenarios {
  with_club(() => {
    expect run_command("catalog ana.txt -s libre/gimp").stdout
      == "gimp-setup.exe, 318,504,112 bytes\n  ana: E:\\Software libre\\GIMP\\gimp-setup.exe\n"
  })
}

test "a search that finds nothing doesn't rule out a cut listing" with scenarios {
  with_club(() => {
    expect run_command("catalog -s inkscape {everyone}").stdout
      == "No listed file matches.\n  absent from ana, beto, carla\n  unknown for dani\n"
  })
}

// A listing that can't show that a file is absent

test "a listing that lost its start doesn't show that a file is absent" with scenarios {
  with_club(() => {
    write_file("eva.txt", "./Python:\ntotal 8\n-rw-r--r-- 1 a a 5 Mar 15 14:30 b.mp4\nEND\n")
    expect run_command("catalog carla.txt eva.txt -s gimp").stdout
      == "gimp-setup.exe, 318,504,112 bytes\n  carla: G:\\GIMP\\gimp-setup.exe\n  unknown for eva\n"
  })
}

test "a dir of one folder doesn't pass for the whole drive" with scenarios {
  one_folder = """
     Directory of E:\\Cursos

    03/15/2024  02:30 PM    <DIR>          .
    03/15/2024  02:30 PM    <DIR>          ..
    03/15/2024  02:30 PM             1,000 x.pdf
                   1 File(s)          1,000 bytes

         Total Files Listed:
                   1 File(s)          1,000 bytes
                   2 Dir(s)  10,000,000 bytes free

    """
  stdout = """
    a.mp4, 5,000 bytes
      ana: ./Python/a.mp4
      unknown for beto
    x.pdf, 1,000 bytes
      beto: E:\\Cursos\\x.pdf
      absent from ana

    """
  stderr = """
    beto's listing is incomplete:
      it doesn't start at . or a drive's letter, so its first lines may be lost

    """
  with_club(() => {
    write_file("ana.txt", helpers.listing_by(:ls, [("Python/a.mp4", 5_000)]))
    write_file("beto.txt", one_folder)
    expect run_command("catalog ana.txt beto.txt") == CommandResult { stdout, stderr }
    expect run_command("plan ana.txt --have beto.txt -w Python -f 1GB").exit_code == 2
  })
}

test "a name that dir couldn't spell doesn't show that the file is absent" with scenarios {
  with_club(() => {
    write_file("eva.txt", helpers.listing_by(:dir, [("????.mp4", 5)]))
    write_file("ivan.txt", helpers.listing_by(:ls, [("Урок.mp4", 5)]))
    expect run_command("catalog eva.txt ivan.txt").stdout
      == "Урок.mp4, 5 bytes\n  ivan: ./Урок.mp4\n  unknown for eva\n"
  })
}
