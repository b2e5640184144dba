// These tests run the real main on a simulated machine.
import server/scenarios { CommandResult, run_command, write_file }

const club = embed "../examples/club/"
const mine: [u8] = embed "../examples/mine.txt"
const dani_warning = "dani's listing is incomplete:\n  it was cut short\n"
const everyone = "dani.txt ana.txt beto.txt carla.txt"

fn with_club(scene: fn()) {
  scenarios.run(main, autostart: false, () => {
    for (name, bytes) in club { write_file(name, bytes) }
    write_file("mine.txt", mine)
    scene()
  })
}

fn refused(message: Str) -> CommandResult {
  CommandResult { exit_code: 2, stderr: "drives: {message}\n" }
}

test "check names each dialect, and says what's wrong with a listing" with scenarios {
  stdout = """
    member  dialect              encoding  files        bytes  listing
    ana     dir, Spanish         CP850         5  429,790,428  complete
    beto    ls                   UTF-8         4  440,599,545  complete
    carla   PowerShell, English  UTF-16        1  318,504,112  complete
    dani    dir, English         CP850         3  545,864,307  incomplete
    dani's listing is incomplete:
      it was cut short

    """
  with_club(() => {
    expect run_command("check {everyone}") == CommandResult { exit_code: 1, stdout }
    expect run_command("check ana.txt mine.txt").exit_code == 0
  })
}

test "only the first few flaws are shown" with scenarios {
  with_club(() => {
    write_file("eva.txt", "total 0\n?\n?\n?\n?\n")
    expect run_command("check eva.txt").stdout.ends_with("  line 3 can't be read\n  and 2 more\n")
  })
}

test "a listing has to exist, and to have a name of its own" with scenarios {
  with_club(() => {
    write_file("Ana.lst", mine)
    expect run_command("check eva.txt") == refused("eva.txt: no such file or folder")
    expect run_command("check ana.txt Ana.lst")
      == refused("two listings are named for Ana, so rename one")
    expect run_command("check").exit_code == 2
  })
}

test "the catalog keeps sizes apart, and absent apart from unknown" with scenarios {
  stdout = """
    guía.pdf, 980,112 bytes (this name has 2 sizes)
      beto: ./cursos/Python básico/guía.pdf
      absent from ana, carla
      unknown for dani
    guía.pdf, 1,204,551 bytes (this name has 2 sizes)
      ana: E:\\Tutoriales\\Python básico\\guía.pdf
      absent from beto, carla
      unknown for dani

    """
  with_club(() => {
    expect run_command("catalog -s GUIA {everyone}")
      == CommandResult { stdout, stderr: dani_warning }
    all = run_command("catalog {everyone}").stdout
    expect all.contains(stdout) and all.count(" bytes") == 9
  })
}

test "a search that finds nothing doesn't rule out a cut listing" with scenarios {
  with_club(() => {
    expect run_command("catalog -s inkscape {everyone}").stdout
      == "No listed file matches.\n  absent from ana, beto, carla\n  unknown for dani\n"
  })
}

test member_name {
  "club/ana.txt" => "ana"
  "../ana.2.txt" => "ana.2"
  "v1.0/ana"     => "ana"
  ".txt"         => ".txt"
}
