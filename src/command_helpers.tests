// What the tests of whole commands share.
import server/scenarios { CommandResult, write_file }
import ./main as drives

const club = embed "../examples/club/"
pub const mine: [u8] = embed "../examples/mine.txt"
pub const everyone = "dani.txt ana.txt beto.txt carla.txt"
pub const dani_warning = "dani's listing is incomplete:\n  it was cut short\n"

// Runs the scene on a simulated machine that has the sample listings.
pub fn with_club(scene: fn()) {
  scenarios.run(drives.main, autostart: false, () => {
    for (name, bytes) in club { write_file(name, bytes) }
    write_file("mine.txt", mine)
    scene()
  })
}

pub fn refused(message: Str) -> CommandResult {
  CommandResult { exit_code: 2, stderr: "drives: {message}\n" }
}

// What a plan prints if it borrows one drive. `share` is as in "ana: 2 files, 7 bytes". Unless
// `used` is given, the copies take up just those bytes.
pub fn one_drive_plan(
  share: Str,
  folders: Str,
  used: Str? = none,
  free: Str = "1,000,000",
) -> Text {
  bytes = used else share.cut_text(", ").1 else panic("a share ends with its bytes")
  """
    Borrow 1 drive:
      {share}
    The copies take up {bytes} of the {free} that are free.

    {folders}

    """
}
