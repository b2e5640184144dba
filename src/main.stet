// The command line, and all reading and writing of files.
import cli
import io
import printf
import unicode
import ./drive { Drive }
import ./reports

// Reads listings of members' drives, and plans which drives to borrow. Each listing is a file
// that's named for its member, as in ana.txt. To make one, run this at the top of the drive:
//
//   Windows      dir /s /a > C:\ana.txt
//   Linux, Mac   (ls -lAR && echo END) > ~/ana.txt
type Command =
  | check(listings: Listings)  // show each listing's dialect, and whether it's complete
  | catalog(listings: Listings, CatalogOptions)  // show who holds each file

data CatalogOptions {
  search: Text?,  // only files with this in their path, whatever its case and accents
}

Command is cli.Cli
CatalogOptions is cli.Cli { search as "-s --search TEXT" }

type Listings = List<cli.File> where it.size > 0

// A mistake in what the user gave, in words for them.
type Refusal { message: Text }

// The exit codes for a finished job that has gaps, and for one that wasn't done.
const has_gaps: u8 = 1
const not_done: u8 = 2

fn main() -> u8 {
  command = cli.read<Command>("drives") catch e { return cli.report(e) }
  run(command) catch e {
    io.print_error(match e {
      Refusal(refusal) => "drives: {refusal.message}"
      io.Error(failure) => "drives: {failure.unquoted()}"
    })

    not_done
  }
}

fn run(command: Command) -> u8 {
  match command {
    :check(listings) => check(read_drives(listings))
    :catalog(listings, options) => show_catalog(read_drives(listings), options)
  }
}

fn check(drives: [Drive]) -> u8 {
  print(reports.drives_table(drives) + drives.map(drive => reports.flaws(drive)).join(""))
  if drives.all(drive => drive.listing.is_complete()) { 0 } else { has_gaps }
}

fn show_catalog(drives: [Drive], options: CatalogOptions) -> u8 {
  warn_of_flaws(drives)
  io.with_stdout(add => reports.write_catalog(drives, options.search, add))
  0
}

fn warn_of_flaws(drives: [Drive]) {
  for drive in drives {
    if not drive.listing.is_complete() { io.print_error(reports.flaws(drive).trim_end()) }
  }
}

fn print(text: Str) { io.with_stdout(add => add(text)) }

// Returns the drives in order of their names, so that the order of the arguments changes nothing.
fn read_drives(listings: [cli.File]) -> List<Drive> {
  var drives = List<Drive>(), names = Set<Text>()
  for listing in listings {
    drive = read_drive(listing)
    if not names.add(unicode.name_key(drive.member)) {
      fail Refusal { message: "two listings are named for {drive.member}, so rename one" }
    }

    drives.push(drive)
  }

  drives.sort_by(drive => drive.member)
  drives
}

fn read_drive(listing: cli.File) -> Drive {
  Drive.read(member_name(listing.setting().path_text()), io.read(listing.path()))
}

// A member's name is their listing's file name, less its extension.
fn member_name(path: Str) -> Text {
  file_name = path.cut_last('/').1 else path
  stem = file_name.cut_last('.').0
  printf.replace_control_chars(if stem.is_empty() { file_name } else { stem })
}
