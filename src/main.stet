// The command line, the reading and saving of listings and lists, and all printing.
import cli
import error
import file_trees
import io
import printf
import system
import unicode
import ./copy_list { CopyList }
import ./copying { Copier }
import ./unfinished { UnfinishedNames }
import ./drive { Drive }
import ./plan { Plan }
import ./reports
import ./sizes
import ./space { Room }
import ./wanted { Wish }

// Reads listings of members' drives, plans which drives to borrow, and copies from them.
// A listing is a file that's named for its member, such as ana.txt.
// Make one with `dir /s /a`, or with `ls -lAR && echo END`.
type Command =
  | check(listings: Listings)  // show each listing's dialect, and whether it's complete
  | catalog(listings: Listings, CatalogOptions)  // show who holds each file
  | plan(listings: Listings, PlanOptions)  // choose drives to borrow, and write their copy lists
  | follow(list: cli.File, CopyOptions)  // follow a copy list, from a borrowed drive to yours

data CatalogOptions {
  search: Text?,  // only files with this in their path, whatever its case and accents
}

data PlanOptions {
  want: List<Text>,  // a folder to complete. Repeat this, with the most wanted first
  free: Text,        // your free space, as in 700MB, 1,5GB or 1.234.567
  have: cli.File?,   // a listing of your own drive
  cluster: Text?,    // your disk's cluster size (default 128K), or 1 to count only files' bytes
  out: cli.File?,    // a new folder for the copy lists. Without it, the plan is only shown
} where not want.is_empty(), "name at least one folder with --want"

data CopyOptions {
  from: cli.File,  // the top of the lender's drive
  to: cli.File,    // the top of your drive
}

Command is cli.Cli { follow as "copy" }
CopyOptions is cli.Cli { from as "--from FOLDER", to as "--to FOLDER" }
CatalogOptions is cli.Cli { search as "-s --search TEXT" }

PlanOptions is cli.Cli {
  want as "-w --want FOLDER",
  free as "-f --free SIZE",
  have as "--have LISTING",
  cluster as "--cluster SIZE",
  out as "-o --out FOLDER"
}

type Listings = List<cli.File> where it.size > 0

// A mistake in what the user gave, in words for them.
type Refusal { message: Text }

// The exit codes for a finished job that has gaps, and for one that wasn't done.
const has_gaps: u8 = 1
const not_done: u8 = 2

// Few members know their disk's cluster size, so this is that of a large exFAT drive.
const default_cluster = "128K"

fn main() -> u8 {
  command = cli.read<Command>("drives") catch e { return cli.report(e) }
  run(command) catch e {
    io.print_error(match e {
      Refusal(refusal) => "drives: {refusal.message}"
      io.Error(failure) => "drives: {failure.unquoted()}"
    })

    not_done
  }
}

fn run(command: Command) -> u8 {
  match command {
    :check(listings) => check(read_drives(listings))
    :catalog(listings, options) => show_catalog(read_drives(listings), options)
    :plan(listings, options) => make_plan(listings, options)
    :follow(list, options) => follow_list(list.path(), options.from.path(), options.to.path())
  }
}

fn check(drives: [Drive]) -> u8 {
  print(reports.drives_table(drives) + drives.map(drive => reports.flaws(drive)).join(""))
  if drives.all(drive => drive.listing.is_complete()) { 0 } else { has_gaps }
}

fn show_catalog(drives: [Drive], options: CatalogOptions) -> u8 {
  warn_of_flaws(drives)
  io.with_stdout(add => reports.write_catalog(drives, options.search, add))
  0
}

fn make_plan(listings: [cli.File], options: PlanOptions) -> u8 {
  room = room_of(options)
  wishes = options.want.map(text => {
    Wish.parse(text) else fail Refusal { message: "--want needs a folder's name" }
  })

  own = options.have.map(listing => read_drive(listing))

  // The borrower's listing is often in the same folder as the others, and so among the arguments.
  drives = read_drives(listings.filter(listing => {
    not (options.have is some(have) and io.is_same_file(have.path(), listing.path()))
  }))

  warn_of_flaws(drives)
  collection = wanted.collect(wishes, drives, own?.listing) catch _ {
    if own is some(drive) { warn_of_flaws([drive]) }
    fail Refusal { message: "your own listing can't show which files you lack, so make it again" }
  }

  plan = Plan.of(collection, room)
  if options.out is some(folder) {
    save_copy_lists(copy_list.lists_of(plan, drives), folder.path())
  }

  print(reports.plan_summary(plan, room.free, drives))
  if options.cluster is none and plan.leaves_files_out() {
    io.print_error(
      "Counted in clusters of {default_cluster}. More may fit if you give your disk's with --cluster."
    )
  }

  if plan.has_gaps() { has_gaps } else { 0 }
}

fn room_of(options: PlanOptions) -> Room {
  free = sizes.parse_free_space(options.free)
    else fail Refusal { message: "--free needs a size, such as 700MB" }
  cluster = space.parse_cluster(options.cluster else default_cluster)
    else fail Refusal { message: "--cluster needs a power of two, such as 32K" }
  Room { free, cluster }
}

// The folder has to be new or empty, and appears whole or not at all. Lists from two plans could
// exceed the free space together, and a list could replace the listing that has the same name.
fn save_copy_lists(lists: [CopyList], folder: Path) {
  options = system.TreeOptions {
    max_total_bytes: Size.largest(),
    mode: 0o666,
    allow_empty_target: true,
  }

  file_trees.save_tree_with(folder, options, tree => {
    for list in lists {
      tree.add_file("{list.member}.txt", fill: add => add(list.text))
    }
  }) catch error.Error(failure) {
    fail Refusal { message: "--out needs a new or empty folder that can be written: {failure}" }
  }
}

fn follow_list(list: Path, from: Path, to: Path) -> u8 {
  lender = io.Folder.open_to_read(from) catch e { fail not_a_folder("--from", e) }
  mine = io.Folder.open_to_edit(to) catch e { fail not_a_folder("--to", e) }
  if io.is_same_file(from, to) {
    fail Refusal { message: "--from and --to are the same folder" }
  }

  text = io.read(list)
  rows = copy_list.read(text) catch damage { fail Refusal { message: damage.message() } }

  // Runs take turns, or they could make both `Python` and `python`, or remove each other's
  // unfinished copies. That harms no file, so a disk that can't be locked is still copied to.
  _turn = some(mine.lock()) catch _ { none }

  var copier = Copier(lender, mine, UnfinishedNames.of(text)), copied = 0, owned = 0
  for row in rows {
    verdict = copier.follow(row)
    if reports.row_line(row, verdict) is some(line) { io.write_stdout(line) }
    match verdict {
      :copied => copied += 1
      :already_mine => owned += 1
      :failed(failure) => io.print_error("drives: {failure.unquoted()}")
      :in_the_way | :missing | :changed(_) => {}
    }
  }

  not_copied = rows.size - copied - owned
  io.write_stdout(reports.copy_summary(copied, owned, not_copied))
  if not_copied > 0 { has_gaps } else { 0 }
}

fn not_a_folder(option: Str, failure: io.Error) -> Refusal {
  Refusal { message: "{option} needs an existing folder: {failure.unquoted()}" }
}

fn warn_of_flaws(drives: [Drive]) {
  for drive in drives {
    if not drive.listing.is_complete() { io.print_error(reports.flaws(drive).trim_end()) }
  }
}

fn print(text: Str) { io.with_stdout(add => add(text)) }

// Returns the drives in order of their names, so that the order of the arguments changes nothing.
fn read_drives(listings: [cli.File]) -> List<Drive> {
  var drives = List<Drive>(), names = Set<Text>()
  for listing in listings {
    drive = read_drive(listing)
    if not names.add(unicode.name_key(drive.member)) {
      fail Refusal { message: "two listings are named for {drive.member}, so rename one" }
    }

    drives.push(drive)
  }

  drives.sort_by(drive => drive.member)
  drives
}

fn read_drive(listing: cli.File) -> Drive {
  Drive.read(member_name(listing.setting().path_text()), io.read(listing.path()))
}

// A member's name is their listing's file name, less its extension.
fn member_name(path: Str) -> Text {
  file_name = path.cut_last('/').1 else path
  stem = file_name.cut_last('.').0
  printf.replace_control_chars(if stem.is_empty() { file_name } else { stem })
}
