// Compares plans for small generated clubs with what the rules ask, worked out the slow way.
import random
import ./discarded { is_trash }
import ./drive { Drive }
import ./helpers { listing_by, spelled_by, wishes_of }
import ./listing { Lister }
import ./reports

// With so few choices, drives often hold the same name at the same size or at another.
table Place              | path: Str {
  top                    | "A/x"
  capitals               | "cursos/a/X"
  spaces                 | "A/ x"
  dot_after_file         | "A/x."
  dots_after_folder      | "A/d. ./x"
  nested                 | "A/d/x"
  like_a_folder          | "A/d"
  second                 | "B/x"
  second_again           | "old/B/y"
  second_in_first        | "A/B/x"
  first_in_second        | "B/A/x"
  in_itself              | "A/B/A/x"
  deep                   | "old/Cursos/A/d/x"
  like_a_wish            | "a"
  like_part_of_a_wish    | "Cursos"
  like_the_end_of_a_wish | "Cursos/A"
  unwanted               | "C/x"
  deleted                | ".Trash-1000/files/A/x"
  deleted_deep           | "old/$Recycle.Bin/Cursos/A/d/x"
  deleted_in_a_wish      | "A/.Trashes/B/x"
  like_my_trash          | "A/.Trashes./x"
  like_any_trash         | "A/d/ $RECYCLE.BIN/x"
  unfinished             | "A/.drives-b97f1d88370305ac8dd550a89ee4646a-887783d5eccbc8d5.part"
  odd_file               | "A/o:1"
  changed_file           | "A/o_1"
  odd_folder             | "A/o:1/x*"
  other_odd_folder       | "A/O|1/x_"
  changed_folder         | "A/o_1/x<"
  odd_in_odd             | "A/o:1/p>2/x"
  odd_in_changed         | "a/o_1/p>2/x"
  odd_at_the_top         | "o:1/x*"
  odd_elsewhere          | "old/A/o:1/p>2/y"
}

// Whether it has a name that FAT can't hold, or one that stands for such a name.
fn Place.is_odd(self) -> Bool { changed(@path).has('_') }

// Whether it's in the trash, or is an unfinished copy.
fn Place.is_discarded(self) -> Bool {
  self is :deleted | :deleted_deep | :deleted_in_a_wish | :unfinished
}

table Want  | path: Str {
  first     | "A"
  second    | "B"
  inner     | "d"
  outer     | "Cursos"
  two_names | "Cursos/A"
  two_more  | "A/d"
  odd       | "o:1"
  changed   | "A/o_1"
}

type SmallSize = Int where 0 <= it <= 5
data Held { place: Place, size: SmallSize }
data Member { files: List<Held>, lister: Lister, is_complete: Bool }
type Members = List<Member> where it.size <= 5
data Club { members: Members, own: List<Held>, own_lister: Lister, wants: List<Want> }

const dropped_by_fat = ascii_set(". ")

// A path and a size.
type Entry = (Text, Int)

fn entries_of(files: [Held]) -> List<Entry> { files.map(file => ("{file.place.path}", file.size)) }

fn plan_for(club: Club, own: [Entry], room: Room) -> Plan {
  drives = club.members.map(member => {
    Drive.read("m", listing_by(member.lister, entries_of(member.files), member.is_complete))
  })

  wishes = wishes_of(club.wants.map(want => "{want.path}"))
  mine = Drive.read("me", listing_by(club.own_lister, own))
  Plan.of(wanted.collect(wishes, drives, mine.listing), room)
}

// The place that a path leads to on a FAT drive, less any spaces at the starts of its names.
fn plain(path: Str) -> Text {
  path.lower_ascii()
    .split('/')
    .map(name => name.trim_start().trim_end_chars(dropped_by_fat))
    .join("/")
}

fn changed(path: Str) -> Text {
  var text = "{path}"
  for character in [":", "*", "?", "\"", "<", ">", "|"] { text = text.replace(character, "_") }
  text
}

// A file, and what a plan treats as being after its name.
data Known { place: Place, size: SmallSize, tag: Text = "" }

fn Known.entry(self) -> Entry { ("/{changed(plain(@place.path))}{@tag}", @size) }

fn lone(file: Held) -> Known { Known { place: file.place, size: file.size } }

// Numbers the twins among the files of one drive.
fn numbered(wants: [Want], files: [Held]) -> List<Known> {
  all_wants = Set.of(wants).keys()
  homes = files.map(file => Set.of(all_wants.filter_map(want => home_in(want, lone(file)))))
  List.filled_by(files.size, at => {
    file = files[at]
    var paths = Set<Text>()
    for other, home in homes {
      if home.has_any(homes[at]) { paths.add(files[other].place.path) }
    }

    number = paths.count(path => path <= file.place.path)
    Known { ..lone(file), tag: if paths.size > 1 { " (twin {number})" } else { "" } }
  })
}

// The exact path of the folder of that name that the file is below, and what it's known as there.
fn home_in(want: Want, file: Known) -> (Text, Entry)? {
  identity = try identity_in(want, file)
  depth = file.place.path.count("/") - identity.0.count("/") + want.path.count("/") + 1
  (file.place.path.split_text("/")[..depth].join("/"), identity)
}

// What the file is known as in that wanted folder, if it's in there.
fn identity_in(want: Want, file: Known) -> Entry? {
  if file.place.is_discarded() { return none }

  (path, size) = file.entry()
  start = try path.find_bytes("/{changed(plain(want.path))}/")
  (path[start + 1..], size)
}

// What the file is known as in each wanted folder, starting with the outermost.
fn identities(wants: [Want], file: Known) -> List<Entry> {
  Set.of(wants.filter_map(want => identity_in(want, file))).keys().sorted_by(entry => -entry.0.size)
}

fn Club.lent(self) -> List<Known> { @members.flat_map(member => numbered(@wants, member.files)) }

// The borrower's twins stand for a lone file too.
fn Club.owned(self) -> List<Known> { numbered(@wants, @own) + @own.map(file => lone(file)) }

// A file is missing unless the borrower has it, or it comes with an outer folder.
fn Club.missing(self) -> Set<Entry> {
  var missing = Set<Entry>(), spared = Set.of(@owned().flat_map(file => identities(@wants, file)))
  for file in @lent() {
    for depth, identity in identities(@wants, file) {
      if depth == 0 { missing.add(identity) } else { spared.add(identity) }
    }
  }

  missing.difference(spared)
}

fn folders_above(paths: [Text]) -> Set<Text> {
  var folders = Set<Text>()
  for path in paths {
    for at, byte in path.bytes {
      if byte == '/' { folders.add(path[..at]) }
    }
  }

  folders
}

fn check_plan(club: Club, room: Room) {
  plan = plan_for(club, entries_of(club.own), room)
  copied = copied_by(plan, club)
  check_space(plan, room)
  check_nothing_is_forgotten(plan, club, copied)
  check_nothing_is_overwritten(plan, club)
  check_fewest_drives(plan, club, copied)
  check_new_names(plan, club)
  check_nothing_lands_in_the_trash(plan, club)
  check_nothing_is_fetched_again(plan, club)
}

// Rules 1 and 4. Each file is in its lender's listing, is copied once, and goes where it belongs.
fn copied_by(plan: Plan, club: Club) -> Set<Entry> {
  lent = club.members.map(member => numbered(club.wants, member.files))
  var copied = Set<Entry>()
  for transfer in plan.transfers {
    source = transfer.source
    lender = club.members[source.drive]
    file = lent[source.drive].first_where(held => {
      spelled_by(lender.lister, "/{held.place.path}") == source.path and held.size == source.size
    }) else panic("the lender doesn't have it")

    identity = identities(club.wants, file)[0]
    expect copied.add(identity)
    untagged = transfer.destination.replace(" (folder)", "").replace(" ({file.size} bytes)", "")
    expect changed(plain(untagged)) == identity.0
  }

  copied
}

// Rule 2. The copies fit, and wouldn't with any one of the files that are left out.
fn check_space(plan: Plan, room: Room) {
  copies = plan.transfers.map(transfer => (transfer.destination, Int(transfer.source.size)))
  expect space_for(copies, room) == plan.used and plan.used <= room.free
  for need in plan.outcomes.flat_map(outcome => outcome.left_out) {
    expect space_for(copy copies + [(need.destination, need.version.size)], room) > room.free
  }
}

fn space_for(copies: [Entry], room: Room) -> Int {
  if room.cluster == 1 { return copies.sum(file => file.1) }

  folder_count = folders_above(copies.map(file => file.0)).size
  in_clusters = copies.sum(file => file.1.round_up(room.cluster)) + folder_count * room.cluster
  in_clusters + (copies.size + folder_count) * 1_024
}

// Rule 5.
fn check_nothing_is_forgotten(plan: Plan, club: Club, copied: Set<Entry>) {
  lent = club.lent()
  kept = club.owned().filter(file => not file.place.is_discarded())
  var all_left_out = Set<Entry>()
  for index, want in club.wants {
    outcome = plan.outcomes[index]
    left_out = outcome.left_out.map(need => (copy need.version.key[1..], Int(need.version.size)))
    all_left_out.extend(left_out)

    // Whatever a lender has in this folder ends up on the drive, or is reported for this folder.
    known = kept.map(file => file.entry()) + copied.keys() + left_out
    for (path, size) in lent.filter_map(file => identity_in(want, file)) {
      expect known.any(file => "/{changed(plain(file.0))}".ends_with("/{path}") and file.1 == size)
    }

    expect outcome.is_found() == (copy lent + kept).any(file => identity_in(want, file) is not none)
  }

  expect not copied.has_any(all_left_out) and all_left_out.union(copied) == club.missing()
}

// Rule 6. No copy has the path of another file or of a folder, and none is inside a file.
fn check_nothing_is_overwritten(plan: Plan, club: Club) {
  own = club.own.map(file => plain(file.place.path))
  copies = plan.transfers.map(transfer => plain(transfer.destination))
  var files = Set.of(own)
  for path in copies { expect files.add(path) }
  expect not folders_above(copies).has_any(files)
  expect not folders_above(own).has_any(Set.of(copies))
}

// Rule 7.
fn check_fewest_drives(plan: Plan, club: Club, copied: Set<Entry>) {
  expect Set.of(plan.transfers.map(transfer => transfer.source.drive))
    == Set.of(plan.lenders.drives)
  lent = club.members.map(member => numbered(club.wants, member.files))
  for bits in 0..1 << club.members.size {
    var offered = Set<Entry>(), count = 0
    for index, files in lent {
      if ((bits >> index) & 1) == 0 { continue }
      offered.extend(files.flat_map(file => identities(club.wants, file)))
      count += 1
    }

    if offered.has_all(copied) { expect count >= plan.lenders.drives.size }
  }
}

// Rule 10. Only a folder that the borrower has, at that very path, may be one that FAT can't hold.
fn check_new_names(plan: Plan, club: Club) {
  copies = plan.transfers.map(transfer => transfer.destination)
  existing = folders_above(entries_of(club.own).map(file => file.0))
  for path in folders_above(copies).difference(existing).keys() + copies {
    name = path.cut_last('/').1 else path
    expect changed(name) == name
  }
}

// No copy goes into a folder that's trash on any disk, unless mine already has it as no trash.
fn check_nothing_lands_in_the_trash(plan: Plan, club: Club) {
  kept = club.own.filter(file => not file.place.is_discarded())
  existing = folders_above(entries_of(kept).map(file => file.0))
  copies = plan.transfers.map(transfer => transfer.destination)
  for folder in folders_above(copies).difference(existing) {
    expect not is_trash(plain(folder.cut_last('/').1 else folder))
  }
}

// Rule 11. After the plan is followed, the next one only has the files that there was no room for.
fn check_nothing_is_fetched_again(plan: Plan, club: Club) {
  copies = plan.transfers.map(transfer => (transfer.destination, Int(transfer.source.size)))
  next = plan_for(club, entries_of(club.own) + copies, Room { free: 1_000, cluster: 1 })
  expect copied_by(next, club) == club.missing().difference(copied_by(plan, club))
}

type NameCount = Int where 0 <= it <= 40

test "a plan keeps every rule" (club: Club, bytes: u8, names: NameCount, has_clusters: Bool) {
  check_plan(club, room_for(bytes, names, has_clusters))
}

fn room_for(bytes: Int, names: Int, has_clusters: Bool) -> Room {
  if not has_clusters { return Room { free: bytes, cluster: 1 } }
  Room { free: bytes + names * 1_024, cluster: 4 }
}

test "with room for everything, nothing is left to fetch" (club: Club) {
  room = Room { free: 1_000, cluster: 1 }
  check_plan(club, room)
  expect plan_for(club, entries_of(club.own), room).transfers.size == club.missing().size
}

test "what's in the borrower's trash changes no copy" (club: Club, deleted: List<Held>) {
  room = Room { free: 1_000, cluster: 1 }
  own = entries_of(club.own)
  trash = entries_of(club.members.flat_map(member => copy member.files) + deleted)
    .map(((path, size)) => (".Trash/{path}", size))
  expect plan_for(club, trash + own, room).transfers == plan_for(club, own, room).transfers
}

fn random_files(edit rng: random.Rng, places: [Place], count: Size) -> List<Held> {
  var files = List<Held>()
  for _ in 0..count {
    files.push(Held { place: places[rng.below(places.size)], size: 4 + rng.below(2) })
  }

  files
}

// Generated clubs are often nearly empty. These have every dialect, and many files in common.
test "a busy club's plan keeps every rule, for every two wanted folders" {
  check_busy_clubs([each(Want.all), each(Want.all)], Place.all.filter(place => not place.is_odd()))
}

test "so does that of a club with names that FAT can't hold" {
  wants: List<Want> = [each(Want.first, :odd, :changed), each(Want.all)]
  check_busy_clubs(wants, Place.all.filter(place => place.is_odd() or place is :top | :like_a_wish))
}

fn check_busy_clubs(wants: [Want], places: [Place]) {
  for round in 0..6 {
    var rng = random.new(round + 10 * Int(wants[0]) + 100 * Int(wants[1])), members = List<Member>()
    for lister in Lister.all {
      members.push(Member { files: random_files(edit rng, places, 10), lister, is_complete: true })
    }

    own = random_files(edit rng, places, 5)
    club = Club { members, own, own_lister: Lister.all[round % 3], wants: copy wants }
    check_plan(club, room_for(rng.below(80), rng.below(20), has_clusters: round < 3))
  }
}

test "the summary says so if fewer drives might do" {
  is_fewest = each(true, false)
  lenders = Lenders { drives: [0], is_fewest }
  plan = Plan { transfers: [], folders: Set(), used: 0, lenders, outcomes: [] }
  summary = reports.plan_summary(plan, 0, [Drive.read("ana", "")])
  expect summary.contains("Fewer might do") == not is_fewest
}
