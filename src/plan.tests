// Compares plans for small generated clubs with what the rules ask, worked out the slow way.
import ./helpers { drive_with }

// With so few choices, drives often hold the same name at the same size or at another.
table Place     | path: Str    | wanted_path: Str {
  top           | "A/x"        | "a/x"
  capitals      | "cursos/a/X" | "a/x"
  nested        | "A/d/x"      | "a/d/x"
  like_a_folder | "A/d"        | "a/d"
  second        | "B/x"        | "b/x"
  second_again  | "old/B/y"    | "b/y"
  unwanted      | "C/x"        | ""
}

type SmallSize = Int where 0 <= it <= 5
data Held { place: Place, size: SmallSize }
data Member { files: List<Held>, is_complete: Bool }
type Club = List<Member> where it.size <= 5

fn paths_of(files: [Held]) -> List<(Text, Int)> {
  files.map(file => ("{file.place.path}", file.size))
}

fn plan_for(club: Club, own: [(Text, Int)], room: Room) -> Plan {
  drives = club.map(member => drive_with("m", paths_of(member.files), member.is_complete))
  wishes = ["A", "B"].filter_map(name => wanted.Wish.parse(name))
  Plan.of(wanted.collect(wishes, drives, drive_with("me", own).listing), room)
}

fn identity(file: Held) -> (Text, Int) { ("{file.place.wanted_path}", file.size) }

test "a plan keeps every rule" (club: Club, own: List<Held>, free: u8, has_clusters: Bool) {
  cluster = if has_clusters { 4 } else { 1 }
  plan = plan_for(club, paths_of(own), Room { free, cluster })

  var missing = Set.of(club.flat_map(member => member.files.map(file => identity(file))))
  missing.retain(file => file.0 != "" and not own.any(mine => identity(mine) == file))

  var copied = Set<(Text, Int)>(), folders = Set<Text>(), used = 0
  var taken = Set.of(own.map(file => "{file.place.wanted_path}"))
  for transfer in plan.transfers {
    source = transfer.source
    file = club[source.drive].files.first_where(
      held => "./{held.place.path}" == source.path and held.size == source.size
    ) else panic("the lender doesn't have it")

    expect missing.has(identity(file)) and copied.add(identity(file))
    destination = transfer.destination.lower_ascii()
    expect taken.add(destination)
    for at, byte in destination.bytes {
      if byte == '/' { folders.add(destination[..at]) }
    }

    used += source.size.round_up(cluster)
  }

  if has_clusters { used += folders.size * cluster }
  expect used == plan.used and used <= free
  expect not plan.transfers.any(transfer => folders.has(transfer.destination.lower_ascii()))

  left_out = plan.outcomes.flat_map(outcome => outcome.left_out)
  expect copied.size + left_out.size == missing.size
  for need in left_out {
    expect missing.has((need.version.key, need.version.size))
    expect not copied.has((need.version.key, need.version.size))
    if not has_clusters { expect used + need.version.size > free }
  }

  expect Set.of(plan.transfers.map(transfer => transfer.source.drive))
    == Set.of(plan.lenders.drives)
  for bits in 0..1 << club.size {
    var offered = Set<(Text, Int)>(), count = 0
    for index, member in club {
      if ((bits >> index) & 1) == 0 { continue }
      offered.extend(member.files.map(file => identity(file)))
      count += 1
    }

    if offered.has_all(copied) { expect count >= plan.lenders.drives.size }
  }
}

test "after a plan is followed, there's nothing more to fetch" (club: Club, own: List<Held>) {
  room = Room { free: 1_000, cluster: 1 }
  first = plan_for(club, paths_of(own), room)
  fetched = first.transfers.map(transfer => (transfer.destination, Int(transfer.source.size)))
  expect plan_for(club, paths_of(own) + fetched, room).transfers.is_empty()
}
