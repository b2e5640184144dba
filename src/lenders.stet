// Finds the fewest drives that hold a set of files between them. That's the set cover problem, so
// the search has a budget, and settles for the best answer so far if that runs out.
import bitset { BitSet }

// How many sets of holders a search may look at, which takes about a second.
pub const usual_budget = 10_000_000

// `drives` has the one that holds the most files first. None of them can be left out, even if
// `is_fewest` is false because the budget ran out.
pub data Lenders { drives: List<Size>, is_fewest: Bool }

// Whether some file is on none of these drives, once this one is left out.
pub spec fn is_needed(drive: Size, drives: [Size], holders: [List<Size>]) -> Bool {
  any file in holders {
    every other in drives { other == drive or not file.has(other) }
  }
}

// `holders` has, for each file, the drives that hold it.
pub fn choose(holders: [List<Size>], budget: Int = usual_budget) -> Lenders {
  require holders.all(drives => not drives.is_empty())
  claim result.drives.all_distinct(drive => drive)
  claim every drive in result.drives { is_needed(drive, result.drives, holders) }

  // Files with the same holders are one problem, and most files share theirs with a whole folder.
  groups = groups_of(holders)
  var search = Search { budget }
  search.extend(groups, [])
  best = search.best else panic("every file has a holder")

  file_counts = count_by_drive(holders)
  var drives = without_spares(best, groups)
  drives.sort_by(drive => (-file_counts[drive], drive))
  Lenders { drives, is_fewest: not search.gave_up }
}

fn groups_of(holders: [List<Size>]) -> List<BitSet> {
  claim every group in result {
    any file in holders {
      every drive in file { group.has(drive) }
    }
  }

  Set.of(holders).map(drives => BitSet.of(drives))
}

type Search { budget: Int, best: List<Size>? = none, gave_up: Bool = false }

// Tries the ways to add to `chosen` so that each of the `groups` has one of its drives in it.
fn Search.extend(edit self, take groups: List<BitSet>, chosen: [Size]) {
  groups.sort_by_int(group => group.count())
  if @best is some(best) {
    if chosen.size + count_apart(groups) >= best.size { return }
    if @budget <= 0 {
      @gave_up = true
      return
    }
  }

  rarest = groups.first() else {
    @best = copy chosen
    return
  }

  group_counts = count_by_drive(groups.map(group => group.list()))
  for drive in rarest.list().sorted_by(drive => -group_counts[drive]) {
    @budget -= groups.size
    @extend(groups.filter(group => not group.has(drive)), chosen + [drive])
    if @gave_up { return }

    // Every answer with this drive has now been tried.
    for edit group in groups { group.remove(drive) }
  }
}

// Counts some groups that share no drive, so at least this many more drives are needed.
fn count_apart(groups: [BitSet]) -> Int {
  var seen = BitSet(), count = 0
  for group in groups {
    if not seen.has_any(group) {
      seen.add_all(group)
      count += 1
    }
  }

  count
}

fn count_by_drive(lists: [List<Size>]) -> Map<Size, Int> {
  var counts = Map<Size, Int>()
  for drives in lists {
    for drive in drives { counts.increment(drive) }
  }

  counts
}

fn without_spares(drives: [Size], groups: [BitSet]) -> List<Size> {
  claim result.all_distinct(drive => drive)
  claim every drive in result {
    any group in groups {
      every other in result { other == drive or not group.has(other) }
    }
  }

  var kept = BitSet.of(drives)
  for at, drive in drives {
    invariant every tried: Size {
      if kept.has(tried) and not drives[at..].has(tried) {
        any group in groups {
          every other: Size { other == tried or not (kept.has(other) and group.has(other)) }
        }
      }
    }

    if kept.remove(drive) and not groups.all(group => group.has_any(kept)) { kept.add(drive) }
  }

  kept.list()
}
