import random

fn covers(drives: [Size], holders: [List<Size>]) -> Bool {
  holders.all(file => file.any(drive => drives.has(drive)))
}

fn random_holders(seed: Int, drive_count: Size, file_count: Size) -> List<List<Size>> {
  var rng = random.new(seed), holders = List<List<Size>>()
  for _ in 0..file_count {
    var drives = Set<Size>()
    for _ in 0..2 + rng.below(3) { drives.add(rng.below(drive_count)) }
    holders.push(drives.keys().sorted())
  }

  holders
}

test "the fullest drive is passed over if two others do without it" {
  holders: List<List<Size>> = [[0, 1], [0, 1], [0, 2], [0, 2], [0, 2], [1, 3], [2, 4]]
  expect choose(holders) == Lenders { drives: [2, 1], is_fewest: true }
  expect choose([]) == Lenders { drives: [], is_fewest: true }
}

test "no smaller set of drives would do" (seed: u16, file_count: u8) {
  holders = random_holders(seed, 8, file_count % 25)
  lenders = choose(holders)
  expect lenders.is_fewest and covers(lenders.drives, holders)

  all = List.filled_by(8, drive => Size(drive))
  for bits in 0..256 {
    others = all.filter(drive => ((bits >> drive) & 1) == 1)
    if others.size < lenders.drives.size { expect not covers(others, holders) }
  }
}

test "a search that runs out says so, and still has no drive to spare" {
  holders = random_holders(each(0..20), 30, 120)
  lenders = choose(holders, budget: each(0, 500))
  expect not lenders.is_fewest and covers(lenders.drives, holders)
  for spare in lenders.drives {
    expect not covers(lenders.drives.filter(drive => drive != spare), holders)
  }
}
