import ./helpers { drive_with, wishes_of }

// Returns the destinations that are chosen from folders A and B, and the space that they use.
fn chosen(files: [(Text, Int)], free: ByteCount, cluster: ClusterSize) -> (List<Text>, Int) {
  wishes = wishes_of(["A", "B"])
  load =
    choose(wanted.collect(wishes, [drive_with("ana", files)], none), Room { free, cluster }).load
  (load.needs.map(need => need.destination), load.used)
}

test "whole folders come first, in order, and then single files" {
  files: List<(Text, Int)> = [("A/1", 6), ("A/2", 5), ("A/3", 1), ("B/1", 4), ("B/2", 4)]
  expect chosen(files, 20, 1) == (["A/1", "A/2", "A/3", "B/1", "B/2"], 20)
  expect chosen(files, 19, 1) == (["A/1", "A/2", "A/3", "B/1"], 16)
  expect chosen(files, 11, 1) == (["B/1", "B/2", "A/3"], 9)
  expect chosen(files, 0, 1) == ([], 0)
}

test "files and their folders take whole clusters, and their names don't" {
  files: List<(Text, Int)> = [("A/x/1", 1), ("A/x/2", 4097), ("A/x/3", 0)]
  all = 5 * 4096 + 5 * 1024
  expect chosen(files, all, 4096) == (["A/x/1", "A/x/2", "A/x/3"], all)
  expect chosen(files, all - 1, 4096) == (["A/x/1", "A/x/2"], all - 1024)
  expect chosen(files, all - 1025, 4096) == (["A/x/1", "A/x/3"], 3 * 4096 + 4 * 1024)
}

test "the largest sizes don't overflow" {
  most = Int.max_value()
  files: List<(Text, Int)> = [("A/1", most), ("A/2", most)]
  expect chosen(files, most, 1) == (["A/1"], most)
  expect chosen(files, most, 4096) == ([], 0)
  expect chosen(files, most, 1 << 62) == ([], 0)
}

test parse_cluster {
  "1"    => 1
  "32K"  => 32_768
  "0"    => none
  "4000" => none
}
