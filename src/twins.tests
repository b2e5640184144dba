import ./helpers { drive_with, ls_listing_of, sparse_listing, wishes_of }
import ./wanted_helpers { needs_of }

// Where each copy comes from and goes to, if I have these files.
fn copies_for(wants: [Text], lenders: [Drive], own: [(Text, Int)] = []) -> List<(Text, Text)> {
  collect(wishes_of(wants), lenders, drive_with("me", own).listing).needs
    .map(need => (need.version.sources[0].path, need.destination))
}

const pair: List<(Text, Int)> = [("P/a>b.py", 5), ("P/a<b.py", 5)]

// Which files are twins, and their numbers

test "twins are numbered in the byte order of their whole paths" {
  lent: List<(Text, Int)> = [("P/t/n", 5), ("P/T/n", 5), ("P/T./n", 5), ("P/T/N", 6)]
  expect copies_for(["P"], [drive_with("ana", each(copy lent, lent.reversed()))]) == [
    ("./P/T/N", "P/T/N"),
    ("./P/T./n", "P/T/n (twin 1)"),
    ("./P/T/n", "P/T/n (twin 2)"),
    ("./P/t/n", "P/T/n (twin 3)"),
  ]
}

test "a twin whose new name is another file's is that file's twin too" {
  expect copies_for(["P"], [drive_with("ana", pair + [("P/a_b (twin 1).py", 5)])]) == [
    ("./P/a<b.py", "P/a_b (twin 1) (twin 1).py"),
    ("./P/a_b (twin 1).py", "P/a_b (twin 1) (twin 2).py"),
    ("./P/a>b.py", "P/a_b (twin 2).py"),
  ]
}

test "a file that's listed twice isn't its own twin" {
  files = pair + [("P/c", 5)]
  twice = Drive.read("ana", sparse_listing(files) + ls_listing_of(each(".", "./"), files))
  expect copies_for(["P"], [twice]) == copies_for(["P"], [drive_with("ana", files)])
}

test "files are twins below any wanted folder, even one inside another" {
  lenders = [drive_with("ana", [("A/B/C/x", 5), ("A/B/c/x", 5)])]
  expect copies_for(["A/B/C"], lenders).map(one => one.1) == ["A/B/C/x"]
  expect copies_for(["A/B/C", "B"], lenders).map(one => one.1)
    == ["A/B/C/x (twin 1)", "A/B/C/x (twin 2)"]
}

test "names that are changed to the same one are copies if they're in two wanted folders" {
  lenders = [drive_with("ana", [("A/a<b", 5), ("{each("old/A", "a")}/a>b", 5)])]
  expect needs_of(collect(wishes_of(["A"]), lenders, none)) == [("A/a_b", 5, [0])]
}

// What twins stand for

test "twins are copies of the same twins elsewhere, and a lone file stands for neither" {
  lenders = [
    drive_with("ana", pair),
    drive_with("beto", [("P/a<b.py", 5)]),
    drive_with("carla", [("P/a_b (twin 2).py", 5)]),
    drive_with("dani", [("old/P/A_B.py", 5), ("old/P/a|b.py", 5)]),
  ]

  expect needs_of(collect(wishes_of(["P"]), lenders, none))
    == [("P/a_b (twin 1).py", 5, [0, 3]), ("P/a_b (twin 2).py", 5, [0, 2, 3]), ("P/a_b.py", 5, [1])]
}

test "a lone file is mine by my twins, but not by my copies of someone else's" {
  lenders = [drive_with("beto", [("P/a<b.py", 5)])]
  copies: List<(Text, Int)> = [("P/a_b (twin 1).py", 5), ("P/a_b (twin 2).py", 5)]
  expect copies_for(["P"], lenders, pair) == []
  expect copies_for(["P"], lenders, copies) == [("./P/a<b.py", "P/a_b.py")]
}

test "my lone file counts beside my twins, wherever it's listed" {
  own = pair + [("old/P/a_b.py", 5)]
  listing = drive_with("me", each(copy own, own.reversed())).listing
  lenders = [drive_with("beto", [("P/a<b.py", 5)])]
  expect collect(wishes_of(["P"]), lenders, listing).folders[0].owned_count == 3
}

test "my twins keep their names from twins of another size" {
  own: List<(Text, Int)> = [("P/a<b.py", 7), ("P/a>b.py", 7)]
  expect copies_for(["P"], [drive_with("ana", pair)], own).map(one => one.1)
    == ["P/a_b (twin 1) (5 bytes).py", "P/a_b (twin 2) (5 bytes).py"]
}

// Generated folders

// Each of these could be taken for another, as it is or once a plan has renamed it.
table Lookalike     | path: Str {
  less              | "d/a<b.py"
  greater           | "d/a>b.py"
  capitals          | "d/A_B.py"
  last_dot          | "d/a_b.py."
  first_space       | "d/ a_b.py"
  other_folder      | "D/a_b.py"
  tagged_folder     | "d (folder)/a_b.py"
  tagged_size       | "d/a_b (5 bytes).py"
  first_twin        | "d/a_b (twin 1).py"
  second_twin       | "d/a_b (twin 2).py"
  other_second_twin | "D/a_b (twin 2).py"
  twin_of_a_twin    | "d/a_b (twin 1) (twin 2).py"
}

type LookalikeSize = Int where 4 <= it <= 5

// A folder P that holds these. A path that's drawn again is left out.
fn folder_of(drawn: [(Lookalike, LookalikeSize)]) -> List<(Text, Int)> {
  Map
    .of(drawn, ((file, size)) => ("P/{file.path}", Int(size)))
    .map((path, size) => (copy path, size))
}

test "no file of a folder is lost for being like another, and none is fetched again" (
  theirs: List<(Lookalike, LookalikeSize)>,
  mine: List<(Lookalike, LookalikeSize)>,
) {
  wishes = wishes_of(each("P", "P d", "P P/d").words().map(word => "{word}"))
  lent = folder_of(theirs)
  lenders = [drive_with("ana", lent)]

  // With nothing of my own, every file is asked for, once.
  asked = collect(wishes, lenders, none).needs.map(need => need.version.sources[0].path)
  expect asked.sorted() == lent.map(file => "./{file.0}").sorted()

  // Whatever I had, each file on my drive counts once after I've followed the plan.
  var own = folder_of(mine)
  needs = collect(wishes, lenders, drive_with("me", own).listing).needs
  own.append(needs.map(need => (need.destination, Int(need.version.size))))
  next = collect(wishes, lenders, drive_with("me", own).listing)
  expect next.needs.is_empty() and next.folders[0].owned_count == own.size
}
