import ./helpers { drive_with, listing_by, sparse_listing, unfinished_name, wishes_of }
import ./listing { Lister }

fn needs_of(collection: Collection) -> List<(Text, Int, List<Size>)> {
  collection.needs.map(need => (need.destination, need.version.size, need.version.holders()))
}

test "a wish is a path of names, with no drive letter" {
  expect Wish.parse(each(`E:\Cursos\C\`, "./Cursos//C"))?.label == "Cursos/C"
  expect Wish.parse(each("", ".", "/", `E:\`, "E:")) is none
}

test "a folder is pieced together from wherever members keep it" {
  lenders = [
    drive_with("ana", [("cursos/Python/1/a", 5), ("cursos/Python/2/a", 5), ("Python 2/a", 5)]),
    drive_with("beto", [("PYTHON/1/A", 5), ("PYTHON/b", 6), ("other/Python", 1)]),
  ]

  expect needs_of(collect(wishes_of(["python"]), lenders, none))
    == [("Python/1/a", 5, [0, 1]), ("Python/2/a", 5, [0]), ("Python/b", 6, [1])]
  expect needs_of(collect(wishes_of(["cursos/python/1"]), lenders, none))
    == [("cursos/Python/1/a", 5, [0])]
}

test "owning one size of a file doesn't stand for another" {
  lenders = [
    drive_with("ana", [("C/a.pdf", 1), ("C/b.pdf", 1)]),
    drive_with("beto", [("C/b.pdf", 2)]),
  ]
  own = drive_with("me", [("x/C/a.pdf", 3), ("x/C/b (2 bytes).pdf", 2)]).listing
  collection = collect(wishes_of(["C"]), lenders, own)
  expect needs_of(collection) == [("C/a (1 bytes).pdf", 1, [0]), ("C/b.pdf", 1, [0])]
  expect collection.folders[0].owned_count == 2
}

test "the larger of two sizes keeps the plain name" {
  lenders = [drive_with("ana", [("C/a", 1)]), drive_with("beto", [("C/a", 2)])]
  expect needs_of(collect(wishes_of(["C"]), lenders, none))
    == [("C/a", 2, [1]), ("C/a (1 bytes)", 1, [0])]
}

test "a file in two wanted folders is fetched once" {
  lenders = [drive_with("ana", [("A/B/x", 1), ("A/y", 1)]), drive_with("beto", [("B/z", 1)])]
  collection = collect(wishes_of(["B", "A", "A/B"]), lenders, none)
  expect collection.needs.map(need => need.destination) == ["A/B/x", "B/z", "A/y"]
  expect collection.folders.map(folder => folder.needs) == [[0, 1], [0, 2], [0]]
}

test "the borrower's own listing has to be complete" {
  own = drive_with("me", [], is_complete: false).listing
  expect collect(wishes_of(["C"]), [], own) fails OwnListingIncomplete {}
}

test "a folder that gave way to a file isn't fetched again" {
  own = drive_with("me", [("A/d", 1), ("A/d (folder)/x", 2)]).listing
  expect collect(wishes_of(["A"]), [drive_with("ana", [("A/d/x", 2)])], own).needs.is_empty()
}

fn destinations_for(want: Str, lent: Str, own: Str) -> List<Text> {
  lenders = [drive_with("ana", [(lent, 5)])]
  collect(wishes_of([want]), lenders, Drive.read("me", own).listing).needs
    .map(need => need.destination)
}

test "a wanted folder gives way to a file at the top of the borrower's drive" {
  entry = "total 8\n-rw-r--r-- 1 a a 7 Mar 15 14:30 python\nEND\n"
  total = "1 File(s) 7 bytes\n"
  own = each(
    ".:\n{entry}",
    listing_by(:dir, [("python", 7)]),
    "Directory: E:\\\n-a----  3/15/2024  2:30 PM  7 Python\nEND\n",
    " Directory of E:\\\n03/15/2024  02:30 PM  7 Python\n{total}Total Files Listed:\n{total}"
      + "0 Dir(s) 0 bytes free\n",
  )

  expect destinations_for("Python", "Python/b.mp4", own) == ["Python (folder)/b.mp4"]
}

test "each name of a wanted path gives way, and is recognized afterward" {
  (file, destination) = each(
    ("Cursos", "Cursos (folder)/Python/b.mp4"),
    ("Cursos/Python", "Cursos/Python (folder)/b.mp4"),
    ("cursos/notas", "cursos/Python/b.mp4"),
    ("Python", "Cursos/Python/b.mp4"),
    ("bin/Cursos", "Cursos/Python/b.mp4"),
  )

  lent = "Cursos/Python/b.mp4"
  expect destinations_for("Cursos/Python", lent, sparse_listing([(file, 7)])) == [destination]
  expect destinations_for("Cursos/Python", lent, sparse_listing([(file, 7), (destination, 5)]))
    == []
}

// A copy that was sent to a link would replace the file that the link leads to.
test "a copy gives way to the borrower's links and empty folders" {
  ls = ".:\ntotal 0\n\n./A:\n"
  powershell = "Directory: E:\\\nDirectory: E:\\A\n"
  dir = " Directory of E:\\\n0 File(s) 0 bytes\n Directory of E:\\A\n03/15/2024  02:30 PM"
  free = "0 Dir(s) 0 bytes free\n"
  own = each(
    "{ls}lrwxrwxrwx 1 a a 4 Mar 15 14:30 x [1] -> ../y\nEND\n",
    "{ls}crw-rw---- 1 a a 4, 64 Mar 15 14:30 x [1]\nEND\n",
    "{ls}\n./A/x [1]:\ntotal 0\nEND\n",
    "{powershell}-a---l  3/15/2024  2:30 PM  0 x [1]\nEND\n",
    "{powershell}la---  3/15/2024  2:30 PM  0 x [1] -> y\nEND\n",
    "{powershell}l----  3/15/2024  2:30 PM    x [1] -> y\nEND\n",
    "{powershell}d-----  3/15/2024  2:30 PM    x [1]\nEND\n",
    "{dir} <SYMLINK>  x [1] [y]\n1 File(s) 0 bytes\nTotal Files Listed:\n1 File(s) 0 bytes\n{free}",
    "{dir} <JUNCTION>  x [1] [y]\n0 File(s) 0 bytes\nTotal Files Listed:\n0 File(s) 0 bytes\n{free}",
  )

  expect destinations_for("A", "A/x [1]", own) == ["A/x [1] (5 bytes)"]
}

test "spaces at the ends of a name don't count, wherever it is in the path" {
  lent = each("A/d/ x", "A/d /x", "A /d/x")
  expect destinations_for("A", lent, sparse_listing([("A/d/x", 5)])) == []
}

test "the borrower's listing has to be of the whole drive" {
  whole = listing_by(:dir, [("Cursos/C", 7)])
  one_folder = whole.replace(`E:\`, each(`E:\Club\`, `\\nas\club\`))
  expect destinations_for("Cursos/C", "Cursos/C/x", whole) == ["Cursos/C (folder)/x"]
  expect destinations_for("Cursos/C", "Cursos/C/x", one_folder) fails OwnListingIncomplete {}
}

test "a folder can be wanted by the name that an earlier plan gave it" {
  expect destinations_for("C (folder)", "C (folder)/x", sparse_listing([])) == ["C/x"]
}

// Windows and FAT drives drop these from a name, so `d.` is saved as `d`.
test "dots at the end of a name don't lead a copy on top of another file" {
  expect destinations_for("A", "A/d./x", sparse_listing([("A/d/x", 7)])) == ["A/d/x (5 bytes)"]
  expect destinations_for("A", "A/d./x", sparse_listing([("A/d/x", 5)])) == []
  expect destinations_for("A", "A/.. /x", sparse_listing([("x", 7)])) == []
}

test "a copy doesn't replace even a file in the trash" {
  own = sparse_listing([("A/.Trash/x", 5)])
  expect destinations_for("A", "A/.Trash./x", own) == ["A/.Trash. (folder)/x"]
  expect destinations_for("A", "A/.Trash", own) == ["A/.Trash (5 bytes)"]
}

test "a folder that would become trash is renamed, and is recognized afterward" {
  (want, lent, destination) = each(
    ("A", "A/.Trash-1000 /d/x", "A/.Trash-1000  (folder)/d/x"),
    ("A", "A/.Trash (folder)/x", "A/.Trash (folder)/x"),
    (".Trashes", "old/.Trashes./x", ".Trashes. (folder)/x"),
  )

  expect destinations_for(want, lent, sparse_listing([])) == [destination]
  expect destinations_for(want, lent, sparse_listing([(destination, 5)])) == []
}

test "a folder like the trash is used if the borrower has it, unless the trash is beside it" {
  like: (Text, Int) = ("A/.Trash./y", 7)
  trash: (Text, Int) = ("A/.Trash/y", 7)
  expect destinations_for("A", "A/.Trash./x", sparse_listing([like])) == ["A/.Trash./x"]
  expect destinations_for("A", "A/.Trash./x", sparse_listing(each([like, trash], [trash, like])))
    == ["A/.Trash. (folder)/x"]
}

test "a copy gives way to a system folder whose contents are missing" {
  name = each("lost+found", ".fseventsd", ".Trashes")
  own = ".:\ntotal 0\n\n./A:\ndrwx------ 2 a a 64 Mar 15 14:30 {name}\nEND\n"
  expect destinations_for("A", "A/{name}", own) == ["A/{name} (5 bytes)"]
}

test "a changed name stands for the original, on a lender's drive and in a wish" {
  lenders = [
    drive_with("ana", [("R: 1/T: 2/a?", 5)]),
    drive_with("beto", [("r_ 1/t_ 2/A_", 5)]),
    drive_with("carla", [("R_ 1/T: 2/a_", 5)]),
  ]

  want = each("R: 1", "R_ 1", "R: 1/T_ 2", "T: 2")
  expect collect(wishes_of([want]), lenders, none).needs.map(need => need.version.holders())
    == [[0, 1, 2]]
}

test "the borrower's file is theirs under either name, but only at its size" {
  lent = each("A:/d|/x?", "A_/d_/x_")
  own = each("A:/d|/x?", "A_/d_/x_", "old/A_/d|/x_ (5 bytes)", "A_ (folder)/d_/x_")
  expect destinations_for("A_", lent, sparse_listing([(own, 5)])) == []
  expect destinations_for("A_", lent, sparse_listing([(own, 7)])).size == 1
}

test "a drive's letter isn't taken for a folder with a changed name" {
  lister = each(Lister.dir, :powershell)
  lenders = [Drive.read("ana", listing_by(lister, [("x", 1), ("E_/y", 2)]))]
  own = Drive.read("me", listing_by(lister, [("y", 2)])).listing
  expect needs_of(collect(wishes_of(["E_"]), lenders, own)) == [("E_/y", 2, [0])]
}

test "a copy's file and folders get names that FAT can hold" {
  expect destinations_for("C: 1", "old?/C: 1/<a>/b*|\".c", sparse_listing([]))
    == ["C_ 1/_a_/b___.c"]
  expect destinations_for("CON", "CON/aux.c", sparse_listing([])) == ["CON/aux.c"]
}

test "names that are changed to the same one don't share a place" {
  lent: List<(Text, Int)> = [("A/x:", 1), ("A/x?", 3), ("A/x_", 2), ("A/d*", 4), ("A/d|/y", 5)]
  collection = collect(wishes_of(["A"]), [drive_with("ana", lent)], none)
  expect collection.needs.map(need => need.destination)
    == ["A/d_ (4 bytes)", "A/d_/y", "A/x_", "A/x_ (2 bytes)", "A/x_ (1 bytes)"]
}

test "names that are changed to the same one are copies if they're in two wanted folders" {
  lenders = [drive_with("ana", [("A/a<b", 5), ("{each("old/A", "a")}/a>b", 5)])]
  expect needs_of(collect(wishes_of(["A"]), lenders, none)) == [("A/a_b", 5, [0])]
}

test "a copy gives way to what the borrower has under either name" {
  name = each("x?", "x_", "X:")
  lent = each("A/x?", "A/x_")
  file = sparse_listing([("{each("A", "old/A")}/{name}", 7)])
  expect destinations_for("A", lent, file) == ["A/x_ (5 bytes)"]
  expect destinations_for("A", "{lent}/y", file) == ["A/x_ (folder)/y"]
  expect destinations_for("A", lent, sparse_listing([("A/{name}/y", 7)])) == ["A/x_ (5 bytes)"]
}

test "a folder that the borrower keeps somewhere else doesn't lend its spelling" {
  own = sparse_listing([("Cursos/C: 1/T: 2/x", 7)])
  expect destinations_for("C: 1", "C: 1/T: 2/y", own) == ["C_ 1/T_ 2/y"]
  expect destinations_for("C: 1", "C: 1/T: 2/x", own) == ["C_ 1/T_ 2/x (5 bytes)"]
}

test "a copy goes into the borrower's folder under its original name, and only that is kept" {
  own = each(sparse_listing([("C: 1/T: 2/x", 7)]), listing_by(:ls, [("C: 1/T: 2/x", 7)]))
  folder = each("C: 1", "old/c: 1", "C_ 1")
  expect destinations_for("C: 1", "{folder}/y?", own) == ["C: 1/y_"]
  expect destinations_for("C: 1", "{folder}/{each("t: 2", "T_ 2")}/d?/y", own) == ["C: 1/T: 2/d_/y"]
  expect destinations_for("C: 1", "{folder}/T: 3/T: 2/y", own) == ["C: 1/T_ 3/T_ 2/y"]
}

test "an empty folder keeps its spelling too" {
  own = "Directory: E:\\\nd-----  3/15/2024  2:30 PM    A*\nEND\n"
  expect destinations_for("A*", "A*/x", own) == ["A*/x"]
}

test "if the borrower has a folder under several names, the lender's spelling decides" {
  files: List<(Text, Int)> = [("A/d:/x", 7), ("A/d?/x", 7), ("A/d_/e:/x", 7)]
  own = sparse_listing(each(copy files, files.reversed()))
  (lent, destination) = each(
    ("A/d:/y", "A/d:/y"),
    ("A/d?/y", "A/d?/y"),
    ("A/d_/y", "A/d_/y"),
    ("A/d*/y", "A/d_/y"),
    ("A/d:/e:/y", "A/d:/e_/y"),
    ("A/d_/e:/y", "A/d_/e:/y"),
  )

  expect destinations_for("A", lent, own) == [destination]
}

test "the borrower's folder doesn't give way to a file with its other name" {
  (folder, file) = each(("d:", "d_"), ("d_", "d:"))
  own = sparse_listing([("A/{file}", 7), ("A/{folder}/x", 7)])
  expect destinations_for("A", "A/{folder}/y", own) == ["A/{folder}/y"]
}

test "a folder that an older plan tagged is still used" {
  own = sparse_listing([("A/d:", 7), ("A/d: (folder)/x", 7)])
  expect destinations_for("A", "A/d:/y", own) == ["A/d: (folder)/y"]
}

// In each case `copy` would have to make the folder, though the listing has one much like it.
test "a folder's spelling isn't kept on a path that the borrower doesn't have" {
  expect destinations_for("A", "A/d:/y", sparse_listing([("A/x", 7), ("a/d:/x", 7)])) == ["A/d_/y"]
  expect destinations_for("A", "A/d:/e:/y", sparse_listing([("A/D:", 7), ("A/d:/e:/x", 7)]))
    == ["A/d_ (folder)/e_/y"]
}

test "no copy gets a name that would make it an unfinished copy" {
  tagged = unfinished_name.replace(".part", " (5 bytes).part")
  (lent, destination) =
    each((copy tagged, tagged), ("{unfinished_name}.", "{unfinished_name} (5 bytes)."))
  expect destinations_for("A", "A/{lent}", sparse_listing([])) == ["A/{destination}"]
  expect destinations_for("A", "A/{lent}", sparse_listing([("A/{destination}", 5)])) == []
}

// Each of these could be taken for another, as it is or once a plan has renamed it.
table Lookalike     | path: Str {
  less              | "d/a<b.py"
  greater           | "d/a>b.py"
  capitals          | "d/A_B.py"
  last_dot          | "d/a_b.py."
  first_space       | "d/ a_b.py"
  other_folder      | "D/a_b.py"
  tagged_folder     | "d (folder)/a_b.py"
  tagged_size       | "d/a_b (5 bytes).py"
  first_twin        | "d/a_b (twin 1).py"
  second_twin       | "d/a_b (twin 2).py"
  other_second_twin | "D/a_b (twin 2).py"
  twin_of_a_twin    | "d/a_b (twin 1) (twin 2).py"
}

type LookalikeSize = Int where 4 <= it <= 5

// A folder P that holds these. A path that's drawn again is left out.
fn folder_of(drawn: [(Lookalike, LookalikeSize)]) -> List<(Text, Int)> {
  Map
    .of(drawn, ((file, size)) => ("P/{file.path}", Int(size)))
    .map((path, size) => (copy path, size))
}

test "no file of a folder is lost for being like another, and none is fetched again" (
  theirs: List<(Lookalike, LookalikeSize)>,
  mine: List<(Lookalike, LookalikeSize)>,
) {
  wishes = wishes_of(each("P", "P d", "P P/d").words().map(word => "{word}"))
  lent = folder_of(theirs)
  lenders = [drive_with("ana", lent)]

  // With nothing of my own, every file is asked for, once.
  asked = collect(wishes, lenders, none).needs.map(need => need.version.sources[0].path)
  expect asked.sorted() == lent.map(file => "./{file.0}").sorted()

  // Whatever I had, each file on my drive counts once after I've followed the plan.
  var own = folder_of(mine)
  needs = collect(wishes, lenders, drive_with("me", own).listing).needs
  own.append(needs.map(need => (need.destination, Int(need.version.size))))
  next = collect(wishes, lenders, drive_with("me", own).listing)
  expect next.needs.is_empty() and next.folders[0].owned_count == own.size
}

// Where each copy comes from and goes to, if I have these files.
fn copies_for(wants: [Text], lenders: [Drive], own: [(Text, Int)] = []) -> List<(Text, Text)> {
  collect(wishes_of(wants), lenders, drive_with("me", own).listing).needs
    .map(need => (need.version.sources[0].path, need.destination))
}

const pair: List<(Text, Int)> = [("P/a>b.py", 5), ("P/a<b.py", 5)]

test "twins are numbered in the byte order of their whole paths" {
  lent: List<(Text, Int)> = [("P/t/n", 5), ("P/T/n", 5), ("P/T./n", 5), ("P/T/N", 6)]
  expect copies_for(["P"], [drive_with("ana", each(copy lent, lent.reversed()))]) == [
    ("./P/T/N", "P/T/N"),
    ("./P/T./n", "P/T/n (twin 1)"),
    ("./P/T/n", "P/T/n (twin 2)"),
    ("./P/t/n", "P/T/n (twin 3)"),
  ]
}

test "twins are copies of the same twins elsewhere, and a lone file stands for neither" {
  lenders = [
    drive_with("ana", pair),
    drive_with("beto", [("P/a<b.py", 5)]),
    drive_with("carla", [("P/a_b (twin 2).py", 5)]),
    drive_with("dani", [("old/P/A_B.py", 5), ("old/P/a|b.py", 5)]),
  ]

  expect needs_of(collect(wishes_of(["P"]), lenders, none))
    == [("P/a_b (twin 1).py", 5, [0, 3]), ("P/a_b (twin 2).py", 5, [0, 2, 3]), ("P/a_b.py", 5, [1])]
}

test "a lone file is mine by my twins, but not by my copies of someone else's" {
  lenders = [drive_with("beto", [("P/a<b.py", 5)])]
  copies: List<(Text, Int)> = [("P/a_b (twin 1).py", 5), ("P/a_b (twin 2).py", 5)]
  expect copies_for(["P"], lenders, pair) == []
  expect copies_for(["P"], lenders, copies) == [("./P/a<b.py", "P/a_b.py")]
}

test "my lone file counts beside my twins, wherever it's listed" {
  own = pair + [("old/P/a_b.py", 5)]
  listing = drive_with("me", each(copy own, own.reversed())).listing
  lenders = [drive_with("beto", [("P/a<b.py", 5)])]
  expect collect(wishes_of(["P"]), lenders, listing).folders[0].owned_count == 3
}

test "my twins keep their names from twins of another size" {
  own: List<(Text, Int)> = [("P/a<b.py", 7), ("P/a>b.py", 7)]
  expect copies_for(["P"], [drive_with("ana", pair)], own).map(one => one.1)
    == ["P/a_b (twin 1) (5 bytes).py", "P/a_b (twin 2) (5 bytes).py"]
}

test "a twin whose new name is another file's is that file's twin too" {
  expect copies_for(["P"], [drive_with("ana", pair + [("P/a_b (twin 1).py", 5)])]) == [
    ("./P/a<b.py", "P/a_b (twin 1) (twin 1).py"),
    ("./P/a_b (twin 1).py", "P/a_b (twin 1) (twin 2).py"),
    ("./P/a>b.py", "P/a_b (twin 2).py"),
  ]
}

test "a file that's listed twice isn't its own twin" {
  files = pair + [("P/c", 5)]
  twice = Drive.read("ana", sparse_listing(files) + helpers.ls_listing_of(each(".", "./"), files))
  expect copies_for(["P"], [twice]) == copies_for(["P"], [drive_with("ana", files)])
}

test "files are twins below any wanted folder, even one inside another" {
  lenders = [drive_with("ana", [("A/B/C/x", 5), ("A/B/c/x", 5)])]
  expect copies_for(["A/B/C"], lenders).map(one => one.1) == ["A/B/C/x"]
  expect copies_for(["A/B/C", "B"], lenders).map(one => one.1)
    == ["A/B/C/x (twin 1)", "A/B/C/x (twin 2)"]
}
