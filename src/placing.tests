// Where each copy goes, given what's on the borrower's drive.
import ./helpers { drive_with, listing_by, sparse_listing, unfinished_name, wishes_of }
import ./wanted_helpers { destinations_for, needs_of }

// Giving way to what's there

test "the larger of two sizes keeps the plain name" {
  lenders = [drive_with("ana", [("C/a", 1)]), drive_with("beto", [("C/a", 2)])]
  expect needs_of(collect(wishes_of(["C"]), lenders, none))
    == [("C/a", 2, [1]), ("C/a (1 bytes)", 1, [0])]
}

test "a wanted folder gives way to a file at the top of the borrower's drive" {
  entry = "total 8\n-rw-r--r-- 1 a a 7 Mar 15 14:30 python\nEND\n"
  total = "1 File(s) 7 bytes\n"
  own = each(
    ".:\n{entry}",
    listing_by(:dir, [("python", 7)]),
    "Directory: E:\\\n-a----  3/15/2024  2:30 PM  7 Python\nEND\n",
    " Directory of E:\\\n03/15/2024  02:30 PM  7 Python\n{total}Total Files Listed:\n{total}"
      + "0 Dir(s) 0 bytes free\n",
  )

  expect destinations_for("Python", "Python/b.mp4", own) == ["Python (folder)/b.mp4"]
}

test "each name of a wanted path gives way, and is recognized afterward" {
  (file, destination) = each(
    ("Cursos", "Cursos (folder)/Python/b.mp4"),
    ("Cursos/Python", "Cursos/Python (folder)/b.mp4"),
    ("cursos/notas", "cursos/Python/b.mp4"),
    ("Python", "Cursos/Python/b.mp4"),
    ("bin/Cursos", "Cursos/Python/b.mp4"),
  )

  lent = "Cursos/Python/b.mp4"
  expect destinations_for("Cursos/Python", lent, sparse_listing([(file, 7)])) == [destination]
  expect destinations_for("Cursos/Python", lent, sparse_listing([(file, 7), (destination, 5)]))
    == []
}

// A copy that was sent to a link would replace the file that the link leads to.
test "a copy gives way to the borrower's links and empty folders" {
  ls = ".:\ntotal 0\n\n./A:\n"
  powershell = "Directory: E:\\\nDirectory: E:\\A\n"
  dir = " Directory of E:\\\n0 File(s) 0 bytes\n Directory of E:\\A\n03/15/2024  02:30 PM"
  free = "0 Dir(s) 0 bytes free\n"
  own = each(
    "{ls}lrwxrwxrwx 1 a a 4 Mar 15 14:30 x [1] -> ../y\nEND\n",
    "{ls}crw-rw---- 1 a a 4, 64 Mar 15 14:30 x [1]\nEND\n",
    "{ls}\n./A/x [1]:\ntotal 0\nEND\n",
    "{powershell}-a---l  3/15/2024  2:30 PM  0 x [1]\nEND\n",
    "{powershell}la---  3/15/2024  2:30 PM  0 x [1] -> y\nEND\n",
    "{powershell}l----  3/15/2024  2:30 PM    x [1] -> y\nEND\n",
    "{powershell}d-----  3/15/2024  2:30 PM    x [1]\nEND\n",
    "{dir} <SYMLINK>  x [1] [y]\n1 File(s) 0 bytes\nTotal Files Listed:\n1 File(s) 0 bytes\n{free}",
    "{dir} <JUNCTION>  x [1] [y]\n0 File(s) 0 bytes\nTotal Files Listed:\n0 File(s) 0 bytes\n{free}",
  )

  expect destinations_for("A", "A/x [1]", own) == ["A/x [1] (5 bytes)"]
}

test "a copy gives way to a system folder whose contents are missing" {
  name = each("lost+found", ".fseventsd", ".Trashes")
  own = ".:\ntotal 0\n\n./A:\ndrwx------ 2 a a 64 Mar 15 14:30 {name}\nEND\n"
  expect destinations_for("A", "A/{name}", own) == ["A/{name} (5 bytes)"]
}

// Windows and FAT drives drop these from a name, so `d.` is saved as `d`.
test "dots at the end of a name don't lead a copy on top of another file" {
  expect destinations_for("A", "A/d./x", sparse_listing([("A/d/x", 7)])) == ["A/d/x (5 bytes)"]
  expect destinations_for("A", "A/d./x", sparse_listing([("A/d/x", 5)])) == []
  expect destinations_for("A", "A/.. /x", sparse_listing([("x", 7)])) == []
}

// The trash and unfinished copies

test "a copy doesn't replace even a file in the trash" {
  own = sparse_listing([("A/.Trash/x", 5)])
  expect destinations_for("A", "A/.Trash./x", own) == ["A/.Trash. (folder)/x"]
  expect destinations_for("A", "A/.Trash", own) == ["A/.Trash (5 bytes)"]
}

test "a folder that would become trash is renamed, and is recognized afterward" {
  (want, lent, destination) = each(
    ("A", "A/.Trash-1000 /d/x", "A/.Trash-1000  (folder)/d/x"),
    ("A", "A/.Trash (folder)/x", "A/.Trash (folder)/x"),
    (".Trashes", "old/.Trashes./x", ".Trashes. (folder)/x"),
  )

  expect destinations_for(want, lent, sparse_listing([])) == [destination]
  expect destinations_for(want, lent, sparse_listing([(destination, 5)])) == []
}

test "a folder like the trash is used if the borrower has it, unless the trash is beside it" {
  like: (Text, Int) = ("A/.Trash./y", 7)
  trash: (Text, Int) = ("A/.Trash/y", 7)
  expect destinations_for("A", "A/.Trash./x", sparse_listing([like])) == ["A/.Trash./x"]
  expect destinations_for("A", "A/.Trash./x", sparse_listing(each([like, trash], [trash, like])))
    == ["A/.Trash. (folder)/x"]
}

test "no copy gets a name that would make it an unfinished copy" {
  tagged = unfinished_name.replace(".part", " (5 bytes).part")
  (lent, destination) =
    each((copy tagged, tagged), ("{unfinished_name}.", "{unfinished_name} (5 bytes)."))
  expect destinations_for("A", "A/{lent}", sparse_listing([])) == ["A/{destination}"]
  expect destinations_for("A", "A/{lent}", sparse_listing([("A/{destination}", 5)])) == []
}

// Names that FAT can't hold

test "a copy's file and folders get names that FAT can hold" {
  expect destinations_for("C: 1", "old?/C: 1/<a>/b*|\".c", sparse_listing([]))
    == ["C_ 1/_a_/b___.c"]
  expect destinations_for("CON", "CON/aux.c", sparse_listing([])) == ["CON/aux.c"]
}

test "names that are changed to the same one don't share a place" {
  lent: List<(Text, Int)> = [("A/x:", 1), ("A/x?", 3), ("A/x_", 2), ("A/d*", 4), ("A/d|/y", 5)]
  collection = collect(wishes_of(["A"]), [drive_with("ana", lent)], none)
  expect collection.needs.map(need => need.destination)
    == ["A/d_ (4 bytes)", "A/d_/y", "A/x_", "A/x_ (2 bytes)", "A/x_ (1 bytes)"]
}

test "a copy gives way to what the borrower has under either name" {
  name = each("x?", "x_", "X:")
  lent = each("A/x?", "A/x_")
  file = sparse_listing([("{each("A", "old/A")}/{name}", 7)])
  expect destinations_for("A", lent, file) == ["A/x_ (5 bytes)"]
  expect destinations_for("A", "{lent}/y", file) == ["A/x_ (folder)/y"]
  expect destinations_for("A", lent, sparse_listing([("A/{name}/y", 7)])) == ["A/x_ (5 bytes)"]
}

// The borrower's own folders with such names

test "a copy goes into the borrower's folder under its original name, and only that is kept" {
  own = each(sparse_listing([("C: 1/T: 2/x", 7)]), listing_by(:ls, [("C: 1/T: 2/x", 7)]))
  folder = each("C: 1", "old/c: 1", "C_ 1")
  expect destinations_for("C: 1", "{folder}/y?", own) == ["C: 1/y_"]
  expect destinations_for("C: 1", "{folder}/{each("t: 2", "T_ 2")}/d?/y", own) == ["C: 1/T: 2/d_/y"]
  expect destinations_for("C: 1", "{folder}/T: 3/T: 2/y", own) == ["C: 1/T_ 3/T_ 2/y"]
}

test "an empty folder keeps its spelling too" {
  own = "Directory: E:\\\nd-----  3/15/2024  2:30 PM    A*\nEND\n"
  expect destinations_for("A*", "A*/x", own) == ["A*/x"]
}

test "if the borrower has a folder under several names, the lender's spelling decides" {
  files: List<(Text, Int)> = [("A/d:/x", 7), ("A/d?/x", 7), ("A/d_/e:/x", 7)]
  own = sparse_listing(each(copy files, files.reversed()))
  (lent, destination) = each(
    ("A/d:/y", "A/d:/y"),
    ("A/d?/y", "A/d?/y"),
    ("A/d_/y", "A/d_/y"),
    ("A/d*/y", "A/d_/y"),
    ("A/d:/e:/y", "A/d:/e_/y"),
    ("A/d_/e:/y", "A/d_/e:/y"),
  )

  expect destinations_for("A", lent, own) == [destination]
}

test "the borrower's folder doesn't give way to a file with its other name" {
  (folder, file) = each(("d:", "d_"), ("d_", "d:"))
  own = sparse_listing([("A/{file}", 7), ("A/{folder}/x", 7)])
  expect destinations_for("A", "A/{folder}/y", own) == ["A/{folder}/y"]
}

test "a folder that an older plan tagged is still used" {
  own = sparse_listing([("A/d:", 7), ("A/d: (folder)/x", 7)])
  expect destinations_for("A", "A/d:/y", own) == ["A/d: (folder)/y"]
}

test "a folder that the borrower keeps somewhere else doesn't lend its spelling" {
  own = sparse_listing([("Cursos/C: 1/T: 2/x", 7)])
  expect destinations_for("C: 1", "C: 1/T: 2/y", own) == ["C_ 1/T_ 2/y"]
  expect destinations_for("C: 1", "C: 1/T: 2/x", own) == ["C_ 1/T_ 2/x (5 bytes)"]
}

// In each case `copy` would have to make the folder, though the listing has one much like it.
test "a folder's spelling isn't kept on a path that the borrower doesn't have" {
  expect destinations_for("A", "A/d:/y", sparse_listing([("A/x", 7), ("a/d:/x", 7)])) == ["A/d_/y"]
  expect destinations_for("A", "A/d:/e:/y", sparse_listing([("A/D:", 7), ("A/d:/e:/x", 7)]))
    == ["A/d_ (folder)/e_/y"]
}
