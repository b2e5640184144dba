// Which files are wanted, and which of them the borrower lacks. See placing.tests and twins.tests
// too.
import ./helpers { drive_with, listing_by, sparse_listing, wishes_of }
import ./listing { Lister }
import ./wanted_helpers { destinations_for, needs_of }

// Wishes

test "a wish is a path of names, with no drive letter" {
  expect Wish.parse(each(`E:\Cursos\C\`, "./Cursos//C"))?.label == "Cursos/C"
  expect Wish.parse(each("", ".", "/", `E:\`, "E:")) is none
}

test "a folder is pieced together from wherever members keep it" {
  lenders = [
    drive_with("ana", [("cursos/Python/1/a", 5), ("cursos/Python/2/a", 5), ("Python 2/a", 5)]),
    drive_with("beto", [("PYTHON/1/A", 5), ("PYTHON/b", 6), ("other/Python", 1)]),
  ]

  expect needs_of(collect(wishes_of(["python"]), lenders, none))
    == [("Python/1/a", 5, [0, 1]), ("Python/2/a", 5, [0]), ("Python/b", 6, [1])]
  expect needs_of(collect(wishes_of(["cursos/python/1"]), lenders, none))
    == [("cursos/Python/1/a", 5, [0])]
}

test "a file in two wanted folders is fetched once" {
  lenders = [drive_with("ana", [("A/B/x", 1), ("A/y", 1)]), drive_with("beto", [("B/z", 1)])]
  collection = collect(wishes_of(["B", "A", "A/B"]), lenders, none)
  expect collection.needs.map(need => need.destination) == ["A/B/x", "B/z", "A/y"]
  expect collection.folders.map(folder => folder.needs) == [[0, 1], [0, 2], [0]]
}

test "a folder can be wanted by the name that an earlier plan gave it" {
  expect destinations_for("C (folder)", "C (folder)/x", sparse_listing([])) == ["C/x"]
}

test "a changed name stands for the original, on a lender's drive and in a wish" {
  lenders = [
    drive_with("ana", [("R: 1/T: 2/a?", 5)]),
    drive_with("beto", [("r_ 1/t_ 2/A_", 5)]),
    drive_with("carla", [("R_ 1/T: 2/a_", 5)]),
  ]

  want = each("R: 1", "R_ 1", "R: 1/T_ 2", "T: 2")
  expect collect(wishes_of([want]), lenders, none).needs.map(need => need.version.holders())
    == [[0, 1, 2]]
}

test "a drive's letter isn't taken for a folder with a changed name" {
  lister = each(Lister.dir, :powershell)
  lenders = [Drive.read("ana", listing_by(lister, [("x", 1), ("E_/y", 2)]))]
  own = Drive.read("me", listing_by(lister, [("y", 2)])).listing
  expect needs_of(collect(wishes_of(["E_"]), lenders, own)) == [("E_/y", 2, [0])]
}

// What the borrower has

test "owning one size of a file doesn't stand for another" {
  lenders = [
    drive_with("ana", [("C/a.pdf", 1), ("C/b.pdf", 1)]),
    drive_with("beto", [("C/b.pdf", 2)]),
  ]
  own = drive_with("me", [("x/C/a.pdf", 3), ("x/C/b (2 bytes).pdf", 2)]).listing
  collection = collect(wishes_of(["C"]), lenders, own)
  expect needs_of(collection) == [("C/a (1 bytes).pdf", 1, [0]), ("C/b.pdf", 1, [0])]
  expect collection.folders[0].owned_count == 2
}

test "spaces at the ends of a name don't count, wherever it is in the path" {
  lent = each("A/d/ x", "A/d /x", "A /d/x")
  expect destinations_for("A", lent, sparse_listing([("A/d/x", 5)])) == []
}

test "a folder that gave way to a file isn't fetched again" {
  own = drive_with("me", [("A/d", 1), ("A/d (folder)/x", 2)]).listing
  expect collect(wishes_of(["A"]), [drive_with("ana", [("A/d/x", 2)])], own).needs.is_empty()
}

test "the borrower's file is theirs under either name, but only at its size" {
  lent = each("A:/d|/x?", "A_/d_/x_")
  own = each("A:/d|/x?", "A_/d_/x_", "old/A_/d|/x_ (5 bytes)", "A_ (folder)/d_/x_")
  expect destinations_for("A_", lent, sparse_listing([(own, 5)])) == []
  expect destinations_for("A_", lent, sparse_listing([(own, 7)])).size == 1
}

// The borrower's listing

test "the borrower's own listing has to be complete" {
  own = drive_with("me", [], is_complete: false).listing
  expect collect(wishes_of(["C"]), [], own) fails OwnListingIncomplete {}
}

test "the borrower's listing has to be of the whole drive" {
  whole = listing_by(:dir, [("Cursos/C", 7)])
  one_folder = whole.replace(`E:\`, each(`E:\Club\`, `\\nas\club\`))
  expect destinations_for("Cursos/C", "Cursos/C/x", whole) == ["Cursos/C (folder)/x"]
  expect destinations_for("Cursos/C", "Cursos/C/x", one_folder) fails OwnListingIncomplete {}
}
