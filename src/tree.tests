import file_details
import system { FakeDisk }

with Fs, Disk, FileInfo, FileControl = FakeDisk.new()

fn tree_with(paths: [Text]) -> Tree {
  for path in paths { Fs.files["me/{path}"] = copy "12345".bytes }
  Tree(io.Folder.open_to_read("me"))
}

fn Tree.place_of(edit self, path: Str) -> Place { @find(path.split('/').map(name => "{name}")) }

fn Tree.look(edit self, path: Str) -> (Text, Occupant) {
  place = @place_of(path)
  (place.path(), place.occupant)
}

test "names are compared as the catalog compares them" {
  var tree = tree_with([" python./gui\u{301}a.PDF"])
  expect tree.look("Python/GUÍA.pdf") == (" python./gui\u{301}a.PDF", :file(5))
  expect tree.look("Python/guia.pdf") == (" python./guia.pdf", :nothing)
  expect tree.look("Python/Tema/a") == (" python./Tema/a", :nothing)
}

test "the exact spelling comes first, and then byte order" {
  var tree = tree_with(["ab/x", "Ab/y", "aB/z"])
  expect tree.look("ab/X") == ("ab/x", :file(5))
  expect tree.look("AB/Y") == ("Ab/y", :file(5))
  expect tree.look("AB/x") == ("Ab/x", :nothing)
}

test "a folder, a link or a pipe isn't a file, and only a folder leads on" {
  var tree = tree_with(["A/x"])
  file_details.make_symlink("A", "me/to folder")
  file_details.make_symlink("A/x", "me/to file")
  file_details.make_symlink("nowhere", "me/broken")
  file_details.make_pipe("me/pipe", 0o600)
  for path in ["A", "A/x/y", "to folder", "to folder/x", "to file", "broken", "broken/x", "pipe"] {
    expect tree.look(path) == (path, :other)
  }
}

test "a name that's too long for the disk isn't there" {
  var tree = tree_with(["A/x"])
  expect tree.look("A/{"ñ".repeat(200)}").1 == :nothing
}

test "a folder that can't be looked into isn't taken for empty" {
  var tree = tree_with(["A/x"])
  Fs.denied = ["me/A"]
  expect tree.look("A/y") fails io.Error { reason: :denied, .. }
}

test "names that come and go after a folder was listed" {
  var tree = tree_with(["A/x"])
  tree.note_new(tree.place_of("a/Made/y"))
  tree.note_new(tree.place_of("a/Never"))
  io.remove("me/A/x")
  for path in ["me/A/Made/y", "me/A/theirs"] { Fs.files[path] = [] }

  expect tree.look("a/made/Y") == ("A/Made/y", :file(0))
  expect tree.look("a/never") == ("A/never", :nothing)
  expect tree.look("a/X") == ("A/X", :nothing)
  expect tree.look("a/theirs") == ("A/theirs", :file(0))
}

test "a name that was never made doesn't hide another spelling" {
  var tree = tree_with(["A/x"])
  tree.note_new(tree.place_of("A/new"))
  tree.note_new(tree.place_of("A/NEW"))
  Fs.files["me/A/NEW"] = []
  expect tree.look("A/new") == ("A/NEW", :file(0))
}
