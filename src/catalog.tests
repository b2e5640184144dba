import ./helpers { drive_with, files_of, listing_by }
import ./listing { Lister }

fn versions_of(drives: [Drive]) -> List<(Text, Int, List<Size>)> {
  Catalog.of(drives).versions.map(version => (version.name, version.size, version.holders()))
}

test "a name is one version for each size, whatever its case or folder" {
  drives = [
    drive_with("ana", [("a/Guía.pdf", 10), ("b/guía.pdf", 10), ("a/guia.pdf", 10)]),
    drive_with("beto", [("c/GUI\u{301}A.PDF", 10), ("a/Guía.pdf", 11)]),
  ]

  expect versions_of(drives)
    == [("Guía.pdf", 10, [0, 1]), ("guia.pdf", 10, [0]), ("Guía.pdf", 11, [1])]
}

test "an incomplete listing shows that a file is held, but never that it's absent" {
  drives = [
    drive_with("ana", [("a/x", 1)], is_complete: false),
    drive_with("beto", [("a/x", 2)]),
    drive_with("carla", [("a/x", 2)], is_complete: false),
  ]

  sources = Catalog.of(drives).versions[0].sources
  expect List.filled_by(3, index => presence(sources, drives, index)) == [:held, :absent, :unknown]
}

fn is_cataloged(lister: Lister, path: Str) -> Bool {
  drive = Drive.read("ana", listing_by(lister, [(path, 5)]))
  expect drive.listing.is_complete() and files_of(drive.listing).size == 1
  not Catalog.of([drive]).versions.is_empty()
}

test "nobody holds a file in a trash folder, in any case and at any depth" {
  name = each(".Trash", ".Trashes", "$Recycle.Bin", ".Trash-0", ".Trash-99999999999999999999999")
  for spelling in ["{name}", name.lower_ascii(), name.upper_ascii()] {
    for path in ["{spelling}/x", "a/b/{spelling}/x", "{spelling}/a/b/x"] {
      for lister in Lister.all { expect not is_cataloged(lister, path) }
    }
  }
}

test "a name that's only like a trash folder's is held, and so is a file that's named as one" {
  lister = each(Lister.all)
  name = each("Trash", ".Trash-", ".Trash-1a", ".Trash-+1", ".Trash1", ".Trashes-1", "a.Trash")
  expect is_cataloged(lister, "{name}/x") and is_cataloged(lister, "{name}/.Trash")
}
