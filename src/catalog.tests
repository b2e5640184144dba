import ./helpers { drive_with }

fn versions_of(drives: [Drive]) -> List<(Text, Int, List<Size>)> {
  Catalog.of(drives).versions.map(version => (version.name, version.size, version.holders()))
}

test "a name is one version for each size, whatever its case or folder" {
  drives = [
    drive_with("ana", [("a/Guía.pdf", 10), ("b/guía.pdf", 10), ("a/guia.pdf", 10)]),
    drive_with("beto", [("c/GUI\u{301}A.PDF", 10), ("a/Guía.pdf", 11)]),
  ]

  expect versions_of(drives)
    == [("Guía.pdf", 10, [0, 1]), ("guia.pdf", 10, [0]), ("Guía.pdf", 11, [1])]
}

test "an incomplete listing shows that a file is held, but never that it's absent" {
  drives = [
    drive_with("ana", [("a/x", 1)], is_complete: false),
    drive_with("beto", [("a/x", 2)]),
    drive_with("carla", [("a/x", 2)], is_complete: false),
  ]

  sources = Catalog.of(drives).versions[0].sources
  expect List.filled_by(3, index => presence(sources, drives, index)) == [:held, :absent, :unknown]
}
