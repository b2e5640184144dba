const kept_by_systems: List<Text> = [
  "System Volume Information",
  "lost+found",
  ".Spotlight-V100",
  ".fseventsd",
  ".TemporaryItems",
  ".DocumentRevisions-V100",
  "$RECYCLE.BIN",
  "$Recycle.Bin",
  "$recycle.bin",
  ".Trash",
  ".Trashes",
  ".TRASHES",
  ".Trash-1000",
]

const ordinary: List<Text> = ["Cursos", ".Trash-", ".Trash-talk", ".Spotlight"]

test "only what's in a system folder may be missing, at any depth" {
  name = each(kept_by_systems + ordinary)
  var builder = Builder(:ls), path = "."
  for subfolder in [name, "a", "b"][..each(1..=3)] {
    builder.open_folder(path, 1)
    builder.add_subfolder(subfolder, 2)
    path.add("/{subfolder}")
  }

  builder.end()
  expect builder.finish(:no_end_mark).flaws
    == if ordinary.has(name) { [:unlisted_folder(path)] } else { [] }
}

test "a name that could mislead a copy list is a flaw, and not a file" {
  var builder = Builder(each(Lister.all))
  builder.open_folder(if builder.lister == :ls { "." } else { "E:" }, 1)
  builder.add_file(each("", "..", ".. ", "a/b", `a\b`, "a\tb", "a\u{1b}b", "a\u{fffd}o"), 5, 2)
  builder.end()
  listing = builder.finish(:cut_short)
  expect listing.flaws == [:unreadable(2)] and listing.folders[0].files.is_empty()
}
