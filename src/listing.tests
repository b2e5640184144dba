const kept_by_systems: List<Text> = [
  "System Volume Information",
  "lost+found",
  ".Spotlight-V100",
  ".fseventsd",
  ".TemporaryItems",
  ".DocumentRevisions-V100",
  "$RECYCLE.BIN",
  "$Recycle.Bin",
  "$recycle.bin",
  ".Trash",
  ".Trashes",
  ".TRASHES",
  ".Trash-1000",
]

const ordinary: List<Text> = ["Cursos", ".Trash-", ".Trash-talk", ".Spotlight"]

test "only what's in a system folder may be missing, at any depth" {
  name = each(kept_by_systems + ordinary)
  var draft = Draft(:ls), path = "."
  for subfolder in [name, "a", "b"][..each(1..=3)] {
    draft.open_folder(path, 1)
    draft.add_subfolder(subfolder, 2)
    path.add("/{subfolder}")
  }

  draft.end()
  expect draft.finish(:no_end_mark).flaws
    == if ordinary.has(name) { [:unlisted_folder(path)] } else { [] }
}
