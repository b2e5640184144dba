test "only what's in a system folder may be missing, at any depth" {
  name = each("System Volume Information", "$RECYCLE.BIN", "$Recycle.Bin", "lost+found", "Cursos")
  var draft = Draft(:ls), path = "."
  for subfolder in [name, "a", "b"][..each(1..=3)] {
    draft.open_folder(path, 1)
    draft.add_subfolder(subfolder, 2)
    path.add("/{subfolder}")
  }

  draft.end()
  expect draft.finish(:no_end_mark).flaws
    == if name == "Cursos" { [:unlisted_folder(path)] } else { [] }
}
