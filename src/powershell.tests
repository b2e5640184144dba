import ./helpers { files_of }

const spanish = """

      Directorio: G:\\


  Mode                 LastWriteTime         Length Name\u{20}\u{20}
  ----                 -------------         ------ ----\u{20}\u{20}
  d-----     15/03/2024  02:30 p. m.                2024 cursos
  d-----     15/03/2024  02:30 p. m.                vacía
  -a---l     15/03/2024  02:30 p. m.              0 atajo
  ------     15/03/2024  02:30 p. m.             12 1 nota.txt\u{20}\u{20}


      Directorio: G:\\2024 cursos


  Mode                 LastWriteTime         Length Name
  ----                 -------------         ------ ----
  -a----     15/03/2024  02:30 p. m.        1234567 guía larga.pdf

  FIN
  """

test "a Spanish listing from version 5, with padded names and a link" {
  listing = read(spanish.lines())
  expect listing.is_complete()
  expect files_of(listing) == [(`G:\1 nota.txt`, 12), (`G:\2024 cursos\guía larga.pdf`, 1_234_567)]
}

test "an English listing from version 7, with no start and no end mark" {
  listing = read([
    `    Directory: G:\x`,
    `-a---           3/15/2024  2:30 PM              7 a b`,
    `la---           3/15/2024  2:30 PM              0 c -> a b`,
  ])

  expect listing.flaws == [:no_end_mark, :no_start]
  expect files_of(listing) == [(`G:\x\a b`, 7)]
}

test "part of a wrapped name or heading is never taken for the whole" {
  text = each(
    spanish.replace("guía larga", "guía\n        larga"),
    spanish.replace(`G:\2024 cursos`, "G:\\2024\n    cursos"),
  )

  listing = read(text.lines())
  expect not listing.is_complete() and files_of(listing) == [(`G:\1 nota.txt`, 12)]
}
