// Some words give no sign, since their bytes are Spanish in CP850 too: éxito is Úxito there.
table Word      | text: Str                            | shows_windows_1252: Bool {
  capitals      | "MÚSICA"                             | true
  first_capital | "Útiles"                             | true
  last_capital  | "MENÚ"                               | true
  all_capitals  | "ÁLGEBRA, ÉL, ÍNDICE, LECCIÓN, AÑO"  | true
  small         | "guía, lección, menú, año, pingüino" | true
  small_a       | "básico"                             | true
  numbered      | "1.ámbito"                           | true
  marks         | "¿1º o 2ª?"                          | true
  inner_e       | "Métodos"                            | true
  last_e        | "café"                               | true
  first_e       | "éxito"                              | false
  exclamation   | "¡Hola!"                             | false
  time          | "02:30 p.\u{a0}m."                   | true
  size          | "1\u{a0}234\u{a0}567"                | true
}

fn encoded(text: Str, character: fn(u8) -> Char) -> List<u8> {
  characters = List.filled_by(256, byte => character(u8(byte)))
  text.char_list().map(c => u8(characters.find(c) else panic("the code page has it")))
}

test "Spanish text is read back from either code page, however often a word is repeated" (
  repeats: List<(Word, u8)>,
) {
  text = repeats.map(((word, count)) => "{word.text}\n".repeat(1 + count % 20)).join("")
  expect decode(encoded(text, from_cp850)).1 == text
  if repeats.any(((word, _)) => word.shows_windows_1252) {
    expect decode(encoded(text, from_windows_1252)).1 == text
  }
}
