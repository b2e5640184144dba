import ./helpers { bytes_in }

fn guessed_text(bytes: [u8]) -> (Encoding, Text) { (guess(bytes), decode(guess(bytes), bytes)) }

test guessed_text {
  ""                                  => (:utf8, "")
  "año"                               => (:utf8, "año")
  [0xef, 0xbb, 0xbf, 'a']             => (:utf8, "a")
  [0xff, 0xfe, 'a', 0, 0xf1, 0]       => (:utf16, "añ")
  [0xfe, 0xff, 0, 'a', 0x20, 0xac]    => (:utf16, "a€")
  ['a', 0, 0xf1, 0]                   => (:utf16, "añ")
  ['a', 0, 0xf1]                      => (:utf16, "a\u{fffd}")
  ['a', 0xa4, 'o', 0xa0, 0xe0, 0xff]  => (:cp850, "añoáÓ\u{a0}")
  ['a', 0xf1, 'o', 0xe9, 0x80, '.']   => (:windows_1252, "añoé€.")
  [0xc3, 0xb1, '\n', 0xf1, 'o', '\n'] => (:utf8, "ñ\n\u{fffd}o\n")
  ['a', 0xc3]                         => (:utf8, "a\u{fffd}")
}

// Some words give no sign, since their bytes are Spanish in CP850 too: éxito is Úxito there.
table Word      | text: Str                            | shows_windows_1252: Bool {
  capitals      | "MÚSICA"                             | true
  first_capital | "Útiles"                             | true
  last_capital  | "MENÚ"                               | true
  all_capitals  | "ÁLGEBRA, ÉL, ÍNDICE, LECCIÓN, AÑO"  | true
  small         | "guía, lección, menú, año, pingüino" | true
  small_a       | "básico"                             | true
  numbered      | "1.ámbito"                           | true
  marks         | "¿1º o 2ª?"                          | true
  inner_e       | "Métodos"                            | true
  last_e        | "café"                               | true
  first_e       | "éxito"                              | false
  exclamation   | "¡Hola!"                             | false
  time          | "02:30 p.\u{a0}m."                   | true
  size          | "1\u{a0}234\u{a0}567"                | true
}

test "Spanish text is read back from either code page, however often a word is repeated" (
  repeats: List<(Word, u8)>,
) {
  text = repeats.map(((word, count)) => "{word.text}\n".repeat(1 + count % 20)).join("")
  expect guessed_text(bytes_in(:cp850, text)).1 == text
  if repeats.any(((word, _)) => word.shows_windows_1252) {
    expect guessed_text(bytes_in(:windows_1252, text)).1 == text
  }
}
