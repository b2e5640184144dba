// Turns a listing's bytes into text. Linux writes UTF-8, PowerShell and `cmd /u` write UTF-16, cmd
// writes code page 850, and a listing that was pasted into Notepad may be in Windows-1252.

pub table Encoding | label: Str {
  utf8             | "UTF-8"
  utf16            | "UTF-16"
  cp850            | "CP850"
  windows_1252     | "Windows-1252"
}

// Bytes that couldn't be decoded become this character.
pub const lost_character = "\u{fffd}"

// The characters for the bytes from 0x80 up.
const cp850_characters: List<Char> = (
  "ÇüéâäàåçêëèïîìÄÅÉæÆôöòûùÿÖÜø£Ø×ƒáíóúñÑªº¿®¬½¼¡«»░▒▓│┤ÁÂÀ©╣║╗╝¢¥┐"
    + "└┴┬├─┼ãÃ╚╔╩╦╠═╬¤ðÐÊËÈıÍÎÏ┘┌█▄¦Ì▀ÓßÔÒõÕµþÞÚÛÙýÝ¯´\u{ad}±‗¾¶§÷¸°¨·¹³²■\u{a0}"
).char_list()

// The characters for the bytes from 0x80 to 0x9f. Above those, a byte is its own code point.
const windows_1252_characters: List<Char> =
  "€\u{fffd}‚ƒ„…†‡ˆ‰Š‹Œ\u{fffd}Ž\u{fffd}\u{fffd}‘’“”•–—˜™š›œ\u{fffd}žŸ".char_list()

// Guesses the encoding, without knowing which bytes are names.
pub fn decode(bytes: [u8]) -> (Encoding, Text) {
  if bytes.strip_prefix([0xef, 0xbb, 0xbf]) is some(rest) { return (:utf8, rest.utf8_lossy()) }
  if bytes.strip_prefix([0xff, 0xfe]) is some(rest) { return (:utf16, from_utf16(rest, :little)) }
  if bytes.strip_prefix([0xfe, 0xff]) is some(rest) { return (:utf16, from_utf16(rest, :big)) }
  if bytes is [first, 0, ..] and first != 0 { return (:utf16, from_utf16(bytes, :little)) }
  if is_mostly_utf8(bytes) { return (:utf8, bytes.utf8_lossy()) }

  if spanish_score(bytes, from_windows_1252) > spanish_score(bytes, from_cp850) {
    (:windows_1252, from_code_page(bytes, from_windows_1252))
  } else {
    (:cp850, from_code_page(bytes, from_cp850))
  }
}

// The encodings that leave ASCII as it is, so that a wrong guess among them still shows the
// dialect.
pub type ByteEncoding = Encoding where it != :utf16

pub fn decode_as(encoding: ByteEncoding, bytes: [u8]) -> Text {
  match encoding {
    :cp850 => from_code_page(bytes, from_cp850)
    :windows_1252 => from_code_page(bytes, from_windows_1252)
    else => bytes.utf8_lossy()
  }
}

type ByteOrder = little | big

fn from_utf16(bytes: [u8], order: ByteOrder) -> Text {
  units = List.filled_by(bytes.size / 2, index => {
    first = u16(bytes[2 * index])
    second = u16(bytes[2 * index + 1])
    match order {
      :little => first | (second << 8)
      :big => (first << 8) | second
    }
  })

  var text = Text.from_utf16(units)
  if bytes.size % 2 == 1 { text.add(lost_character) }
  text
}

// One badly encoded name mustn't garble every other name in a UTF-8 listing, so the lines vote.
fn is_mostly_utf8(bytes: [u8]) -> Bool {
  var lead = 0
  for line in bytes.trim_partial_char().split('\n') {
    if not line.is_ascii() {
      lead += if line.utf8() is none { -1 } else { 1 }
    }
  }

  lead >= 0
}

// Whether any character beyond ASCII is well-formed UTF-8.
pub fn has_utf8_character(bytes: [u8]) -> Bool {
  for at, byte in bytes {
    if byte >= 0x80 and bytes.decode_char(at) is not none { return true }
  }

  false
}

const spanish_characters: List<Char> = "áéíóúüñÁÉÍÓÚÜÑ¿¡ºª\u{a0}".char_list()

// Counts the Spanish characters that a code page would give. They all weigh the same, so a byte
// that is Spanish in both pages can't outvote the others, however often its name is repeated.
fn spanish_score(bytes: [u8], character: fn(u8) -> Char) -> Int {
  var score = 0
  for at, byte in bytes {
    if byte < 0x80 or not spanish_characters.has(character(byte)) { continue }
    if not is_out_of_place(bytes[..at], character(byte), bytes[at + 1..]) { score += 1 }
  }

  score
}

// CP850 has Ú and á where Windows-1252 has é and the no-break space, so only their neighbors can
// tell.
fn is_out_of_place(before: [u8], character: Char, after: [u8]) -> Bool {
  match (before, character, after) {
    ([.., 'a'..='z'], 'Ú', _) | ([.., 'A'..='Z'], 'Ú', ['a'..='z', ..]) => true
    ([.., '0'..='9'], 'á', ['0'..='9', ..]) | ([.., '.'], 'á', ['m', '.', ..]) => true
    else => false
  }
}

fn from_code_page(bytes: [u8], character: fn(u8) -> Char) -> Text {
  var text = ""
  for byte in bytes { text.push_char(character(byte)) }
  text
}

fn from_cp850(byte: u8) -> Char {
  if byte < 0x80 { Char(byte) } else { cp850_characters[byte - 0x80] }
}

fn from_windows_1252(byte: u8) -> Char {
  if 0x80 <= byte < 0xa0 { windows_1252_characters[byte - 0x80] } else { Char(byte) }
}

expect cp850_characters.size == 128 and windows_1252_characters.size == 32

test decode {
  ""                                  => (:utf8, "")
  "año"                               => (:utf8, "año")
  [0xef, 0xbb, 0xbf, 'a']             => (:utf8, "a")
  [0xff, 0xfe, 'a', 0, 0xf1, 0]       => (:utf16, "añ")
  [0xfe, 0xff, 0, 'a', 0x20, 0xac]    => (:utf16, "a€")
  ['a', 0, 0xf1, 0]                   => (:utf16, "añ")
  ['a', 0, 0xf1]                      => (:utf16, "a\u{fffd}")
  ['a', 0xa4, 'o', 0xa0, 0xe0, 0xff]  => (:cp850, "añoáÓ\u{a0}")
  ['a', 0xf1, 'o', 0xe9, 0x80, '.']   => (:windows_1252, "añoé€.")
  [0xc3, 0xb1, '\n', 0xf1, 'o', '\n'] => (:utf8, "ñ\n\u{fffd}o\n")
  ['a', 0xc3]                         => (:utf8, "a\u{fffd}")
}
