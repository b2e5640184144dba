// Turns a listing's bytes into text. Linux writes UTF-8, PowerShell and `cmd /u` write UTF-16, cmd
// writes code page 850, and a listing that was pasted into Notepad may be in Windows-1252.
// encoding_choice.stet decides which of them a listing is in.

pub table Encoding | label: Str {
  utf8             | "UTF-8"
  utf16            | "UTF-16"
  cp850            | "CP850"
  windows_1252     | "Windows-1252"
}

// Bytes that couldn't be decoded become this character.
pub const lost_character = "\u{fffd}"

// The characters for the bytes from 0x80 up.
const cp850_characters: List<Char> = (
  "ÇüéâäàåçêëèïîìÄÅÉæÆôöòûùÿÖÜø£Ø×ƒáíóúñÑªº¿®¬½¼¡«»░▒▓│┤ÁÂÀ©╣║╗╝¢¥┐"
    + "└┴┬├─┼ãÃ╚╔╩╦╠═╬¤ðÐÊËÈıÍÎÏ┘┌█▄¦Ì▀ÓßÔÒõÕµþÞÚÛÙýÝ¯´\u{ad}±‗¾¶§÷¸°¨·¹³²■\u{a0}"
).char_list()

// The characters for the bytes from 0x80 to 0x9f. Above those, a byte is its own code point.
const windows_1252_characters: List<Char> =
  "€\u{fffd}‚ƒ„…†‡ˆ‰Š‹Œ\u{fffd}Ž\u{fffd}\u{fffd}‘’“”•–—˜™š›œ\u{fffd}žŸ".char_list()

pub const utf8_mark: [u8] = [0xef, 0xbb, 0xbf]
pub const little_endian_mark: [u8] = [0xff, 0xfe]
pub const big_endian_mark: [u8] = [0xfe, 0xff]

// A byte order mark is dropped. UTF-16 without one is little-endian, as `cmd /u` writes it.
pub fn decode(encoding: Encoding, bytes: [u8]) -> Text {
  match encoding {
    :utf8 => (bytes.strip_prefix(utf8_mark) else bytes).utf8_lossy()
    :utf16 => match bytes.strip_prefix(big_endian_mark) {
      some(rest) => from_utf16(rest, :big)
      none => from_utf16(bytes.strip_prefix(little_endian_mark) else bytes, :little)
    }
    :cp850 => from_code_page(bytes, from_cp850)
    :windows_1252 => from_code_page(bytes, from_windows_1252)
  }
}

type ByteOrder = little | big

fn from_utf16(bytes: [u8], order: ByteOrder) -> Text {
  units = List.filled_by(bytes.size / 2, index => {
    first = u16(bytes[2 * index])
    second = u16(bytes[2 * index + 1])
    match order {
      :little => first | (second << 8)
      :big => (first << 8) | second
    }
  })

  var text = Text.from_utf16(units)
  if bytes.size % 2 == 1 { text.add(lost_character) }
  text
}

fn from_code_page(bytes: [u8], character: fn(u8) -> Char) -> Text {
  var text = ""
  for byte in bytes { text.push_char(character(byte)) }
  text
}

pub fn from_cp850(byte: u8) -> Char {
  if byte < 0x80 { Char(byte) } else { cp850_characters[byte - 0x80] }
}

pub fn from_windows_1252(byte: u8) -> Char {
  if 0x80 <= byte < 0xa0 { windows_1252_characters[byte - 0x80] } else { Char(byte) }
}

expect cp850_characters.size == 128 and windows_1252_characters.size == 32
