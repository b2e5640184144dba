// Decides which encoding a listing is in. `guess` goes by all of its bytes, which may include a
// greeting or a few bad names. `settle` then lets a sign in the listing's own lines outrank that.
import ./decoding {
  Encoding, big_endian_mark, decode, from_cp850, from_windows_1252, little_endian_mark,
  lost_character, utf8_mark,
}
import ./dialect { Dialect }
import ./unix_ls

// The guess

pub fn guess(bytes: [u8]) -> Encoding {
  if bytes.starts_with(utf8_mark) { return :utf8 }
  if bytes.starts_with(little_endian_mark) or bytes.starts_with(big_endian_mark) { return :utf16 }
  if bytes is [first, 0, ..] and first != 0 { return :utf16 }
  if is_mostly_utf8(bytes) { return :utf8 }

  is_windows_1252 = spanish_score(bytes, from_windows_1252) > spanish_score(bytes, from_cp850)
  if is_windows_1252 { :windows_1252 } else { :cp850 }
}

// One badly encoded name mustn't garble every other name in a UTF-8 listing, so the lines vote.
fn is_mostly_utf8(bytes: [u8]) -> Bool {
  var lead = 0
  for line in bytes.trim_partial_char().split('\n') {
    if not line.is_ascii() {
      lead += if line.utf8() is none { -1 } else { 1 }
    }
  }

  lead >= 0
}

const spanish_characters: List<Char> = "áéíóúüñÁÉÍÓÚÜÑ¿¡ºª\u{a0}".char_list()

// Counts the Spanish characters that a code page would give. They all weigh the same, so a byte
// that is Spanish in both pages can't outvote the others, however often its name is repeated.
fn spanish_score(bytes: [u8], character: fn(u8) -> Char) -> Int {
  var score = 0
  for at, byte in bytes {
    if byte < 0x80 or not spanish_characters.has(character(byte)) { continue }
    if not is_out_of_place(bytes[..at], character(byte), bytes[at + 1..]) { score += 1 }
  }

  score
}

// CP850 has Ú and á where Windows-1252 has é and the no-break space, so only their neighbors can
// tell.
fn is_out_of_place(before: [u8], character: Char, after: [u8]) -> Bool {
  match (before, character, after) {
    ([.., 'a'..='z'], 'Ú', _) | ([.., 'A'..='Z'], 'Ú', ['a'..='z', ..]) => true
    ([.., '0'..='9'], 'á', ['0'..='9', ..]) | ([.., '.'], 'á', ['m', '.', ..]) => true
    else => false
  }
}

// The signs

// Returns the encoding that the listing shows, or else the one that was guessed.
pub fn settle(guessed: Encoding, dialect: Dialect, bytes: [u8]) -> Encoding {
  match dialect {
    :dir_english | :dir_spanish => shown_by_dir(bytes) else guessed
    :ls if guessed is :cp850 | :windows_1252 and has_utf8_name(bytes) => :utf8
    else => guessed
  }
}

// A Spanish `dir` shows its encoding by its line about the serial number. That's the one just
// before a heading, since a greeting may have the same words.
fn shown_by_dir(bytes: [u8]) -> Encoding? {
  var previous: [u8] = []
  for line in bytes.split('\n') {
    text = line.trim()
    if text.starts_with("Directorio de ") and encoding_of_serial(previous) is some(encoding) {
      return encoding
    }

    if not text.is_empty() { previous = text }
  }

  none
}

// A byte order mark belongs to the whole file, so a line that starts with one shows nothing.
fn encoding_of_serial(line: [u8]) -> Encoding? {
  if line.starts_with(utf8_mark) { return none }

  encodings: [Encoding] = [:utf8, :cp850, :windows_1252]
  encodings.first_where(
    encoding => decode(encoding, line).starts_with("El número de serie del volumen")
  )
}

// Whether any name in an `ls` listing is well-formed UTF-8 beyond ASCII.
fn has_utf8_name(bytes: [u8]) -> Bool {
  lines = bytes.lines()
  for at, line in lines {
    if not has_utf8_character(line) { continue }

    text = line.utf8_lossy()
    for name in unix_ls.names_in(text, next: lines.get(at + 1) else []) {
      is_well_formed = line.utf8() is not none or not name.contains(lost_character)
      if is_well_formed and not name.is_ascii() { return true }
    }
  }

  false
}

// Whether any character beyond ASCII is well-formed UTF-8.
fn has_utf8_character(bytes: [u8]) -> Bool {
  for at, byte in bytes {
    if byte >= 0x80 and bytes.decode_char(at) is not none { return true }
  }

  false
}
