// These bytes come from the code pages' own tables, so the other tests can trust `bytes_in`.
test from_cp850 {
  0xa0 => 'á'
  0x82 => 'é'
  0xa1 => 'í'
  0xa2 => 'ó'
  0xa3 => 'ú'
  0xa4 => 'ñ'
  0xe9 => 'Ú'
  0xad => '¡'
  0xfa => '·'
  0xfc => '³'
}

test "a byte is its own code point in ASCII, and in Windows-1252 from 0xa0 up" {
  for code in 0..256 {
    byte = u8(code)
    if code < 0x80 { expect Int(from_cp850(byte)) == code }
    if code < 0x80 or code >= 0xa0 { expect Int(from_windows_1252(byte)) == code }
  }
}
