// Sizes in bytes, as listings print them and as people type them.
import settings

pub type ByteCount = Int where it >= 0

// What different locales put between groups of digits. The last two are no-break spaces.
const group_marks: [Char] = [',', '.', '\'', ' ', '\u{a0}', '\u{202f}']

// Reads an exact size, such as 1234567, 1,234,567 or 1.234.567. Every group after the first needs
// three digits, so that a fraction such as 1,5 is never taken for a whole number.
pub fn parse_exact(text: Str) -> ByteCount? {
  mark = text.char_list().first_where(c => not c.is_digit()) else return parse_plain(text)
  if not group_marks.has(mark) { return none }

  groups = text.split_text("{mark}")
  if not (1 <= groups[0].size <= 3) or groups[1..].any(group => group.size != 3) { return none }
  parse_plain(groups.join(""))
}

fn parse_plain(digits: Str) -> ByteCount? { ByteCount.of(try digits.parse_digits(10)) }

// Whether this is a size that was rounded for people to read, such as 4,0K or 12M.
pub fn is_rounded(text: Str) -> Bool {
  number = text.trim_end_chars(unit_letters)
  0 < number.size < text.size and number.bytes.all(c => c is '0'..='9' | '.' | ',')
}

const unit_letters = ascii_set("kKMGTPEiB")

// Reads free space as a person gives it, such as 1.234.567, 700MB or 1,5GB. Where that's ambiguous
// it takes the smaller meaning, so a GB is a billion bytes, and 1.500MB is one and a half MB.
pub fn parse_free_space(text: Str) -> ByteCount? {
  if parse_exact(text) is some(exact) { return exact }
  ByteCount.of(try settings.SizeBase.decimal.parse_size(text.upper_ascii().replace(",", ".")))
}

test parse_free_space {
  "0"              => 0
  "1.500"          => 1_500
  "12,884,901,888" => 12_884_901_888
  "700m"           => 700_000_000
  "1,5 GB"         => 1_500_000_000
  "1.500MB"        => 1_500_000
  "2GiB"           => 2_147_483_648
  "1,5"            => none
  "-1"             => none
  "lots"           => none
}

test parse_exact {
  "0"                   => 0
  "1234567"             => 1_234_567
  "1,234,567"           => 1_234_567
  "1.234.567"           => 1_234_567
  "1 234 567"           => 1_234_567
  "12\u{a0}345"         => 12_345
  "123\u{202f}456"      => 123_456
  "1'234"               => 1_234
  "9223372036854775807" => Int.max_value()
  "9223372036854775808" => none
  ""                    => none
  "-1"                  => none
  "1,5"                 => none
  ",123"                => none
  "1234,567"            => none
  "1,234.567"           => none
  "1x234"               => none
}

test is_rounded {
  "4,0K"   => true
  "1.5GiB" => true
  "12M"    => true
  "12"     => false
  "K"      => false
  "anaM"   => false
}
