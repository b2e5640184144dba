// Until a copy is whole it's an unfinished copy, and has one of these hidden names.
import codec
import sha256

// Each name has a digest of the list in it. So a later run can tell its own unfinished copies from
// the user's files, even from one that was once copied from another drive, and no row can name one.
pub type UnfinishedNames { prefix: Text }

const start = ".drives-"
const suffix = ".part"
const digest_bytes = 16
const random_bytes = 8

pub fn UnfinishedNames.of(list: [u8]) -> UnfinishedNames {
  UnfinishedNames { prefix: "{start}{codec.hex(sha256.sha256(list)[..digest_bytes])}-" }
}

// No name is used twice, so a run can never finish a copy that another is still writing.
pub fn UnfinishedNames.new_name(self) -> Text {
  "{@prefix}{codec.hex(Random.bytes(random_bytes))}{suffix}"
}

pub fn UnfinishedNames.has(self, name: Str) -> Bool {
  name.strip_prefix(@prefix)?.strip_suffix(suffix) is some(digits) and is_hex(digits, random_bytes)
}

// Whether it's named as an unfinished copy of any list.
pub fn is_unfinished_copy(name: Str) -> Bool {
  if not name.starts_with(".") { return false }

  lower = name.lower_ascii()
  middle = lower.strip_prefix(start)?.strip_suffix(suffix) else return false
  middle.cut('-') is (digest, some(digits))
    and is_hex(digest, digest_bytes)
    and is_hex(digits, random_bytes)
}

fn is_hex(digits: Str, byte_count: Size) -> Bool { codec.from_hex(digits)?.size == byte_count }

test "only the list's own names are those of its unfinished copies" {
  names = UnfinishedNames.of("a list")
  name = names.new_name()
  expect names.has(name) and name != names.new_name()
  expect not UnfinishedNames.of("another list").has(name)
  expect is_unfinished_copy(name) and is_unfinished_copy(name.upper_ascii())
  for other in [
    "{name}.bak",
    name.replace(suffix, " (1){suffix}"),
    "a{name}",
    names.prefix + suffix,
    ".drives-my-notes.part",
  ] {
    expect not names.has(other) and not is_unfinished_copy(other)
  }
}
