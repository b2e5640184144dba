// The names that a list's copies have until they're whole.
import codec
import sha256

// Each name has a digest of the list in it. So a later run can tell its own scraps from the user's
// files, even from a scrap that was once copied from another drive, and no row can name one.
pub type Drafts { prefix: Text }

const start = ".drives-"
const suffix = ".part"
const digest_bytes = 16
const random_bytes = 8

pub fn Drafts.of(list: [u8]) -> Drafts {
  Drafts { prefix: "{start}{codec.hex(sha256.sha256(list)[..digest_bytes])}-" }
}

// No name is used twice, so a run can never finish a draft that another is still writing.
pub fn Drafts.new_name(self) -> Text { "{@prefix}{codec.hex(Random.bytes(random_bytes))}{suffix}" }

pub fn Drafts.has(self, name: Str) -> Bool {
  name.strip_prefix(@prefix)?.strip_suffix(suffix) is some(digits) and is_hex(digits, random_bytes)
}

// Whether it's named as a draft of any list.
pub fn is_scrap(name: Str) -> Bool {
  if not name.starts_with(".") { return false }

  lower = name.lower_ascii()
  middle = lower.strip_prefix(start)?.strip_suffix(suffix) else return false
  middle.cut('-') is (digest, some(digits))
    and is_hex(digest, digest_bytes)
    and is_hex(digits, random_bytes)
}

fn is_hex(digits: Str, byte_count: Size) -> Bool { codec.from_hex(digits)?.size == byte_count }

test "only the list's own names are its drafts" {
  drafts = Drafts.of("a list")
  name = drafts.new_name()
  expect drafts.has(name) and name != drafts.new_name()
  expect not Drafts.of("another list").has(name)
  expect is_scrap(name) and is_scrap(name.upper_ascii())
  for other in [
    "{name}.bak",
    name.replace(suffix, " (1){suffix}"),
    "a{name}",
    drafts.prefix + suffix,
    ".drives-my-notes.part",
  ] {
    expect not drafts.has(other) and not is_scrap(other)
  }
}
