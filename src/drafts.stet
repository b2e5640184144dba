// The names that a list's copies have until they're whole.
import codec
import sha256

// Each name has a digest of the list in it. So a later run can tell its own scraps from the user's
// files, even from a scrap that was once copied from another drive, and no row can name one.
pub type Drafts { prefix: Text }

const suffix = ".part"
const digest_bytes = 16
const random_bytes = 8

pub fn Drafts.of(list: [u8]) -> Drafts {
  Drafts { prefix: ".drives-{codec.hex(sha256.sha256(list)[..digest_bytes])}-" }
}

// No name is used twice, so a run can never finish a draft that another is still writing.
pub fn Drafts.new_name(self) -> Text { "{@prefix}{codec.hex(Random.bytes(random_bytes))}{suffix}" }

pub fn Drafts.has(self, name: Str) -> Bool {
  name.strip_prefix(@prefix)?.strip_suffix(suffix) is some(digits)
    and codec.from_hex(digits)?.size == random_bytes
}

test "only the list's own names are its drafts" {
  drafts = Drafts.of("a list")
  name = drafts.new_name()
  expect drafts.has(name) and name != drafts.new_name()
  expect not Drafts.of("another list").has(name)
  for other in [
    "{name}.bak",
    name.replace(suffix, " (1){suffix}"),
    "a{name}",
    drafts.prefix + suffix,
  ] {
    expect not drafts.has(other)
  }
}
