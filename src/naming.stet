// The rules for the name of a file or a folder: what it may be, how a plan changes it, and when two
// names are the same. Each command has its own comparison:
// - `catalog` compares files' names by `disk_key`, whatever folders they're in.
// - `copy` finds each name of a row's paths by `disk_key`.
// - `plan` matches `--want` and finds copies and twins by `plan_folder_key` and `plan_file_key`,
//   which also see through the changes that it makes. It keeps places apart by `path_key`.
// Only `--search` is looser. It finds any part of a path, whatever its accents (see reports.stet).
import unicode
import ./decoding { lost_character }
import ./sizes { ByteCount }

// What a name may be

// Names end up in copy lists and on terminals, so they can't hold tabs or other control characters.
// A backslash is legal on Linux, but would start a new folder if the borrower uses Windows.
pub fn is_name(name: Str) -> Bool {
  not as_saved(name).is_empty()
    and not name.has('/')
    and not name.has('\\')
    and not name.has_controls()
    and not name.contains(lost_character)
}

const dropped_at_end = ascii_set(". ")

// Windows and FAT drives drop the dots and spaces at the end of a name.
fn as_saved(name: Str) -> Str { name.trim_end_chars(dropped_at_end) }

// When two names are the same

// Names have one key if some disk could take them for one. Windows ignores case, and a Mac spells
// an accented letter as two characters.
pub fn disk_key(name: Str) -> Text { unicode.name_key(as_saved(name)) }

// Two paths are one place if they have the same key.
pub fn path_key(path: Str) -> Text { path.split('/').map(name => disk_key(name)).join("/") }

// A name that a plan changed stands for the original, so that the file isn't fetched again.
pub fn plan_file_key(name: Str, size: ByteCount) -> Text {
  disk_key(for_fat(untagged_file(name, size)))
}

pub fn plan_folder_key(name: Str) -> Text { disk_key(for_fat(untagged_folder(name))) }

// How a plan changes a name for FAT

const refused_by_fat = ascii_set(`:*?"<>|`)

spec fn is_refused(byte: u8) -> Bool { byte is ':' | '*' | '?' | '"' | '<' | '>' | '|' }

pub spec fn fits_fat(text: [u8]) -> Bool {
  every byte in text { not is_refused(byte) }
}

// Changes each character that a FAT drive can't hold to an underscore.
pub fn for_fat(name: Str) -> Text {
  claim result.size == name.size
  claim every at, byte in name.bytes {
    result[at] == if is_refused(byte) { '_' } else { byte }
  }

  if name.bytes.find_in(refused_by_fat) is none { return name }
  name.bytes.map(byte => if refused_by_fat.has(byte) { '_' } else { byte }).into_text()
    else panic("only ASCII was changed")
}

// The three tags that a plan may add

// A file that can't have its own name is saved as in `guide (1234 bytes).pdf`.
fn size_tag(size: ByteCount) -> Text { " ({size} bytes)" }

pub fn tagged(name: Str, size: ByteCount) -> Text {
  claim if not name.has('/') { not result.has('/') }
  claim if fits_fat(name) { fits_fat(result) }

  before_extension(name, size_tag(size))
}

// A folder gets this after its name if one of the borrower's files has that name, or if it would
// become trash.
pub const folder_tag = " (folder)"

// Unlike the other two, this tag is never taken off again.
pub fn twin_name(name: Str, number: Int) -> Text { before_extension(name, " (twin {number})") }

fn before_extension(name: Str, tag: Str) -> Text {
  match name.cut_last('.') {
    (stem, some(extension)) if not stem.is_empty() => "{stem}{tag}.{extension}"
    else => name + tag
  }
}

// Returns the name that a file had before a plan put its size in it.
pub fn untagged_file(name: Str, size: ByteCount) -> Text { untagged(name, size_tag(size)) }

pub fn untagged_folder(name: Str) -> Text { untagged(name, folder_tag) }

fn untagged(name: Str, tag: Str) -> Text {
  plain = name.replace(tag, "")
  if as_saved(plain).is_empty() { name } else { plain }
}

test for_fat {
  `a:b*c?d"e<f>g|h.txt`  => "a_b_c_d_e_f_g_h.txt"
  "Tema 1: ¿qué es?.mp4" => "Tema 1_ ¿qué es_.mp4"
  "??"                   => "__"
  "aux.c"                => "aux.c"
  "[C++]; l'été=？"      => "[C++]; l'été=？"
}

test "a tag can be taken off again" {
  name = each("guía.pdf", "README", ".profile", "a.tar.gz", "a (7 bytes).txt", " (5 bytes)x.")
  expect untagged_file(tagged(tagged(name, 6), 6), 6) == name
  expect untagged_folder("{name} (folder)") == name
}

expect untagged_folder(".. (folder)") == ".. (folder)"
expect untagged_folder("..  (folder)") == "..  (folder)"
expect untagged_file(".. (5 bytes)", 5) == ".. (5 bytes)"
