// Takes paths apart and puts them together. A listing's paths have its own separator. All others
// start at the top of a drive and have slashes, and the top itself is the empty path.
import ./naming { is_name }

pub table Separator | text: Str {
  slash             | "/"
  backslash         | `\`
}

// No name has a backslash in it, so one shows the dialect.
pub fn separator_in(path: Str) -> Separator {
  if path.has('\\') { :backslash } else { :slash }
}

// A path may start with `..`, but one further on could lead a copy out of its folder. Windows may
// put `\\?\` before a long one.
pub fn names_along(path: Str, separator: Separator) -> List<Text>? {
  var names = List<Text>()
  unprefixed = if separator == :backslash { path.trim_prefix(`\\?\`) } else { path }
  for name in unprefixed.split_text(separator.text) {
    if name == "" or name == "." or (name == ".." and names.is_empty()) { continue }
    if not is_readable_name(name, separator) { return none }
    names.push(name)
  }

  names
}

// Windows allows no question mark, but prints one for each character that its code page lacks.
pub fn is_readable_name(name: Str, separator: Separator) -> Bool {
  is_name(name) and not (separator == :backslash and name.has('?'))
}

// Whether the path leads through this folder.
pub spec fn is_above(folder: [u8], path: [u8]) -> Bool {
  folder.size < path.size and path[folder.size] == '/' and path[..folder.size] == folder
}

// Returns the folder that a path is in, or none if it's at the top.
pub fn parent_of(path: Str) -> Str? {
  claim every folder: Text {
    is_above(folder, path)
      == (result is some(parent) and (folder == parent or is_above(folder, parent)))
  }

  path[..try path.find_last('/')]
}

pub fn joined(folder: Str, name: Str) -> Text {
  claim if not name.has('/') {
    every above: Text {
      if is_above(above, result) {
        not folder.is_empty() and (above == folder or is_above(above, folder))
      }
    }
  }

  if folder.is_empty() { name } else { "{folder}/{name}" }
}

test names_along {
  `E:\Mis cursos\C`, :backslash => ["E:", "Mis cursos", "C"]
  `\\?\E:\C`, :backslash        => ["E:", "C"]
  "../usb//./a", :slash         => ["usb", "a"]
  ".", :slash                   => []
  "a/../b", :slash              => none
}
