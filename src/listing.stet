// What one listing says about one drive, whichever dialect it was written in.
import ./decoding
import ./discarded { is_discarded, is_held, is_trash }
import ./paths { Separator, is_readable_name, names_along, separator_in }
import ./sizes { ByteCount }

pub data File { name: Text, size: ByteCount }

// The programs that make listings.
pub table Lister | separator: Separator | lists_empty_folders: Bool {
  dir            | :backslash           | true
  ls             | :slash               | true
  powershell     | :backslash           | false
}

// `path` is spelled as in the listing, and `names` are the folders along it.
pub data Folder {
  path: Text,
  separator: Separator,
  names: List<Text>,
  files: List<File> = [],
  subfolders: List<Text> = [],
  // The names of links and devices, which take up a place but aren't copied.
  links: List<Text> = [],
}

// Its names, less the drive's letter.
pub fn Folder.names_from_top(self) -> [Text] {
  has_letter = @separator == :backslash and @names.first() is some(name) and name.ends_with(":")
  depth = if has_letter { 1 } else { 0 }
  @names[depth..]
}

// Its path from the top of the drive, with a slash after each name.
pub fn Folder.path_from_top(self) -> Text { @names_from_top().map(name => "{name}/").join("") }

// Whether its path shows that it's the top of the drive, as `.` and `E:\` do. A path such as
// `/media/usb` doesn't, since it looks just like the last folder of a longer listing.
pub fn Folder.is_top(self) -> Bool {
  match @separator {
    :slash => @path is "." | "./"
    :backslash => @names is [letter] and letter.ends_with(":")
  }
}

// Whether it's that folder, or is somewhere inside it.
pub fn Folder.is_within(self, outer: Folder) -> Bool {
  claim result == outer.names.is_prefix_of(@names)

  @names.first_items(outer.names.size) == outer.names
}

// Its files, less any that nobody holds though they're listed.
pub fn Folder.held_files(self) -> List<read File> {
  claim every file in result { @files.has(file) and is_held(@names, file.name) }
  claim every file in @files {
    if is_held(@names, file.name) { result.has(file) }
  }

  var held = List<read File>()
  for file in @files {
    if not is_discarded(@names, file.name) { held.push(file) }
  }

  held
}

pub fn Folder.path_of(self, name: Str) -> Text {
  "{@path.trim_suffix(@separator.text)}{@separator.text}{name}"
}

// What its names are counted from: whether that's `/`, and how many times `..` leads up first.
fn Folder.origin(self) -> (Bool, Int) {
  (@path_of("").starts_with("/"), @path.split_text(@separator.text).count(name => name == ".."))
}

// A reason to think that the drive may hold files that its listing doesn't show.
pub type Flaw =
  | unknown_dialect
  | cut_short
  | no_end_mark
  | no_start
  | rounded_size(line_number: Int)
  | quoted_name(line_number: Int)
  | unreadable(line_number: Int)
  | wrong_total(line_number: Int)
  | unlisted_folder(path: Text)

pub fn Flaw.message(self) -> Text {
  match self {
    :unknown_dialect => "it doesn't look like a listing from dir /s, ls -lR or Get-ChildItem"
    :cut_short => "it was cut short"
    :no_end_mark => "it has no last line END or FIN, so it may have been cut short"
    :no_start => "it doesn't start at . or a drive's letter, so its first lines may be lost"
    :rounded_size(line_number) => "line {line_number} has a rounded size, so list it without -h"
    :quoted_name(line_number) => "line {line_number} has a quoted name, so save the listing with >"
    :unreadable(line_number) => "line {line_number} can't be read"
    :wrong_total(line_number) => "the files don't add up to the total on line {line_number}"
    :unlisted_folder(path) => "the contents of {path} are missing"
  }
}

// Members add this line in the dialects that have no last line of their own.
pub fn is_end_mark(line: Str) -> Bool { line.trim_end() is "END" | "FIN" }

// Drops the spaces that pad a column, and keeps any more, which start the name in the next. If
// there are too few, the columns have slipped, and they're all dropped.
pub fn after_padding(text: Str, width: Size) -> Str {
  text.strip_prefix(" ".repeat(width)) else text.trim_start()
}

// The last line that isn't blank.
pub spec fn final_line(lines: [Str]) -> Str? {
  last = try lines.last()
  if last.is_blank() { final_line(lines[..lines.size - 1]) } else { last }
}

pub type Listing { pub readonly folders: List<Folder>, pub readonly flaws: List<Flaw> }
  // Whatever made it, a listing is only complete if it starts at the top of the drive.
  claim if @flaws.is_empty() { has_top(@folders) }

pub fn Listing.is_complete(self) -> Bool { @flaws.is_empty() }

// Whether it shows a file or a link at this path from the top of the drive.
pub spec fn Listing.occupies(self, path: Str) -> Bool {
  any folder in @folders { folder.occupies(folder.path_from_top(), path) }
}

pub spec fn Folder.occupies(self, start: Str, path: Str) -> Bool {
  (any file in @files { path == start + file.name }) or any link in @links { path == start + link }
}

pub fn Listing.occupied_paths(self) -> List<Text> {
  claim every path: Text {
    if @occupies(path) { result.has(path) }
  }

  @folders.flat_map(folder => folder.paths_after(folder.path_from_top()))
}

fn Folder.paths_after(self, start: Str) -> List<Text> {
  claim every path: Text {
    if @occupies(start, path) { result.has(path) }
  }

  @files.map(file => start + file.name) + @links.map(link => start + link)
}

// How many names lead to the deepest folder that holds the whole listing.
pub fn Listing.base_depth(self) -> Size {
  first = @folders.first() else return 0
  var shared: [Text] = first.names
  for folder in @folders {
    if folder.origin() != first.origin() { return 0 }
    while not folder.names.starts_with(shared) { shared = shared[..shared.size - 1] }
  }

  shared.size
}

// How a copy list gives the path of a listed file. One from `/` or `..` only leads to the file on
// the lender's own computer, so it starts at the folder that holds the whole listing instead.
pub fn path_to_follow(path: Str, base_depth: Size) -> Text {
  separator = separator_in(path)
  if not path.starts_with("/") and not path.split_text(separator.text).has("..") { return path }

  names = names_along(path, separator) else panic("a listed path can be read")
  "./" + names[base_depth..].join("/")
}

// Some folder is listed, and each is within a listed one that is the top of the drive.
pub spec fn has_top(folders: [Folder]) -> Bool { folders.size > 0 and are_rooted(folders) }

pub spec fn are_rooted(folders: [Folder]) -> Bool {
  every at in 0..folders.size {
    any top in 0..=at {
      folders[top].is_top() and folders[top].names.is_prefix_of(folders[at].names)
    }
  }
}

// A listing that shows nothing, for this reason.
pub fn Listing.unusable(take flaw: Flaw) -> Listing { Listing { folders: [], flaws: [flaw] } }

// Notes that the text stopped in the middle of a line, which settles any doubt about its end.
pub fn Listing.mark_cut_short(edit self) {
  claim not @is_complete()

  @flaws.retain(flaw => flaw is not :cut_short | :no_end_mark)
  @flaws.insert(0, :cut_short)
}

// A listing that a dialect's reader is still filling in. Files go in the folder that's open.
pub type Draft {
  pub readonly lister: Lister,
  folders: List<Folder> = [],
  flaws: List<Flaw> = [],
  pub readonly is_folder_open: Bool = false,
  pub readonly has_ended: Bool = false,
  // The position of the first folder since the last end, as one text may hold several listings.
  first: Size? = none,
  lacks_start: Bool = false,  // Whether the folders' paths suggest that a start was lost.
  // The numbers of the lines that named the latest folder and the latest file.
  folder_line: Int? = none,
  file_line: Int? = none,
}
  claim if @first is some(first) {
    first < @folders.size and (@lacks_start or @folders[first].is_top())
  }
  claim @lacks_start or are_rooted(@folders)
  claim if @has_ended { @lacks_start or @folders.size > 0 }

pub fn Draft.new(lister: Lister) -> Draft { Draft { lister } }

pub fn Draft.report(edit self, take flaw: Flaw) { @flaws.push(flaw) }

pub fn Draft.open_folder(edit self, path: Str, line_number: Int) {
  @is_folder_open = false
  separator = @lister.separator
  names = names_along(path, separator) else return @report(:unreadable(line_number))
  folder = Folder { path, separator, names }
  if @first is some(first) {
    // If it isn't inside the first, then that wasn't the top, or another listing has started.
    top = @folders[first]
    if not folder.is_within(top) or folder.names == top.names { @lacks_start = true }
  } else {
    if not folder.is_top() { @lacks_start = true }
    @first = @folders.size
  }

  @folders.push(folder)
  @is_folder_open = true
  @folder_line = line_number
}

// Notes that nothing shows where the listing started.
pub fn Draft.doubt_start(edit self) { @lacks_start = true }

pub fn Draft.close_folder(edit self) { @is_folder_open = false }

// Forgets what was read in the open folder, as its names can't be trusted.
pub fn Draft.empty_folder(edit self) {
  if not @is_folder_open { return }

  edit folder = @folders[@folders.size - 1]
  folder.files.clear()
  folder.subfolders.clear()
  folder.links.clear()
}

pub fn Draft.add_file(edit self, name: Str, size: ByteCount, line_number: Int) {
  if not @is_folder_open or not is_readable_name(name, @lister.separator) {
    return @report(:unreadable(line_number))
  }

  @folders[@folders.size - 1].files.push(File { name, size })
  @file_line = line_number
}

// Notes a line that the dialect doesn't have. It may be the rest of a line that a narrow window or
// a mail program wrapped, so a name on the line before it can't be trusted.
pub fn Draft.report_stray(edit self, line_number: Int) {
  if @file_line == line_number - 1 { _ = @folders[@folders.size - 1].files.pop() }
  if @folder_line == line_number - 1 { @close_folder() }
  @report(:unreadable(line_number))
}

// Notes a link or a device. Its name may be followed by `mark` and a target. A name can have that
// mark in it too, so every name that it might have is noted.
pub fn Draft.add_link(edit self, text: Str, mark: Str, line_number: Int) {
  parts = text.split_text(mark)
  if not @is_folder_open or parts[0].contains(decoding.lost_character) {
    return @report(:unreadable(line_number))
  }

  for count in 1..=parts.size {
    @folders[@folders.size - 1].links.push(parts[..count].join(mark))
  }
}

// Systems keep these to themselves, so their contents are missing from most listings.
const system_folders: List<Text> = [
  "System Volume Information",
  "lost+found",
  ".Spotlight-V100",
  ".fseventsd",
  ".TemporaryItems",
  ".DocumentRevisions-V100",
]

fn is_system_folder(name: Str) -> Bool { system_folders.has(name) or is_trash(name) }

pub fn Draft.add_subfolder(edit self, name: Str, line_number: Int) {
  if name == "." or name == ".." { return }
  if not @is_folder_open or not is_readable_name(name, @lister.separator) {
    return @report(:unreadable(line_number))
  }

  @folders[@folders.size - 1].subfolders.push(name)
}

// Notes the line that a dialect prints last.
pub fn Draft.end(edit self) {
  if @first is none { @lacks_start = true }
  @first = none
  @is_folder_open = false
  @has_ended = true
}

// Notes a line that isn't blank. An end that came before it wasn't the end of the whole text.
pub fn Draft.resume(edit self) { @has_ended = false }

// `unended` is the flaw to report if the listing's last line never came.
pub fn Draft.finish(take self, take unended: Flaw) -> Listing {
  // A listing is only complete if its end was seen, and no flaw was reported on the way.
  claim if result.is_complete() { old @has_ended and (old @flaws).is_empty() }

  var flaws = List<Flaw>()
  if not @has_ended { flaws.push(unended) }
  if @lacks_start { flaws.push(:no_start) }
  flaws.append(take @flaws)
  if @lister.lists_empty_folders { flaws.append(unlisted_folders(@folders)) }
  Listing { folders: take @folders, flaws }
}

// Finds the folders that were named in their parents, but whose own contents never came.
fn unlisted_folders(folders: [Folder]) -> List<Flaw> {
  listed = Set.of(folders.map(folder => folder.names))
  var flaws = List<Flaw>()
  for folder in folders {
    if folder.names.any(name => is_system_folder(name)) { continue }
    for name in folder.subfolders {
      if not listed.has(copy folder.names + [name]) and not is_system_folder(name) {
        flaws.push(:unlisted_folder(folder.path_of(name)))
      }
    }
  }

  flaws
}

test "a name that could mislead a copy list is a flaw, and not a file" {
  var draft = Draft(each(Lister.all))
  draft.open_folder(if draft.lister == :ls { "." } else { "E:" }, 1)
  draft.add_file(each("", "..", ".. ", "a/b", `a\b`, "a\tb", "a\u{1b}b", "a\u{fffd}o"), 5, 2)
  draft.end()
  listing = draft.finish(:cut_short)
  expect listing.flaws == [:unreadable(2)] and listing.folders[0].files.is_empty()
}
