// What one listing says about one drive, whichever dialect it was written in.
import ./paths { Separator }
import ./sizes { ByteCount }

pub data File { name: Text, size: ByteCount }

// The programs that make listings.
pub table Lister | separator: Separator | lists_empty_folders: Bool {
  dir            | :backslash           | true
  ls             | :slash               | true
  powershell     | :backslash           | false
}

// `path` is spelled as in the listing, and `names` are the folders along it.
pub data Folder {
  path: Text,
  separator: Separator,
  names: List<Text>,
  files: List<File> = [],
  subfolders: List<Text> = [],
  // The names of links and devices, which take up a place but aren't copied.
  links: List<Text> = [],
}

// Its names, less the drive's letter.
pub fn Folder.names_from_top(self) -> [Text] {
  has_letter = @separator == :backslash and @names.first() is some(name) and name.ends_with(":")
  depth = if has_letter { 1 } else { 0 }
  @names[depth..]
}

// Its path from the top of the drive, with a slash after each name.
pub fn Folder.path_from_top(self) -> Text { @names_from_top().map(name => "{name}/").join("") }

// Whether its path shows that it's the top of the drive, as `.` and `E:\` do. A path such as
// `/media/usb` doesn't, since it looks just like the last folder of a longer listing.
pub fn Folder.is_top(self) -> Bool {
  match @separator {
    :slash => @path is "." | "./"
    :backslash => @names is [letter] and letter.ends_with(":")
  }
}

// Whether it's that folder, or is somewhere inside it.
pub fn Folder.is_within(self, outer: Folder) -> Bool {
  claim result == outer.names.is_prefix_of(@names)

  @names.first_items(outer.names.size) == outer.names
}

pub fn Folder.path_of(self, name: Str) -> Text {
  "{@path.trim_suffix(@separator.text)}{@separator.text}{name}"
}

// A reason to think that the drive may hold files that its listing doesn't show.
pub type Flaw =
  | unknown_dialect
  | cut_short
  | no_end_mark
  | no_start
  | rounded_size(line_number: Int)
  | quoted_name(line_number: Int)
  | unreadable(line_number: Int)
  | wrong_total(line_number: Int)
  | unlisted_folder(path: Text)

pub fn Flaw.message(self) -> Text {
  match self {
    :unknown_dialect => "it doesn't look like a listing from dir /s, ls -lR or Get-ChildItem"
    :cut_short => "it was cut short"
    :no_end_mark => "it has no last line END or FIN, so it may have been cut short"
    :no_start => "it doesn't start at . or a drive's letter, so its first lines may be lost"
    :rounded_size(line_number) => "line {line_number} has a rounded size, so list it without -h"
    :quoted_name(line_number) => "line {line_number} has a quoted name, so save the listing with >"
    :unreadable(line_number) => "line {line_number} can't be read"
    :wrong_total(line_number) => "the files don't add up to the total on line {line_number}"
    :unlisted_folder(path) => "the contents of {path} are missing"
  }
}

pub type Listing { pub readonly folders: List<Folder>, pub readonly flaws: List<Flaw> }
  // Whatever made it, a listing is only complete if it starts at the top of the drive.
  claim if @flaws.is_empty() { has_top(@folders) }

pub fn Listing.new(take folders: List<Folder>, take flaws: List<Flaw>) -> Listing {
  proved require if flaws.is_empty() { has_top(folders) }

  Listing { folders, flaws }
}

// A listing that shows nothing, for this reason.
pub fn Listing.unusable(take flaw: Flaw) -> Listing { Listing { folders: [], flaws: [flaw] } }

pub fn Listing.is_complete(self) -> Bool { @flaws.is_empty() }

// Whether it shows a file or a link at this path from the top of the drive.
pub spec fn Listing.occupies(self, path: Str) -> Bool {
  any folder in @folders { folder.occupies(folder.path_from_top(), path) }
}

pub spec fn Folder.occupies(self, start: Str, path: Str) -> Bool {
  (any file in @files { path == start + file.name }) or any link in @links { path == start + link }
}

pub fn Listing.occupied_paths(self) -> List<Text> {
  claim every path: Text {
    if @occupies(path) { result.has(path) }
  }

  @folders.flat_map(folder => folder.paths_after(folder.path_from_top()))
}

fn Folder.paths_after(self, start: Str) -> List<Text> {
  claim every path: Text {
    if @occupies(start, path) { result.has(path) }
  }

  @files.map(file => start + file.name) + @links.map(link => start + link)
}

// Some folder is listed, and each is within a listed one that is the top of the drive.
pub spec fn has_top(folders: [Folder]) -> Bool { folders.size > 0 and are_rooted(folders) }

pub spec fn are_rooted(folders: [Folder]) -> Bool {
  every at in 0..folders.size {
    any top in 0..=at {
      folders[top].is_top() and folders[top].names.is_prefix_of(folders[at].names)
    }
  }
}

// Notes that the text stopped in the middle of a line, which settles any doubt about its end.
pub fn Listing.mark_cut_short(edit self) {
  claim not @is_complete()

  @flaws.retain(flaw => flaw is not :cut_short | :no_end_mark)
  @flaws.insert(0, :cut_short)
}
