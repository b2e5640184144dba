// Builds a listing from the lines that a dialect's reader hands it, and notes the flaws on the way.
import ./decoding
import ./discarded { is_trash }
import ./listing { File, Flaw, Folder, Lister, Listing, are_rooted }
import ./paths { is_readable_name, names_along }
import ./sizes { ByteCount }

// Files go in the folder that's open.
pub type Builder {
  pub readonly lister: Lister,
  folders: List<Folder> = [],
  flaws: List<Flaw> = [],
  pub readonly is_folder_open: Bool = false,
  pub readonly has_ended: Bool = false,
  // The position of the first folder since the last end, as one text may hold several listings.
  first: Size? = none,
  lacks_start: Bool = false,  // Whether the folders' paths suggest that a start was lost.
  // The numbers of the lines that named the latest folder and the latest file.
  folder_line: Int? = none,
  file_line: Int? = none,
}
  claim if @first is some(first) {
    first < @folders.size and (@lacks_start or @folders[first].is_top())
  }
  claim @lacks_start or are_rooted(@folders)
  claim if @has_ended { @lacks_start or @folders.size > 0 }

pub fn Builder.new(lister: Lister) -> Builder { Builder { lister } }

pub fn Builder.report(edit self, take flaw: Flaw) { @flaws.push(flaw) }

pub fn Builder.open_folder(edit self, path: Str, line_number: Int) {
  @is_folder_open = false
  separator = @lister.separator
  names = names_along(path, separator) else return @report(:unreadable(line_number))
  folder = Folder { path, separator, names }
  if @first is some(first) {
    // If it isn't inside the first, then that wasn't the top, or another listing has started.
    top = @folders[first]
    if not folder.is_within(top) or folder.names == top.names { @lacks_start = true }
  } else {
    if not folder.is_top() { @lacks_start = true }
    @first = @folders.size
  }

  @folders.push(folder)
  @is_folder_open = true
  @folder_line = line_number
}

// Notes that nothing shows where the listing started.
pub fn Builder.doubt_start(edit self) { @lacks_start = true }

pub fn Builder.close_folder(edit self) { @is_folder_open = false }

// Forgets what was read in the open folder, as its names can't be trusted.
pub fn Builder.empty_folder(edit self) {
  if not @is_folder_open { return }

  edit folder = @folders[@folders.size - 1]
  folder.files.clear()
  folder.subfolders.clear()
  folder.links.clear()
}

pub fn Builder.add_file(edit self, name: Str, size: ByteCount, line_number: Int) {
  if not @is_folder_open or not is_readable_name(name, @lister.separator) {
    return @report(:unreadable(line_number))
  }

  @folders[@folders.size - 1].files.push(File { name, size })
  @file_line = line_number
}

// Notes a line that the dialect doesn't have. It may be the rest of a line that a narrow window or
// a mail program wrapped, so a name on the line before it can't be trusted.
pub fn Builder.report_stray(edit self, line_number: Int) {
  if @file_line == line_number - 1 { _ = @folders[@folders.size - 1].files.pop() }
  if @folder_line == line_number - 1 { @close_folder() }
  @report(:unreadable(line_number))
}

// Notes a link or a device. Its name may be followed by `mark` and a target. A name can have that
// mark in it too, so every name that it might have is noted.
pub fn Builder.add_link(edit self, text: Str, mark: Str, line_number: Int) {
  parts = text.split_text(mark)
  if not @is_folder_open or parts[0].contains(decoding.lost_character) {
    return @report(:unreadable(line_number))
  }

  for count in 1..=parts.size {
    @folders[@folders.size - 1].links.push(parts[..count].join(mark))
  }
}

pub fn Builder.add_subfolder(edit self, name: Str, line_number: Int) {
  if name == "." or name == ".." { return }
  if not @is_folder_open or not is_readable_name(name, @lister.separator) {
    return @report(:unreadable(line_number))
  }

  @folders[@folders.size - 1].subfolders.push(name)
}

// Notes the line that a dialect prints last.
pub fn Builder.end(edit self) {
  if @first is none { @lacks_start = true }
  @first = none
  @is_folder_open = false
  @has_ended = true
}

// Notes a line that isn't blank. An end that came before it wasn't the end of the whole text.
pub fn Builder.resume(edit self) { @has_ended = false }

// `unended` is the flaw to report if the listing's last line never came.
pub fn Builder.finish(take self, take unended: Flaw) -> Listing {
  // A listing is only complete if its end was seen, and no flaw was reported on the way.
  claim if result.is_complete() { old @has_ended and (old @flaws).is_empty() }

  var flaws = List<Flaw>()
  if not @has_ended { flaws.push(unended) }
  if @lacks_start { flaws.push(:no_start) }
  flaws.append(take @flaws)
  if @lister.lists_empty_folders { flaws.append(unlisted_folders(@folders)) }
  Listing(take @folders, flaws)
}

// Finds the folders that were named in their parents, but whose own contents never came.
fn unlisted_folders(folders: [Folder]) -> List<Flaw> {
  listed = Set.of(folders.map(folder => folder.names))
  var flaws = List<Flaw>()
  for folder in folders {
    if folder.names.any(name => is_system_folder(name)) { continue }
    for name in folder.subfolders {
      if not listed.has(copy folder.names + [name]) and not is_system_folder(name) {
        flaws.push(:unlisted_folder(folder.path_of(name)))
      }
    }
  }

  flaws
}

// Systems keep these to themselves, so their contents are missing from most listings.
const system_folders: List<Text> = [
  "System Volume Information",
  "lost+found",
  ".Spotlight-V100",
  ".fseventsd",
  ".TemporaryItems",
  ".DocumentRevisions-V100",
]

fn is_system_folder(name: Str) -> Bool { system_folders.has(name) or is_trash(name) }
