// Follows the rows of a copy list, from a lender's drive to the borrower's.
import file_details
import io
import ./copy_list { Row }
import ./discarded { is_discarded, is_held }
import ./unfinished { UnfinishedNames }
import ./paths { joined }
import ./tree { Place, Tree }

// What became of a row.
pub type Verdict =
  | already_mine
  | in_the_way
  | missing
  | changed(size: Int)
  | copied
  | failed(io.Error)

// The sets hold paths of folders on the borrower's drive, so that each is dealt with once.
pub type Copier {
  lender: Tree,
  mine: Tree,
  unfinished_names: UnfinishedNames,
  recovered: Set<Text> = Set(),
  lasting: Set<Text> = Set(),
}

pub fn Copier.new(
  take lender: io.Folder,
  take mine: io.Folder,
  take unfinished_names: UnfinishedNames,
) -> Copier {
  Copier { lender: Tree(lender), mine: Tree(mine), unfinished_names }
}

pub fn Copier.follow(edit self, row: Row) -> Verdict {
  // Nothing here can replace a file. Bytes are only added to a file that was just created.
  claim never uses files except [
    files.read,
    io.Folder.make_folders,
    io.Folder.create_new,
    io.File.add,
    io.File.sync,
    io.Folder.sync,
    io.Folder.rename_new,
    io.Folder.remove,
  ]
  claim before io.File.add(file, _) {
    any io.Folder.create_new returned unfinished { file.name == unfinished.name }
  }

  // Only an unfinished copy is renamed, and only once it's on the disk.
  claim before io.Folder.rename_new(_, from, _, _, _) {
    any io.Folder.create_new(path: created) returned unfinished {
      created == from and any io.File.sync(file) returned _ { file.name == unfinished.name }
    }
  }

  // Only the file that was just created is removed, or a file with the name of one of this list's.
  claim before io.Folder.remove(_, removed, _) {
    (last io.Folder.create_new(path: removed) returned _)
      or (last UnfinishedNames.has(_, name) returned true
        and (removed == name or removed.ends_with("/{name}")))
  }

  // A row is only called copied if every step of its copy worked.
  claim (result is :copied) == (Copier.copy_file returned _)

  @settle(row) catch e { :failed(e) }
}

fn Copier.settle(edit self, row: Row) -> Verdict {
  // A file that nobody holds, or one of another size, is neither taken for mine nor fetched.
  claim if succeeds and result is :already_mine {
    last Tree.find returned place and holds_file(place, row.size)
  }

  claim before Copier.copy_file(_, source, target, size) {
    size == row.size and holds_file(source, size) and target.occupant is :nothing
  }

  target = @mine.find(row.destination)
  @recover(target) catch e { warn("couldn't tidy up after an earlier run", e) }
  if is_mine(row, target) { return :already_mine }
  if target.occupant is not :nothing { return :in_the_way }

  // The list and the drive may spell the path differently, and either can show that it's discarded.
  last = row.source.size - 1
  if is_discarded(row.source[..last], row.source[last]) { return :missing }
  source = @lender.find(row.source)
  :file(size) = source.occupant else return :missing
  if is_discarded(source.folders, source.name) { return :missing }
  if size != row.size { return :changed(size) }

  @copy_file(source, target, size)
  :copied
}

spec fn holds_file(place: Place, size: Int) -> Bool {
  place.occupant is :file(found) and found == size and is_held(place.folders, place.name)
}

fn is_mine(row: Row, target: Place) -> Bool {
  target.occupant == :file(row.size) and not is_discarded(target.folders, target.name)
}

fn warn(risk: Str, failure: io.Error) { io.print_error("drives: {risk}: {failure.unquoted()}") }

// An earlier run may have stopped in this place's folder. It could have left an unfinished copy,
// whatever becomes of that row this time, or a copy whose name isn't on the disk yet.
fn Copier.recover(edit self, place: Place) {
  folder = place.folder()
  if not @recovered.add(folder) { return }

  names = @mine.listed_in(folder)
  if names.is_empty() { return }

  for name in names {
    if @unfinished_names.has(name) { @mine.top.remove(joined(folder, name), durable: false) }
  }

  @mine.top.sync(folder)
  @sync_way_to(place)
}

// Makes the name of each folder on the way last. One that was there may not be on the disk yet
// either, if the run that made it was killed.
fn Copier.sync_way_to(edit self, place: Place) {
  var parent = ""
  for name in place.folders {
    folder = joined(parent, name)
    if not @lasting.has(folder) {
      @mine.top.sync(parent)
      @lasting.add(folder)
    }

    parent = folder
  }
}

// The bytes go in a hidden file, which takes the copy's name once it's whole and on the disk.
fn Copier.copy_file(edit self, source: Place, target: Place, size: Int) {
  claim before io.Folder.rename_new(_, _, to, _, _) {
    to == target.path() and fill(size: size) returned _
  }

  claim if succeeds { io.Folder.rename_new returned _ }

  original = @lender.top.open(source.path())
  @mine.note_new(target)
  folder = target.folder()
  if not folder.is_empty() { @mine.top.make_folders(folder, durable: false) }
  @sync_way_to(target)

  unfinished_path = joined(folder, @unfinished_names.new_name())
  unfinished = @mine.top.create_new(unfinished_path, replacing: none)
  {
    fill(unfinished, original, size)
    @mine.top.rename_new(unfinished_path, target.path(), durable: false)
  } catch e {
    @mine.top.remove(unfinished_path) catch stuck {
      warn("couldn't remove an unfinished copy", stuck)
    }

    fail e
  }

  @mine.top.sync(folder)
}

fn fill(unfinished: io.File, original: io.File, size: Int) {
  claim if succeeds {
    any io.File.size(file) returned written { file.name == unfinished.name and written == size }
  }

  before = file_details.metadata_of(original)
  original.read_with(chunk => unfinished.add(chunk))
  after = file_details.metadata_of(original)

  // `changed` also shows a file that was replaced, or whose date was put back after an edit.
  if (before.size, before.modified, before.changed) != (after.size, after.modified, after.changed)
      or unfinished.size() != size {
    fail original.error(:changed)
  }

  unfinished.sync()
}
