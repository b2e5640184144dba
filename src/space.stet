// Chooses the files that fit in the free space.
import settings
import ./destinations { is_above, parent_of }
import ./sizes { ByteCount }
import ./wanted { Collection, Need }

// A disk hands out space in whole clusters. At 1, only the files' own bytes count.
pub type ClusterSize = Int where it >= 1

// Reads a size such as 32K. Clusters are powers of two, so a K is 1,024 bytes here.
pub fn parse_cluster(text: Str) -> ClusterSize? {
  size = try ClusterSize.of(try settings.SizeBase.binary.parse_size(text))
  if (size & (size - 1)) == 0 { size } else { none }
}

pub data Room { free: ByteCount, cluster: ClusterSize }

// What a file takes up on the disk.
pub spec fn on_disk(size: Int, cluster: ClusterSize) -> Int {
  claim result >= size

  size.ceil_div(cluster) * cluster
}

fn Room.file_space(self, size: ByteCount) -> i128 {
  claim result == on_disk(size, @cluster)

  i128(size.ceil_div(@cluster)) * @cluster
}

// What folders take up on the disk, which is a cluster each.
pub spec fn folders_on_disk(count: Int, cluster: ClusterSize) -> Int {
  if cluster == 1 { 0 } else { count * cluster }
}

fn Room.folder_space(self, count: Size) -> i128 {
  claim result == folders_on_disk(count, @cluster)

  if @cluster == 1 { 0 } else { i128(count) * @cluster }
}

// The files that were chosen, and the folders on the way to them.
pub type Load {
  pub readonly room: Room,
  pub readonly needs: List<Need> = [],
  pub readonly used: ByteCount = 0,
  pub readonly folders: Set<Text> = Set(),
}
  claim every folder: Text { @folders.has(folder) == leads_to_any(folder, @needs) }
  claim @used
    == files_on_disk(@needs, @room.cluster) + folders_on_disk(@folders.size, @room.cluster)
  claim @used <= @room.free

pub spec fn leads_to_any(folder: Str, needs: [Need]) -> Bool {
  any need in needs { is_above(folder, need.destination) }
}

pub spec fn files_on_disk(needs: [Need], cluster: ClusterSize) -> Int {
  needs.sum(need => on_disk(need.version.size, cluster))
}

// Returns the folders on the way to these files, apart from the `known` ones.
fn new_folders(needs: [Need], known: Set<Text>) -> Set<Text> {
  claim every folder: Text {
    result.has(folder) == (leads_to_any(folder, needs) and not known.has(folder))
  }

  var found = Set<Text>()
  for at, need in needs {
    invariant every folder: Text {
      found.has(folder) == (leads_to_any(folder, needs[..at]) and not known.has(folder))
    }

    add_folders_above(edit found, need.destination, known)
  }

  found
}

fn add_folders_above(edit found: Set<Text>, destination: Str, known: Set<Text>) {
  claim every folder: Text {
    found.has(folder)
      == ((old found).has(folder) or (is_above(folder, destination) and not known.has(folder)))
  }

  var path = destination
  while parent_of(path) is some(parent) {
    invariant every folder: Text {
      (found.has(folder) or (is_above(folder, path) and not known.has(folder)))
        == ((old found).has(folder) or (is_above(folder, destination) and not known.has(folder)))
    }

    if not known.has(parent) { found.add(parent) }
    path = parent
  }
}

// Adds all of these files if they fit together, and otherwise none of them.
fn Load.try_add(edit self, needs: [Need]) -> Bool {
  claim @room == old @room

  added = new_folders(needs, @folders)
  var used = @used + @room.folder_space(added.size)
  for at, need in needs {
    invariant used
      == @used
        + folders_on_disk(added.size, @room.cluster)
        + files_on_disk(needs[..at], @room.cluster)

    used += @room.file_space(need.version.size)
  }

  if used > @room.free { return false }

  @needs.extend(needs)
  @used = Int(used)
  add_new(edit @folders, added)
  true
}

fn add_new(edit folders: Set<Text>, added: Set<Text>) {
  proved require every folder in added { not folders.has(folder) }
  claim folders.size == (old folders).size + added.size
  claim every folder: Text {
    folders.has(folder) == ((old folders).has(folder) or added.has(folder))
  }

  folders.add_all(added)
}

// `is_chosen` has an item for each of the collection's needs.
pub data Choice { load: Load, is_chosen: List<Bool> }

// Takes the folders that fit whole, in order, and then whatever fits of the others.
pub fn choose(collection: Collection, room: Room) -> Choice {
  claim result.load.room == room

  var load = Load { room }, is_chosen = List.filled(collection.needs.size, false)
  for folder in collection.folders {
    rest = folder.needs.filter(position => not is_chosen[position])
    if load.try_add(rest.map(position => collection.needs[position])) {
      for position in rest { is_chosen[position] = true }
    }
  }

  for position, need in collection.needs {
    if not is_chosen[position] { is_chosen[position] = load.try_add([need]) }
  }

  Choice { load, is_chosen }
}
