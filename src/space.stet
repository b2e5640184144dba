// Chooses the files that fit in the free space.
import settings
import ./sizes { ByteCount }
import ./wanted { Collection, Need }

// A disk hands out space in whole clusters. At 1, only the files' own bytes count.
pub type ClusterSize = Int where it >= 1

// Reads a size such as 32K. Clusters are powers of two, so a K is 1,024 bytes here.
pub fn parse_cluster(text: Str) -> ClusterSize? {
  size = try ClusterSize.of(try settings.SizeBase.binary.parse_size(text))
  if (size & (size - 1)) == 0 { size } else { none }
}

pub data Room { free: ByteCount, cluster: ClusterSize }

// What a file takes up on the disk.
pub spec fn on_disk(size: Int, cluster: ClusterSize) -> Int {
  claim result >= size

  size.ceil_div(cluster) * cluster
}

fn Room.file_space(self, size: ByteCount) -> i128 {
  claim result == on_disk(size, @cluster)

  i128(size.ceil_div(@cluster)) * @cluster
}

fn Room.folder_space(self) -> ByteCount {
  if @cluster == 1 { 0 } else { @cluster }
}

// The files that were chosen. `used` counts their folders too.
pub type Load {
  pub readonly room: Room,
  pub readonly needs: List<Need> = [],
  pub readonly used: ByteCount = 0,
  folders: Set<Text> = Set(),
}
  claim @needs.sum(need => on_disk(need.version.size, @room.cluster)) <= @used <= @room.free

// Adds all of these files if they fit together, and otherwise none of them.
fn Load.try_add(edit self, needs: [Need]) -> Bool {
  claim @room == old @room

  var new_folders = Set<Text>()
  for need in needs {
    var path = need.destination[..]
    while path.cut_last('/') is (folder, some(_)) and not @folders.has(folder) {
      new_folders.add(folder)
      path = folder
    }
  }

  var used = @used + i128(new_folders.size) * @room.folder_space()
  for need in needs { used += @room.file_space(need.version.size) }
  if used > @room.free { return false }

  @needs.extend(needs)
  @used = Int(used)
  @folders.add_all(new_folders)
  true
}

// `is_chosen` has an item for each of the collection's needs.
pub data Choice { load: Load, is_chosen: List<Bool> }

// Takes the folders that fit whole, in order, and then whatever fits of the others.
pub fn choose(collection: Collection, room: Room) -> Choice {
  claim result.load.room == room

  var load = Load { room }, is_chosen = List.filled(collection.needs.size, false)
  for folder in collection.folders {
    rest = folder.needs.filter(position => not is_chosen[position])
    if load.try_add(rest.map(position => collection.needs[position])) {
      for position in rest { is_chosen[position] = true }
    }
  }

  for position, need in collection.needs {
    if not is_chosen[position] { is_chosen[position] = load.try_add([need]) }
  }

  Choice { load, is_chosen }
}
