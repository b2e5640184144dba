// Chooses the files that fit in the free space.
import settings
import ./paths { is_above, parent_of }
import ./sizes { ByteCount }
import ./wanted { Collection, Need }

// A disk hands out space in whole clusters. At 1, only the files' own bytes count.
pub type ClusterSize = Int where it >= 1

// Reads a size such as 32K. Clusters are powers of two, so a K is 1,024 bytes here.
pub fn parse_cluster(text: Str) -> ClusterSize? {
  size = try ClusterSize.of(try settings.SizeBase.binary.parse_size(text))
  if (size & (size - 1)) == 0 { size } else { none }
}

pub data Room { free: ByteCount, cluster: ClusterSize }

// What the name of a file or a folder takes up, in the folder that holds it.
pub spec fn name_on_disk(cluster: ClusterSize) -> Int {
  if cluster == 1 { 0 } else { 1_024 }
}

fn Room.name_space(self) -> Int {
  claim result == name_on_disk(@cluster)

  if @cluster == 1 { 0 } else { 1_024 }
}

// What a file takes up on the disk, with its name.
pub spec fn on_disk(size: Int, cluster: ClusterSize) -> Int {
  claim result >= size

  size.ceil_div(cluster) * cluster + name_on_disk(cluster)
}

fn Room.file_space(self, size: ByteCount) -> i128 {
  claim result == on_disk(size, @cluster)

  i128(size.ceil_div(@cluster)) * @cluster + @name_space()
}

// What folders take up on the disk, which is a cluster and a name each.
pub spec fn folders_on_disk(count: Int, cluster: ClusterSize) -> Int {
  if cluster == 1 { 0 } else { count * (cluster + name_on_disk(cluster)) }
}

fn Room.folder_space(self, count: Size) -> i128 {
  claim result == folders_on_disk(count, @cluster)

  if @cluster == 1 { 0 } else { i128(count) * (i128(@cluster) + @name_space()) }
}

// The files that were chosen, and the folders on the way to them.
pub type Load {
  pub readonly room: Room,
  pub readonly needs: List<Need> = [],
  pub readonly used: ByteCount = 0,
  pub readonly folders: Set<Text> = Set(),
}
  claim every folder: Text { @folders.has(folder) == leads_to_any(folder, @needs) }
  claim @used
    == files_on_disk(@needs, @room.cluster) + folders_on_disk(@folders.size, @room.cluster)
  claim @used <= @room.free

pub spec fn leads_to_any(folder: Str, needs: [Need]) -> Bool {
  any need in needs { is_above(folder, need.destination) }
}

pub spec fn files_on_disk(needs: [Need], cluster: ClusterSize) -> Int {
  needs.sum(need => on_disk(need.version.size, cluster))
}

// Whether this file, with the folders that it would add to these, is more than the room has left.
pub spec fn lacks_room(need: Need, used: Int, folders: Set<Text>, room: Room) -> Bool {
  every all: Set<Text> {
    if all.has_all(folders) and has_way_to(all, need) {
      on_disk(need.version.size, room.cluster)
          + folders_on_disk(all.size - folders.size, room.cluster)
        > room.free - used
    }
  }
}

pub spec fn has_way_to(folders: Set<Text>, need: Need) -> Bool {
  every folder: Text {
    if is_above(folder, need.destination) { folders.has(folder) }
  }
}

pub spec fn Load.lacks_room_for(self, need: Need) -> Bool {
  lacks_room(need, @used, @folders, @room)
}

// Returns the folders on the way to these files, apart from the `known` ones.
fn new_folders(needs: [Need], known: Set<Text>) -> Set<Text> {
  claim every folder: Text {
    result.has(folder) == (leads_to_any(folder, needs) and not known.has(folder))
  }

  var found = Set<Text>()
  for need in needs { add_folders_above(edit found, need.destination, known) }
  found
}

fn add_folders_above(edit found: Set<Text>, destination: Str, known: Set<Text>) {
  claim every folder: Text {
    found.has(folder)
      == ((old found).has(folder) or (is_above(folder, destination) and not known.has(folder)))
  }

  var path = destination
  while parent_of(path) is some(parent) {
    invariant every folder: Text {
      (found.has(folder) or (is_above(folder, path) and not known.has(folder)))
        == ((old found).has(folder) or (is_above(folder, destination) and not known.has(folder)))
    }

    if not known.has(parent) { found.add(parent) }
    path = parent
  }
}

// Adds all of these files if they fit together, and otherwise none of them.
fn Load.try_add(edit self, needs: [Need]) -> Bool {
  claim @room == old @room
  claim @needs == if result { old @needs + needs } else { old @needs }

  // A file is only refused if there's no room for it, and adding files never makes room.
  claim if not result and needs is [need] { @lacks_room_for(need) }
  claim every need: Need {
    if (old self).lacks_room_for(need) { @lacks_room_for(need) }
  }

  added = new_folders(needs, @folders)
  var used = @used + @room.folder_space(added.size)
  for at, need in needs {
    invariant used
      == @used
        + folders_on_disk(added.size, @room.cluster)
        + files_on_disk(needs[..at], @room.cluster)

    used += @room.file_space(need.version.size)
  }

  if used > @room.free {
    prove if needs is [need] { @lacks_room_for(need) } by {
      too_large(needs[0], @used, @folders, added, @room)
    }

    return false
  }

  spec before = self
  @needs.extend(needs)
  @used = Int(used)
  add_new(edit @folders, added)
  prove every need: Need {
    if before.lacks_room_for(need) { @lacks_room_for(need) }
  } by {
    still_too_large(need, before, self)
  }

  true
}

// Any set of folders that leads to the file has all of the `added` ones.
proof fn too_large(need: Need, used: Int, folders: Set<Text>, added: Set<Text>, room: Room) {
  require every folder in added {
    is_above(folder, need.destination) and not folders.has(folder)
  }

  require used
      + on_disk(need.version.size, room.cluster)
      + folders_on_disk(added.size, room.cluster)
    > room.free
  claim lacks_room(need, used, folders, room)

  prove every all: Set<Text> {
    if all.has_all(folders) and has_way_to(all, need) { folders.size + added.size <= all.size }
  } by {
    pigeonhole(folders.keys() + added.keys(), folder => folder, all.keys())
  }
}

// A folder that the file no longer has to pay for was paid for by another.
proof fn still_too_large(need: Need, before: Load, after: Load) {
  require before.lacks_room_for(need) and before.room == after.room
  require after.folders.has_all(before.folders)
  require files_on_disk(before.needs, before.room.cluster)
    <= files_on_disk(after.needs, after.room.cluster)
  claim after.lacks_room_for(need)
}

fn add_new(edit folders: Set<Text>, added: Set<Text>) {
  proved require every folder in added { not folders.has(folder) }
  claim folders.size == (old folders).size + added.size
  claim every folder: Text {
    folders.has(folder) == ((old folders).has(folder) or added.has(folder))
  }

  folders.add_all(added)
}

// `positions` are those of the load's files among the collection's needs, in the same order.
pub data Choice { load: Load, positions: Set<Size> }

pub spec fn Choice.is_from(self, needs: [Need]) -> Bool {
  are_at(@load.needs, @positions.keys(), needs)
}

// Whether `chosen` is just the needs at these positions, in order.
pub spec fn are_at(chosen: [Need], positions: [Size], needs: [Need]) -> Bool {
  chosen.size == positions.size
    and every at, position in positions { position < needs.size and chosen[at] == needs[position] }
}

// Takes the folders that fit whole, in order, and then whatever fits of the others.
pub fn choose(collection: Collection, room: Room) -> Choice {
  claim result.load.room == room and result.is_from(collection.needs)
  claim every position, need in collection.needs {
    result.positions.has(position) or result.load.lacks_room_for(need)
  }

  var choice = Choice { load: Load { room }, positions: Set() }
  for folder in collection.folders {
    invariant choice.load.room == room and choice.is_from(collection.needs)

    choice.try_add(Set.of(folder.needs).difference(choice.positions).keys(), collection.needs)
  }

  for position in 0..collection.needs.size {
    invariant every earlier in 0..position {
      choice.positions.has(earlier) or choice.load.lacks_room_for(collection.needs[earlier])
    }

    if not choice.positions.has(position) { choice.try_add([position], collection.needs) }
  }

  choice
}

fn Choice.try_add(edit self, positions: [Size], needs: [Need]) {
  proved require @is_from(needs)
  proved require positions.all_distinct(position => position)
  proved require every position in positions { not @positions.has(position) }
  claim @load.room == old @load.room and @is_from(needs) and @positions.has_all(old @positions)
  claim every need: Need {
    if (old @load).lacks_room_for(need) { @load.lacks_room_for(need) }
  }

  claim if positions is [position] and position < needs.size {
    @positions.has(position) or @load.lacks_room_for(needs[position])
  }

  if @load.try_add(positions.map(position => needs[position])) {
    for at, position in positions {
      invariant @positions.keys() == (old @positions).keys() + positions[..at]

      @positions.add(position)
    }
  }
}
