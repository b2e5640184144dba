// Who holds what. Files are copies if they have the same size, and the same key from naming.stet.
import ./discarded { held_files, is_held }
import ./drive { Drive }
import ./listing { Listing }
import ./naming { disk_key }
import ./sizes { ByteCount }

// One line of a listing. `drive` is a position in the list of drives.
pub data Source { drive: Size, path: Text, size: ByteCount }

// Whether it's in its own drive's listing.
pub spec fn Source.is_listed(self, drives: [Drive]) -> Bool {
  drives.get(@drive) is some(drive) and @is_in(drive.listing)
}

// Whether the listing holds a file of that path and size.
pub spec fn Source.is_in(self, listing: Listing) -> Bool {
  any folder in listing.folders {
    any file in folder.files {
      @path == folder.path_of(file.name) and @size == file.size and is_held(folder.names, file.name)
    }
  }
}

// A name at one size, with all its copies. `name` is spelled as the first of them spells it.
pub type Version {
  pub readonly key: Text,
  pub readonly name: Text,
  pub readonly size: ByteCount,
  pub readonly sources: List<Source> = [],
}
  // Files of different sizes are never copies.
  claim every source in @sources { source.size == @size }

// Two files are copies if they have the same key and size.
pub type FileId = (Text, ByteCount)

pub spec fn Version.id(self) -> FileId { (@key, @size) }

// Returns the positions of the drives that hold it, in order.
pub fn Version.holders(self) -> List<Size> {
  claim every source in @sources { result.has(source.drive) }

  var holders = @sources.map(source => source.drive).sorted()
  holders.dedup()
  holders
}

pub type Catalog {
  pub readonly versions: List<Version> = [],
  positions: Map<(Text, ByteCount), Size> = Map(),
}
  claim every identity, position in @positions {
    position < @versions.size and (@versions[position].key, @versions[position].size) == identity
  }
  // Copies are never split between two versions.
  claim every position, version in @versions { @positions.get(version.id()) == position }

pub fn Catalog.new() -> Catalog { Catalog {} }

pub spec fn Catalog.ids(self) -> [FileId] { @versions.map(version => version.id()) }

pub spec fn Catalog.has_source(self, source: Source) -> Bool {
  any version in @versions { version.sources.has(source) }
}

// Returns the position of the version with this key and size, which is added if it's new.
pub fn Catalog.position_or_new(edit self, key: Str, name: Str, size: ByteCount) -> Size {
  claim result < @versions.size and @versions[result].key == key and @versions[result].size == size
  claim (old self).ids().is_prefix_of(@ids())
  claim every source: Source {
    if @has_source(source) { (old self).has_source(source) }
  }

  position = @positions.get_or_insert((key, size), @versions.size)
  if position == @versions.size { @versions.push(Version { key, name, size }) }
  position
}

// Files the source with its copies, and returns the position of their version.
pub fn Catalog.add(edit self, key: Str, name: Str, take source: Source) -> ignorable Size {
  claim result < @versions.size and @versions[result].key == key
  claim @versions[result].sources.last() == old source
  claim @versions[result].size == (old source).size and (old self).ids().is_prefix_of(@ids())
  claim every other: Source {
    if @has_source(other) { other == old source or (old self).has_source(other) }
  }

  position = @position_or_new(key, name, source.size)
  @versions[position].sources.push(source)
  position
}

// Catalogs every file that's held by its name, whatever folder it's in.
pub fn Catalog.of(drives: [Drive]) -> Catalog {
  claim every source: Source {
    if result.has_source(source) { source.is_listed(drives) }
  }

  var catalog = Catalog()
  for index, drive in drives {
    for folder in drive.listing.folders {
      for file in held_files(folder) {
        source = Source { drive: index, path: folder.path_of(file.name), size: file.size }
        catalog.add(disk_key(file.name), file.name, source)
      }
    }
  }

  catalog
}

pub type Presence = held | absent | unknown

// Says whether the drive at `index` has the file whose copies are `sources`.
pub fn presence(sources: [Source], drives: [Drive], index: Size) -> Presence {
  require index < drives.size
  claim (result == :held) == any source in sources { source.drive == index }
  claim if result != :held {
    (result == :absent) == drives[index].listing.flaws.is_empty()
  }

  if sources.any(source => source.drive == index) { return :held }
  if drives[index].listing.is_complete() { :absent } else { :unknown }
}
