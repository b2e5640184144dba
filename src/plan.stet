// Says which lender each chosen file is copied from.
import ./catalog { Source }
import ./lenders { Lenders }
import ./paths { is_above }
import ./sizes { ByteCount }
import ./space { Room, folders_on_disk, on_disk }
import ./wanted { Collection, Need, WantedFolder }

// `need` is the file's position among the collection's needs.
pub data Transfer { need: Size, source: Source, destination: Text }

pub spec fn Transfer.fetches(self, need: Need) -> Bool {
  need.version.sources.has(@source)
    and @source.size == need.version.size
    and @destination == need.destination
}

pub spec fn is_copied(position: Int, transfers: [Transfer]) -> Bool {
  any transfer in transfers { transfer.need == position }
}

// What the plan does for one wanted folder.
pub data Outcome { label: Text, owned_count: Size, copied_count: Size, left_out: List<Need> }

pub spec fn Outcome.accounts_for(
  self,
  folder: WantedFolder,
  needs: [Need],
  transfers: [Transfer],
) -> Bool {
  uncopied = folder.needs.filter(position => not is_copied(position, transfers))
  @copied_count == folder.needs.size - uncopied.size and space.are_at(@left_out, uncopied, needs)
}

pub fn Outcome.is_found(self) -> Bool {
  @owned_count > 0 or @copied_count > 0 or not @left_out.is_empty()
}

pub type Plan {
  pub readonly transfers: List<Transfer>,
  pub readonly folders: Set<Text>,  // Those on the way to the copies.
  pub readonly used: ByteCount,
  pub readonly lenders: Lenders,
  pub readonly outcomes: List<Outcome>,
}
  // Each copy comes from exactly one of the lenders.
  claim @lenders.drives.all_distinct(drive => drive)
  claim every transfer in @transfers { @lenders.drives.has(transfer.source.drive) }

pub fn Plan.of(collection: Collection, room: Room) -> Plan {
  // By the sizes in the lenders' own listings, the copies fit, both in bytes and in whole clusters.
  claim result.transfers.sum(transfer => transfer.source.size) <= room.free
  claim result.used <= room.free

  // Unless only bytes are counted, there's also room for every name, even that of an empty file.
  claim if room.cluster > 1 {
    result.transfers.sum(transfer => transfer.source.size + 1_024) + result.folders.size * 1_024
      <= room.free
  }

  // The space that's used is exactly that of the copies and of each folder on the way to one.
  claim result.used
    == result.transfers.sum(transfer => on_disk(transfer.source.size, room.cluster))
      + folders_on_disk(result.folders.size, room.cluster)
  claim every folder: Text {
    result.folders.has(folder)
      == any transfer in result.transfers { is_above(folder, transfer.destination) }
  }

  // Each copy is of a missing file, from one of its holders to its own place, and is made once.
  claim every transfer in result.transfers {
    collection.needs.get(transfer.need) is some(need) and transfer.fetches(need)
  }

  claim result.transfers.all_distinct(transfer => transfer.need)

  // Every missing file is copied, unless it wouldn't fit in the space that the plan leaves.
  claim every position, need in collection.needs {
    is_copied(position, result.transfers)
      or space.lacks_room(need, result.used, result.folders, room)
  }

  // Each wanted folder's outcome has exactly its files that aren't copied.
  claim result.outcomes.size == collection.folders.size
  claim every at, folder in collection.folders {
    result.outcomes[at].accounts_for(folder, collection.needs, result.transfers)
  }

  // Each drive to borrow is asked for a file that the others lack.
  claim every drive in result.lenders.drives {
    any transfer in result.transfers {
      transfer.source.drive == drive
        and collection.needs.get(transfer.need) is some(need)
        and is_only_on(drive, need, result.lenders.drives)
    }
  }

  choice = space.choose(collection, room)
  needs = choice.load.needs
  chosen = lenders_for(needs)
  transfers = transfers_for(needs, choice.positions.keys(), chosen.drives)
  Plan {
    outcomes: outcomes_of(collection, transfers),
    transfers,
    folders: choice.load.folders,
    used: choice.load.used,
    lenders: chosen,
  }
}

// What one lender is asked for.
pub data Share { drive: Size, transfers: List<Transfer> }

pub fn Plan.shares(self) -> List<Share> {
  // The shares together hold exactly the plan's files, and each is in its own lender's.
  claim is_permutation(result.flat_map(share => share.transfers), @transfers)
  claim result.map(share => share.drive) == @lenders.drives
  claim every share in result {
    every transfer in share.transfers { transfer.source.drive == share.drive }
  }

  var shares = List<Share>()
  for at, drive in @lenders.drives {
    invariant every transfer: Transfer {
      shares.flat_map(share => share.transfers).count_of(transfer)
        == if @lenders.drives[..at].has(transfer.source.drive) {
          @transfers.count_of(transfer)
        } else {
          0
        }
    }

    transfers = @transfers.filter(transfer => transfer.source.drive == drive)
    shares.push(Share { drive, transfers })
  }

  shares
}

pub fn Plan.leaves_files_out(self) -> Bool {
  @outcomes.any(outcome => not outcome.left_out.is_empty())
}

pub fn Plan.has_gaps(self) -> Bool {
  @leaves_files_out() or @outcomes.any(outcome => not outcome.is_found())
}

// Whether none of the other drives has the file.
pub spec fn is_only_on(drive: Size, need: Need, drives: [Size]) -> Bool {
  every source in need.version.sources { source.drive == drive or not drives.has(source.drive) }
}

fn lenders_for(needs: [Need]) -> Lenders {
  claim result.drives.all_distinct(drive => drive)
  claim every drive in result.drives {
    any need in needs { is_only_on(drive, need, result.drives) }
  }

  lenders.choose(needs.map(need => need.version.holders()))
}

fn transfers_for(needs: [Need], positions: [Size], drives: [Size]) -> List<Transfer> {
  require positions.size == needs.size
  claim result.size == needs.size and every transfer in result { drives.has(transfer.source.drive) }
  claim every at, transfer in result {
    transfer.need == positions[at] and transfer.fetches(needs[at])
  }

  claim every folder: Text {
    space.leads_to_any(folder, needs)
      == any transfer in result { is_above(folder, transfer.destination) }
  }

  List.filled_by(needs.size, at => Transfer {
    need: positions[at],
    source: first_source(needs[at], drives),
    destination: needs[at].destination,
  })
}

// Takes the file from the first of the drives that has it.
fn first_source(need: Need, drives: [Size]) -> Source {
  claim result.size == need.version.size and need.version.sources.has(result)
  claim drives.has(result.drive)

  for drive in drives {
    if need.version.sources.first_where(source => source.drive == drive) is some(source) {
      return source
    }
  }

  panic("the lenders were chosen to hold every file")
}

fn outcomes_of(collection: Collection, transfers: [Transfer]) -> List<Outcome> {
  claim result.size == collection.folders.size
  claim every at, folder in collection.folders {
    result[at].accounts_for(folder, collection.needs, transfers)
  }

  copied = Set.of(transfers.map(transfer => transfer.need))
  prove every position: Size { copied.has(position) == is_copied(position, transfers) }
  collection.folders.map(folder => {
    left_out = folder.needs.filter(position => not copied.has(position))
    prove left_out == folder.needs.filter(position => not is_copied(position, transfers))
    Outcome {
      label: folder.label,
      owned_count: folder.owned_count,
      copied_count: folder.needs.size - left_out.size,
      left_out: left_out.map(position => collection.needs[position]),
    }
  })
}
