// Says which lender each chosen file is copied from.
import ./catalog { Source }
import ./destinations { is_above }
import ./lenders { Lenders }
import ./sizes { ByteCount }
import ./space { Room, folders_on_disk, on_disk }
import ./wanted { Collection, Need }

pub data Transfer { source: Source, destination: Text }

// What the plan does for one wanted folder.
pub data Outcome { label: Text, owned_count: Size, copied_count: Size, left_out: List<Need> }

pub fn Outcome.is_found(self) -> Bool {
  @owned_count > 0 or @copied_count > 0 or not @left_out.is_empty()
}

pub data Plan {
  transfers: List<Transfer>,
  folders: Set<Text>,  // Those on the way to the copies.
  used: ByteCount,
  lenders: Lenders,
  outcomes: List<Outcome>,
}

pub fn Plan.of(collection: Collection, room: Room) -> Plan {
  // By the sizes in the lenders' own listings, the copies fit, both in bytes and in whole clusters.
  claim result.transfers.sum(transfer => transfer.source.size) <= room.free
  claim result.used <= room.free

  // The space that's used is exactly that of the copies and of each folder on the way to one.
  claim result.used
    == result.transfers.sum(transfer => on_disk(transfer.source.size, room.cluster))
      + folders_on_disk(result.folders.size, room.cluster)
  claim every folder: Text {
    result.folders.has(folder)
      == any transfer in result.transfers { is_above(folder, transfer.destination) }
  }

  choice = space.choose(collection, room)
  needs = choice.load.needs
  chosen = lenders.choose(needs.map(need => need.version.holders()))
  Plan {
    transfers: transfers_for(needs, chosen.drives),
    folders: choice.load.folders,
    used: choice.load.used,
    lenders: chosen,
    outcomes: outcomes_of(collection, choice.is_chosen),
  }
}

pub fn Plan.transfers_from(self, drive: Size) -> List<Transfer> {
  @transfers.filter(transfer => transfer.source.drive == drive)
}

pub fn Plan.has_gaps(self) -> Bool {
  @outcomes.any(outcome => not outcome.is_found() or not outcome.left_out.is_empty())
}

fn transfers_for(needs: [Need], drives: [Size]) -> List<Transfer> {
  claim every folder: Text {
    space.leads_to_any(folder, needs)
      == any transfer in result { is_above(folder, transfer.destination) }
  }

  transfers = needs.map(need => transfer_for(need, drives))
  prove every at, need in needs { transfers[at].destination == need.destination }
  transfers
}

// Takes the file from the first of the drives that has it.
fn transfer_for(need: Need, drives: [Size]) -> Transfer {
  claim result.source.size == need.version.size and need.version.sources.has(result.source)
  claim result.destination == need.destination

  for drive in drives {
    if need.version.sources.first_where(source => source.drive == drive) is some(source) {
      return Transfer { source, destination: need.destination }
    }
  }

  panic("the lenders were chosen to hold every file")
}

fn outcomes_of(collection: Collection, is_chosen: [Bool]) -> List<Outcome> {
  collection.folders.map(folder => {
    left_out = folder.needs.filter(position => not is_chosen[position])
    Outcome {
      label: folder.label,
      owned_count: folder.owned_count,
      copied_count: folder.needs.size - left_out.size,
      left_out: left_out.map(position => collection.needs[position]),
    }
  })
}
