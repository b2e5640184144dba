// One drive as a plan sees it, whether it's a lender's or the borrower's.
part of wanted

// A listing with the wanted folders, and the twins that the two have between them.
type Holdings { listing: read Listing, wishes: [Wish], twins: Twins }

fn Holdings.of(listing: Listing, wishes: [Wish]) -> Holdings {
  claim result.listing == listing and result.wishes == wishes

  Holdings { listing, wishes, twins: Twins.of(listing.folders, wishes) }
}

// A file as a plan knows it. A twin's `name` has its number in it, and its `former_names` are those
// that it had before. Any other file has its listed name, and no former ones.
data KnownFile { name: Str, size: ByteCount, former_names: [Text] }

fn Holdings.known(self, folder: Folder, file: File) -> KnownFile {
  claim result.size == file.size

  @twins.known(folder, file)
}

// Whether that wanted folder holds the file. A twin only counts with its number.
spec fn Holdings.offers(self, wish: Int, id: FileId) -> Bool {
  any folder in @listing.folders {
    any found in matches_of(folder, @wishes) {
      found.wish == wish and any file in folder.files {
        is_held(folder.names, file.name)
          and id == found.id_for(@known(folder, file).name, file.size)
      }
    }
  }
}

// Whether any wanted folder holds the file. A twin counts under its former names too.
spec fn Holdings.keeps(self, id: FileId) -> Bool {
  any folder in @listing.folders {
    any found in matches_of(folder, @wishes) {
      any file in folder.files {
        is_held(folder.names, file.name) and @known(folder, file).answers_to(id, found)
      }
    }
  }
}

spec fn KnownFile.answers_to(self, id: FileId, found: Match) -> Bool {
  id == found.id_for(@name, @size) or any name in @former_names { id == found.id_for(name, @size) }
}
