import ./listing { Listing }

// Returns each file's path and size, for the readers' tests to compare.
pub fn files_of(listing: Listing) -> List<(Text, Int)> {
  listing.folders.flat_map(
    folder => folder.files.map(file => (folder.path_of(file.name), file.size))
  )
}
