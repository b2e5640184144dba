// Gives each file to fetch a place that's clear of what's on the borrower's drive.
part of wanted

// Records what's on the borrower's drive, whether or not it's wanted. A wanted file also takes the
// place that a copy of it would get, so that the borrower can merge the two folders.
fn places_on(mine: Holdings) -> Destinations {
  claim every path: Text {
    if mine.listing.occupies(path) { result.files.has(path_key(path)) }
  }

  claim every path in result.existing { has_folder(mine.listing, path) }

  listing = mine.listing
  var files = List<Text>(), folders = Set<Text>()
  for folder in listing.folders {
    for found in matches_of(folder, mine.wishes) {
      folders.add(found.path)
      for file in folder.files {
        known = mine.known(folder, file)
        for name in known.former_names { files.push("{found.path}/{name}") }
        files.push("{found.path}/{known.name}")
      }
    }
  }

  // These folders come second, so that each is spelled as the one at the top of the drive is.
  var places = Destinations(listing.occupied_paths() + files, folders_in(listing))
  for folder in folders { _ = places.make_folders(folder) }
  places
}

// Whether it shows a folder at this path from the top of the drive, if only on the way to another.
pub spec fn has_folder(listing: Listing, path: Str) -> Bool {
  any folder in listing.folders {
    is_above(path, folder.path_from_top())
      or any name in folder.subfolders { path == folder.path_from_top() + name }
  }
}

fn folders_in(listing: Listing) -> Set<Text> {
  claim every path in result { has_folder(listing, path) }

  var folders = Set<Text>()
  for folder in listing.folders {
    invariant every known in folders { has_folder(listing, known) }

    path = folder.path_from_top()
    var rest: Str = path
    while parent_of(rest) is some(parent) {
      invariant every above: Text {
        if is_above(above, rest) { is_above(above, path) }
      }

      folders.add(parent)
      rest = parent
    }

    for name in folder.subfolders { folders.add(path + name) }
  }

  folders
}

spec fn are_clear_of(needs: [Need], files: Set<Text>) -> Bool {
  every path: Text {
    if files.has(path_key(path)) {
      every need in needs { is_clear_of(need.destination, path) }
    }
  }
}

fn with_destinations(take versions: List<Version>, take places: Destinations) -> List<Need> {
  claim result.map(need => need.version) == old versions
  claim are_apart(result) and are_clear_of(result, (old places).files)
  claim every need in result { new_names_fit(need.destination, (old places).existing) }

  var folders = List<Text>(), needs = List<Need>()
  for version in versions {
    invariant every folder in folders { places.is_usable(folder) }

    folders.push(places.make_folders(version.name.cut_last('/').0))
  }

  for index, version in take versions {
    invariant needs.map(need => need.version) == (old versions)[..index]
    invariant places.files.has_all((old places).files)
    invariant every folder in folders { places.is_usable(folder) }
    invariant every need in needs { new_names_fit(need.destination, places.existing) }
    invariant every need in needs { path_key(need.destination) returns _ }
    invariant every need in needs {
      places.files.has(path_key(need.destination))
        and not (old places).files.has(path_key(need.destination))
        and is_reachable(need.destination, places.folder_spellings)
    }

    invariant every at, need in needs {
      every earlier in 0..at {
        path_key(needs[earlier].destination) != path_key(need.destination)
      }
    }

    name = version.name.cut_last('/').1 else panic("a wanted file is in a folder")
    destination = places.place(folders[index], name, version.size)
    needs.push(Need { version, destination })
  }

  needs
}
