import ./helpers { listing_by }
import ./listing { Lister }

test "any part of a file's path finds it, in any dialect and with either separator" {
  path = "Cursos/Python 3/a.pdf"
  drives = [Drive.read("ana", listing_by(each(Lister.all), [(path, 5), ("Zig/b", 6)]))]
  separator = each("/", `\`)
  for start in 0..path.size {
    for end in start + 1..=path.size {
      var shown = List<u8>()
      write_catalog(drives, path[start..end].replace("/", separator), bytes => shown.extend(bytes))
      expect shown.starts_with("a.pdf, 5 bytes\n")
    }
  }
}
