// Tells which program made a listing, and in which language.
import ./unix_ls

pub table Dialect    | label: Str {
  dir_english        | "dir, English"
  dir_spanish        | "dir, Spanish"
  powershell_english | "PowerShell, English"
  powershell_spanish | "PowerShell, Spanish"
  ls                 | "ls"
  unknown            | "unknown"
}

// The first line that belongs to only one dialect decides.
pub fn detect(lines: [Str]) -> Dialect {
  for line in lines {
    text = line.trim_start()
    if unix_ls.is_typical(line) { return :ls }
    if text.ends_with(":") { continue }  // It may be the heading of a folder in `ls`.
    if text.starts_with("Directory of ") { return :dir_english }
    if text.starts_with("Directorio de ") { return :dir_spanish }
    if text.starts_with("Directory: ") { return :powershell_english }
    if text.starts_with("Directorio: ") { return :powershell_spanish }
  }

  :unknown
}
