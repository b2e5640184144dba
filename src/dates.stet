// Dates and times, as Spanish and English systems print them. A date says nothing about whether two
// files are copies, so these functions only recognize one, to find where the next column starts.
// That's why it doesn't matter whether 03/04 is in March or April.
import scan

const months: List<Text> = [
  "jan", "feb", "mar", "apr", "may", "jun", "jul", "aug", "sep", "oct", "nov", "dec",
  "ene", "abr", "ago", "sept", "set", "dic",
]

const date_marks = ascii_set("/-.")
const time_characters = ascii_set("0123456789:.")

// Returns what follows the date and time that start a line, as in `15/03/2024  02:30 p. m.`.
pub fn after_windows_date(line: Str) -> Str? {
  (date, after_date) = line.trim_start().cut(' ')
  var scanner = scan.new((try after_date).trim_start())
  if not is_date(date) or not is_time(scanner.eat_while(time_characters)) { return none }

  rest = (try after_date).trim_start()[scanner.offset()..]
  after_day_half(rest) else rest
}

// Returns what follows PM, p.m., p. m. or a bare p, or the same for the morning.
fn after_day_half(text: Str) -> Str? {
  letter = after_space(text)
  if letter.get(0) is not some('a' | 'p' | 'A' | 'P') { return none }

  after_letter = letter[1..].trim_prefix(".")
  second = after_space(after_letter)
  if second.get(0) is some('m' | 'M') { second[1..].trim_prefix(".") } else { after_letter }
}

fn after_space(text: Str) -> Str {
  text.strip_prefix(" ") else text.strip_prefix("\u{a0}") else text.trim_prefix("\u{202f}")
}

// Returns how many of the first words make up a date as `ls` prints it, or none if they don't.
pub fn unix_date_words(words: [Str]) -> Size? {
  match words {
    [month, day, last, ..] if is_month(month) and is_day(day) and is_time_or_year(last) => 3
    [day, month, last, ..] if is_day(day) and is_month(month) and is_time_or_year(last) => 3
    // Only the full ISO style has seconds, and a zone always follows them.
    [date, time, _, ..] if is_date(date) and is_time(time) and time.count(":") == 2 => 3
    [date, time, ..] if is_date(date) and is_time(time) and time.count(":") == 1 => 2
    else => none
  }
}

fn is_date(word: Str) -> Bool {
  parts = word.split_in(date_marks).filter(part => not part.is_empty())
  parts.size == 3 and parts.all(part => is_number(part) or is_month(part))
}

fn is_time(word: Str) -> Bool {
  (hour, some(rest)) = word.cut(':') else return false
  is_day(hour) and rest.size >= 2 and rest.bytes.all(c => time_characters.has(c))
}

fn is_time_or_year(word: Str) -> Bool { is_time(word) or (word.size == 4 and is_number(word)) }

fn is_month(word: Str) -> Bool { months.has(word.trim_suffix(".").lower_ascii()) }

fn is_day(word: Str) -> Bool { word.size <= 2 and is_number(word) }

fn is_number(word: Str) -> Bool { not word.is_empty() and word.bytes.all(c => c.is_digit()) }

test "a Windows date ends where the next column starts" {
  date = each("03/15/2024", "15/03/24", "3/5/2024", "2024-03-15", "15.03.2024", "15-ago.-24")
  time = each("14:30", "2:30 PM", "02:30 a.m.", "02:30 p. m.", "02:30\u{a0}p.\u{a0}m.", "02:30p")
  expect after_windows_date("{date}  {time}    12 am.txt") == "    12 am.txt"
}

test after_windows_date {
  "15/03/2024  14:30      a m" => "      a m"
  "15/03/2024"                 => none
  "15/03  14:30   12 a"        => none
  "3 archivos  1.234 bytes"    => none
}

test "an ls date is two or three words, whatever name follows it" {
  (date, size) = each(
    ("Mar 15 14:30", 3),
    ("ene 5 2019", 3),
    ("15 dic. 9:05", 3),
    ("5 sept 2019", 3),
    ("2024-03-15 14:30", 2),
    ("2024-03-15 14:30:00.000000000 -0500", 3),
  )
  line = "{date} 2024 may 1"
  expect unix_date_words(line.words().list()) == size
}

expect unix_date_words(["15", "mar", "15", "14:30"]) is none
expect unix_date_words(["ana", "15", "2024"]) is none
