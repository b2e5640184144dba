// How numbers are written, in reports and in a copy list's heading.

pub fn grouped(number: i128) -> Text { number.text().with_commas() }

pub fn counted(count: i128, noun: Str) -> Text {
  if count == 1 { "1 {noun}" } else { "{grouped(count)} {noun}s" }
}
