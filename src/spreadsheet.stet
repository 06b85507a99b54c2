// Writes rows of CSV that a spreadsheet will show as they are, and not run or turn into dates.
import csv

// A sheet begins with this, or Excel shows letters outside ASCII wrongly.
pub const byte_order_mark = "\u{feff}"

pub fn row(usual_formats: [csv.ColumnFormat], cells: [Text]) -> Text {
  formats = List.filled_by(cells.size, i => format_for(cells[i], usual_formats[i]))
  var writer = csv.Writer.for_people(',', formats)
  writer.write_row(cells)
  writer.take_text()
}

// :words doesn't mark a date that has letters. :codes does, but it would also mark "Stop 3".
fn format_for(text: Str, usual: csv.ColumnFormat) -> csv.ColumnFormat {
  if usual == :words and has_only_date_words(text) { :codes } else { usual }
}

const months: List<Text> = [
  "january", "february", "march", "april", "may", "june", "july", "august", "september", "october",
  "november", "december",
]

const between_date_words = ascii_set("0123456789 -/.,:")

// Whether the text has words, and they're all ones that a date or a time has, as in MAR12 or 2 pm.
fn has_only_date_words(text: Str) -> Bool {
  lower = text.lower_ascii()
  var has_word = false
  for word in lower.split_in(between_date_words) {
    if word.is_empty() { continue }
    is_month = word.size >= 3 and months.any(month => month.starts_with(word))
    is_half_day = word is "am" | "pm" or (word is "a" | "p" and lower.ends_with(" {word}"))
    if not is_month and not is_half_day { return false }
    has_word = true
  }

  has_word
}
