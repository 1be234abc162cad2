// Wording that the reports and the views share.
import unicode/wrapping
import ./house { Decade, Lodger }

const line_width = 79

pub fn year(decade: Decade) -> Int { 1920 + 10 * decade }

pub fn decade_name(decade: Decade) -> Text { "{year(decade)}s" }

// Such as "1930s" or "1930s-50s".
pub fn span(from: Decade, until: Decade) -> Text {
  if from == until { decade_name(from) } else { "{decade_name(from)}-{year(until) % 100}s" }
}

pub fn first_name(lodger: Lodger) -> Str {
  if lodger.arrival is :granddaughter {
    lodger.family.granddaughter
  } else {
    lodger.family.first_name
  }
}

pub fn capitalized(text: Str) -> Text { text[..1].upper_ascii() + text[1..] }

// Wraps the text to the right of a label.
pub fn paragraph(text: Str, label: Str = "") -> List<Text> {
  indent = label.char_count()
  var rows = wrapping.at_spaces(text, F64(line_width - indent), word => F64(word.char_count()))
  for index, edit row in rows {
    row.insert(0, if index == 0 { label } else { " ".repeat(indent) })
  }

  rows
}

expect span(1, 1) == "1930s" and span(0, 5) == "1920s-70s"
expect paragraph("word ".repeat(16), "12345") == ["12345word" + " word".repeat(14), "     word"]
