// Lays out plain text for printing.
import unicode/wrapping

const columns = 72.0

pub fn wrapped(text: Str) -> List<Text> {
  wrapping.at_spaces(text, columns, word => F64(word.char_count()))
}

// Ends with a blank line.
pub fn paragraph(text: Str) -> List<Text> { wrapped(text) + [""] }

pub fn text_of(lines: [Text]) -> Text { lines.join("\n").trim_end() + "\n" }
