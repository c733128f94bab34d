// Fits what the game says to the width of a terminal.
import unicode
import unicode/wrapping

const line_width = 79

pub type Paragraph =
  | prose(Text)     // wrapped if it's too wide
  | verbatim(Text)  // kept on one row, such as a line that's meant to be copied to a shell

pub fn prose(take texts: List<Text>) -> List<Paragraph> {
  var paragraphs = List<Paragraph>()
  paragraphs.reserve(texts.size)
  for text in take texts { paragraphs.push(:prose(text)) }
  paragraphs
}

pub fn Paragraph.rows(take self) -> List<Text> {
  match take self {
    :prose(text) => wrapped(text)
    :verbatim(text) => [text]
  }
}

// Each row keeps the paragraph's indent.
fn wrapped(take text: Text) -> List<Text> {
  if unicode.display_width(text) <= line_width { return [text] }

  indent = text[..text.size - text.trim_start().size]
  wrapping
    .at_spaces(text, F64(line_width - indent.size), word => F64(unicode.display_width(word)))
    .map(row => "{indent}{row}")
}

expect Paragraph.prose("  {"word ".repeat(20)}").rows()
  == ["  {"word ".repeat(14)}word", "  {"word ".repeat(4)}word"]
