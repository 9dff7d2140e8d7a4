// Lays out English for a terminal.
import unicode
import unicode/wrapping

const page_width = 76.0

// Wraps each paragraph to the page. A paragraph that's indented is a chart or a list, and is left
// as it is.
pub fn page(paragraphs: [Text]) -> Text {
  paragraphs
    .map(paragraph => if paragraph.starts_with(" ") { paragraph } else { wrap(paragraph) })
    .join("\n\n")
}

fn wrap(paragraph: Str) -> Text {
  wrapping.at_spaces(paragraph.replace("\n", " "), page_width, word => F64(word.size)).join("\n")
}

// Lines up the columns, and indents the table so that `page` doesn't wrap it.
pub fn indented_table(rows: [List<Text>]) -> Text {
  unicode.format_table(rows, []).lines().map(line => "  {line}").join("\n")
}

// Joins items as in "a, b or c".
pub fn series(items: [Text], conjunction: Str) -> Text {
  if items.size <= 2 { return items.join(" {conjunction} ") }
  "{items[..items.size - 1].join(", ")} {conjunction} {items[items.size - 1]}"
}

pub fn minutes(count: Int) -> Text { count.with_noun("minute", "minutes") }

// Takes turns among several ways to say one thing.
pub fn in_turn(wordings: [Str], turn: Int) -> Text { wordings[turn % wordings.size] }

expect series(["a"], "or") == "a"
expect series(["a", "b", "c"], "and") == "a, b and c"
expect page(["one\ntwo", "  a   b\n  c"]) == "one two\n\n  a   b\n  c"
expect page(["mussel ".repeat(12)]).lines().map(line => line.size) == [76, 6]
