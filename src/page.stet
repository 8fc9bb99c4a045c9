// Collects lines of output, and wraps them to fit a terminal.
import unicode/wrapping

const width = 79

pub type Page { pub readonly lines: List<Text> = [] }

pub fn Page.new() -> Page { Page {} }

// Adds text after a prefix, and lines up any further rows under the first.
pub fn Page.item(edit self, prefix: Str, text: Str) {
  indent = " ".repeat(prefix.char_count())
  rows = wrapping.at_spaces(text, F64(width - indent.size), word => F64(word.char_count()))
  for index, row in rows {
    @lines.push("{if index == 0 { prefix } else { indent }}{row}")
  }
}

pub fn Page.say(edit self, text: Str) { @item("", text) }

// Ends a paragraph, if one has been started.
pub fn Page.gap(edit self) {
  if @lines.last() is some(last) and not last.is_empty() { @lines.push("") }
}

pub fn Page.heading(edit self, title: Str) {
  @gap()
  @say(title.upper_ascii())
}

test "a long item wraps under its own first word" {
  var page = Page.new()
  page.item("  > ", "{"a".repeat(70)} four more")
  expect page.lines == ["  > {"a".repeat(70)} four", "    more"]
}
