// What came of her last key, as it's shown under the strips. Most messages have only a first line.
pub data Message { first_line: Text, second_line: Text }

pub fn Message.new(first_line: Str = "", second_line: Str = "") -> Message {
  Message { first_line, second_line }
}

// For a text that quotes a file's name, which may have a line break in it.
pub fn Message.from_text(text: Str) -> Message {
  (first_line, rest) = text.cut('\n')
  Message(first_line, rest else "")
}

pub fn Message.text(self) -> Text {
  if @second_line.is_empty() { @first_line } else { "{@first_line}\n{@second_line}" }
}

pub fn Message.clear(edit self) { self = Message() }
