// The lines that calendars exchange, whatever they say (RFC 5545, section 3.1). One looks like
// NAME;KEY=VALUE:VALUE, and a long one is folded onto several that begin with a space.

// A line with its folds undone. Its number is that of its first piece, counting from 1.
pub data Line { number: Int, text: Text }

// The name and the keys are in upper case, and a parameter's value is without its quotes.
pub data Content { name: Text, parameters: List<Parameter>, value: Text }
pub data Parameter { key: Text, value: Text }

// Returns the lines that aren't blank.
pub fn unfold(text: Str) -> List<Line> {
  var lines = List<Line>()
  for index, piece in text.lines() {
    if (piece.strip_prefix(" ") else piece.strip_prefix("\t")) is some(rest)
        and not lines.is_empty() {
      lines[lines.size - 1].text.add(rest)
    } else {
      lines.push(Line { number: index + 1, text: piece })
    }
  }

  lines.retain(line => not line.text.is_blank())
  lines
}

const separators = ascii_set(";:")

// Takes a line apart, or returns none if it hasn't the shape of one.
internal fn Line.content(self) -> Content? {
  (name, _) = @text.cut_in(separators)
  var rest = @text.trim_prefix(name), parameters = List<Parameter>()

  // Each parameter takes at least a byte, so this goes round often enough.
  for _ in 0..@text.size {
    (key, after_key) = (rest.strip_prefix(";") else break).cut('=')
    (value, after_value) = try cut_parameter_value(try after_key)
    parameters.push(Parameter { key: key.upper_ascii(), value })
    rest = after_value
  }

  Content { name: name.upper_ascii(), parameters, value: try rest.strip_prefix(":") }
}

// Returns the value that a text begins with, and what follows it.
fn cut_parameter_value(text: Str) -> (Str, Str)? {
  if text.strip_prefix("\"") is some(quoted) {
    (value, rest) = quoted.cut('"')
    return (value, try rest)
  }

  (value, _) = text.cut_in(separators)
  (value, text.trim_prefix(value))
}

const need_quotes = ascii_set(";:,")

// Returns a parameter's value, in quotes if it needs them.
pub fn quoted(value: Str) -> Text {
  if value.find_in(need_quotes) is none { value } else { "\"{value}\"" }
}

// The most bytes in a piece of a line, counting the space that it may begin with but not its CRLF.
const longest_piece = 75

// Adds a line and its ending. It's folded between characters, so that each piece is valid text.
pub fn write(edit out: Text, line: Str) {
  var size = 0
  for character in line.chars {
    if size > longest_piece - character.utf8_size() {
      out.add("\r\n ")
      size = 1
    }

    out.push_char(character)
    size += character.utf8_size()
  }

  out.add("\r\n")
}
