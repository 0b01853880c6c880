// Splits a pasted list into rows of cells. Stet's CSV readers refuse a quote mark that follows a
// space at the start of a cell, which here is plain text like any other that isn't first.
import csv { ParseError, Separator }

// `line` is the one that it starts on, and `text` is all of it, as pasted.
pub data Row { line: Size, text: Text, cells: List<Text> }

pub type Reader { rest: Str, separator: Separator, line: Size = 1 }

pub fn Reader.new(text: Str, separator: Separator) -> Reader {
  Reader { rest: text.strip_prefix("\u{feff}") else text, separator }
}

// The next row, even if it's blank.
pub fn Reader.next(edit self) -> Row? {
  if @rest.is_empty() { return none }
  (line, start) = (@line, @rest)
  var cells = List<Text>()
  loop {
    cells.push(if @rest.starts_with("\"") { @quoted_cell() } else { @plain_cell() })
    if @rest.bytes.first() != @separator { break }
    @rest = @rest[1..]
  }

  text = Text(start[..start.size - @rest.size])
  @end_line()
  Row { line, text, cells }
}

fn Reader.plain_cell(edit self) -> Text {
  end = @rest.bytes.find_where(byte => byte == @separator or byte is '\r' | '\n') else @rest.size
  cell = Text(@rest[..end])
  @rest = @rest[end..]
  cell
}

fn Reader.quoted_cell(edit self) -> Text {
  var cell = ""
  loop {
    (part, some(after)) = @rest[1..].cut('"')
      else fail ParseError { line: @line, kind: :unclosed_quote }
    cell.add(part)
    @rest = after
    if not after.starts_with("\"") { break }
    cell.push('"')
  }

  @line += cell.bytes.count(byte => byte == '\n')
  cell
}

fn Reader.end_line(edit self) {
  end = @rest.bytes.find_where(byte => byte != '\r') else @rest.size
  if end < @rest.size and @rest[end] != '\n' {
    fail ParseError { line: @line, kind: if end == 0 { :text_after_quote } else { :bare_cr } }
  }

  @rest = @rest[min(end + 1, @rest.size)..]
  @line += 1
}
