// Reads a list of tanks that was pasted from a spreadsheet or a CSV file.
import calls { CallError }
import csv { ParseError, Separator }
import ./layout { NewTank }
import ./list_rows { Reader, Row }

const separators: List<Separator> = ['\t', ',', ';', '|']

// What a list's headings say about the rows under them. `size` is how many cells each needs, and
// `columns` is where each of a NewTank's fields is among those.
data Headings { separator: Separator, size: Size, columns: List<Size> }

pub fn parse(text: Str) -> List<NewTank> {
  listed = read_tanks(text, separator_of(text)) catch ParseError(problem) {
    fail refusal("That list can't be read: {problem}.")
  }

  if listed.is_empty() { fail refusal("There are no tanks under the headings.") }
  listed
}

// The one that gives the needed headings, whatever the spare ones hold.
fn separator_of(text: Str) -> Separator {
  for separator in separators {
    var reader = Reader(text, separator)
    first = first_row(edit reader) catch _ { continue }
    if first is some(row) and headings_in(row, separator) is not none { return separator }
  }

  // The list will be refused, and the likeliest separator gives the best reason.
  csv.guess_separator(text.trim().cut('\n').0)
}

fn read_tanks(text: Str, separator: Separator) -> List<NewTank> {
  var reader = Reader(text, separator), listed = List<NewTank>()
  first = first_row(edit reader) else fail no_headings()
  headings = headings_in(first, separator) else fail no_headings()
  headings.check_hides_no_rows(first)
  if repeats_a_needed_heading(first) {
    fail ParseError { line: first.line, kind: :duplicate_column }
  }

  while reader.next() is some(row) {
    headings.check_hides_no_rows(row)
    if is_blank(row) { continue }
    if row.cells.size != headings.size {
      fail ParseError { line: row.line, kind: :wrong_cell_count }
    }

    tank = headings.tank_in(row.cells) catch csv.RecordError(problem) {
      fail refusal("Check “{problem.column}” on line {row.line}: {problem.message}")
    }

    listed.push(tank)
  }

  listed
}

fn first_row(edit reader: Reader) -> Row? {
  loop {
    row = try reader.next()
    if not is_blank(row) { return row }
  }
}

fn is_blank(row: Row) -> Bool { row.cells.all(cell => cell.is_blank()) }

// ## The headings

// This is none if one of a NewTank's fields has no heading.
fn headings_in(row: Row, separator: Separator) -> Headings? {
  var columns = List<Size>()
  for name in csv.column_names<NewTank>() {
    columns.push(try row.cells.find_where(cell => name_in(cell) == name))
  }

  Headings { separator, size: row.cells.size, columns }
}

// The row has to have each of them.
fn repeats_a_needed_heading(row: Row) -> Bool {
  needed = csv.column_names<NewTank>()
  row.cells.count(cell => needed.has(name_in(cell))) > needed.size
}

fn name_in(heading: Str) -> Text { heading.trim().lower_ascii() }

// The CSV library turns the cells into fields, and says what's wrong with one.
fn Headings.tank_in(self, cells: [Text]) -> NewTank {
  var needed = csv.Writer.for_programs(',')
  needed.write_header<NewTank>()
  needed.write_row(@columns.map(column => copy cells[column]))
  text = needed.take_text()
  var reader = csv.named_reader(text, ',')
  if not reader.next() { panic("a row has just been written") }
  tank = reader.decode<NewTank>()
  NewTank { ..tank, name: tank.name.trim() }
}

// ## Rows that quote marks may hide

// Two ditto marks read as quotes round everything between them, so a row that runs over several
// lines may really be several rows. There are two signs of that.
fn Headings.check_hides_no_rows(self, row: Row) {
  if not row.text.has('\n') { return }
  if @line_of_cell_like_a_row(row) is some(line) { fail hidden_rows(line) }
  if @has_tank_on_later_line(row) { fail hidden_rows(row.line) }
}

// Where a cell starts that runs over several lines, and has enough separators for a whole row.
fn Headings.line_of_cell_like_a_row(self, row: Row) -> Int? {
  var line = row.line
  for cell in row.cells {
    breaks = count_of('\n', cell)
    if breaks > 0 and count_of(@separator, cell) >= @size - 1 { return line }
    line += breaks
  }

  none
}

// Ditto marks in several columns share a row's separators out among several cells. So this takes
// the marks as plain text, and looks for a whole first line with a whole tank below it.
fn Headings.has_tank_on_later_line(self, row: Row) -> Bool {
  lines = row.text.lines().map(text => text.split(@separator).list().map(cell => Text(cell)))
  lines[0].size == @size and lines[1..].any(cells => @is_tank(cells))
}

fn Headings.is_tank(self, cells: [Text]) -> Bool {
  if cells.size != @size { return false }
  _ = @tank_in(cells) catch _ { return false }
  true
}

fn count_of(wanted: u8, text: Str) -> Size { text.bytes.count(byte => byte == wanted) }

// ## Refusals

fn no_headings() -> CallError {
  refusal("Start with a line of headings: number, name, column and row.")
}

fn hidden_rows(line: Int) -> CallError {
  refusal(
    "A quote mark on line {line} may be hiding rows. Take it out, or put its cell on one line."
  )
}

fn refusal(message: Str) -> CallError { calls.invalid(message, field: "list") }
