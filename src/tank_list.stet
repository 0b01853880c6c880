// Reads a list of tanks that was pasted from a spreadsheet or a CSV file.
import calls { CallError }
import csv { ParseError, Separator }
import ./layout { NewTank }
import ./list_rows { Reader, Row }

const separators: List<Separator> = ['\t', ',', ';', '|']

pub fn parse(text: Str) -> List<NewTank> {
  listed = read_tanks(text, separator_of(text)) catch ParseError(problem) {
    fail refusal("That list can't be read: {problem}.")
  }

  if listed.is_empty() { fail refusal("There are no tanks under the headings.") }
  listed
}

// The one that gives the needed headings, whatever the spare ones hold.
fn separator_of(text: Str) -> Separator {
  for separator in separators {
    var reader = Reader(text, separator)
    headings = first_row(edit reader) catch _ { continue }
    if headings is some(row) and needed_columns(row) is not none { return separator }
  }

  // The list will be refused, and the likeliest separator gives the best reason.
  csv.guess_separator(text.trim().cut('\n').0)
}

fn read_tanks(text: Str, separator: Separator) -> List<NewTank> {
  var reader = Reader(text, separator), listed = List<NewTank>()
  headings = first_row(edit reader) else fail no_headings()
  columns = needed_columns(headings) else fail no_headings()
  check_hides_no_rows(headings, headings, columns, separator)
  if headings.cells.count(cell => csv.column_names<NewTank>().has(name_in(cell))) > columns.size {
    fail ParseError { line: headings.line, kind: :duplicate_column }
  }

  while reader.next() is some(row) {
    check_hides_no_rows(row, headings, columns, separator)
    if is_blank(row) { continue }
    if row.cells.size != headings.cells.size {
      fail ParseError { line: row.line, kind: :wrong_cell_count }
    }

    tank = tank_in(row.cells, columns) catch csv.RecordError(problem) {
      fail refusal("Check “{problem.column}” on line {row.line}: {problem.message}")
    }

    listed.push(tank)
  }

  listed
}

// Two ditto marks read as quotes round everything between them.
fn check_hides_no_rows(row: Row, headings: Row, columns: [Size], separator: Separator) {
  var line = row.line
  for cell in row.cells {
    breaks = count_of('\n', cell)
    if breaks > 0 and count_of(separator, cell) >= headings.cells.size - 1 {
      fail hidden_rows(line)
    }

    line += breaks
  }

  // More marks beside those can share a row's separators out among several cells. So a row that's
  // whole on its first line mustn't have a whole tank on another.
  if line == row.line { return }
  lines = row.text.lines().map(text => text.split(separator).list().map(cell => Text(cell)))
  if lines[0].size != headings.cells.size { return }
  for cells in lines[1..] {
    if cells.size != headings.cells.size { continue }
    _ = tank_in(cells, columns) catch _ { continue }
    fail hidden_rows(row.line)
  }
}

fn count_of(wanted: u8, text: Str) -> Size { text.bytes.count(byte => byte == wanted) }

fn first_row(edit reader: Reader) -> Row? {
  loop {
    row = try reader.next()
    if not is_blank(row) { return row }
  }
}

fn is_blank(row: Row) -> Bool { row.cells.all(cell => cell.is_blank()) }

fn name_in(heading: Str) -> Text { heading.trim().lower_ascii() }

// Where each of a NewTank's fields is, unless one has no heading.
fn needed_columns(headings: Row) -> List<Size>? {
  var columns = List<Size>()
  for name in csv.column_names<NewTank>() {
    columns.push(try headings.cells.find_where(cell => name_in(cell) == name))
  }

  columns
}

// The CSV library turns the cells into fields, and says what's wrong with one.
fn tank_in(cells: [Text], columns: [Size]) -> NewTank {
  var needed = csv.Writer.for_programs(',')
  needed.write_header<NewTank>()
  needed.write_row(columns.map(column => copy cells[column]))
  text = needed.take_text()
  var reader = csv.named_reader(text, ',')
  if not reader.next() { panic("a row has just been written") }
  tank = reader.decode<NewTank>()
  NewTank { ..tank, name: tank.name.trim() }
}

fn no_headings() -> CallError {
  refusal("Start with a line of headings: number, name, column and row.")
}

fn hidden_rows(line: Int) -> CallError {
  refusal(
    "A quote mark on line {line} may be hiding rows. Take it out, or put its cell on one line."
  )
}

fn refusal(message: Str) -> CallError { calls.invalid(message, field: "list") }
