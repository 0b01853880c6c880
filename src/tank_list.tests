import ../share/tank_fields { TankNumber }

fn problem_in(text: Str) -> Text {
  _ = parse(text) catch error { return error.message }
  ""
}

test "a list has headings in any order, and commas, tabs or semicolons" {
  tank = NewTank { number: 7, name: "Alba", column: -2, row: 3 }
  text = "Name,Number, row,column\n Alba, 7,3,-2\n\n".replace(",", each(",", "\t", ";"))
  expect parse(text) == [tank]
}

test "a mistake is reported with its line" {
  headings = "number,name,column,row\n"
  expect problem_in(headings) == "There are no tanks under the headings."
  expect problem_in("{headings}1,Alba,0,0\n2,Beto,900,0")
    == "Check “column” on line 3: Enter a whole number from -200 to 200."
  expect problem_in("{headings}1,Alba,east,0") == "Check “column” on line 2: must be a whole number"
  expect problem_in("{headings}1,Alba")
    == "That list can't be read: a row has a different number of cells than the header, on line 2."
  expect problem_in("1,Alba,0,0\n2,Beto,1,3")
    == "Start with a line of headings: number, name, column and row."
}

test "a spreadsheet may have a column of remarks, even if its last tank has none" {
  text = "number\tname\tcolumn\trow\tremarks\n1\tAlba\t0\t0\tBy the gate\n2\tBeto\t1\t0\t\n"
  expect problem_in(text) == ""
}

test "a row with only a remark isn't blank" {
  expect problem_in("number,name,column,row,remarks\n1,Alba,0,0,\n,,,,Gone")
    .starts_with("Check “number” on line 3")
}

test "blank lines above the headings are counted in a mistake's line" {
  expect problem_in("\n\nnumber,name,column,row\n1,Alba,east,0")
    == "Check “column” on line 4: must be a whole number"
}

test "commas and line breaks in its cells don't hide that a list has tabs" {
  row = "\t1\t\",\n\"\t0\t0\t\",\n\"\n"
  expect parse("\tnumber\tname\tcolumn\trow\tremarks\n{row}{row}").size == 2
}

const alba = NewTank { number: 1, name: "Alba", column: 0, row: 0 }

test "blank rows, spare headings and a quote mark inside a cell don't stop a list" {
  text = each(
    "number\tname\tcolumn\trow\tremarks\n1\tAlba\t0\t0\t2\" pipe",
    "number,name,column,row,remarks\n1,Alba,0,0, \"Old\" gate",
    ",,,\nnumber,name,column,row\n1,Alba,0,0",
    "number,name,column,row,date,date\n1,Alba,0,0,a,b",
    "number\tname\tcolumn\trow\t\"Installed\non\"\n1\tAlba\t0\t0\t2004",
    "number\tname\tcolumn\trow\tbattery, panel, radio, gps, pmt, other\n1\tAlba\t0\t0\tx",
  )

  expect parse(text) == [alba]
  expect parse("number,name,column,row\n1,Alba,0,0\n \n2,Beto,1,0").size == 2
}

test "a quoted cell may have separators, quote marks and line breaks" {
  text = """
    number,name,column,row,remarks
    1,Alba,0,0,"Gate locked,
    ask at the farm"
    2,"Beto, north",1,0,\"\"\"\"
    """

  expect parse(text).map(tank => Text(tank.name)) == ["Alba", "Beto, north"]
}

test "a repeat of a needed heading is refused, and so is broken quoting" {
  (text, problem): (Text, Text) = each(
    ("number,name,column,row,name\n1,Alba,0,0,a", "two columns have the same name, on line 1"),
    ("\nnumber,name,column,row, Row\n1,Alba,0,0,0", "two columns have the same name, on line 2"),
    ("number,name,column,row,remarks\n1,Alba,0,0,\"Old\" gate", "closing quote, on line 2"),
    ("number,name,column,row,\"Old\" gate\n1,Alba,0,0,a", "closing quote, on line 1"),
    ("number,name,column,row,remarks\n1,Alba,0,0,\"\n2,Beto,1,0,", "isn't closed, on line 2"),
    ("number,name,column,row,remarks\n1,Alba,0,0,a\r2,Beto,1,0,", "by an LF, on line 2"),
  )

  expect problem_in(text.replace(",", each(",", "\t"))).contains(problem)
}

fn hidden_from(line: Int) -> Text {
  "A quote mark on line {line} may be hiding rows. Take it out, or put its cell on one line."
}

test "ditto marks that would hide a row are refused, with the line of the first" {
  text = each(
    "number,name,column,row,remarks\n101,Alba,10,0,New battery\n102,Beto,11,0,\"\n103,Cira,12,0,\"\n104,Dino,13,0,",
    "number,name,column,row\n101,Alba,10,0\n102,\",11,0\n103,\",12,0",
  ).replace(",", each("\t", ","))

  expect problem_in(text) == hidden_from(3) and problem_in("\n{text}") == hidden_from(4)
}

test "a cell over two lines may have fewer separators than the headings, and one on a line any" {
  headings = "number,name,column,row,remarks\n"
  expect parse("{headings}1,Alba,0,0,\"a,b,c,\nd\"") == [alba]
  expect parse("{headings}1,Alba,0,0,\"a,b,c,d,e,f\"") == [alba]
  expect problem_in("{headings}1,Alba,0,0,\"a,b,c,\nd,e\"") == hidden_from(2)
}

test "a row isn't lost to ditto marks in several columns, though no one cell holds all of it" {
  headings = "number,name,column,row,a,b,c\n"
  expect problem_in("{headings}1,Alba,0,0,\",\",\"\n2,Beto,1,0,x,\",y") == hidden_from(2)
  expect parse("{headings}1,Alba,0,0,\",\",\"\nask,at,the,farm,or,\",y") == [alba]
  expect parse("remarks,number,name,column,row\n\"Gate\nlocked\",1,Alba,0,0") == [alba]
}

test "a cell that may hide rows is found wherever it starts" {
  (text, line): (Text, Int) = each(
    ("number,name,column,row,\"\n1,Alba,0,0,\"\n2,Beto,1,0,", 1),
    ("number,name,column,row,a,b\n1,Alba,0,0,\"x\ny\",\"\n2,Beto,1,0,,\"", 3),
    ("number,name,column,row,a,b\n1,Alba,0,0,\",\n2,Beto,1,0,,\"", 2),
    ("number,name,column,row,a\n1,Alba,0,0,\n,,,,\"\n,,,,\"", 3),
  )

  expect problem_in(text.replace(",", "\t")) == hidden_from(line)
}

// A tank, with what else a sheet may have round it.
data Line { tank: NewTank, remark: Text?, follows_blank_row: Bool }

test "every tank in a sheet is read, whatever cells and rows round them are empty" (
  lines: List<Line>,
) {
  if lines.is_empty() { return }
  separator: Separator = each(',', '\t', ';')
  var out = csv.Writer.for_programs(separator)
  (has_margin, has_blank_ends) = (each(true, false), each(true, false))
  margin: List<Text> = if has_margin { [""] } else { [] }
  empty_row = margin + ["", "", "", "", ""]
  out.write_row(margin + ["number", "name", "column", "row", "remarks"])
  for line in lines {
    NewTank { number, name, column, row } = line.tank
    if line.follows_blank_row { out.write_row(empty_row) }
    out.write_row(margin + ["{number}", name, "{column}", "{row}", line.remark else ""])
  }

  if has_blank_ends { out.write_row(empty_row) }
  ends = if has_blank_ends { " \n" } else { "" }
  text = "{ends}{out.take_text()}{ends}"
  cells = lines.flat_map(line => [Text(line.tank.name), line.remark else ""])
  if cells.any(cell => cell.has('\n') and cell.split(separator).list().size >= empty_row.size) {
    expect problem_in(text).contains("may be hiding rows")
    return
  }

  expect parse(text) == lines.map(line => NewTank { ..line.tank, name: line.tank.name.trim() })
}

// ## Sheets as people keep them

const spare_texts: List<Text> = [
  "",
  "date",
  "2\" pipe",
  " \"Old\" gate",
  "\"Old\" gate",
  "\"",
  "Gate locked,\nask",
  "a\r\nb",
  "battery, panel, radio, gps, pmt, other, cable, fence",
  "a;b;c;d;e;f;g;h;i",
  "tank name",
]

type SpareText = Int where 0 <= it < 11
type Place = Int where 0 <= it <= 4
type Blank = empty | spaces | separators | spaced_separators

// A row's spare cells are in the order of the sheet's spare columns.
data SheetRow { blanks_above: List<Blank>, spare: [SpareText; 3], quotes_all: Bool }

type SpareColumns = List<Place> where it.size <= 3
data Sheet { spare_columns: SpareColumns, headings: SheetRow, rows: List<SheetRow> }

fn Sheet.cells(self, take needed: List<Text>, spare: [Text]) -> List<Text> {
  var cells = needed
  for at, place in @spare_columns { cells.insert(place, copy spare[at]) }
  cells
}

fn blank_row(blank: Blank, separator: Str) -> Text {
  match blank {
    :empty => ""
    :spaces => "  "
    :separators => separator.repeat(3)
    :spaced_separators => " {separator}".repeat(9)
  }
}

// Unless it `quotes_all`, this leaves a quote mark inside a cell bare, as a spreadsheet does.
fn Sheet.write(self, row: SheetRow, take needed: List<Text>, separator: Str, end: Str) -> Text {
  cells = @cells(needed, row.spare.map(at => copy spare_texts[at])).map(cell => {
    needs_quotes = cell.starts_with("\"") or cell.contains(separator) or cell.has('\n')
    if row.quotes_all or needs_quotes { "\"{cell.replace("\"", "\"\"")}\"" } else { copy cell }
  })

  row.blanks_above.map(blank => blank_row(blank, separator) + end).join("")
    + cells.join(separator)
    + end
}

const needed_headings: List<Text> = ["number", "name", "column", "row"]

test "blank rows and spare columns change no tank, and no line's number" (sheet: Sheet) {
  (separator, end) = (each(",", "\t", ";", "|"), each("\n", "\r\n"))
  var text = each("", "\u{feff}") + sheet.write(sheet.headings, needed_headings, separator, end)
  var expected = List<NewTank>()
  for row in sheet.rows {
    number = TankNumber.of(expected.size + 1) else never
    text.add(sheet.write(row, ["{number}", "6\" Alba", "-2", "3"], separator, end))
    expected.push(NewTank { number, name: "6\" Alba", column: -2, row: 3 })
  }

  if not expected.is_empty() { expect parse(text) == expected }

  line = text.bytes.count(byte => byte == '\n') + sheet.headings.blanks_above.size + 1
  text.add(sheet.write(sheet.headings, ["1", "Alba", "east", "0"], separator, end))
  expect problem_in(text) == "Check “column” on line {line}: must be a whole number"
}

// ## Sheets that were never quoted

table Mark | text: Str {
  blank    | ""
  word     | "new"
  ditto    | "\""
  opening  | "\"Old"
  inches   | "2\""
}

type Marks = List<[Mark; 4]> where 2 <= it.size <= 4

// Each row has a tank, so a quote mark can only be a reason to refuse. The first mark is its name.
fn expect_every_tank_or_none(rows: [[Mark; 4]], spare_count: Int, separator: Str) {
  var text = "number,name,column,row" + ",spare".repeat(spare_count)
  for at, marks in rows {
    text.add("\n{at + 1},{if marks[0] is :blank { "Alba" } else { marks[0].text }},{at},0")
    for mark in marks[1..=spare_count] { text.add(",{mark.text}") }
  }

  listed = parse(text.replace(",", separator)) catch _ { return }
  expect listed.map(tank => Int(tank.number)) == List.filled_by(rows.size, at => at + 1)
}

test "a list gives a tank for every row or is refused, whatever quote marks it has" (rows: Marks) {
  expect_every_tank_or_none(rows, each(0..=3), each(",", "\t"))
}

test "that holds for every way to put ditto marks in two rows" {
  spare_count = each(0..=3)
  for bits in 0..256 {
    var rows = [[Mark.word; 4]; 2]
    for at in 0..8 {
      if ((bits >> at) & 1) == 1 { rows[at / 4][at % 4] = :ditto }
    }

    expect_every_tank_or_none(rows, spare_count, ",")
  }
}

test "any text is either read or refused" (text: Text) { _ = problem_in(text) }
