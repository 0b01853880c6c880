fn problem_in(text: Str) -> Text {
  _ = parse(text) catch error { return error.message }
  ""
}

test "a list has headings in any order, and commas, tabs or semicolons" {
  tank = NewTank { number: 7, name: "Alba", column: -2, row: 3 }
  text = "Name,Number, row,column\n Alba, 7,3,-2\n\n".replace(",", each(",", "\t", ";"))
  expect parse(text) == [tank]
}

test "a mistake is reported with its line" {
  headings = "number,name,column,row\n"
  expect problem_in(headings) == "There are no tanks under the headings."
  expect problem_in("{headings}1,Alba,0,0\n2,Beto,900,0")
    == "Check “column” on line 3: Enter a whole number from -200 to 200."
  expect problem_in("{headings}1,Alba,east,0") == "Check “column” on line 2: must be a whole number"
  expect problem_in("{headings}1,Alba")
    == "That list can't be read: a row has a different number of cells than the header, on line 2."
  expect problem_in("1,Alba,0,0\n2,Beto,1,3")
    == "Start with a line of headings: number, name, column and row."
}

test "a spreadsheet may have a column of remarks, even if its last tank has none" {
  text = "number\tname\tcolumn\trow\tremarks\n1\tAlba\t0\t0\tBy the gate\n2\tBeto\t1\t0\t\n"
  expect problem_in(text) == ""
}

test "blank lines above the headings are counted in a mistake's line" {
  expect problem_in("\n\nnumber,name,column,row\n1,Alba,east,0")
    == "Check “column” on line 4: must be a whole number"
}

test "commas and line breaks in its cells don't hide that a list has tabs" {
  row = "\t1\t\",\n\"\t0\t0\t\",\n\"\n"
  expect parse("\tnumber\tname\tcolumn\trow\tremarks\n{row}{row}").size == 2
}

const alba = NewTank { number: 1, name: "Alba", column: 0, row: 0 }

test "blank rows, spare headings and a quote mark inside a cell don't stop a list" {
  text = each(
    "number\tname\tcolumn\trow\tremarks\n1\tAlba\t0\t0\t2\" pipe",
    "number,name,column,row,remarks\n1,Alba,0,0, \"Old\" gate",
    ",,,\nnumber,name,column,row\n1,Alba,0,0",
    "number,name,column,row,date,date\n1,Alba,0,0,a,b",
    "number\tname\tcolumn\trow\t\"Installed\non\"\n1\tAlba\t0\t0\t2004",
    "number\tname\tcolumn\trow\tbattery, panel, radio, gps, pmt, other\n1\tAlba\t0\t0\tx",
  )

  expect parse(text) == [alba]
  expect parse("number,name,column,row\n1,Alba,0,0\n \n2,Beto,1,0").size == 2
}

test "a quoted cell may have separators, quote marks and line breaks" {
  text = """
    number,name,column,row,remarks
    1,Alba,0,0,"Gate locked,
    ask at the farm"
    2,"Beto, north",1,0,\"\"\"\"
    """

  expect parse(text).map(tank => Text(tank.name)) == ["Alba", "Beto, north"]
}

test "a repeat of a needed heading is refused, and so is broken quoting" {
  (text, problem): (Text, Text) = each(
    ("number,name,column,row,name\n1,Alba,0,0,a", "two columns have the same name, on line 1"),
    ("\nnumber,name,column,row, Row\n1,Alba,0,0,0", "two columns have the same name, on line 2"),
    ("number,name,column,row,remarks\n1,Alba,0,0,\"Old\" gate", "closing quote, on line 2"),
    ("number,name,column,row,\"Old\" gate\n1,Alba,0,0,a", "closing quote, on line 1"),
    ("number,name,column,row,remarks\n1,Alba,0,0,\"\n2,Beto,1,0,", "isn't closed, on line 2"),
    ("number,name,column,row,remarks\n1,Alba,0,0,a\r2,Beto,1,0,", "by an LF, on line 2"),
  )

  expect problem_in(text.replace(",", each(",", "\t"))).contains(problem)
}

// A tank, with what else a sheet may have round it.
data Line { tank: NewTank, remark: Text?, follows_blank_row: Bool }

test "every tank in a sheet is read, whatever cells and rows round them are empty" (
  lines: List<Line>,
) {
  if lines.is_empty() { return }
  var out = csv.Writer.for_programs(each(',', '\t', ';'))
  (has_margin, has_blank_ends) = (each(true, false), each(true, false))
  margin: List<Text> = if has_margin { [""] } else { [] }
  blank_row = margin + ["", "", "", "", ""]
  out.write_row(margin + ["number", "name", "column", "row", "remarks"])
  for line in lines {
    NewTank { number, name, column, row } = line.tank
    if line.follows_blank_row { out.write_row(blank_row) }
    out.write_row(margin + ["{number}", name, "{column}", "{row}", line.remark else ""])
  }

  if has_blank_ends { out.write_row(blank_row) }
  ends = if has_blank_ends { " \n" } else { "" }
  expect parse("{ends}{out.take_text()}{ends}")
    == lines.map(line => NewTank { ..line.tank, name: line.tank.name.trim() })
}

test "any text is either read or refused" (text: Text) { _ = problem_in(text) }
