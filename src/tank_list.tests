fn problem_in(text: Str) -> Text {
  _ = parse(text) catch error { return error.message }
  ""
}

test "a list has headings in any order, and commas, tabs or semicolons" {
  alba = NewTank { number: 7, name: "Alba", column: -2, row: 3 }
  text = "Name,Number, row,column\n Alba, 7,3,-2\n\n".replace(",", each(",", "\t", ";"))
  expect parse(text) == [alba]
}

test "a mistake is reported with its line" {
  headings = "number,name,column,row\n"
  expect problem_in(headings) == "There are no tanks under the headings."
  expect problem_in("{headings}1,Alba,0,0\n2,Beto,900,0")
    == "Check “column” on line 3: Enter a whole number from -200 to 200."
  expect problem_in("{headings}1,Alba,east,0") == "Check “column” on line 2: must be a whole number"
  expect problem_in("{headings}1,Alba")
    == "That list can't be read: a row has a different number of cells than the header, on line 2."
  expect problem_in("1,Alba,0,0\n2,Beto,1,3")
    == "Start with a line of headings: number, name, column and row."
}

test "any text is either read or refused" (text: Text) { _ = problem_in(text) }
