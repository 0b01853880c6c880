// Reads a list of tanks that was pasted from a spreadsheet or a CSV file.
import calls { CallError }
import csv
import ./layout { NewTank }

pub fn parse(text: Str) -> List<NewTank> {
  list = without_blank_ends(text)
  (headings, _) = list.trim().cut('\n')
  if not csv.column_names<NewTank>().all(name => headings.lower_ascii().contains(name)) {
    fail refusal("Start with a line of headings: number, name, column and row.")
  }

  listed = read_rows(list, csv.guess_separator(headings)) catch error {
    match error {
      csv.ParseError(problem) => fail refusal("That list can't be read: {problem}.")
      csv.RecordError(problem) =>
        fail refusal("Check “{problem.column}” on line {problem.line}: {problem.message}")
    }
  }

  if listed.is_empty() { fail refusal("There are no tanks under the headings.") }
  listed
}

// `trim` would also take the tabs of empty cells. The lines keep their numbers, for messages.
fn without_blank_ends(text: Str) -> Text {
  lines = text.split('\n').list()
  first = lines.find_where(line => not line.is_blank()) else return ""
  last = lines.find_last_where(line => not line.is_blank()) else panic("one isn't blank")
  "\n".repeat(first) + lines[first..=last].join("\n") + "\n"
}

fn read_rows(text: Str, separator: csv.Separator) -> List<NewTank> {
  var reader = csv.named_reader(text, separator), listed = List<NewTank>()
  reader.rename_columns(name => name.trim().lower_ascii())
  while reader.next() {
    if reader.row.all(cell => cell.is_blank()) { continue }
    tank = reader.decode<NewTank>()
    listed.push(NewTank { ..tank, name: tank.name.trim() })
  }

  listed
}

fn refusal(message: Str) -> CallError { calls.invalid(message, field: "list") }
