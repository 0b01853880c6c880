// Reads a list of tanks that was pasted from a spreadsheet or a CSV file.
import calls { CallError }
import csv
import ./layout { NewTank }

pub fn parse(text: Str) -> List<NewTank> {
  (headings, _) = text.trim().cut('\n')
  if not csv.column_names<NewTank>().all(name => headings.lower_ascii().contains(name)) {
    fail refusal("Start with a line of headings: number, name, column and row.")
  }

  listed = read_rows(text.trim()) catch error {
    match error {
      csv.ParseError(problem) => fail refusal("That list can't be read: {problem}.")
      csv.RecordError(problem) =>
        fail refusal("Check “{problem.column}” on line {problem.line}: {problem.message}")
    }
  }

  if listed.is_empty() { fail refusal("There are no tanks under the headings.") }
  listed
}

fn read_rows(text: Str) -> List<NewTank> {
  var reader = csv.named_reader(text, csv.guess_separator(text)), listed = List<NewTank>()
  reader.rename_columns(name => name.trim().lower_ascii())
  while reader.next() {
    tank = reader.decode<NewTank>()
    listed.push(NewTank { ..tank, name: tank.name.trim() })
  }

  listed
}

fn refusal(message: Str) -> CallError { calls.invalid(message, field: "list") }
