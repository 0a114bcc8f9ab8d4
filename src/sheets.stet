// Reads the CSV files that the office keeps, and reports mistakes in them.
import csv

pub data Mistake { file: Text, message: Text }

pub Mistake is Shown {
  fn text(self) -> Text { "{@file}: {@message}" }
}

// What's wrong with one row. `each_row` adds the file and the line.
pub data BadRow { message: Text }

pub fn each_row<Row: csv.Csv + Owned>(
  file: Str,
  text: Str,
  handle: fn(Row) fails BadRow,
  optional_columns: [Str] = [],
) {
  {
    var reader = csv.named_reader(text, ',')
    reader.rename_columns(name => name.trim().lower_ascii())
    for column in csv.column_names<Row>() {
      if not reader.names.has(column) and not optional_columns.has(column) {
        fail Mistake { file, message: "the first line has to name the column {column}" }
      }
    }

    options = csv.RecordOptions { trim_cells: true, allow_missing: optional_columns }
    while reader.next() {
      if reader.row.all(cell => cell.is_blank()) { continue }
      handle(reader.decode<Row>(options)) catch BadRow(bad) {
        fail Mistake { file, message: "line {reader.line}: {bad.message}" }
      }
    }
  } catch e {
    match e {
      Mistake(mistake) => fail mistake
      csv.ParseError(error) => fail Mistake { file, message: "{error}" }
      csv.RecordError(error) => fail Mistake { file, message: "{error}" }
    }
  }
}
