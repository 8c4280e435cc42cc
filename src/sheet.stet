// Reads the user's CSV files, and settles the spelling of the names that tie them together.
import csv
import unicode

// `name` is how messages refer to the file.
pub data Sheet { name: Text, text: Text }

// A mistake in a file. Any one stops the audit, since a skipped row might have been a credit.
pub data InvalidInput { file: Text, line: Int, problem: Text }

pub InvalidInput is Shown {
  fn text(self) -> Text { "{@file}, line {@line}: {@problem}" }
}

pub fn Sheet.invalid(self, line: Int, take problem: Text) -> InvalidInput {
  InvalidInput { file: @name, line, problem }
}

fn Sheet.malformed(self, error: csv.ParseError) -> InvalidInput {
  @invalid(error.line, "{error.kind.message()}")
}

// Passes each row to `handle`, with its line number. A column has to be there even if its cells
// may be empty, so that a misspelled heading can't hide money. `optional` lists the exceptions.
pub fn each_row<T: csv.Csv + Owned>(
  sheet: Sheet,
  optional: [Str],
  handle: fn(T, Int) fails InvalidInput,
) {
  read_rows<T>(sheet, optional, heading => name_key(heading), handle)
}

// The same for a file of the contract, where an optional column that's missed would change prices.
// So a heading may have a space or a hyphen for an underscore.
pub fn each_contract_row<T: csv.Csv + Owned>(
  sheet: Sheet,
  optional: [Str],
  handle: fn(T, Int) fails InvalidInput,
) {
  read_rows<T>(sheet, optional, heading => contract_column<T>(heading), handle)
}

pub data IgnoredColumn { file: Text, heading: Text }

// The columns that `each_contract_row` doesn't use, unless their headings are blank.
pub fn ignored_columns<T: csv.Csv>(sheet: Sheet) -> List<IgnoredColumn> {
  reader = csv.named_reader(sheet.text, ',') catch e { fail sheet.malformed(e) }
  unused = reader.names.filter(heading => {
    name = contract_column<T>(heading)
    not name.is_empty() and not csv.column_names<T>().has(name)
  })

  unused.map(heading => IgnoredColumn { file: sheet.name, heading })
}

// Other headings keep their spelling, so that two which differ don't become the same.
fn contract_column<T: csv.Csv>(heading: Str) -> Text {
  name = name_key(heading)
  joined = unicode.split_where(name, c => c.is_space() or c == '-').join("_")
  if csv.column_names<T>().has(joined) { joined } else { name }
}

fn read_rows<T: csv.Csv + Owned>(
  sheet: Sheet,
  optional: [Str],
  column_of: fn(Str) -> Text,
  handle: fn(T, Int) fails InvalidInput,
) {
  options = csv.RecordOptions { allow_missing: optional, trim_cells: true }
  {
    var reader = csv.named_reader(sheet.text, ',')
    reader.rename_columns(heading => column_of(heading))
    for column in csv.column_names<T>() {
      if not reader.names.has(column) and not optional.has(column) {
        fail sheet.invalid(1, "there's no column named {column}")
      }
    }

    while reader.next() {
      if reader.row.all(cell => cell.is_blank()) { continue }
      handle(reader.decode<T>(options), reader.line)
    }
  } catch failure {
    fail match failure {
      csv.ParseError(e) => sheet.malformed(e)
      csv.RecordError(e) => sheet.invalid(e.line, "{e.column}: {e.message}")
      InvalidInput(e) => e
    }
  }
}

// A cell that has to be filled in.
pub type Filled = Text where not it.is_blank(), "can't be blank"

// Pasted text often has spaces and marks that look like a plain space, or like nothing.
fn is_spacing(c: Char) -> Bool { c.is_space() or unicode.is_default_ignorable(c) }

// For columns, services and surcharges.
pub fn name_key(name: Str) -> Text { unicode.trim_where(name, is_spacing).lower_ascii() }

// For tracking numbers and postal codes, which are often printed in groups.
pub fn code_key(code: Str) -> Text { unicode.split_where(code, is_spacing).join("").upper_ascii() }

// A bill may say 005 for the zone that the contract calls 5.
pub fn zone_key(zone: Str) -> Text {
  code = code_key(zone)
  if code.parse_digits(10) is some(number) { "{number}" } else { code }
}

// Splits a cell such as "residential; signature".
pub fn list_items(cell: Str) -> List<Text> {
  cell.split(';').filter(item => not item.is_blank()).map(item => name_key(item))
}
