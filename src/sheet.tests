data Row { name: Filled, count: Int, note: Text? }
Row is csv.Csv

fn rows_of(text: Str) -> List<(Text, Int)> {
  var found = List<(Text, Int)>()
  each_row<Row>(Sheet { name: "x.csv", text }, ["note"], (row, line) => {
    found.push(("{row.name} {row.count}", line))
  })

  found
}

fn problem_in(text: Str) -> Text {
  _ = rows_of(text) catch e { return "{e}" }
  "none"
}

test "a spreadsheet's export is read, with each row's line" {
  expect rows_of("\u{feff}Count, Name ,other\r\n1, a ,x\r\n,,\r\n\r\n2,\"b,c\",\r\n")
    == [("a 1", 2), ("b,c 2", 5)]
}

test "a mistake is reported with its file and line" {
  expect problem_in("") == "x.csv, line 1: there's no column named name"
  expect problem_in("name,cuont\n") == "x.csv, line 1: there's no column named count"
  expect problem_in("name,count\na,1\n ,2\n") == "x.csv, line 3: name: can't be blank"
  expect problem_in("name,count\n\"a,1\n") == "x.csv, line 2: a quote isn't closed"
}

test "a cell can't hide in a second column of the same name, or beyond the last" {
  expect problem_in("name,count,Count\na,1,2\n") == "x.csv, line 1: two columns have the same name"
  expect problem_in("name,count\n{each("a,1,234", "a")}\n")
    == "x.csv, line 2: a row has a different number of cells than the header"
}

expect code_key("1z 999 aa1") == "1Z999AA1"
expect zone_key("005") == "5" and zone_key("ak") == "AK"
expect list_items("Residential; signature;") == ["residential", "signature"]

data Dated { first_day: Int? }
Dated is csv.Csv

fn ignored_in(header: Str) -> List<Text> {
  file = Sheet { name: "x.csv", text: header }
  each_contract_row<Dated>(file, ["first_day"], (_, _) => {})
  ignored_columns<Dated>(file).map(column => column.heading)
}

test "a contract's unused headings are returned as they're written, unless they're blank" {
  expect ignored_in("My Note,,first-day, ,my-note,\u{200b},first  day")
    == ["My Note", "my-note", "first  day"]
}

test "two spellings of one of the contract's columns are two columns with the same name" {
  expect ignored_in("first_day,first day") fails InvalidInput { line: 1, .. }
}

test "a space in another file's heading isn't an underscore" {
  var found = List<Int?>()
  each_row<Dated>(
    Sheet { name: "x.csv", text: "first day\n1" },
    ["first_day"],
    (row, _) => found.push(row.first_day),
  )
  expect found == [none]
}
