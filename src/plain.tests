fn stall(name: Str, before: Int, after: Int) -> Stall {
  Stall { name, before: amount.one * before, after: amount.one * after }
}

fn complaint(text: Str) -> Text {
  _ = parse(text) catch e { return e.message }
  "accepted"
}

test "a spreadsheet's export is read, with its headings" {
  figures =
    parse("\u{feff}loaf,baked,sold\r\n\"Rye, dark\", 12 ,9\r\n,,\r\n\r\nBun,\"1,200\",0\r\n")
  expect figures.stalls == [stall("Rye, dark", 12, 9), stall("Bun", 1200, 0)]
  expect figures.headings == ("baked", "sold")
}

test "a first row of figures isn't taken for a header, unless it's said to be one" {
  text = "item,2025,2026\nRye,3,4"
  expect parse(text) == Figures { stalls: [stall("item", 2025, 2026), stall("Rye", 3, 4)] }
  expect parse(text, has_header: true)
    == Figures { stalls: [stall("Rye", 3, 4)], headings: ("2025", "2026") }
}

test complaint {
  ""                               => "the table has no rows of figures"
  "loaf,baked,sold"                => "the table has no rows of figures"
  "Rye,12"                         => "line 1: expected a name and two amounts, but found 2 cells"
  "Rye,1,200,900"                  => "line 1: expected a name and two amounts, but found 4 cells"
  "Rye,12,ten"                     => "line 1: \"ten\" isn't a number such as 1200 or 12.5"
  "Rye,,"                          => "line 1: \"\" isn't a number such as 1200 or 12.5; --header accepts this row as a header"
  "a,1,1\nb,N/A,N/A"               => "line 2: \"N/A\" isn't a number such as 1200 or 12.5"
  ",5,5"                           => "line 1: the row has no name"
  "Rye,R120,R100\nBun,3,1"         => "accepted"
  "a,1,1\n\nb,one,no"              => "line 3: \"one\" isn't a number such as 1200 or 12.5"
  "a,1,1\nb,4,-2"                  => "line 2: \"-2\" is negative"
  " ,4,2"                          => "line 1: the row has no name"
  "a,1,1\n\"b,4,2"                 => "line 2: a quote isn't closed"
  "a,1000000000000000000,0\nb,1,0" => "line 2: the first amounts add up to more than 10^18"
}

table Name | cell: Str         | meant: Str {
  plain    | " Rye "           | "Rye"
  quoted   | `"Bun, ""iced"""` | `Bun, "iced"`
  folded   | "\"two\nlines\""  | "two\nlines"
  numeric  | "2025"            | "2025"
}

// The amounts are in hundredths.
data Entry { name: Name, before: u32, after: u32, follows_gap: Bool }

fn written(entries: [Entry], line_end: Str) -> Text {
  entries
    .map(entry => {
      gap = if entry.follows_gap { "{line_end} ,,{line_end}" } else { "" }
      before = "{Int(entry.before / 100).with_commas()}.{Int(entry.before % 100).zero_pad(2)}"
      after = "{entry.after / 100}.{Int(entry.after % 100).zero_pad(2)}"
      "{gap}{entry.name.cell},\"{before}\", {after}{line_end}"
    })
    .join("")
}

test "a sound table is accepted, with all of its rows" (first: Entry, rest: List<Entry>) {
  entries = [first] + rest
  text = each("", "loaf,baked,sold\n") + written(entries, each("\n", "\r\n"))
  cent = amount.one / 100
  expect parse(text).stalls == entries.map(entry => Stall {
    name: entry.name.meant,
    before: cent * entry.before,
    after: cent * entry.after,
  })
}

test "a refusal names the first line at fault, whatever is around it" (
  above: List<Entry>,
  below: List<Entry>,
) {
  start = written(above, each("\n", "\r\n"))
  fault = each("x,1", "x,1,2,3", ",1,2", "x,-1,2", "x,1,2e3", "x\"y,1,2")
  message = complaint("{start}{fault}\n{written(below, "\n")}\"unclosed")
  expect message.starts_with("line {start.count("\n") + 1}: ")
}

fn quoted(cell: Str) -> Text { "\"{cell.replace("\"", "\"\"")}\"" }

// Further down, no row can be a header, so that shows how this one should be read.
fn expect_no_header(name: Str, cell: Str) {
  line = "{name},{quoted(cell)},{quoted(" {cell}\u{a0}")}\n"
  text = ",,\n{line}Bun,0,0"
  if complaint("Bun,0,0\n{line}") == "accepted" {
    expect parse(text).stalls == parse("Bun,0,0\n{line}").stalls.reversed()
  } else {
    expect complaint(text).starts_with("line 2: ") and complaint(text).contains("--header")
    expect parse(text, has_header: true).stalls == [stall("Bun", 0, 0)]
  }
}

test "a first row with any text in both amounts is read, or refused with advice" (cell: Text) {
  expect_no_header("Rye", each("", "n") + cell)
}

test "a first row with the same blank or figure twice, or no name, is read or refused with advice" {
  expect_no_header("Rye", each("", "-", "-5", "нет", "12", "1,200.5"))
  expect_no_header("", "kg")
}
