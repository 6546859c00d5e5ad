// Reads an export, which may have any columns, and many rows for each name.
import csv
import unicode
import ./figures { Figures, Unreadable, is_blank, refusal }
import ./query { Query }
import ./sums { Sums }

// Where the query's headings are, in rows of `width` cells.
data Columns { width: Size, name: Size, before: Size, after: Size }

fn Columns.new(query: Query, header: [Text]) -> Columns {
  Columns {
    width: header.size,
    name: find_column(header, query.by),
    before: find_column(header, query.before),
    after: find_column(header, query.after),
  }
}

fn find_column(header: [Text], heading: Str) -> Size {
  at = header.find_where(cell => unicode.trim(cell) == heading)
    else fail Unreadable { message: "the header has no \"{heading}\"" }
  if header[at + 1..].any(cell => unicode.trim(cell) == heading) {
    fail Unreadable { message: "the header has \"{heading}\" more than once" }
  }

  at
}

// Returns a stall for each name, in order of name.
pub fn parse(text: Str, query: Query) -> Figures {
  var reader = csv.reader(text, ','), found: Columns? = none, sums = Sums(), export_rows: Size = 0
  while (reader.next() catch e { fail refusal(e.line, "{e.kind.message()}") }) {
    line = reader.line
    cells = reader.row
    if is_blank(cells) { continue }
    columns = found else {
      found = Columns(query, cells)
      continue
    }

    if cells.size != columns.width {
      fail refusal(line, "expected {columns.width} cells, as in the header, but found {cells.size}")
    }

    export_rows += 1
    row = figures.parse_row(cells[columns.name], cells[columns.before], cells[columns.after], line)
    sums.add(row, line)
  }

  if found is none {
    fail Unreadable { message: "the table is empty, so it has no \"{query.by}\"" }
  }

  stalls = sums.stalls()
  if stalls.is_empty() { fail Unreadable { message: "no row counts" } }
  Figures { rows: stalls, headings: (query.before, query.after), export_rows }
}
