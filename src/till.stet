// Reads an export, which may have any columns, and many rows for each name.
import csv
import ./columns { Columns, Probe }
import ./figures { Figures, Unreadable, is_blank, refusal }
import ./query { Query }
import ./sums { Sums }

// Returns a stall for each name, in order of name.
pub fn parse(text: Str, query: Query) -> Figures {
  var reader = csv.reader(text, ','), found: Columns? = none, unmatched = List<Probe>()
  var sums = Sums(), export_rows: Size = 0
  while (reader.next() catch e { fail refusal(e.line, "{e.kind.message()}") }) {
    line = reader.line
    cells = reader.row
    if is_blank(cells) { continue }
    columns = found else {
      header = Columns(query, cells)
      unmatched = copy header.probes
      found = header
      continue
    }

    if cells.size != columns.width {
      fail refusal(line, "expected {columns.width} cells, as in the header, but found {cells.size}")
    }

    export_rows += 1
    unmatched.retain(probe => not probe.matches(cells))
    if columns.admit(cells) {
      row = figures.parse_row(
        cells[columns.name],
        cells[columns.before],
        cells[columns.after],
        line,
      )
      sums.add(row, line)
    }
  }

  if found is none {
    fail Unreadable { message: "the table is empty, so it has no \"{query.by}\"" }
  }

  if not unmatched.is_empty() {
    options = unmatched.map(probe => probe.filter.option())
    fail Unreadable { message: "no row matches {options.join(", or ")}" }
  }

  stalls = sums.stalls()
  if stalls.is_empty() { fail Unreadable { message: "no row counts" } }
  Figures { rows: stalls, headings: (query.before, query.after), export_rows }
}
