// Reads an export, which may have any columns, and many rows for each name.
import csv
import ./amount
import ./columns { Columns, Probe }
import ./failures { Unreadable }
import ./figures { Figures }
import ./query { Filter, Query, cell_under, is_counted, is_match }
import ./row { Row }
import ./sheet { is_filled, trimmed }
import ./sums { Sale, Sums, are_sums_of }

// Returns a stall for each name, in order of name.
pub fn parse(text: Str, query: Query) -> Figures {
  // Damaged CSV is refused, and not read as far as the damage.
  claim if csv.rows(text, ',') fails _ { fails }

  claim if succeeds and csv.rows(text, ',') returns written {
    rows = written.filter(cells => is_filled(cells))
    rows.size > 1 and is_summary(result, query, rows[0], rows[1..])
  }

  var reader = sheet.Reader(text)
  if not reader.next() {
    fail Unreadable { message: "the table is empty, so it has no \"{query.by}\"" }
  }

  var ledger = Ledger(query, reader.cells())
  while reader.next() {
    invariant reader.rows() == [ledger.columns.header] + ledger.body

    ledger.enter(reader.cells(), reader.line())
  }

  ledger.close(query)
}

// What the rows below the header have come to so far. `body` is those rows, and is only there for
// the proofs.
type Ledger {
  columns: Columns,
  unmatched: List<Probe>,  // The filters that no row has matched yet.
  sums: Sums = Sums(),
  export_rows: Size = 0,
  body: ProofOnly<List<List<Text>>> = proof_only([]),
}
  claim @export_rows == @body.size
  claim @sums.added == sales_in(@columns.query, @columns.header, @body)
  claim every cells in @body { cells.size == @columns.width }
  claim every probe in @unmatched { @columns.probes.has(probe) }
  claim every probe in @columns.probes {
    @unmatched.has(probe) or is_used(probe.filter, @columns.header, @body)
  }

fn Ledger.new(query: Query, header: [Text]) -> Ledger {
  claim if succeeds {
    result.columns.query == query and result.columns.header == header and result.body.size == 0
  }

  columns = Columns(query, header)
  Ledger { unmatched: columns.probes, columns }
}

// Takes in the next row, and sums it if the filters let it through.
fn Ledger.enter(edit self, cells: [Text], line: Int) {
  claim if succeeds { @body == old @body + [cells] and @columns == old @columns }

  if cells.size != @columns.width {
    reason = "expected {@columns.width} cells, as in the header, but found {cells.size}"
    fail Unreadable.at(line, reason)
  }

  if @columns.admit(cells) { @sums.add(row_in(@columns, cells, line), line) }
  @unmatched.retain(probe => not probe.matches(cells))
  @export_rows += 1
  @body = proof_only(@body + [cells])
}

fn row_in(columns: Columns, cells: [Text], line: Int) -> Row {
  proved require cells.size == columns.width
  claim if succeeds {
    sale_in(columns.query, columns.header, cells)
      == Sale { name: result.name, before: result.before, after: result.after }
  }

  row = Row.parse(cells[columns.name], cells[columns.before], cells[columns.after], line)
  proof amount.spells_one_amount(trimmed(cells[columns.before]), row.before)
  proof amount.spells_one_amount(trimmed(cells[columns.after]), row.after)
  row
}

// Returns the figures, once every row has been entered.
fn Ledger.close(self, query: Query) -> Figures {
  proved require query == @columns.query
  claim if succeeds {
    @body.size > 0 and is_summary(result, query, @columns.header, @body)
  }

  if not @unmatched.is_empty() {
    options = @unmatched.map(probe => probe.filter.option())
    fail Unreadable { message: "no row matches {options.join(", or ")}" }
  }

  stalls = @sums.stalls()
  if stalls.is_empty() { fail Unreadable { message: "no row counts" } }
  Figures { stalls, headings: (query.before, query.after), export_rows: @export_rows }
}

// Two exports that differ only in the order of their rows give the same figures to draw and count.
pub proof fn order_is_ignored(
  query: Query,
  header: [Text],
  body: [List<Text>],
  shuffled: [List<Text>],
  first: Figures,
  second: Figures,
) {
  require is_permutation(body, shuffled)
  require is_summary(first, query, header, body), is_summary(second, query, header, shuffled)
  claim first == second

  sums.order_is_ignored(
    first.stalls,
    sales_in(query, header, body),
    second.stalls,
    sales_in(query, header, shuffled),
  )
}

// Whether the figures are what the query makes of the rows below this header.
spec fn is_summary(figures: Figures, query: Query, header: [Text], body: [List<Text>]) -> Bool {
  are_sums_of(figures.stalls, sales_in(query, header, body))
    and figures.headings == (query.before, query.after)
    and figures.export_rows is some(count)
    and count == body.size
    and every cells in body { cells.size == header.size }
    and every filter in query.filters { is_used(filter, header, body) }
}

spec fn sales_in(query: Query, header: [Text], body: [List<Text>]) -> [Sale] {
  body.filter(cells => is_counted(query, header, cells)).map(cells => sale_in(query, header, cells))
}

spec fn sale_in(query: Query, header: [Text], cells: [Text]) -> Sale {
  Sale {
    name: cell_under(query.by, header, cells),
    before: amount.spelled(cell_under(query.before, header, cells)),
    after: amount.spelled(cell_under(query.after, header, cells)),
  }
}

spec fn is_used(filter: Filter, header: [Text], body: [List<Text>]) -> Bool {
  any cells in body { is_match(filter, cell_under(filter.heading, header, cells)) }
}
