// Reads an export, which may have any columns, and many rows for each name.
import csv
import ./amount
import ./columns { Columns, Probe }
import ./figures { Figures, Unreadable, is_blank, is_filled, refusal }
import ./query { Filter, Query, cell_under, is_counted, is_match }
import ./sums { Sale, Sums, are_sums_of }

// Returns a stall for each name, in order of name.
pub fn parse(text: Str, query: Query) -> Figures {
  // Damaged CSV is refused, and not read as far as the damage.
  claim if csv.rows(text, ',') fails _ { fails }

  claim if succeeds and csv.rows(text, ',') returns written {
    lines = written.filter(cells => is_filled(cells))
    lines.size > 1 and is_summary(result, query, lines[0], lines[1..])
  }

  var reader = csv.reader(text, ','), found: Columns? = none, unmatched = List<Probe>()
  var sums = Sums(), export_rows: Size = 0
  spec max_cells = reader.max_cells
  spec whole = csv.table_of(csv.without_bom(text, true), ',')
  spec var seen: [List<Text>] = []
  spec var body: [List<Text>] = []
  while (reader.next() catch e { fail refusal(e.line, "{e.kind.message()}") }) {
    spec filled = seen.filter(cells => is_filled(cells))

    invariant reader.separator_byte() == ',' and not reader.is_exact()
    invariant seen.size <= whole.size and csv.has_same_cells(seen, whole[..seen.size])
    invariant whole[seen.size..] == csv.table_of(reader.remaining(), ',')
    invariant if csv.is_table(reader.remaining(), ',', max_cells) {
      csv.is_table(csv.without_bom(text, true), ',', max_cells)
    }

    invariant export_rows == body.size and match found {
      none => filled.size == 0 and body.size == 0 and sums.added.size == 0
      some(known) => known.query == query and filled == [known.header] + body
    }

    invariant if found is some(known) { sums.added == sales_in(query, known.header, body) }
    invariant if found is some(known) {
      every cells in body { cells.size == known.header.size }
    }

    invariant if found is some(known) {
      every probe in unmatched { known.probes.has(probe) }
    }

    invariant if found is some(known) {
      every probe in known.probes {
        unmatched.has(probe) or is_used(probe.filter, known.header, body)
      }
    }

    line = reader.line
    cells = reader.row
    spec seen += [cells]
    if is_blank(cells) { continue }
    columns = found else {
      header = Columns(query, cells)
      unmatched = copy header.probes
      found = header
      continue
    }

    if cells.size != columns.width {
      fail refusal(line, "expected {columns.width} cells, as in the header, but found {cells.size}")
    }

    export_rows += 1
    spec body += [cells]
    unmatched.retain(probe => not probe.matches(cells))
    if columns.admit(cells) {
      row = figures.parse_row(
        cells[columns.name],
        cells[columns.before],
        cells[columns.after],
        line,
      )
      proof amount.spells_one_amount(cell_under(query.before, columns.header, cells), row.before)
      proof amount.spells_one_amount(cell_under(query.after, columns.header, cells), row.after)
      sums.add(row, line)
    }
  }

  if found is none {
    fail Unreadable { message: "the table is empty, so it has no \"{query.by}\"" }
  }

  if not unmatched.is_empty() {
    options = unmatched.map(probe => probe.filter.option())
    fail Unreadable { message: "no row matches {options.join(", or ")}" }
  }

  stalls = sums.stalls()
  if stalls.is_empty() { fail Unreadable { message: "no row counts" } }
  summary = Figures { stalls, headings: (query.before, query.after), export_rows }
  spec lines = seen.filter(cells => is_filled(cells))
  prove if csv.rows(text, ',') returns written { written == seen }
  prove body.size > 0
  prove found is some(known) and lines[0] == known.header and lines[1..] == body
  prove every filter in query.filters { is_used(filter, lines[0], body) }
  prove is_summary(summary, query, lines[0], body)
  summary
}

// Two exports that differ only in the order of their rows give the same figures to draw and count.
pub proof fn order_is_ignored(
  query: Query,
  header: [Text],
  body: [List<Text>],
  shuffled: [List<Text>],
  first: Figures,
  second: Figures,
) {
  require is_permutation(body, shuffled)
  require is_summary(first, query, header, body), is_summary(second, query, header, shuffled)
  claim first == second

  sums.order_is_ignored(
    first.stalls,
    sales_in(query, header, body),
    second.stalls,
    sales_in(query, header, shuffled),
  )
}

// Whether the figures are what the query makes of the rows below this header.
spec fn is_summary(figures: Figures, query: Query, header: [Text], body: [List<Text>]) -> Bool {
  are_sums_of(figures.stalls, sales_in(query, header, body))
    and figures.headings == (query.before, query.after)
    and figures.export_rows is some(count)
    and count == body.size
    and every cells in body { cells.size == header.size }
    and every filter in query.filters { is_used(filter, header, body) }
}

spec fn sales_in(query: Query, header: [Text], body: [List<Text>]) -> [Sale] {
  body.filter(cells => is_counted(query, header, cells)).map(cells => sale_in(query, header, cells))
}

spec fn sale_in(query: Query, header: [Text], cells: [Text]) -> Sale {
  Sale {
    name: cell_under(query.by, header, cells),
    before: amount.spelled(cell_under(query.before, header, cells)),
    after: amount.spelled(cell_under(query.after, header, cells)),
  }
}

spec fn is_used(filter: Filter, header: [Text], body: [List<Text>]) -> Bool {
  any cells in body { is_match(filter, cell_under(filter.heading, header, cells)) }
}
