// Finds a query's headings in an export's header, and so which of its rows count.
import unicode
import ./failures { Unreadable }
import ./query { Filter, Query, column_of, is_counted }
import ./sheet { trimmed }

// A filter, and the column that it looks at.
pub data Probe { filter: Filter, column: Size }

pub fn Probe.matches(self, cells: [Text]) -> Bool { @filter.matches(cells[@column]) }

// Where the query's headings are, in rows of `width` cells.
pub type Columns {
  pub readonly width: Size,
  pub readonly name: Size,
  pub readonly before: Size,
  pub readonly after: Size,
  pub readonly probes: List<Probe>,
  narrowed: List<Size>,  // Each column that has an --only, once.
  pub readonly query: ProofOnly<Query>,
  pub readonly header: ProofOnly<List<Text>>,
}
  claim @width == @header.size
  claim column_of(@query.by, @header) == @name
  claim column_of(@query.before, @header) == @before
  claim column_of(@query.after, @header) == @after
  claim @probes.map(probe => probe.filter) == @query.filters
  claim every probe in @probes { column_of(probe.filter.heading, @header) == probe.column }
  claim every probe in @probes {
    if probe.filter.kind is :only { @narrowed.has(probe.column) }
  }
  claim every column in @narrowed {
    any probe in @probes { probe.filter.kind is :only and probe.column == column }
  }

pub fn Columns.new(query: Query, header: [Text]) -> Columns {
  claim if succeeds { result.query == query and result.header == header }

  name = find_column(header, query.by)
  before = find_column(header, query.before)
  after = find_column(header, query.after)
  probes =
    query.filters.map(filter => Probe { filter, column: find_column(header, filter.heading) })

  var narrowed = List<Size>()
  for probe in probes {
    if probe.filter.kind is :only { narrowed.push_unique(probe.column) }
  }

  Columns {
    width: header.size,
    name,
    before,
    after,
    probes,
    narrowed,
    query: proof_only(query),
    header: proof_only(header),
  }
}

fn find_column(header: [Text], heading: Str) -> Size {
  claim succeeds == (header.count(cell => trimmed(cell) == heading) == 1)
  claim if succeeds { column_of(heading, header) == result }

  at = header.find_where(cell => unicode.trim(cell) == heading)
    else fail Unreadable { message: "the header has no \"{heading}\"" }
  if header[at + 1..].any(cell => unicode.trim(cell) == heading) {
    fail Unreadable { message: "the header has \"{heading}\" more than once" }
  }

  at
}

// Whether the row counts.
pub fn Columns.admit(self, cells: [Text]) -> Bool {
  proved require cells.size == @width
  claim result == is_counted(@query, @header, cells)

  not @probes.any(probe => probe.filter.kind is :skip and probe.matches(cells))
    and @narrowed.all(column => {
      @probes.any(
        probe => probe.filter.kind is :only and probe.column == column and probe.matches(cells)
      )
    })
}
