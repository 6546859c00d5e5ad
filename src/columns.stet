// Finds a query's headings in an export's header, and so which of its rows count.
import unicode
import ./figures { Unreadable }
import ./query { Filter, Query }

// A filter, and the column that it looks at.
pub data Probe { filter: Filter, column: Size }

pub fn Probe.matches(self, cells: [Text]) -> Bool { @filter.matches(cells[@column]) }

// Where the query's headings are, in rows of `width` cells.
pub data Columns {
  width: Size,
  name: Size,
  before: Size,
  after: Size,
  probes: List<Probe>,
  narrowed: List<Size>,  // Each column that has an --only, once.
}

pub fn Columns.new(query: Query, header: [Text]) -> Columns {
  name = find_column(header, query.by)
  before = find_column(header, query.before)
  after = find_column(header, query.after)
  probes =
    query.filters.map(filter => Probe { filter, column: find_column(header, filter.heading) })

  var narrowed = List<Size>()
  for probe in probes {
    if probe.filter.kind is :only { narrowed.push_unique(probe.column) }
  }

  Columns { width: header.size, name, before, after, probes, narrowed }
}

fn find_column(header: [Text], heading: Str) -> Size {
  at = header.find_where(cell => unicode.trim(cell) == heading)
    else fail Unreadable { message: "the header has no \"{heading}\"" }
  if header[at + 1..].any(cell => unicode.trim(cell) == heading) {
    fail Unreadable { message: "the header has \"{heading}\" more than once" }
  }

  at
}

// Whether the row counts.
pub fn Columns.admit(self, cells: [Text]) -> Bool {
  not @probes.any(probe => probe.filter.kind is :skip and probe.matches(cells))
    and @narrowed.all(column => {
      @probes.any(
        probe => probe.filter.kind is :only and probe.column == column and probe.matches(cells)
      )
    })
}
