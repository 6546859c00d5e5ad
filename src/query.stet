// What the user wants from an export: which columns to read, and which rows count.
import unicode
import ./failures { BadRequest }
import ./sheet { trimmed }

// `by`, `before` and `after` are the headings of the name and the two amounts. All text is trimmed.
pub data Query { by: Text, before: Text, after: Text, filters: List<Filter> = [] }

pub type Kind = only | skip
pub data Filter { kind: Kind, heading: Text, value: Text }

// A row counts if it matches no --skip, and at least one --only for each heading that has any.
pub spec fn is_counted(query: Query, header: [Text], cells: [Text]) -> Bool {
  every filter in query.filters {
    match filter.kind {
      :skip => not is_match(filter, cell_under(filter.heading, header, cells))
      :only => any other in query.filters {
        other.kind is :only
          and other.heading == filter.heading
          and is_match(other, cell_under(other.heading, header, cells))
      }
    }
  }
}

pub spec fn is_match(filter: Filter, cell: [u8]) -> Bool {
  value = filter.value.bytes
  if value.last() == '*' { cell.starts_with(value[..value.size - 1]) } else { cell == value }
}

pub spec fn cell_under(heading: Str, header: [Text], cells: [Text]) -> [u8] {
  if column_of(heading, header) is some(at) and at < cells.size { trimmed(cells[at]) } else { [] }
}

pub spec fn column_of(heading: Str, header: [Text]) -> Int? {
  header.find_where(cell => trimmed(cell) == heading)
}

// Returns none if the options don't ask for an export.
pub fn from_options(by: Text?, before: Text?, after: Text?, only: [Text], skip: [Text]) -> Query? {
  filters = only.map(text => Filter(:only, text)) + skip.map(text => Filter(:skip, text))
  if by is none and before is none and after is none {
    if filters.is_empty() { return none }
    fail BadRequest { message: "--only and --skip need --by, --before and --after" }
  }

  (some(name), some(first), some(second)) = (by, before, after)
    else fail BadRequest { message: "--by, --before and --after come together" }

  query = Query {
    by: unicode.trim(name),
    before: unicode.trim(first),
    after: unicode.trim(second),
    filters,
  }

  if query.by == query.before or query.by == query.after or query.before == query.after {
    fail BadRequest { message: "--by, --before and --after have to name three different headings" }
  }

  query
}

pub fn Filter.new(kind: Kind, text: Str) -> Filter {
  claim succeeds == text.has('=')
  claim if succeeds and text.find('=') is some(at) {
    result.kind == kind
      and result.heading == trimmed(text[..at])
      and result.value == trimmed(text[at + 1..])
  }

  (heading, some(value)) = text.cut('=')
    else fail BadRequest { message: "--{kind.name} takes HEADING=VALUE, and not \"{text}\"" }
  Filter { kind, heading: unicode.trim(heading), value: unicode.trim(value) }
}

pub fn Filter.matches(self, cell: Str) -> Bool {
  claim result == is_match(self, trimmed(cell))

  match @value.strip_suffix("*") {
    some(start) => unicode.trim(cell).starts_with(start)
    none => unicode.trim(cell) == @value
  }
}

pub fn Filter.option(self) -> Text { "--{@kind.name} {@heading}={@value}" }
