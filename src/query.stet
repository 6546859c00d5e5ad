// What the user wants from an export: which columns to read, and which rows count.
import unicode

// `by`, `before` and `after` are the headings of the name and the two amounts. All text is trimmed.
pub data Query { by: Text, before: Text, after: Text, filters: List<Filter> = [] }

pub type Kind = only | skip
pub data Filter { kind: Kind, heading: Text, value: Text }

pub data BadQuery { message: Text }

// Returns none if the options don't ask for an export.
pub fn from_options(by: Text?, before: Text?, after: Text?, only: [Text], skip: [Text]) -> Query? {
  filters = only.map(text => Filter(:only, text)) + skip.map(text => Filter(:skip, text))
  if by is none and before is none and after is none {
    if filters.is_empty() { return none }
    fail BadQuery { message: "--only and --skip need --by, --before and --after" }
  }

  (some(name), some(first), some(second)) = (by, before, after)
    else fail BadQuery { message: "--by, --before and --after come together" }

  query = Query {
    by: unicode.trim(name),
    before: unicode.trim(first),
    after: unicode.trim(second),
    filters,
  }

  if query.by == query.before or query.by == query.after or query.before == query.after {
    fail BadQuery { message: "--by, --before and --after have to name three different headings" }
  }

  query
}

pub fn Filter.new(kind: Kind, text: Str) -> Filter {
  (heading, some(value)) = text.cut('=')
    else fail BadQuery { message: "--{kind.name} takes HEADING=VALUE, and not \"{text}\"" }
  Filter { kind, heading: unicode.trim(heading), value: unicode.trim(value) }
}

pub fn Filter.matches(self, cell: Str) -> Bool {
  match @value.strip_suffix("*") {
    some(start) => unicode.trim(cell).starts_with(start)
    none => unicode.trim(cell) == @value
  }
}

pub fn Filter.option(self) -> Text { "--{@kind.name} {@heading}={@value}" }
