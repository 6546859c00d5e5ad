// What the user wants from an export: which columns to read.
import unicode

// The headings of the name and of the two amounts. They're trimmed.
pub data Query { by: Text, before: Text, after: Text }

pub data BadQuery { message: Text }

// Returns none if the options don't ask for an export.
pub fn from_options(by: Text?, before: Text?, after: Text?) -> Query? {
  if by is none and before is none and after is none { return none }
  (some(name), some(first), some(second)) = (by, before, after)
    else fail BadQuery { message: "--by, --before and --after come together" }

  query = Query { by: unicode.trim(name), before: unicode.trim(first), after: unicode.trim(second) }
  if query.by == query.before or query.by == query.after or query.before == query.after {
    fail BadQuery { message: "--by, --before and --after have to name three different headings" }
  }

  query
}
