// The three ways that a run can fail. main gives each its own exit code.

// Something is wrong in the table.
pub data Unreadable { message: Text }

pub fn Unreadable.at(line: Int, reason: Str) -> Unreadable {
  Unreadable { message: "line {line}: {reason}" }
}

// Something is wrong with an option, or with a file that the command line names.
pub data BadRequest { message: Text }

// The picture or the counts couldn't be written.
pub data LostOutput { message: Text }
