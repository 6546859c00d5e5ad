// The command line, and what its options ask for.
import cli
import ./amount
import ./failures { BadRequest }
import ./figures { Stall }
import ./picture
import ./query { Query }
import ./rounding { Worth }
import ./tally

// Draws a CSV of names, before and after figures as an SVG mosaic of bitten shadows and a goat.
pub data Options {
  file: cli.FileOrDash?,  // the table, or else standard input
  out: cli.File?,  // save the picture here, in place of printing it
  tile: Text?,  // what one tile is worth, such as 5 or 0.25
  title: Text = picture.usual_title,  // the words at the top
  header: Bool,  // the first row is a header, even if it looks like figures
  by: Text?,  // read an export, and sum its rows by the names in this column
  before: Text?,  // the export's column of first amounts
  after: Text?,  // the export's column of second amounts
  // count just the rows with this value, or with any that's given for its heading
  only: List<Text>,
  // leave out the rows with this value. In either filter, a final * matches any ending
  skip: List<Text>,
  top: Text?,    // keep the N stalls that lost the most, and gather the rest into one
  counts: Bool,  // print each stall's figures and tiles as CSV, in place of the picture
}

Options is cli.Cli {
  file as "TABLE",
  out as "-o --out FILE",
  tile as "--tile WORTH",
  by as "--by HEADING",
  before as "--before HEADING",
  after as "--after HEADING",
  only as "--only HEADING=VALUE",
  skip as "--skip HEADING=VALUE",
  top as "--top N"
}

// Returns none for a plain table.
pub fn Options.requested_query(self) -> Query? {
  query.from_options(@by, @before, @after, @only, @skip)
}

// A number that's too large for a Size keeps every stall, just as the largest Size does.
pub fn Options.requested_top(self) -> Size? {
  claim if succeeds { (result is none) == (@top is none) }

  text = try @top
  if text.bytes.parse_size_clamped() is some(number) and number >= 1 { return number }
  fail BadRequest { message: "--top takes a whole number, 1 or more, and not \"{text}\"" }
}

// Returns the worth that --tile gives, or else one that suits these stalls.
pub fn Options.worth_for(self, stalls: [Stall]) -> Worth {
  tile = @tile else return tally.choose_worth(stalls)
  asked = amount.parse(tile) catch problem {
    fail BadRequest { message: "--tile {problem.message}" }
  }

  worth = Worth.of(asked) else fail BadRequest { message: "--tile can't be 0" }
  if not tally.fits(stalls, worth, tally.max_tiles) {
    message = "--tile {tile} would take more than {tally.max_tiles.with_commas()} tiles"
    fail BadRequest { message }
  }

  worth
}
