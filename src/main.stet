// The command: reads a table, and prints or saves its mosaic.
import cli
import io
import system
import ./amount
import ./figures { Row }
import ./picture
import ./rounding { Worth }
import ./tally

// Draws a CSV of names, before and after figures as an SVG mosaic of bitten shadows and a goat.
data Options {
  file: cli.FileOrDash?,              // the table, or else standard input
  out: cli.File?,                     // save the picture here, in place of printing it
  tile: Text?,                        // what one tile is worth, such as 5 or 0.25
  title: Text = picture.usual_title,  // the words at the top
  header: Bool,                       // the first row is a header, even if it looks like figures
}

Options is cli.Cli {
  file as "TABLE", out as "-o --out FILE", tile as "--tile WORTH"
}

table Exit    | code: u8 {
  bad_table   | 1
  bad_request | 2
  lost_output | 3
}

data Failure { exit: Exit, message: Text }

// The picture is all that's ever written, once, and only after the whole table has been accepted.
claim never uses files except [files.read, io.save_or_print]

claim before io.save_or_print(_, _) {
  read_table returned _ and figures.parse returned _ and not io.save_or_print called
}

// What's drawn is the whole of what was read.
claim before figures.parse(text, _) { last read_table returned read and read == text }
claim before picture.draw(drawn, _, _) { last figures.parse returned parsed and parsed == drawn }

fn read_table(path: Path?, out: Path?) -> Text {
  claim if succeeds and out is not none { last holds_table returned false }

  bytes = io.reader_or_stdin(path).read_all()
  if out is some(output) and holds_table(output, path, bytes) {
    fail Failure { exit: :bad_request, message: "--out would overwrite the table" }
  }

  bytes.into_text() else fail Failure { exit: :bad_table, message: "the table isn't UTF-8 text" }
}

// Whether the table came from this file. `source` is none for standard input.
fn holds_table(file: Path, source: Path?, bytes: [u8]) -> Bool {
  found = io.stat(file) else return false
  if found.kind is not :file { return false }

  is_source = match source {
    some(path) => io.is_same_file(path, file)
    none => Stdin.stat_file() is :ok(input) and input.is_same_file(found)
  }

  // A pipe doesn't say where its bytes came from, and may have skipped the first lines.
  is_source or ends_with(file, found.size, bytes)
}

// A file that can't be read may still be replaced, and is taken to end some other way.
fn ends_with(file: Path, size: Int, bytes: [u8]) -> Bool {
  if bytes.is_empty() or size < bytes.size { return false }
  opened = io.open(file) catch io.Error { reason: :denied, .. } { return false }
  opened.read_exact(size - bytes.size, bytes.size) is some(ending) and ending == bytes
}

fn requested_worth(tile: Str, rows: [Row]) -> Worth {
  asked = amount.parse(tile) catch problem {
    fail Failure { exit: :bad_request, message: "--tile {problem.message}" }
  }

  worth = Worth.of(asked) else fail Failure { exit: :bad_request, message: "--tile can't be 0" }
  if not tally.fits(rows, worth, tally.max_tiles) {
    message = "--tile {tile} would take more than {tally.max_tiles.with_commas()} tiles"
    fail Failure { exit: :bad_request, message }
  }

  worth
}

fn run(options: Options) {
  claim before read_table(_, checked) { identical(checked, options.out?.path()) }
  claim before io.save_or_print(written, _) { identical(written, options.out?.path()) }

  out = options.out?.path()
  text = read_table(options.file?.path(), out) catch io.Error(e) {
    fail Failure { exit: :bad_request, message: "{e}" }
  }

  parsed = figures.parse(text, options.header) catch e {
    fail Failure { exit: :bad_table, message: e.message }
  }

  worth = match options.tile {
    some(tile) => requested_worth(tile, parsed.rows)
    none => tally.choose_worth(parsed.rows)
  }

  svg = picture.draw(parsed, worth, options.title)
  io.save_or_print(out, add => add(svg)) catch e {
    fail Failure { exit: :lost_output, message: "couldn't write the picture: {e}" }
  }
}

fn main() -> u8 {
  options = cli.read<Options>("goat") catch e { return cli.report(e) }
  run(options) catch failure {
    return io.report(failure.exit.code, "goat: {system.unquoted_line(failure.message)}")
  }

  0
}
