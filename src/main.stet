// The command: reads a table, and prints or saves its mosaic, or prints its counts.
import cli
import io
import system
import ./amount
import ./counts
import ./failures { BadRequest, LostOutput, Unreadable }
import ./figures { Stall }
import ./gathering
import ./picture
import ./plain
import ./query
import ./rounding { Worth }
import ./tally
import ./till

// Draws a CSV of names, before and after figures as an SVG mosaic of bitten shadows and a goat.
data Options {
  file: cli.FileOrDash?,  // the table, or else standard input
  out: cli.File?,  // save the picture here, in place of printing it
  tile: Text?,  // what one tile is worth, such as 5 or 0.25
  title: Text = picture.usual_title,  // the words at the top
  header: Bool,  // the first row is a header, even if it looks like figures
  by: Text?,  // read an export, and sum its rows by the names in this column
  before: Text?,  // the export's column of first amounts
  after: Text?,  // the export's column of second amounts
  // count just the rows with this value, or with any that's given for its heading
  only: List<Text>,
  // leave out the rows with this value. In either filter, a final * matches any ending
  skip: List<Text>,
  top: Text?,    // keep the N stalls that lost the most, and gather the rest into one
  counts: Bool,  // print each stall's figures and tiles as CSV, in place of the picture
}

Options is cli.Cli {
  file as "TABLE",
  out as "-o --out FILE",
  tile as "--tile WORTH",
  by as "--by HEADING",
  before as "--before HEADING",
  after as "--after HEADING",
  only as "--only HEADING=VALUE",
  skip as "--skip HEADING=VALUE",
  top as "--top N"
}

// The picture is the only file that's written, once, and only after the table has been accepted.
claim never uses files except [files.read, io.save_or_print]

claim before io.save_or_print(_, _) {
  read_table returned _
    and (plain.parse returned _ or till.parse returned _)
    and not io.save_or_print called
}

// It replaces nothing but an empty file or a picture.
claim before io.save_or_print(out, _) {
  if out is some(file) {
    is_own_stream(file) or has_contents(file) returned false or is_picture(file) returned true
  }
}

// What's drawn is the whole of what was read, once any small stalls are gathered.
claim before plain.parse(text, _) { last read_table returned read and read == text }
claim before till.parse(text, _) { last read_table returned read and read == text }

claim before gathering.keep_top(given, _) {
  (last plain.parse returned parsed and parsed == given)
    or (last till.parse returned summed and summed == given)
}

claim before picture.draw(drawn, _, _) { last gathering.keep_top returned shown and shown == drawn }

// So is what's counted, and a picture from the same run has the same stalls and the same worth.
claim before picture.draw(_, _, _) { not counts.write called }

claim before counts.write(stalls, worth) {
  (last gathering.keep_top returned shown and shown.stalls == stalls)
    and every picture.draw(drawn, drawn_worth, _) returned _ {
      drawn.stalls == stalls and drawn_worth == worth
    }
}

fn read_table(path: Path?, out: Path?) -> Text {
  claim if succeeds and out is not none { check_output returned _ }
  claim before check_output(file, source) { identical(some(file), out) and identical(source, path) }

  bytes = io.reader_or_stdin(path).read_all()
  if out is some(output) { check_output(output, path) }
  if bytes.find_invalid_utf8() is some(at) {
    line = 1 + bytes[..at].count(byte => byte == '\n')
    fail Unreadable.at(line, "the table isn't UTF-8 text")
  }

  bytes.into_text() else panic("no byte is invalid")
}

// Fails unless the picture may be written to this file. `source` is none for standard input.
fn check_output(file: Path, source: Path?) {
  {
    if not has_contents(file) { return }

    if source is some(path) and io.is_same_file(path, file) {
      fail BadRequest { message: "--out would overwrite the table" }
    }

    if not is_own_stream(file) and not is_picture(file) {
      message = "--out would overwrite a file that isn't a picture"
      fail BadRequest { message }
    }
  } catch io.Error(e) {
    fail BadRequest { message: "--out can't be checked: {e}" }
  }
}

// What's written to these is printed, wherever the shell has sent them, and replaces no file.
fn is_own_stream(path: Path) -> Bool {
  path.display() is "/dev/stdout" | "/dev/stderr" | "/dev/fd/1" | "/dev/fd/2"
}

// It's false for a pipe or a device.
fn has_contents(path: Path) -> Bool {
  io.stat(path) is some(found) and found.kind is :file and found.size > 0
}

// No table begins this way, since a quote can't be in the middle of a cell.
fn is_picture(file: Path) -> Bool {
  opening = `<svg xmlns="`
  io.open(file).read_exact(0, opening.size) is some(start) and start == opening.bytes
}

fn requested_worth(tile: Str, stalls: [Stall]) -> Worth {
  asked = amount.parse(tile) catch problem {
    fail BadRequest { message: "--tile {problem.message}" }
  }

  worth = Worth.of(asked) else fail BadRequest { message: "--tile can't be 0" }
  if not tally.fits(stalls, worth, tally.max_tiles) {
    message = "--tile {tile} would take more than {tally.max_tiles.with_commas()} tiles"
    fail BadRequest { message }
  }

  worth
}

// A number that's too large for a Size keeps every stall, just as the largest Size does.
fn requested_top(top: Text?) -> Size? {
  claim if succeeds { (result is none) == (top is none) }

  text = try top
  if text.bytes.parse_size_clamped() is some(number) and number >= 1 { return number }
  message = "--top takes a whole number, 1 or more, and not \"{text}\""
  fail BadRequest { message }
}

fn run(options: Options) {
  claim before read_table(_, checked) { identical(checked, options.out?.path()) }
  claim before io.save_or_print(written, _) { identical(written, options.out?.path()) }
  claim before gathering.keep_top(_, count) { (count is none) == (options.top is none) }

  // No counts are printed unless the picture, if there's to be one, has been saved.
  claim before counts.write(_, _) { options.out is none or io.save_or_print returned _ }

  wanted = query.from_options(options.by, options.before, options.after, options.only, options.skip)

  top = requested_top(options.top)
  out = options.out?.path()
  text = read_table(options.file?.path(), out) catch io.Error(e) {
    fail BadRequest { message: "{e}" }
  }

  parsed = match wanted {
    some(asked) => till.parse(text, asked)
    none => plain.parse(text, options.header)
  }

  shown = gathering.keep_top(parsed, top)

  worth = match options.tile {
    some(tile) => requested_worth(tile, shown.stalls)
    none => tally.choose_worth(shown.stalls)
  }

  if out is not none or not options.counts {
    svg = picture.draw(shown, worth, options.title)

    // A large picture takes a minute to draw, and the file may have been written since its check.
    if out is some(file) { check_output(file, options.file?.path()) }
    io.save_or_print(out, add => add(svg)) catch e {
      fail LostOutput { message: "couldn't write the picture: {e}" }
    }
  }

  // These come last, so that a run that can't save its picture prints none.
  if options.counts {
    listing = counts.write(shown.stalls, worth)
    io.with_stdout(add => add(listing)) catch e {
      fail LostOutput { message: "couldn't write the counts: {e}" }
    }
  }
}

fn report(exit_code: u8, message: Str) -> u8 {
  io.report(exit_code, "goat: {system.unquoted_line(message)}")
}

fn main() -> u8 {
  options = cli.read<Options>("goat") catch e { return cli.report(e) }
  run(options) catch failure {
    return match failure {
      Unreadable(e) => report(1, e.message)
      BadRequest(e) => report(2, e.message)
      LostOutput(e) => report(3, e.message)
    }
  }

  0
}
