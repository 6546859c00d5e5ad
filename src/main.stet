// The command: reads a table, and prints or saves its mosaic, or prints its counts.
import cli
import io
import system
import ./counts
import ./failures { BadRequest, LostOutput, Unreadable }
import ./figures { Figures }
import ./gathering
import ./options { Options }
import ./out_file
import ./picture
import ./plain
import ./query { Query }
import ./sheet
import ./till

// The picture is the only file that's written, once, and only after the table has been accepted.
claim never uses files except [files.read, io.save_or_print]

claim before io.save_or_print(_, _) {
  read_table returned _
    and (plain.parse returned _ or till.parse returned _)
    and not io.save_or_print called
}

// It replaces nothing but an empty file or a picture.
claim before io.save_or_print(out, _) {
  if out is some(file) {
    out_file.is_own_stream(file)
      or out_file.has_contents(file) returned false
      or out_file.is_picture(file) returned true
  }
}

// What's drawn is the whole of what was read, once any small stalls are gathered.
claim before sheet.decode(bytes) { last read_table returned read and read == bytes }
claim before plain.parse(text, _) { last sheet.decode returned decoded and decoded == text }
claim before till.parse(text, _) { last sheet.decode returned decoded and decoded == text }

claim before gathering.keep_top(given, _) {
  (last plain.parse returned parsed and parsed == given)
    or (last till.parse returned summed and summed == given)
}

claim before picture.draw(drawn, _, _) { last gathering.keep_top returned shown and shown == drawn }

// So is what's counted, and a picture from the same run has the same stalls and the same worth.
claim before picture.draw(_, _, _) { not counts.write called }

claim before counts.write(stalls, worth) {
  (last gathering.keep_top returned shown and shown.stalls == stalls)
    and every picture.draw(drawn, drawn_worth, _) returned _ {
      drawn.stalls == stalls and drawn_worth == worth
    }
}

fn run(options: Options) {
  claim before gathering.keep_top(_, count) { (count is none) == (options.top is none) }

  // The file that's checked and saved is the one that --out names, and it's checked early too.
  claim before io.save_or_print(written, _) { identical(written, options.out?.path()) }
  claim before sheet.decode(_) { options.out is none or out_file.check returned _ }
  claim before out_file.check(file, source) {
    identical(some(file), options.out?.path()) and identical(source, options.file?.path())
  }

  // No counts are printed unless the picture, if there's to be one, has been saved.
  claim before counts.write(_, _) { options.out is none or io.save_or_print returned _ }

  query = options.requested_query()
  top = options.requested_top()
  source = options.file?.path()
  out = options.out?.path()
  bytes = read_table(source)

  // Whatever piped the table in may have been writing this file too, so the check waits for the
  // table's end. It's no later, so that a bad --out is reported ahead of any fault in the table.
  if out is some(file) { out_file.check(file, source) }

  shown = gathering.keep_top(parse(sheet.decode(bytes), query, options.header), top)
  worth = options.worth_for(shown.stalls)
  if out is not none or not options.counts {
    write_picture(picture.draw(shown, worth, options.title), out, source)
  }

  if options.counts { print_counts(counts.write(shown.stalls, worth)) }
}

// `source` is none for standard input.
fn read_table(source: Path?) -> List<u8> {
  io.reader_or_stdin(source).read_all() catch e { fail BadRequest { message: "{e}" } }
}

fn parse(text: Str, query: Query?, has_header: Bool) -> Figures {
  match query {
    some(asked) => till.parse(text, asked)
    none => plain.parse(text, has_header)
  }
}

// Prints the picture if there's no `out`.
fn write_picture(svg: Str, out: Path?, source: Path?) {
  // A large picture takes a minute to draw, and the file may have been written since its check.
  if out is some(file) { out_file.check(file, source) }
  io.save_or_print(out, add => add(svg)) catch e {
    fail LostOutput { message: "couldn't write the picture: {e}" }
  }
}

fn print_counts(listing: Str) {
  io.with_stdout(add => add(listing)) catch e {
    fail LostOutput { message: "couldn't write the counts: {e}" }
  }
}

fn report(exit_code: u8, message: Str) -> u8 {
  io.report(exit_code, "goat: {system.unquoted_line(message)}")
}

fn main() -> u8 {
  options = cli.read<Options>("goat") catch e { return cli.report(e) }
  run(options) catch failure {
    return match failure {
      Unreadable(e) => report(1, e.message)
      BadRequest(e) => report(2, e.message)
      LostOutput(e) => report(3, e.message)
    }
  }

  0
}
