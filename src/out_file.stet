// Keeps --out from replacing anything but an empty file or a picture.
import io
import ./failures { BadRequest }

// Fails unless the picture may be written to this file. `source` is the table's file, if it's
// named.
pub fn check(file: Path, source: Path?) {
  {
    if not has_contents(file) { return }

    if source is some(path) and io.is_same_file(path, file) {
      fail BadRequest { message: "--out would overwrite the table" }
    }

    if not is_own_stream(file) and not is_picture(file) {
      fail BadRequest { message: "--out would overwrite a file that isn't a picture" }
    }
  } catch io.Error(e) {
    fail BadRequest { message: "--out can't be checked: {e}" }
  }
}

// What's written to these is printed, wherever the shell has sent them, and replaces no file.
pub fn is_own_stream(path: Path) -> Bool {
  path.display() is "/dev/stdout" | "/dev/stderr" | "/dev/fd/1" | "/dev/fd/2"
}

// It's false for a pipe or a device.
fn has_contents(path: Path) -> Bool {
  io.stat(path) is some(found) and found.kind is :file and found.size > 0
}

// Whether the file begins as this program's pictures do. Any that doesn't is spared, whatever it
// holds, while another program's SVG that begins this way isn't.
fn is_picture(file: Path) -> Bool {
  opening = `<svg xmlns="`
  io.open(file).read_exact(0, opening.size) is some(start) and start == opening.bytes
}
