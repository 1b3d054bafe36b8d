// Writes the report where it's wanted, without destroying what the command has printed.
import io
import unix { FileControl, Stderr }
import ./procfs

// The command shares these with the wrapper.
pub table Stream | descriptor: Int {
  output         | 1
  error          | 2
}

fn Stream.path(self) -> Path {
  match self {
    :output => "/proc/self/fd/1"
    :error => "/proc/self/fd/2"
  }
}

// Describes the file that the stream goes to, even if that has lost its name.
pub fn Stream.stat(self) -> io.Stat { io.stat(@path()) else fail io.error(@path(), :missing) }

// A stream is left behind when its file is opened again and written, as by `echo > /dev/stderr`.
fn Stream.is_left_behind(self) -> Bool {
  file = @stat() catch _ { return false }  // Nothing shows that it is, and the report is wanted.
  file.kind is :file and procfs.position_of(@descriptor) != file.size
}

// Adds the text after all that has been written there.
pub fn Stream.add(self, text: Str) {
  // This switches the stream itself to appending.
  if @is_left_behind() and FileControl.open_append(:path(@path()), 0o666) is :failed(cause) {
    fail io.error(@path(), cause)
  }

  match self {
    :output => io.write_stdout(text)
    :error => if Stderr.write(text) is :failed(cause) { fail io.error(@path(), cause) }
  }
}

// Whether the stream was seen to go to this file, or else to another.
spec fn Stream.was_seen(self, file: io.Stat, is_there: Bool) -> Bool {
  any Stream.stat(stream) returned its {
    stream == self and is_there == (its.device == file.device and its.inode == file.inode)
  }
}

// Returns the stream that goes to this file, by whatever name. A device is written by its name, as
// that destroys nothing, and /dev/null takes the place of a stream that's closed.
pub fn stream_to(path: Path) -> Stream? {
  // It only finds none if there's no file to destroy, or both streams were seen to go elsewhere.
  claim if succeeds {
    any io.stat(given) returned found {
      identical(given, path) and match (found, result) {
        (some(file), some(stream)) => stream.was_seen(file, is_there: true)
        (some(file), none) => file.kind is :char_device
          or every stream: Stream { stream.was_seen(file, is_there: false) }
        (none, _) => result is none
      }
    }
  }

  file = try io.stat(path)
  if file.kind is :char_device { return none }
  if Stream.output.stat().is_same_file(file) { return :output }
  if Stream.error.stat().is_same_file(file) { :error } else { none }
}

// Creates or empties a file that's only for the report. It's saved just as the report will be, so
// this fails wherever that would.
pub fn clear(path: Path) {
  // Opening one of these can block, or look to its reader like a whole, empty report.
  if io.stat(path)?.kind is some(:pipe | :char_device | :block_device) { return }
  if stream_to(path) is none {
    io.save_or_print(path, _ => {})
  }
}

pub fn write(path: Path, text: Str) {
  if stream_to(path) is some(stream) { return stream.add(text) }
  io.save_or_print(path, add => add(text))
}
