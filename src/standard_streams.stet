// Tells which files standard output and error go to, so that a report never replaces one.
import io
import unix { Terminal }
import ./medium { medium_of }

// The command shares these with the wrapper and the supervisor.
pub table Stream | descriptor: Int {
  output         | 1
  error          | 2
}

pub fn Stream.path(self) -> Path {
  match self {
    :output => "/proc/self/fd/1"
    :error => "/proc/self/fd/2"
  }
}

// Describes the file that the stream goes to, even if that has lost its name.
pub fn Stream.stat(self) -> io.Stat { io.stat(@path()) else fail io.error(@path(), :missing) }

fn Stream.is_terminal(self) -> Bool {
  Terminal.is_terminal(if self is :output { :output } else { :error })
}

// Whether the stream was seen to go to this file, or else to another.
spec fn Stream.was_seen(self, file: io.Stat, is_there: Bool) -> Bool {
  any Stream.stat(stream) returned its {
    stream == self and is_there == (its.device == file.device and its.inode == file.inode)
  }
}

fn Stream.goes_to(self, file: io.Stat) -> Bool {
  (not medium_of(file).may_be_sink or @is_terminal()) and @stat().is_same_file(file)
}

// Returns the stream that goes to this file, by whatever name. A device other than a terminal is
// written by its name, as that destroys nothing, and /dev/null takes the place of a stream that's
// closed.
pub fn stream_to(path: Path) -> Stream? {
  // It only finds none if there's no file to destroy, or both streams were seen to go elsewhere.
  claim if succeeds {
    any io.stat(given) returned found {
      identical(given, path) and match (found, result) {
        (some(file), some(stream)) => stream.was_seen(file, is_there: true)
        (some(file), none) => file.kind is :char_device
          or every stream: Stream { stream.was_seen(file, is_there: false) }
        (none, _) => result is none
      }
    }
  }

  file = try io.stat(path)
  if Stream.output.goes_to(file) { return :output }
  if Stream.error.goes_to(file) { :error } else { none }
}
