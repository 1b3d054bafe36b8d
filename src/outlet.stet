// Writes the report and the wrapper's messages where they're wanted, without destroying what the
// command has printed, or waiting for ever for a reader.
import exec { Exec }
import file_changes
import io
import net { Conn }
import tasks
import unix { FileControl, Stderr, Terminal }
import ./patience { Patience }
import ./procfs
import ./relay
import ./report_file

const interval_while_stalled = 50ms

// A socket only makes room once a whole piece has been read, so a larger one would hide a slow
// reader's progress.
const piece_size = 4096

pub type Outlet {
  patience: Patience,
  // These have been given up on, and aren't waited for again under another name.
  stalled: List<io.Stat> = [],
}

pub fn Outlet.new(take patience: Patience) -> Outlet { Outlet { patience } }

// The command shares these with the wrapper.
pub table Stream | descriptor: Int {
  output         | 1
  error          | 2
}

fn Stream.path(self) -> Path {
  match self {
    :output => "/proc/self/fd/1"
    :error => "/proc/self/fd/2"
  }
}

// Describes the file that the stream goes to, even if that has lost its name.
pub fn Stream.stat(self) -> io.Stat { io.stat(@path()) else fail io.error(@path(), :missing) }

fn Stream.is_terminal(self) -> Bool {
  Terminal.is_terminal(if self is :output { :output } else { :error })
}

fn Outlet.fail_if_given_up(edit self, path: Path, stalled_since: MonotonicTime) {
  file = io.stat(path) catch _ { none }  // That only loses the means to know it again.
  if file is some(it) and @stalled.any(other => other.is_same_file(it)) {
    fail io.error(path, :busy)
  }

  if not @patience.has_run_out(stalled_since) { return }
  if file is some(it) { @stalled.push(it) }
  fail io.error(path, :busy)
}

// Sends the text to a pipe, a socket or a device, for as long as that keeps taking it.
fn Outlet.send(edit self, path: Path, to: Conn, text: Str, take stalled_since: MonotonicTime) {
  claim before net.write_counted(_, piece, idle) {
    sent = net.write_counted.calls.sum(call => call.result?.1 else 0)
    idle <= 50ms and piece.is_prefix_of(text.bytes[sent..])
  }

  claim if succeeds {
    net.write_counted.calls.sum(call => call.result?.1 else 0) == text.size
  }

  var rest = text.bytes
  while not rest.is_empty() {
    (end, count) = net.write_counted(to, rest.first_items(piece_size), idle: interval_while_stalled)
    if end is :closed { fail io.error(path, :closed) }
    rest = rest[count..]
    if count > 0 {
      stalled_since = Clock.monotonic()
    } else {
      @fail_if_given_up(path, stalled_since)
    }
  }
}

// Adds the text after all that has been written there.
pub fn Outlet.add(edit self, stream: Stream, text: Str) {
  claim if succeeds {
    Outlet.send returned _ or io.write_stdout returned _ or Stderr.write returned :done
  }

  path = stream.path()
  file = some(stream.stat()) catch _ { none }  // The message may be that /proc is missing.
  if file?.kind != :file {
    return match Exec.standard_stream(if stream is :output { :output } else { :error }) {
      :ok(connection) => @send(path, connection, text, Clock.monotonic())
      :failed(cause) => fail io.error(path, cause)
    }
  }

  // A stream is left behind when its file is opened again and written, as by `echo > /dev/stderr`.
  // This switches the stream itself to appending.
  if procfs.position_of(stream.descriptor) != file?.size
      and FileControl.open_append(:path(path), 0o666) is :failed(cause) {
    fail io.error(path, cause)
  }

  match stream {
    :output => io.write_stdout(text)
    :error => if Stderr.write(text) is :failed(cause) { fail io.error(path, cause) }
  }
}

// Whether the stream was seen to go to this file, or else to another.
spec fn Stream.was_seen(self, file: io.Stat, is_there: Bool) -> Bool {
  any Stream.stat(stream) returned its {
    stream == self and is_there == (its.device == file.device and its.inode == file.inode)
  }
}

fn Stream.goes_to(self, file: io.Stat) -> Bool {
  (file.kind is not :char_device or @is_terminal()) and @stat().is_same_file(file)
}

// Returns the stream that goes to this file, by whatever name. A device other than a terminal is
// written by its name, as that destroys nothing, and /dev/null takes the place of a stream that's
// closed.
pub fn stream_to(path: Path) -> Stream? {
  // It only finds none if there's no file to destroy, or both streams were seen to go elsewhere.
  claim if succeeds {
    any io.stat(given) returned found {
      identical(given, path) and match (found, result) {
        (some(file), some(stream)) => stream.was_seen(file, is_there: true)
        (some(file), none) => file.kind is :char_device
          or every stream: Stream { stream.was_seen(file, is_there: false) }
        (none, _) => result is none
      }
    }
  }

  file = try io.stat(path)
  if Stream.output.goes_to(file) { return :output }
  if Stream.error.goes_to(file) { :error } else { none }
}

// Creates or empties a file that's only for the report.
pub fn clear(path: Path) {
  // Opening one of these can block, or look to its reader like a whole, empty report.
  if io.stat(path)?.kind is some(:pipe | :char_device | :block_device) { return }
  if stream_to(path) is none { report_file.empty(path) }
}

pub fn Outlet.write(edit self, path: Path, text: Str) {
  claim if succeeds {
    Outlet.add returned _
      or Outlet.send returned _
      or file_changes.save_by_writer returned _
      or io.save_or_print returned _
  }

  // Only a standard stream is opened or written once the wrapper has been found to be dead.
  claim before Exec.open_stream(_, _) { last relay.is_wrapper_alive returned true }
  claim before report_file.save(_, _) { last relay.is_wrapper_alive returned true }
  claim before io.save_or_print(_, _) { last relay.is_wrapper_alive returned true }

  if stream_to(path) is some(stream) { return @add(stream, text) }

  began = Clock.monotonic()
  loop {
    report_file.fail_if_disowned()
    kind = io.stat(path)?.kind
    if kind is not some(:pipe | :char_device) { return report_file.save(path, text) }
    match Exec.open_stream(path, :writes) {
      :ok(connection) => return @send(path, connection, text, began)
      :failed(:closed) => @fail_if_given_up(path, began)  // The pipe has no reader yet.

      // It's no terminal, and so has no reader.
      :failed(:invalid) if kind == :char_device => return io.save_or_print(path, add => add(text))
      :failed(cause) => fail io.error(path, cause)
    }

    _ = tasks.sleep(interval_while_stalled)
  }
}
