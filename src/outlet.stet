// Writes to a standard stream, a pipe or a terminal, without destroying what the command has
// printed, or waiting for ever for a reader.
import exec { Exec }
import io
import net { Conn }
import tasks
import unix { FileControl, Stderr }
import ./medium { medium_of }
import ./patience { Patience }
import ./procfs
import ./standard_streams { Stream }

const interval_while_stalled = 50ms

// A socket only makes room once a whole piece has been read, so a larger one would hide a slow
// reader's progress.
const piece_size = 4096

pub type Outlet {
  pub patience: Patience,
  // These have been given up on, and aren't waited for again under another name.
  stalled: List<io.Stat> = [],
}

pub fn Outlet.new(take patience: Patience) -> Outlet { Outlet { patience } }

fn Outlet.fail_if_given_up(edit self, path: Path, stalled_since: MonotonicTime) {
  file = io.stat(path) catch _ { none }  // That only loses the means to know it again.
  if file is some(it) and @stalled.any(other => other.is_same_file(it)) {
    fail io.error(path, :busy)
  }

  if not @patience.has_run_out(stalled_since) { return }
  if file is some(it) { @stalled.push(it) }
  fail io.error(path, :busy)
}

// Waits a moment for a pipe that has had no reader since that time.
pub fn Outlet.wait_for_reader(edit self, path: Path, stalled_since: MonotonicTime) {
  @fail_if_given_up(path, stalled_since)
  _ = tasks.sleep(interval_while_stalled)
}

// Sends the text to a pipe, a socket or a device, for as long as that keeps taking it.
pub fn Outlet.send(edit self, path: Path, to: Conn, text: Str, take stalled_since: MonotonicTime) {
  claim before net.write_counted(_, piece, idle) {
    sent = net.write_counted.calls.sum(call => call.result?.1 else 0)
    idle <= 50ms and piece.is_prefix_of(text.bytes[sent..])
  }

  claim if succeeds {
    net.write_counted.calls.sum(call => call.result?.1 else 0) == text.size
  }

  var rest = text.bytes
  while not rest.is_empty() {
    (end, count) = net.write_counted(to, rest.first_items(piece_size), idle: interval_while_stalled)
    if end is :closed { fail io.error(path, :closed) }
    rest = rest[count..]
    if count > 0 {
      stalled_since = Clock.monotonic()
    } else {
      @fail_if_given_up(path, stalled_since)
    }
  }
}

// Adds the text after all that has been written there.
pub fn Outlet.print(edit self, stream: Stream, text: Str) {
  claim if succeeds {
    Outlet.send returned _ or io.write_stdout returned _ or Stderr.write returned :done
  }

  path = stream.path()
  file = some(stream.stat()) catch _ { none }  // The message may be that /proc is missing.
  if not medium_of(file).never_stalls {
    return match Exec.standard_stream(if stream is :output { :output } else { :error }) {
      :ok(connection) => @send(path, connection, text, Clock.monotonic())
      :failed(cause) => fail io.error(path, cause)
    }
  }

  // A stream is left behind when its file is opened again and written, as by `echo > /dev/stderr`.
  // This switches the stream itself to appending.
  if procfs.position_of(stream.descriptor) != file?.size
      and FileControl.open_append(:path(path), 0o666) is :failed(cause) {
    fail io.error(path, cause)
  }

  match stream {
    :output => io.write_stdout(text)
    :error => if Stderr.write(text) is :failed(cause) { fail io.error(path, cause) }
  }
}
