import cli
import io
import system
import ./ladder

// Checks a ladder of signals.
data Options {
  ladder: Text = "TERM:10s,KILL",  // the signals to send, each with its grace period
}

Options is cli.Cli { ladder as "-l --ladder STEPS" }

fn main() -> u8 {
  options = cli.read<Options>("escalate") catch e { return cli.report(e) }
  _ = ladder.parse(options.ladder) catch e {
    return io.report(125, "escalate: --ladder: {system.unquoted_line(e.message())}")
  }

  0
}
