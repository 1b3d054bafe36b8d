import cli
import exec { Exec }
import file_changes
import io
import sockets { SignalQueue, Signals }
import system { Disk }
import unix { FileControl, ProcessControl, SignalKind, Stderr }
import ./host { Host }
import ./ladder { Ladder }
import ./linux { StartError }
import ./outlet { Outlet }
import ./patience { Patience }
import ./relay
import ./report { Report }
import ./report_file
import ./report_text
import ./standard_streams { Stream, stream_to }
import ./supervise { Leftovers, Linger }

// No signal is ever sent to a bare pid, which could have been reused.
claim never uses ProcessControl except [ProcessControl.signal_exact]

// So the claims on supervise.run cover every signal of the ladder.
claim never uses Host.signal except [supervise.run]

// The run gets the user's deadline, ladder and options, and the family of the one command that was
// started.
claim before supervise.run(family, deadline, steps, leftovers) {
  supervise.run never called
    and linux.start.calls.size == 1
    and last linux.start returned started
    and identical(family, started.1)
    and any cli.read<Options>(_, _, _, _, _) returned options {
      deadline == options.deadline
        and ladder.parse(options.ladder) returned steps
        and leftovers.linger == options.linger
        and leftovers.names_to_spare == options.spare.map(name => name.text())
    }
}

// No file is replaced or emptied until it's been found not to be standard output's or error's.
claim never uses files except [
  files.read,
  io.save_or_print,
  file_changes.save_by_writer,
  file_changes.Writer.add,
  file_changes.Writer.sync,
  io.sync_parent,
  io.open_to_write,
  Disk.lock,
  FileControl.open_append,
  exec.start,
  exec.start_detached,
  Exec.open_stream,
]

claim before io.save_or_print(out, _) { out is some(path) and last stream_to(path) returned none }

claim before file_changes.save_by_writer(path, _, _) { last stream_to(path) returned none }

// Each of these writes waits for as long as a reader likes, so only a plain file gets them, or else
// the answer to a request for help.
claim never uses Log except [Stderr.write]
claim never uses Console except [cli.read, io.write_stdout, io.save_or_print]
claim never uses Stdout except [cli.read, io.write_stdout, io.save_or_print]

claim before Stderr.write(_) {
  last Stream.stat(stream) returned its and stream is :error and its.kind is :file
}

claim before io.write_stdout(_) {
  last Stream.stat(stream) returned its and stream is :output and its.kind is :file
}

claim before io.save_or_print(out, _) {
  out is some(path)
    and any io.stat(given) returned found { identical(given, path) and found?.kind != :pipe }
}

// These are the codes of timeout(1) and the shell.
const wrapper_failed: u8 = 125
const not_runnable: u8 = 126
const not_found: u8 = 127

type Deadline = Duration where it > 0s, "has to be more than zero"
type Names = List<cli.AnyText> where it.all(name => name.text() != ""), "can't be empty"

// Runs a command. If it or any of its descendants is still there at the deadline, such as 90s or
// 10m, stops them through a ladder of signals.
data Options {
  ladder: Text = "TERM:10s,KILL",  // the signals to send, each with its grace period
  linger: Linger?,  // once the command has ended, give what it left behind only this much longer
  spare: Names,  // once the command has ended, spare what has this name or argument
  foreground: Bool,  // keep the command in this process group, so that it can read the terminal
  preserve_status: Bool,  // exit with an overdue command's own status, unless that's 0
  report: cli.File?,  // write the report here, and not to standard error
  json: Bool,  // write the report as JSON
  quiet: Bool,  // print no report to standard error if nothing had to be signaled
  deadline: Deadline,
  command: cli.Rest,
}

Options is cli.Cli {
  ladder as "-l --ladder STEPS"
  linger as "--linger TIME"
  spare as "--spare NAME"
  foreground as "-f --foreground"
  report as "-r --report FILE"
  quiet as "-q --quiet"
  deadline as "DEADLINE"
  command as "COMMAND"
}

fn complain(edit out: Outlet, exit_code: u8, message: Str) -> u8 {
  // There's nowhere left to say that this failed.
  out.print(:error, "escalate: {system.unquoted_line(message).unquoted()}\n") catch _ {}
  exit_code
}

// With no deadline to go by, this gives up on a reader as an overdue run does.
fn refuse(error: cli.Error) -> u8 {
  sockets.receive_signals([], signals => {
    var out = Outlet.new(Patience.new(signals, time_left: 0s))
    complain(edit out, wrapper_failed, "{error.text().unquoted()} (see --help)")
  })
}

fn explain(edit out: Outlet, error: StartError, program: Str) -> u8 {
  (exit_code, problem) = match error {
    :not_found => (not_found, "command not found")
    :not_runnable => (not_runnable, "can't be run")
    :cannot_start(cause) => (wrapper_failed, "couldn't start: {cause}")
    :cannot_watch => (wrapper_failed, "can't be watched through /proc")
  }

  complain(edit out, exit_code, "{program}: {problem}")
}

fn explain_lost_report(edit out: Outlet, exit_code: u8, error: io.Error) -> u8 {
  complain(edit out, exit_code, "couldn't write the report: {error.unquoted()}")
}

spec fn has_lost_report() -> Bool { report_file.write failed _ or Outlet.print failed _ }

// Writes the report to the --report file, or to standard error if there's none or that fails.
// Returns the exit code.
fn deliver(edit out: Outlet, report: Report, options: Options) -> u8 {
  claim result == if report.exit_code == 0 and has_lost_report() { 125 } else { report.exit_code }

  // It's only a success if the report went out, or none was wanted.
  claim result != 0
    or report_file.write returned _
    or Outlet.print returned _
    or options.quiet and options.report is none and report.steps.is_empty()

  text = if options.json { report.json() } else { report_text.render(report) }

  // A lost report mustn't pass for a success, or hide the command's own failure.
  code_if_lost = if report.exit_code == 0 { wrapper_failed } else { report.exit_code }
  file = options.report else {
    if options.quiet and report.steps.is_empty() { return report.exit_code }
    out.print(:error, text) catch _ { return code_if_lost }
    return report.exit_code
  }

  report_file.write(edit out, file.path(), text) catch e {
    out.print(:error, text) catch _ {}  // The report is lost already.
    return match e {
      io.Error(error) => explain_lost_report(edit out, code_if_lost, error)
      report_file.Disowned(_) => code_if_lost
    }
  }

  report.exit_code
}

// This is what the process that the user started does.
fn run_wrapper(edit out: Outlet, options: Options, signals: SignalQueue) -> u8 {
  // Nothing is started until the report file has been saved anew, unless it's a log, or of a kind
  // that holds no earlier report.
  claim before relay.run(_, _) {
    if options.report is some(file) {
      io.save_or_print(some(file.path())) returned _
        or stream_to(file.path()) returned some(_)
        or any io.stat(path) returned some(found) {
          identical(path, file.path()) and found.kind is :pipe | :char_device | :block_device
        }
    }
  }

  if options.report is some(file) {
    report_file.clear(file.path()) catch e {
      return explain_lost_report(edit out, wrapper_failed, e)
    }
  }

  relay.run(options.foreground, signals)
}

// This is what the process that the wrapper started does.
fn run_supervisor(
  edit out: Outlet,
  options: Options,
  command: Command,
  steps: Ladder,
  signals: SignalQueue,
) -> u8 {
  // Dying of a signal shows the shell the same code.
  claim if succeeds {
    every Signals.exit_with_signal(kind) returned _ { result == 128 + kind.number }
  }

  // A shell only stops its script at Ctrl-C if the program dies of INT. So the wrapper never just
  // exits with that signal's code, unless the command did, or it's an overdue command's status.
  claim after supervise.run(_, _, _, _) returned outcome {
    if succeeds and result == 130 and outcome.family.members[0].status() != :exited(130) {
      Signals.exit_with_signal(:int) called
        or options.preserve_status and outcome.is_overdue_death_by_int()
    }
  }

  // The supervisor only dies of a signal that told it to stop, or of an INT that ended the command
  // with no help from the ladder. So an overdue command's status is always passed on by a plain
  // exit.
  claim before Signals.exit_with_signal(kind) {
    last supervise.run returned outcome
      and (outcome.trigger?.cause == :interrupt(kind)
        or kind is :int and outcome.family.members[0].own_status() == :killed(2))
  }

  (kernel, family) = linux.start(command, options.foreground, signals)
  leftovers = Leftovers {
    linger: options.linger,
    names_to_spare: options.spare.map(name => name.text()),
  }

  outcome = with Host = kernel { supervise.run(family, options.deadline, steps, leftovers) }
  out.patience.catch_up(time_left: options.deadline - outcome.ended_at, outcome.was_told_to_stop)
  exit_code = deliver(edit out, Report.of(outcome, options.preserve_status), options)

  // In the foreground, Ctrl-C may end the command before the ladder can start.
  died_of_int = outcome.family.command().own_status() == :killed(SignalKind.int.number)
  interrupt = if died_of_int { SignalKind.int } else { outcome.trigger?.interrupt() }
  prove if exit_code == 130 and outcome.family.members[0].status() != :exited(130) {
    interrupt == :int or options.preserve_status and outcome.is_overdue_death_by_int()
  }

  if interrupt is some(kind) and exit_code == kind.exit_code() { Signals.exit_with_signal(kind) }

  exit_code
}

fn main() -> u8 {
  // A command that was started is supervised, and the exit code is that run's.
  claim linux.start never returned _ or supervise.run called
  claim before supervise.run(_, _, _, _) { cli.read<Options> returned _ }
  claim every supervise.run(_, _, _, _) returned outcome {
    every cli.read<Options>(_, _, _, _, _) returned options {
      code = outcome.exit_code(options.preserve_status)
      result == if code == 0 and has_lost_report() { 125 } else { code }
    }
  }

  // The wrapper ends as the supervisor did. Nothing else returns a success.
  claim every relay.run(_, _) returned exit_code { result == exit_code }
  claim result != 0 or supervise.run called or relay.run returned 0

  // So the claims on these functions cover every start of the supervisor, and every death by a
  // signal.
  claim never uses relay.run except [run_wrapper]
  claim never uses Signals.exit_with_signal except [relay.run, run_supervisor]
  claim before run_wrapper(_, _, _) { relay.is_supervisor returned false }

  options = cli.read<Options>("escalate") catch e { return refuse(e) }
  sockets.receive_signals(linux.signals_to_catch(options.foreground), signals => {
    var out = Outlet.new(Patience.new(signals, time_left: options.deadline))
    steps = ladder.parse(options.ladder) catch e {
      return complain(edit out, wrapper_failed, "--ladder: {e.message()}")
    }

    words = options.command.texts()
    program_at = if words.first() == "--" { 1 } else { 0 }
    program =
      words.get(program_at) else return complain(edit out, wrapper_failed, "a command is needed")
    command = exec.any_program(program, words[program_at + 1..])
    if not relay.is_supervisor() {
      return run_wrapper(edit out, options, signals) catch e { explain(edit out, e, program) }
    }

    run_supervisor(edit out, options, command, steps, signals) catch e {
      explain(edit out, e, program)
    }
  })
}
