import system { FakeDisk }
import ./fake_proc { stat_line }

with Fs, Disk, FileInfo, FileControl = FakeDisk.new()

test "a name can't disguise the fields after it" (name: List<u8>) {
  for disguise in [name, concat([name, ") Z 1 1 (\n"])] {
    expect parse_stat(stat_line(disguise, "S")) == Stat {
      name: disguise.utf8_lossy(),
      state: 'S',
      parent: 60,
      group: 50,
      flags: 0x400000,
      threads: 1,
      start_time: 999,
    }
  }
}

test "a line that's cut short is refused" {
  expect parse_stat(each("", "70 (sh", "70 (sh) S 60 50")) is none
}

test "a scan finds the processes, and passes over everything else" {
  Fs.files["/proc/70/stat"] = stat_line("sh", "T")
  Fs.files["/proc/71/status"] = []
  Fs.files["/proc/1/stat"] = stat_line("init", "S")
  Fs.files["/proc/uptime"] = []
  expect scan().values() == [
    Sighting {
      id: Id { pid: 70, start_time: 999 },
      name: "sh",
      parent: 60,
      group: 50,
      state: :stopped,
    },
  ]
}

test "a zombie has ended only if its other threads have" {
  Fs.files["/proc/70/stat"] = stat_line("java", "Z")
  expect sight(70)?.state == :ended(none)

  Fs.files["/proc/70/stat"] = stat_line("java", "Z", threads: 2)
  Fs.files["/proc/70/task/71/stat"] = stat_line("java", "S", threads: 2)
  expect sight(70)?.state == :running

  Fs.files["/proc/70/task/71/stat"] = stat_line("java", "T", threads: 2)
  expect sight(70)?.state == :stopped
}

// These are all the states in which Linux shows a live thread.
table Letter | text: Str | state: State {
  running    | "R"       | :running
  sleeping   | "S"       | :running
  on_disk    | "D"       | :running
  idle       | "I"       | :running
  parked     | "P"       | :running
  stopped    | "T"       | :stopped
  traced     | "t"       | :stopped
}

test "every state of a thread is understood, whether or not it's the main one" {
  letter = each(Letter.all)
  Fs.files["/proc/70/stat"] = stat_line("java", letter.text)
  expect sight(70)?.state == letter.state

  Fs.files["/proc/70/stat"] = stat_line("java", "Z", threads: 2)
  Fs.files["/proc/70/task/71/stat"] = stat_line("java", letter.text, threads: 2)
  expect sight(70)?.state == letter.state
}

test "a process that was reaped while it was being read has ended" {
  Fs.files["/proc/70/stat"] = stat_line("cc", "R", threads: 0)
  expect sight(70)?.state == :ended(none)
}

test "a process has exited just when all its threads have" (
  is_main_done: Bool,
  others: List<Bool>,
) {
  threads = [is_main_done] + others
  for index, is_done in threads {
    line = stat_line("ld", "R", threads.size, flags: if is_done { 0x400004 } else { 0x400000 })
    Fs.files["/proc/70/task/{70 + index}/stat"] = line
    if index == 0 { Fs.files["/proc/70/stat"] = line }
  }

  expect has_exited(70) == not threads.has(false)
}

test "a process that can't be read isn't taken to have exited" {
  expect not has_exited(70)

  Fs.files["/proc/70/stat"] = stat_line("ld", "Z", threads: 2, flags: 0x400004)
  expect not has_exited(70)

  Fs.files["/proc/70/task/71/stat"] = []
  expect not has_exited(70)
}

const java = Id { pid: 70, start_time: 999 }

test "a title has the name and each argument, even one that isn't UTF-8" {
  Fs.files["/proc/70/stat"] = stat_line("java", "S")
  Fs.files["/proc/70/cmdline"] = concat(["/bin/java", [0, 0], "a b", [0, 0xff, 0]])
  expect title(java)
    == Title { name: "java", arguments: ["/bin/java", "", "a b", system.decode_file_name([0xff])] }
}

test "a command line that its process has rewritten needn't end with a zero" {
  Fs.files["/proc/70/stat"] = stat_line("java", "S")
  Fs.files["/proc/70/cmdline"] = concat(["cache: idle"])
  expect title(java)?.arguments == ["cache: idle"]
}

test "a process whose main thread has exited still has its arguments" {
  Fs.files["/proc/70/stat"] = stat_line("java", "Z", threads: 2)
  Fs.files["/proc/70/cmdline"] = []
  Fs.files["/proc/70/task/70/cmdline"] = []
  Fs.files["/proc/70/task/71/cmdline"] = concat(["Daemon", [0]])
  expect title(java)?.arguments == ["Daemon"]
}

test "a process whose command line can't be read still has its name" {
  Fs.files["/proc/70/stat"] = stat_line("java", "D")
  Fs.files["/proc/70/cmdline"] = concat(["Daemon", [0]])
  Fs.read.answer_next(each(:failed(:denied), :timed_out))
  expect title(java) == Title { name: "java", arguments: [] }
}

test "a process doesn't get the title of its pid's next owner" {
  expect title(java) is none

  Fs.files["/proc/70/stat"] = stat_line("java", "S")
  Fs.files["/proc/70/cmdline"] = concat(["Daemon", [0]])
  expect title(Id { pid: 70, start_time: 998 }) is none
}

test "only a whole name or a whole argument matches" {
  daemon = Title { name: "java", arguments: ["/bin/jdk", "-cp", "a b", "org.Daemon"] }
  expect daemon.matches(["other", each("java", "/bin/jdk", "-cp", "a b", "org.Daemon")])
  expect not daemon.matches(["jav", "Java", "jdk", "a", "Daemon", "-cp a b", "org.*"])
}

test "a process is waited for until it has stopped, or can't run before it does" {
  (state, threads, is_waited_for) = each(
    ("R", 1, true),
    ("S", 1, true),
    ("D", 2, true),
    ("D", 1, false),
    ("T", 2, false),
    ("t", 1, false),
    ("Z", 1, false),
  )

  expect not is_active(Id { pid: 70, start_time: 999 })
  Fs.files["/proc/70/stat"] = stat_line("java", state, threads)
  expect is_active(Id { pid: 70, start_time: 999 }) == is_waited_for
  expect not is_active(Id { pid: 70, start_time: 998 })
}
