// Only a scene's disk can hang, so this is apart from procfs.tests.
import server/scenarios { CommandResult, main_host, run_command, write_file }
import ./fake_proc { stat_line }
import ./process { Id }
import ./procfs

fn print_title() -> u8 {
  title = procfs.title(Id { pid: 70, start_time: 999 }) else panic("its stat can be read")
  Console.print("{title.name} has {title.arguments.size} arguments")
  0
}

test "a command line that hangs is given up on" with scenarios {
  scenarios.run(print_title, autostart: false, () => {
    write_file("/proc/70/stat", stat_line("java", "D"))
    write_file("/proc/70/cmdline", "Daemon")
    expect run_command("") == CommandResult { stdout: "java has 1 arguments\n" }

    main_host().edit_disk(disk => { expect disk.stall("/proc/70/cmdline") })
    began = Clock.monotonic()
    expect run_command("") == CommandResult { stdout: "java has 0 arguments\n" }
    expect Clock.monotonic() - began < 2s
  })
}
