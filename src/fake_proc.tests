// What tests put in a fake /proc.

// Returns /proc/70/stat, for a process whose parent is 60 and whose group is 50.
pub fn stat_line(
  name: [u8],
  state: Str,
  threads: Int = 1,
  flags: Int = 0x400000,
  start_time: Int = 999,
) -> List<u8> {
  concat([
    "70 (",
    name,
    ") {state} 60 50 40 0 -1 {flags} 83 0 0 0 0 0 0 0 20 0 {threads} 0 {start_time} 1\n",
  ])
}
