// Says how each kind of file is treated, when the report or a message is to go there.
import io

// - is_cleared: As the report file, it's emptied before the command starts. Opening a pipe or
//   a device that early could block, or look to its reader like a whole, empty report.
// - is_saved: As the report file, it's saved in one piece, and not sent to a reader.
// - never_stalls: As a standard stream, it can take a write that has no time limit.
// - may_be_sink: Unless it's a terminal, it has no reader, and nothing that a write would destroy.
pub table Medium | is_cleared: Bool | is_saved: Bool | never_stalls: Bool | may_be_sink: Bool {
  plain_file     | true             | true           | true               | false
  pipe           | false            | false          | false              | false
  char_device    | false            | false          | false              | true
  block_device   | false            | true           | false              | false
  other          | true             | true           | false              | false
}

pub fn medium_of(file: io.Stat?) -> Medium {
  match file?.kind {
    some(:file) => :plain_file
    some(:pipe) => :pipe
    some(:char_device) => :char_device
    some(:block_device) => :block_device
    some(:folder | :link | :socket | :unknown) | none => :other
  }
}
