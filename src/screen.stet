// Prints to a terminal that may stop taking output, as it does if its connection drops without a
// hangup.
import io
import tasks

const patience = 2s
const patience_when_behind = 10ms

pub type Screen { backlog: Deque<u8> }

pub fn Screen.new() -> Screen { Screen { backlog: Deque() } }

// Whatever the terminal doesn't take in time is offered again before the next line.
pub fn Screen.print(edit self, line: Str) {
  limit = if @backlog.is_empty() { patience } else { patience_when_behind }
  for byte in "{line}\n".bytes { @backlog.push_back(byte) }

  // One byte can't be half written, which would turn an exit code of 0 into 101.
  while @backlog.first() is some(byte) {
    tasks.limit_waits(limit, () => io.write_stdout([byte])) catch _ { return }
    _ = @backlog.pop_front()
  }
}
