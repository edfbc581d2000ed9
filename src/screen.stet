// Prints to a terminal that may stop taking output, as it does if its connection drops without a
// hangup.
import io
import tasks

const patience = 2s
const patience_when_behind = 10ms
const atomic_pipe_bytes = 512  // the least PIPE_BUF that POSIX allows

pub type Screen { backlog: List<u8> }

pub fn Screen.new() -> Screen { Screen { backlog: [] } }

// Whatever the terminal doesn't take in time is offered again before the next line.
pub fn Screen.print(edit self, line: Str) {
  limit = if @backlog.is_empty() { patience } else { patience_when_behind }
  @backlog.extend("{line}\n")

  // A write that's left half done would turn an exit code of 0 into 101. A terminal may take any
  // part of a longer one.
  max_piece = if Terminal.is_terminal(:output) { 1 } else { atomic_pipe_bytes }
  while not @backlog.is_empty() {
    size = min(@backlog.size, max_piece)
    tasks.limit_waits(limit, () => io.write_stdout(@backlog[..size])) catch _ { return }
    @backlog.remove_range(0, size)
  }
}
