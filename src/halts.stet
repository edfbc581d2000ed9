// Follows a run's halts, so that it tells of each one once, and gives up if they keep coming.
import ./explain
import ./safety { Situation }

// How often a run halts, with no reboot requested in between, before it gives up on its failed
// machines.
const max_halts = 3

pub type Halts {
  is_halted: Bool = false,      // when it last looked
  pub readonly count: Int = 0,  // since the last reboot request, until the run gives up
}

pub fn Halts.new() -> Halts { Halts {} }

// Counts a halt that has just begun. Returns the lines that say if one has begun or lifted.
pub fn Halts.follow(edit self, situation: Situation) -> List<Text> {
  claim @count >= old @count

  if situation.is_halted() == @is_halted { return [] }
  @is_halted = not @is_halted
  halt = explain.halt(situation) else return ["the halt has lifted"]
  @count += 1
  var lines: List<Text> = ["the campaign is {halt}"]
  if @count == max_halts {
    lines.push("after {max_halts} halts with no reboot, no failed machine will pass until `resume`")
  }

  lines
}

pub fn Halts.note_reboot(edit self) {
  if not @has_given_up() { @count = 0 }
}

pub fn Halts.has_given_up(self) -> Bool { @count >= max_halts }
