// What a command that changes a campaign says, on the terminal and in the campaign's log.
import printf
import ./explain
import ./flight { Request }
import ./manager { Answer }
import ./pacing { Watch }
import ./safety { Situation }
import ./screen { Screen }
import ./store

pub type Journal { folder: Path, screen: Screen, wave_count: Int = 0 }

pub fn Journal.new(folder: Path) -> Journal { Journal { folder, screen: Screen.new() } }

// The terminal may be gone, and that mustn't strand a wave halfway. The log has the same lines.
pub fn Journal.say(edit self, message: Str) {
  line = printf.replace_control_chars(message)
  store.add_to_log(@folder, line) catch e { @screen.print("can't write the log: {e}") }
  @screen.print(line)
}

pub fn Journal.say_wave(edit self, wave: [Text]) {
  @wave_count += 1
  @say("wave {@wave_count}: {wave.sorted().join(" ")}")
}

pub fn Journal.say_answer(edit self, name: Str, request: Request, answer: Answer) {
  action: Text = match request {
    :hand_over(service, to) => "handover of {service} to {to}"
    :drain => "drain"
    :reboot => "reboot"
    :undrain => "undrain"
  }

  @say(match answer {
    :accepted => "{name}: {action} accepted"
    :refused(reason) => "{name}: {action} refused: {reason}"
    :not_taken(reason) => "{name}: {action} not taken: {reason}"
    :unanswered(reason) => "{name}: {action} unanswered: {reason}"
  })
}

pub fn Journal.say_why_left(edit self, name: Text, situation: Situation, watch: Watch) {
  claim Journal.say called

  reason = explain.holdup(situation, name) else {
    if watch.is_set_aside() {
      "set aside: {watch.setbacks[watch.setbacks.size - 1]}"
    } else {
      explain.not_started(situation) else panic("it would be in a wave otherwise")
    }
  }

  @say("{name}: {reason}")
}
