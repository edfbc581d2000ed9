// The campaign's folder, which outlasts the command.
import io
import json
import ./campaign { Campaign }

pub fn exists(folder: Path) -> Bool { io.exists("{folder}/campaign.json") }

// Returns none if the folder has no campaign. A damaged one fails, since starting over would reboot
// machines again.
pub fn load(folder: Path) -> Campaign? {
  saved = io.read("{folder}/campaign.json") catch io.Error { reason: :missing, .. } { return none }
  json.decode_saved<Campaign>(saved)
}

// When this returns, the campaign survives a kill or a power cut.
pub fn save(folder: Path, campaign: Campaign) {
  claim if succeeds {
    last io.save(_, contents, durable) returned _
      and contents == json.encode(campaign).bytes
      and durable
  }

  io.save("{folder}/campaign.json", json.encode(campaign))
}

pub fn add_to_log(folder: Path, line: Str) {
  io.append_lines("{folder}/log", "{Clock.now()} {line}\n")
}

pub fn log_stop(folder: Path, reason: Str) { add_to_log(folder, "stopped: {reason}") }
