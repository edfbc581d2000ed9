// The campaign's folder, which outlasts the command.
import io
import json
import ./campaign { Campaign }

pub fn exists(folder: Path) -> Bool { io.exists("{folder}/campaign.json") }

// When this returns, the campaign survives a kill or a power cut.
pub fn save(folder: Path, campaign: Campaign) {
  io.save("{folder}/campaign.json", json.encode(campaign))
}
