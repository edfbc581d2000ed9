// The limits that stop a bad update early.
import ./campaign { Campaign }
import ./policy { Policy }

// ## The rules, for claims

pub spec fn has_too_many_failures(policy: Policy, campaign: Campaign) -> Bool {
  failed = campaign.machines.count((_, progress) => progress.failure is not none)
  policy.max_failures is some(most) and failed > most
}

// ## Halting

pub data Halt { failed: Int, allowed: Int }

// Returns none unless more machines are failed than allowed.
pub fn halt(policy: Policy, campaign: Campaign) -> Halt? {
  claim (result is not none) == has_too_many_failures(policy, campaign)

  allowed = try policy.max_failures
  failed = campaign.machines.count((_, progress) => progress.failure is not none)
  if failed > allowed { Halt { failed, allowed } } else { none }
}
