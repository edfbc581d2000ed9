// The limits that stop a bad update early.
import ./campaign { Campaign }
import ./policy { Policy, WaveSize }

// ## The rules, for claims

pub spec fn has_too_many_failures(policy: Policy, campaign: Campaign) -> Bool {
  failed = campaign.machines.count((_, progress) => progress.failure is not none)
  (policy.max_failures is some(most) and failed > most)
    or (ever_passed(campaign) < policy.canaries and failed > 0)
}

pub spec fn ever_passed(campaign: Campaign) -> Int {
  campaign.machines.count((_, progress) => progress.stage == :passed)
}

// A wave may be this large, once this many machines have passed.
pub spec fn is_within_limits(policy: Policy, passed: Int, size: Int) -> Bool {
  (if policy.max_wave is some(most) { size <= most })
    and (if passed < policy.canaries { passed + size <= policy.canaries })
}

// The machines that are in a wave or have rebooted, and have neither passed nor failed, are no more
// than one wave may hold.
pub spec fn is_wave_within_limits(policy: Policy, campaign: Campaign) -> Bool {
  size = campaign.machines.count(
    (_, progress) => progress.stage is not :waiting | :backing_out | :passed
      and progress.failure is none
  )
  is_within_limits(policy, ever_passed(campaign), size)
}

// ## The size of a wave

// A machine that has failed since it passed still counts.
pub fn passed_count(campaign: Campaign) -> Size {
  claim result == ever_passed(campaign)

  campaign.machines.count((_, progress) => progress.stage == :passed)
}

// Returns the most machines that a wave may hold, once this many have passed.
pub fn wave_limit(policy: Policy, passed: Size) -> WaveSize? {
  claim every size: Int {
    is_within_limits(policy, passed, size) == if result is some(most) { size <= most }
  }

  if passed >= policy.canaries { return policy.max_wave }
  needed = policy.canaries - passed
  min(needed, policy.max_wave else needed)
}

// Whether the current wave is over its limit, as it can be if the services file has changed. Every
// machine that's on its way to passing or failing takes up a place.
pub fn is_wave_too_large(policy: Policy, campaign: Campaign) -> Bool {
  claim result == not is_wave_within_limits(policy, campaign)

  limit = wave_limit(policy, passed_count(campaign)) else return false
  size = campaign.machines.count(
    (_, progress) => progress.stage is not :waiting | :backing_out | :passed
      and progress.failure is none
  )
  size > limit
}

// ## Halting

pub data Halt { failed: Int, allowed: Int }

// Returns none unless more machines are failed than allowed.
pub fn halt(policy: Policy, campaign: Campaign) -> Halt? {
  claim (result is not none) == has_too_many_failures(policy, campaign)

  allowed = if passed_count(campaign) < policy.canaries { 0 } else { try policy.max_failures }
  failed = campaign.machines.count((_, progress) => progress.failure is not none)
  if failed > allowed { Halt { failed, allowed } } else { none }
}
