// Groups the waiting machines into waves. A wave is formed only when its turn comes, from the
// latest report, so a failure reshapes every later one.
import ./policy { WaveSize }
import ./rollout { is_within_limits }
import ./safety { Situation, can_lose, is_available }

// Returns machines that can all be down at once, trying the candidates in order.
pub fn pack(situation: Situation, candidates: [Text], limit: WaveSize?) -> List<Text> {
  claim if limit is some(most) { result.size <= most }

  // With the whole wave down, every service on it still has its minimum.
  claim every name in result {
    candidates.has(name) and is_available(situation, name) and can_lose(situation, name, result)
  }

  // The wave is empty only if no candidate could go even by itself.
  claim if result.is_empty() {
    every name in candidates {
      not (is_available(situation, name) and can_lose(situation, name, [name]))
    }
  }

  var wave = List<Text>()
  for name in candidates {
    if wave.size == limit { break }
    larger = wave + [name]
    if situation.obstacle(name, larger) is none { wave = larger }
  }

  wave
}

// Puts first the machines of the services that need the most waves, since those decide how long the
// campaign takes, and then those that are hardest to fit in. Among equals, leaders come last, so
// that they can hand over to a machine that's already done.
fn by_urgency(situation: Situation, candidates: [Text]) -> List<Text> {
  var members = Map<Text, Int>()
  for name in candidates {
    for service in situation.services_on(name) { members.increment(service) }
  }

  var waves_needed = Map<Text, Int>()
  for service, count in members {
    minimum = situation.policy.minimums.get(service) else continue
    spare = situation.members_left(service, []) - minimum
    if spare > 0 { waves_needed[service] = count.ceil_div(spare) }
  }

  leaders = Set.of(situation.report.leaders.values())
  ranked = candidates.map(name => {
    needs = situation.services_on(name).filter_map(service => waves_needed.get(service))
    (-(needs.max() else 0), -needs.sum(), leaders.has(name), name)
  })

  ranked.sorted().map(((_, _, _, name)) => name)
}

// Returns the wave to start once this many machines have passed.
pub fn next_wave(situation: Situation, candidates: [Text], passed: Size) -> List<Text> {
  claim every name in result { can_lose(situation, name, result) }
  claim is_within_limits(situation.policy, passed, result.size)

  pack(situation, by_urgency(situation, candidates), rollout.wave_limit(situation.policy, passed))
}

// Returns the waves to come, supposing that each machine passes, and returns to the health that it
// has now. A waiting machine that's in none of them has an obstacle, unless the campaign is halted.
pub fn forecast(situation: Situation) -> List<List<Text>> {
  if situation.is_halted() { return [] }
  var waves = List<List<Text>>(), left = situation.campaign.waiting()
  var passed = situation.campaign.machines.count(
    (_, progress) => progress.stage is not :waiting | :backing_out
  )
  loop {
    wave = next_wave(situation, left, passed)
    if wave.is_empty() { return waves }
    left.retain(name => not wave.has(name))
    passed += wave.size
    waves.push(wave)
  }
}
