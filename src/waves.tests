import ./campaign { Event }
import ./samples { change_machine, situation_of }

test "machines share a wave as far as the minimums allow, and a leader goes last" {
  situation = situation_of("a:db* b:db c:db d:web e:web f:web", [("db", 2), ("web", 1)])
  expect forecast(situation) == [["b", "d", "e"], ["c", "f"], ["a"]]
}

test "the tightest service gets a place in every wave" {
  situation = situation_of("a:web b:web c:web,db d:web,db", [("db", 1), ("web", 2)])
  expect forecast(situation) == [["c", "a"], ["d", "b"]]
}

test "a failure makes the waves smaller" {
  var situation = situation_of("a:web b:web c:web d:web", [("web", 2)])
  expect forecast(situation) == [["a", "b"], ["c", "d"]]

  change_machine(edit situation.report, "a", a => a.is_up = false)
  expect forecast(situation) == [["b"], ["c"], ["d"]]
}

test "max_wave limits each wave, and a blocked machine doesn't use up a place" {
  var situation = situation_of("a:db b:db c:db d:web e:web f:web", [("db", 2), ("web", 0)])
  situation.policy.max_wave = 2
  expect forecast(situation) == [["a", "d"], ["b", "e"], ["c", "f"]]
}

test "waves hold no more than the canaries still needed, supposing that every machine passes" {
  var situation = situation_of("a:web b:web c:web d:web e:web f:web g:web", [("web", 0)])
  situation.policy.canaries = 3
  expect forecast(situation) == [["a", "b", "c"], ["d", "e", "f", "g"]]

  situation.policy.max_wave = 2
  expect forecast(situation) == [["a", "b"], ["c"], ["d", "e"], ["f", "g"]]

  for event in [Event.join_wave, :ask_drain] { situation.campaign.record("a", event) }
  expect forecast(situation) == [["b", "c"], ["d", "e"], ["f", "g"]]

  situation.campaign.record("a", :leave_wave)
  expect forecast(situation) == [["b", "c"], ["d"], ["e", "f"], ["g"]]
}

test "an empty fleet has no waves" { expect forecast(situation_of("", [])).is_empty() }

type Small = Int where 0 <= it <= 3
type Limit = Int where 1 <= it <= 4
type Member = absent | healthy | ailing
data Drawn { is_up: Bool, members: [Member; 3] }

// The counting here is done on the drawn values, and shares nothing with the program's.
test "every machine that can go gets one wave, and no wave breaks a minimum" (
  drawn: [Drawn; 7],
  minimums: [Small; 3],
  max_wave: Limit?,
  canaries: Small,
) {
  var situation = situation_of("0 1 2 3 4 5 6", [0, 1, 2].map(s => ("s{s}", Size(minimums[s]))))
  for i, machine in drawn {
    change_machine(edit situation.report, "{i}", seen => {
      seen.is_up = machine.is_up
      for s, member in machine.members {
        if member != :absent {
          seen.services["s{s}"] = if member == :healthy { :healthy } else { :unhealthy }
        }
      }
    })
  }

  situation.policy.max_wave = max_wave.map(most => most)
  situation.policy.canaries = canaries
  waves = forecast(situation)
  var started = 0
  for wave in waves {
    expect started >= canaries or started + wave.size <= canaries
    started += wave.size
  }

  if max_wave is some(most) { expect waves.all(wave => wave.size <= most) }
  for i, machine in drawn {
    can_go = machine.is_up and is_spared(drawn, minimums, i, ["{i}"])
    expect waves.sum(wave => wave.count(name => name == "{i}")) == if can_go { 1 } else { 0 }
    expect waves.all(wave => not wave.has("{i}") or is_spared(drawn, minimums, i, wave))
  }
}

fn is_spared(drawn: [Drawn], minimums: [Small], index: Int, wave: [Text]) -> Bool {
  for s, minimum in minimums {
    var running = 0
    for i, machine in drawn {
      if machine.is_up and machine.members[s] == :healthy and not wave.has("{i}") { running += 1 }
    }

    if drawn[index].members[s] != :absent and running < minimum { return false }
  }

  true
}
