import ./samples { fleet_of }

test "an accepted request is settled once it shows, but an undrain only if it shows promptly" {
  report = fleet_of("a")
  undrain = Flight { ends_at: 30s, accepted: Attempt { request: :undrain, at: 0s } }
  expect [1999ms, 2s, 29s, 30s].map(now => undrain.status(report, "a", now))
    == [:settled, :seems_done, :seems_done, :settled]

  drain = Flight { ends_at: 30s, accepted: Attempt { request: :drain, at: 0s } }
  unshown = each(drain, Flight { ends_at: 30s })
  expect unshown.status(report, "a", 29s) == :awaited
    and unshown.status(report, "a", 30s) == :settled
}
