// Types for tests to draw from.
import ./fake_manager { Handling, acts, ignores }

pub type Few = Size where it <= 3
pub type Tenths = Int where 1 <= it <= 60
pub type ShortLifetime = Int where 1 <= it <= 40

// What a server may make of a request, if it acts within `request_seconds`.
pub type Treatment = accepted(Lag) | unanswered(Lag) | lost | busy
pub type Lag = Int where 0 <= it < 8

// The server treats these requests so, and acts on each later one after this long.
pub fn handlings(treatments: [Treatment], later: Duration) -> List<Handling> {
  first = treatments.map(treatment => match treatment {
    :accepted(lag) => acts(after: 1s * lag)
    :unanswered(lag) => acts(after: 1s * lag, status: 504)
    :lost => ignores(503)
    :busy => ignores(429)
  })

  first + [acts(after: later)]
}
