// The administrator's file: how many members each service needs, and how long to wait for things.
import json { Json }

type Seconds = Int where it >= 1
type Count = Int where it >= 0
pub type WaveSize = Int where it >= 1

pub data Policy {
  minimums: Map<Text, Size>,
  // The services whose members may move to other machines. Any other's missing member has failed.
  movable: List<Text> = [],
  // When it comes to act, the server refuses a reboot whose `boot` isn't the machine's counter.
  server_checks_boot: Bool = false,
  // The management server acts on a request within this time, or never.
  request_seconds: Seconds = 30,
  // How long a machine has to hand over its leadership, and then to drain.
  drain_seconds: Seconds = 300,
  // How long a machine has to boot, and then to become healthy.
  boot_seconds: Seconds = 600,
  // How long to wait for a blocked machine, once there's nothing else to do.
  blocked_seconds: Seconds = 60,
  // The most machines in a wave, if there's a limit.
  max_wave: WaveSize? = none,
  // How many machines have to pass before the rest begin.
  canaries: Count = 0,
  // How long a machine that's back has to stay well, before it passes.
  soak_seconds: Count = 0,
  // How many machines may be failed at once, if there's a limit.
  max_failures: Count? = none,
}

pub Policy is Json { null_is_none = false }

pub data UnknownMovable { service: Text }

// This is strict, so that a misspelled setting or a repeated service can't go unnoticed.
pub fn parse(source: [u8]) -> Policy {
  policy = json.decode_strict<Policy>(source)
  for service in policy.movable {
    if not policy.minimums.has(service) { fail UnknownMovable { service } }
  }

  policy
}

pub fn Policy.request_time(self) -> Duration { Duration.from_seconds(@request_seconds) }
pub fn Policy.drain_time(self) -> Duration { Duration.from_seconds(@drain_seconds) }
pub fn Policy.boot_time(self) -> Duration { Duration.from_seconds(@boot_seconds) }
pub fn Policy.blocked_time(self) -> Duration { Duration.from_seconds(@blocked_seconds) }
pub fn Policy.soak_time(self) -> Duration { Duration.from_seconds(@soak_seconds) }

test "only the minimums are required" {
  policy = parse(`{"minimums": {"db": 2, "batch": 0}}`)
  expect policy.minimums == Map.of_pairs([("db", 2), ("batch", 0)])
  expect policy.request_time() == 30s and policy.boot_time() == 10m
  expect policy.movable.is_empty() and not policy.server_checks_boot
  expect policy.max_wave is none and policy.max_failures is none
  expect policy.canaries == 0 and policy.soak_time() == 0s
}

test "a doubtful file is refused" {
  source = each(
    `{}`,
    `{"minimums": {"db": -1}}`,
    `{"minimums": {"db": 1.5}}`,
    `{"minimums": {"db": 3, "db": 1}}`,
    `{"minimums": {}, "boot_second": 5}`,
    `{"minimums": {}, "boot_seconds": 0}`,
  )
  expect parse(source) fails json.Error { .. }
}
