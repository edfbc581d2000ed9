// A request is in flight for as long as the server may still act on it, and is then settled. To
// learn which it is, ask `Flight.status`. A Flight lasts only as long as the command, so the
// campaign also saves which request it was, as `Progress.in_flight`, and clears that once it's
// settled.
import ./fleet { Report }

// A report doesn't say who put a machine back in service. Only this soon after our undrain was
// accepted is that taken to show that the server has acted on it.
const prompt_time = 2s

pub type Request = hand_over(service: Text, to: Text) | drain | reboot | undrain

pub fn Request.shows_in(self, report: Report, name: Str) -> Bool {
  match self {
    :hand_over(service, _) => report.leaders.get(service) != name
    :drain => report.machines.get(name)?.drain is some(:draining | :drained)
    :undrain => report.machines.get(name)?.drain == :in_service
    :reboot => true  // The machine's stage waits for the boot counter.
  }
}

pub data Attempt { request: Request, at: Duration }

// What's known of a machine's latest request.
pub data Flight {
  ends_at: Duration,          // the server acts on it before this time, or never
  accepted: Attempt? = none,  // the request, if the server accepted it
}

pub type Status =
  | awaited  // In flight, so the machine is left alone: another request could overtake this one.
  // In flight, though the report shows the machine in service, since someone else may have done
  // that. The machine needn't be left alone, but it mustn't be drained again yet.
  | seems_done
  | settled

// Judges by a report that was asked for at `now`.
pub fn Flight.status(self, report: Report, name: Str, now: Duration) -> Status {
  if now >= @ends_at { return :settled }
  sent = @accepted else return :awaited
  if not sent.request.shows_in(report, name) { return :awaited }
  if sent.request == :undrain and now >= sent.at + prompt_time { :seems_done } else { :settled }
}
