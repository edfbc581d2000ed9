// The management server's API. Nothing else in the program uses the network.
import client
import error
import json
import settings
import web { Http }
import ./fleet { Report }

pub type Manager { api: web.Client }
  // The client makes one attempt at each call. Whether another is safe is for the caller to decide.
  claim @api.retry is none

pub fn from_env() -> Manager {
  url = settings.url("MANAGER_URL") else fail error.other("MANAGER_URL isn't set")
  auth = if settings.has("MANAGER_TOKEN") {
    // The library's own message is written for a programmer.
    web.bearer_from_env("MANAGER_TOKEN", url) catch _ {
      fail error.other(
        "MANAGER_TOKEN must be a bare token, and needs an https or local MANAGER_URL"
      )
    }
  } else {
    none
  }

  Manager { api: web.Client { site: web.site(url), auth, timeout: 10s } }
}

// Each call has a connection of its own, so a write is never put in doubt by one that went stale.
// The pool is quiet because the callers report failures themselves.
fn Manager.send(self, path: Url, call: web.Request) -> web.SendResult {
  with Http = client.new_pool(quiet: true) { @api.send(path, call) }
}

pub data NoReport { reason: Text }

pub fn Manager.report(self) -> Report {
  call = web.Request { headers: [("cache-control", "no-cache")] }
  response = @send("/fleet", call).require_success(call) catch e {
    fail NoReport { reason: e.operator_message() }
  }

  fleet.parse(response.body) catch e { fail NoReport { reason: "it can't be read: {e}" } }
}

// What came of a request. The texts are for the administrator.
pub type Answer =
  | accepted
  | refused(Text)     // it had no effect, and the server objects to it
  | not_taken(Text)   // it had no effect, but may work later
  | unanswered(Text)  // it may have had its effect, or may still

// The server refuses this unless `from` is the leader.
pub fn Manager.hand_over(self, service: Str, from: Str, to: Str) -> Answer {
  @post("/handover", json.object().put("service", service).put("from", from).put("to", to).finish())
}

pub fn Manager.drain(self, machine: Str) -> Answer {
  claim is_from_one_call(result)

  @post("/drain", json.object().put("machine", machine).finish())
}

pub fn Manager.undrain(self, machine: Str) -> Answer {
  claim is_from_one_call(result)

  @post("/undrain", json.object().put("machine", machine).finish())
}

// `boot` names the boot to end, so that the server can refuse a request that comes too late.
pub fn Manager.reboot(self, machine: Str, boot: Int) -> Answer {
  claim is_from_one_call(result)

  @post("/reboot", json.object().put("machine", machine).put("boot", boot).finish())
}

fn Manager.post(self, path: Url, body: Str) -> Answer {
  claim is_from_one_call(result)

  answer_for(@send(path, web.Request { method: "POST", body: :json(body) }))
}

// The library alone would take a 503 or 507 with Retry-After to mean that nothing was done, but a
// proxy can send one after it has passed the request on.
fn answer_for(outcome: web.SendResult) -> Answer {
  claim is_borne_out(result, outcome)

  reason = outcome.describe()
  match outcome {
    :not_sent(_) | :invalid(_) => :not_taken(reason)
    :response(response) => match response.status {
      200..=299 => :accepted
      _ if not response.shows_not_done() => :unanswered(reason)
      400..=407 | 409..=428 => :refused(reason)
      429..=498 => :not_taken(reason)
      else => :unanswered(reason)
    }
    :too_large(_, _) | :truncated(_, _) | :lost(_) | :timed_out | :canceled(_) =>
      :unanswered(reason)
  }
}

// There's one call, and the answer says no more than its outcome shows.
spec fn is_from_one_call(answer: Answer) -> Bool {
  web.Client.send.calls.size == 1
    and last web.Client.send returned outcome
    and is_borne_out(answer, outcome)
}

spec fn is_borne_out(answer: Answer, outcome: web.SendResult) -> Bool {
  (answer == :accepted) == (outcome is :response(response) and 200 <= response.status <= 299)
    and if answer is :refused(_) | :not_taken(_) { had_no_effect(outcome) }
}

// The request never left, or the server turned it down. A 408 or 499 only says that someone gave up
// waiting.
spec fn had_no_effect(outcome: web.SendResult) -> Bool {
  outcome is :not_sent(_) | :invalid(_)
    or (outcome is :response(response) and 400 <= response.status < 499 and response.status != 408)
}
