// The management server's API. Nothing else in the program uses the network.
import client
import error
import json
import settings
import web { Http }
import ./fleet { Report }

pub type Manager { api: web.Client }

// The client makes one attempt at each call. Whether another is safe is for the caller to decide.
pub fn from_env() -> Manager {
  url = settings.url("MANAGER_URL") else fail error.other("MANAGER_URL isn't set")
  auth = if settings.has("MANAGER_TOKEN") {
    // The library's own message is written for a programmer.
    web.bearer_from_env("MANAGER_TOKEN", url) catch _ {
      fail error.other(
        "MANAGER_TOKEN must be a bare token, and needs an https or local MANAGER_URL"
      )
    }
  } else {
    none
  }

  Manager { api: web.Client { site: web.site(url), auth, timeout: 10s } }
}

// Each call has a connection of its own, so a write is never put in doubt by one that went stale.
// The pool is quiet because the callers report failures themselves.
fn Manager.send(self, path: Url, call: web.Request) -> web.SendResult {
  with Http = client.new_pool(quiet: true) { @api.send(path, call) }
}

pub data NoReport { reason: Text }

pub fn Manager.report(self) -> Report {
  call = web.Request { headers: [("cache-control", "no-cache")] }
  response = @send("/fleet", call).require_success(call) catch e {
    fail NoReport { reason: e.operator_message() }
  }

  fleet.parse(response.body) catch e { fail NoReport { reason: "it can't be read: {e}" } }
}

// What came of a request. The texts are for the administrator.
pub type Answer =
  | accepted
  | refused(Text)     // it had no effect, and the server objects to it
  | not_taken(Text)   // it had no effect, but may work later
  | unanswered(Text)  // it may have had its effect, or may still

// The server refuses this unless `from` is the leader.
pub fn Manager.hand_over(self, service: Str, from: Str, to: Str) -> Answer {
  @post("/handover", json.object().put("service", service).put("from", from).put("to", to).finish())
}

pub fn Manager.drain(self, machine: Str) -> Answer {
  @post("/drain", json.object().put("machine", machine).finish())
}

pub fn Manager.undrain(self, machine: Str) -> Answer {
  @post("/undrain", json.object().put("machine", machine).finish())
}

// `boot` names the boot to end, so that the server can refuse a request that comes too late.
pub fn Manager.reboot(self, machine: Str, boot: Int) -> Answer {
  @post("/reboot", json.object().put("machine", machine).put("boot", boot).finish())
}

fn Manager.post(self, path: Url, body: Str) -> Answer {
  outcome = @send(path, web.Request { method: "POST", body: :json(body) })
  if outcome is :response(response) and response.ok() { return :accepted }

  reason = outcome.describe()
  if not outcome.shows_not_done() { return :unanswered(reason) }
  if outcome.status() is some(400..=407 | 409..=428) {
    :refused(reason)
  } else {
    :not_taken(reason)
  }
}
