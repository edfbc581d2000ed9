// The management server's API. Nothing else in the program uses the network.
import error
import settings
import web
import ./fleet { Report }

pub type Manager { api: web.Client }

// The client makes one attempt at each call. Whether another is safe is for the caller to decide.
pub fn from_env() -> Manager {
  url = settings.url("MANAGER_URL") else fail error.other("MANAGER_URL isn't set")
  auth = if settings.has("MANAGER_TOKEN") {
    web.bearer_from_env("MANAGER_TOKEN", url)
  } else {
    none
  }

  Manager { api: web.Client { site: web.site(url), auth, timeout: 10s } }
}

pub data NoReport { reason: Text }

pub fn Manager.report(self) -> Report {
  call = web.Request { headers: [("cache-control", "no-cache")] }
  response = @api.request("/fleet", call) catch e { fail NoReport { reason: e.operator_message() } }
  fleet.parse(response.body) catch e { fail NoReport { reason: "it can't be read: {e}" } }
}
