// How the catalog and the distributor are called.
import web

// A workshop's link may be slow, so the calls are few at a time and patient.
pub const calls_at_once = 4

// Every call only reads, so one that fails can simply be made again.
pub fn client_for(url: Url) -> web.Client {
  web.Client { site: web.site(url), timeout: 30s, retry: web.Retry { max_attempts: 4 } }
}

// A server didn't give a usable answer. The message says which, and what it was asked.
pub data Unavailable { message: Text }
