// The Retrofit Rebate Reservation Office, which SPEC.md describes. NOTES.md lists the rules that
// must always hold, and README.md says what makes sure of each.
import cores
import settings
import system
import server/config
import server/http { Response }
import server/saved_state
import ./callers
import ./input
import ./refusal { Refusal }
import ./routes
import ./state { database }

const host = "127.0.0.1"

const store_options = saved_state.Options {
  // The API has no idempotency keys, so that header mustn't replay an earlier response.
  idempotency_key_ttl: 0s,
  // One change may reserve every claim, and the limit on claims bounds that.
  max_change_bytes: system.no_limit,
}

// Refuses in the order of SPEC.md's table of failures, up to where `callers.Caller` takes over.
data SpecOrder {}

SpecOrder is http.Order<Text> {
  fn answer(self, edit arrived: http.Arrived<Text>, steps: http.OrderSteps<Text>) -> Response {
    // `require_caller` would give 403 to a stranger whose request has another site's Origin.
    if arrived.caller() is none { fail Refusal.unauthorized.error() }

    at_path = arrived.routes_at(arrived.request().path)
    if at_path.is_empty() { fail Refusal.not_found.error() }
    route = at_path.first_where(route => route.method == arrived.request().method) else {
      allowed = at_path.map(route => "{route.method}").join(", ")
      return Refusal.method_not_allowed.response().header("allow", allowed)
    }

    // A 403 comes before a 413, so a write is left to fail when its handler is given the body.
    // Every role may use the reads.
    arrived.read_body(steps, input.max_body) catch e {
      if not (route.writes and e.status == 413) { fail e }
    }

    arrived.blank_unreadable()
    arrived.run(steps, route)
  }
}

fn main() {
  system.private_file_modes()  // so that this machine's other users can't read what it saves
  port = settings.port("PORT") else 8080
  tokens = config.tokens_from_env("TOKENS")
  http_config = http.Config {
    max_body: input.max_body,
    // Every call needs a token, so a page that points its own name here can only get 401.
    any_host: http.any_host(),
    // The library only limits guesses at tokens under 16 bytes, and those never sign in.
    unlimited_guesses: http.allow_unlimited_guesses(),
  }

  // Check the settings first, since opening the data may upgrade it, and that can't be undone.
  http_config.validate(host)

  with saved_state.Store = database.open(store_options) {
    cores.each(config.core_count(port), _ => {
      http.serve(
        host,
        port,
        http_config,
        request => callers.sign_in(request, tokens),
        refusal.respond,
        routes.add_routes,
        store: database.upkeep(),
        order: SpecOrder {},
      )
    })
  }
}
