// Starts the real server for the tests in scenes/, on a simulated network, disk and clock. Each
// scene begins on 2027-03-01, just after 09:00 UTC.
import server/scenarios { power_loss, start }
import ./scenes/requests { LimitBody, britain, post_all, put_limit, schengen, token_of }

// "guest" has a token but no role.
pub fn with_server(scene: fn()) {
  names = ["owner", "adviser", "accountant", "guest"]
  tokens = names.map(name => "{name}:{token_of(name)}").join(",")
  scenarios.run(main, settings: ["TOKENS={tokens}"], scene)
}

// Starts the server with these limits, by name, and these crossings.
pub fn with_record(limits: [(Text, LimitBody)], crossings: Str, scene: fn()) {
  with_server(() => {
    for (name, limit) in limits { expect put_limit(name, limit).status() == 201 }
    post_all(crossings)
    scene()
  })
}

// Germany and France for the 62 days from December 1 to January 31, and Britain on both sides.
pub fn after_winter(scene: fn()) {
  record = """
    +GB:2025-12-01
    -GB:2026-12-01 +DE:2026-12-01
    -DE:2027-01-10 +FR:2027-01-10
    -FR:2027-01-31 +GB:2027-01-31
    """
  with_record([("britain", britain), ("schengen", schengen)], record, scene)
}

pub fn restart_after_power_loss() {
  power_loss()
  start([])
}
