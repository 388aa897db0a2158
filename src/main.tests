// Runs the real server on a simulated network, disk and clock. The tests of each subject are in
// scenes/.
import server/request_search
import server/scenarios
import ./scenes/access { set_up_team }

with scenarios

pub fn with_server(scene: fn()) {
  scenarios.run(main, settings: ["ADMIN_NAME=admin", "ADMIN_PASSWORD=admin password"], scene)
}

// This fails if a generated request breaks a rule in state_rules.stet, causes a panic or gets
// a 500.
test "no sequence of requests breaks a rule" (seed: request_search.Seed) {
  set_time_limit(5m)
  request_search.run(with_server, seed, set_up_team)
}
