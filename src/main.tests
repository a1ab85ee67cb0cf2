// Scenes run the real server on a simulated network, disk and clock. Each subject's are in a file
// of their own in scenes/, and the helpers that they share are in testing/. The ones here cover
// every subject, by comparing the server with a plain model.
import server/scenarios
import ./testing/history
import ./testing/model

pub fn with_server(scene: fn()) { scenarios.run(main, scene) }

test "the server agrees with a plain model" (rules: model.Rules?, actions: history.Actions)
    with scenarios {
  set_time_limit(5m)
  with_server(() => history.play(rules, actions, history.with_odd_values))
}

test "the server agrees with a plain model where machines start with own keys" (
  rules: model.Rules?,
  actions: history.Actions,
) with scenarios {
  set_time_limit(5m)
  with_server(() => history.play(rules, actions, history.with_own_keys))
}
