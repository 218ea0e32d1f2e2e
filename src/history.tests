// Random histories, which are played on the server and on the model, and compared at every step.
import keys
import server/scenarios
import ./history_drawing { Mix, random_actions }
import ./history_playing { History }
import ./history_winding_up { expect_only_own_costs, expect_surplus_back, wind_up }
import ./scenes { with_server }

with scenarios, Keys, KeyChecks = scenes.test_keys()

test "the server agrees with the model, and in the end each member has paid its own costs and no cover" (
  seed: u64,
) {
  set_time_limit(120s)
  with_server(() => {
    var history = History.set_up()
    for action in random_actions(seed, history.books.today) { history.play(action) }
    history.expect_invoices_and_calls()

    wind_up(edit history)
    for member in history.members { expect_only_own_costs(history, member) }
    expect_surplus_back(edit history)
  })
}

test "it agrees with the model when most steps are wires and their reversals" (seed: u64) {
  set_time_limit(120s)
  with_server(() => {
    var history = History.set_up()
    mix: Mix = if seed % 2 == 0 { :wires_and_defaults } else { :wires_and_calls }
    for action in random_actions(seed, history.books.today, mix) { history.play(action) }
  })
}
