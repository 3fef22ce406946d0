fn accounts_for(limits: Str) -> Accounts {
  Accounts.new(plan.parse(`{"prompts": [">"], "save_command": "SAVE", ` + limits + "}"))
}

test "only thinking uses up the session" {
  var accounts = accounts_for(`"session_limit": "10m"`)
  accounts.add_delay(1h)
  accounts.charge_thinking(4m)
  expect accounts.nearest_limit() == (:session, 6m) and accounts.total() == 64m
}

test "time past the deadline isn't charged" {
  var accounts = accounts_for(`"session_limit": "10m"`)
  accounts.charge_thinking(11m)
  expect accounts.thinking == 10m and accounts.delays == 1m and accounts.time_left() == 0s
}

test "the idle allowance starts again with each sign of life" {
  var accounts = accounts_for(`"session_limit": "5m", "idle_limit": "2m"`)
  accounts.charge_thinking(90s)
  expect accounts.nearest_limit() == (:idle, 30s)
  accounts.reset_idle()
  accounts.charge_thinking(90s)
  accounts.reset_idle()
  expect accounts.nearest_limit() == (:session, 2m)
}

test "idle time outlasts a turn, and a refund gives back only that turn's" {
  var accounts = accounts_for(`"session_limit": "5m", "idle_limit": "2m"`)
  accounts.charge_thinking(90s)
  accounts.end_turn()
  accounts.charge_thinking(20s)
  expect accounts.nearest_limit() == (:idle, 10s)
  accounts.refund_turn()
  expect accounts.nearest_limit() == (:idle, 30s)
}

test "a refund covers the current turn alone" {
  var accounts = accounts_for(`"session_limit": "10m"`)
  accounts.charge_thinking(1m)
  accounts.end_turn()
  accounts.charge_thinking(2m)
  accounts.refund_turn()
  accounts.refund_turn()
  expect accounts.thinking == 1m and accounts.delays == 2m
}

test "thinking is charged to the current section, and refunded to it" {
  var accounts = accounts_for(
    `"session_limit": "1h", "sections": [`
      + `{"name": "A", "heading": "A", "limit": "10m"},`
      + `{"name": "B", "heading": "B", "limit": "10m"},`
      + `{"name": "C", "heading": "C", "limit": "5m", "carry_cap": "1h"}]`
  )
  accounts.charge_thinking(1m)
  accounts.enter_section(0)
  accounts.charge_thinking(7m)
  expect accounts.nearest_limit() == (:section, 3m)

  // A section that was skipped has nothing to pass on.
  accounts.enter_section(2)
  accounts.charge_thinking(2m)
  accounts.refund_turn()
  expect accounts.nearest_limit() == (:section, 8m) and accounts.thinking == 8m
  expect accounts.before_sections() == 1m
}

// Each of A, B and C has 10 minutes. B may take over 4 more, and C any amount. Each visit is to a
// section's position, for so much thinking.
fn after_visits(visits: [(Size, Total)], limits: Str = `"session_limit": "1h"`) -> Accounts {
  var accounts = accounts_for(
    limits
      + `, "give_back": true, "sections": [`
      + `{"name": "A", "heading": "A", "limit": "10m"},`
      + `{"name": "B", "heading": "B", "limit": "10m", "carry_cap": "4m"},`
      + `{"name": "C", "heading": "C", "limit": "10m", "carry_cap": "1h"}]`
  )
  for (section, time) in visits {
    accounts.enter_section(section)
    accounts.charge_thinking(time)
  }

  accounts
}

fn Accounts.unused(self) -> List<Duration> { @sections.map(section => section.left()) }

test "carried time comes back when its section runs out, and no sooner" {
  var accounts = after_visits([(0, 1m), (1, 3m), (0, 5m - 1us)])
  expect not accounts.is_give_back_due()
  accounts.charge_thinking(1us)
  expect accounts.give_back() == [("B", 4m)] and accounts.unused() == [4m, 7m, 10m]
  expect accounts.thinking == 9m and not accounts.can_give_back()
}

test "a section that has used more than its own limit gives back only what it has left" {
  var accounts = after_visits([(0, 6m), (1, 13m), (0, 0s)])
  expect accounts.give_back() == [("B", 1m)] and accounts.unused() == [1m, 0s, 10m]
  expect not after_visits([(0, 6m), (1, 14m), (0, 0s)]).is_give_back_due()
}

test "time comes back along a chain only as each section runs out" {
  var accounts = after_visits([(0, 6m), (1, 3m), (2, 0s), (0, 0s)])
  expect accounts.give_back() == [("B", 1m)] and accounts.unused() == [1m, 0s, 20m]
  accounts.enter_section(1)
  expect accounts.give_back() == [("C", 10m)] and accounts.unused() == [1m, 10m, 10m]
  accounts.enter_section(0)
  accounts.charge_thinking(1m)
  expect accounts.give_back() == [("B", 3m)] and accounts.unused() == [3m, 7m, 10m]
}

test "time that went to two sections comes back from both" {
  var accounts = after_visits([(0, 1m), (1, 1m), (0, 2m), (2, 2m), (0, 0s)])
  expect accounts.give_back() == [("B", 4m), ("C", 3m)] and accounts.unused() == [7m, 9m, 8m]
}

test "time that came back can be carried into a section that begins later" {
  var accounts = after_visits([(0, 6m), (1, 0s), (0, 0s)])
  expect accounts.give_back() == [("B", 4m)]
  for section in [1, 0, 2] { accounts.enter_section(section) }
  expect accounts.unused() == [0s, 10m, 14m]
}

test "nothing comes back if another allowance runs out at the same moment" {
  (limits, limit) = each(
    (`"session_limit": "7m"`, Limit.session),
    (`"session_limit": "1h", "idle_limit": "7m"`, Limit.idle),
  )
  accounts = after_visits([(0, 1m), (1, 1m), (0, 5m)], limits)
  expect accounts.left_of(:section) == 0s and not accounts.is_give_back_due()
  expect accounts.nearest_limit() == (limit, 0s)
}
