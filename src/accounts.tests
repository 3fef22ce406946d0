fn accounts_for(limits: Str) -> Accounts {
  Accounts.new(plan.parse(`{"prompts": [">"], "save_command": "SAVE", ` + limits + "}"))
}

test "only thinking uses up the session" {
  var accounts = accounts_for(`"session_limit": "10m"`)
  accounts.add_delay(1h)
  accounts.charge_thinking(4m)
  expect accounts.nearest_limit() == (:session, 6m) and accounts.total() == 64m
}

test "time past the deadline isn't charged" {
  var accounts = accounts_for(`"session_limit": "10m"`)
  accounts.charge_thinking(11m)
  expect accounts.thinking == 10m and accounts.delays == 1m and accounts.time_left() == 0s
}

test "the idle allowance starts again with each sign of life" {
  var accounts = accounts_for(`"session_limit": "5m", "idle_limit": "2m"`)
  accounts.charge_thinking(90s)
  expect accounts.nearest_limit() == (:idle, 30s)
  accounts.reset_idle()
  accounts.charge_thinking(90s)
  accounts.reset_idle()
  expect accounts.nearest_limit() == (:session, 2m)
}

test "idle time outlasts a turn, and a refund gives back only that turn's" {
  var accounts = accounts_for(`"session_limit": "5m", "idle_limit": "2m"`)
  accounts.charge_thinking(90s)
  accounts.end_turn()
  accounts.charge_thinking(20s)
  expect accounts.nearest_limit() == (:idle, 10s)
  accounts.refund_turn()
  expect accounts.nearest_limit() == (:idle, 30s)
}

test "a refund covers the current turn alone" {
  var accounts = accounts_for(`"session_limit": "10m"`)
  accounts.charge_thinking(1m)
  accounts.end_turn()
  accounts.charge_thinking(2m)
  accounts.refund_turn()
  accounts.refund_turn()
  expect accounts.thinking == 1m and accounts.delays == 2m
}

test "thinking is charged to the current section, and refunded to it" {
  var accounts = accounts_for(
    `"session_limit": "1h", "sections": [`
      + `{"name": "A", "heading": "A", "limit": "10m"},`
      + `{"name": "B", "heading": "B", "limit": "10m"},`
      + `{"name": "C", "heading": "C", "limit": "5m", "carry_cap": "1h"}]`
  )
  accounts.charge_thinking(1m)
  accounts.enter_section(0)
  accounts.charge_thinking(7m)
  expect accounts.nearest_limit() == (:section, 3m)

  // A section that was skipped has nothing to pass on.
  accounts.enter_section(2)
  accounts.charge_thinking(2m)
  accounts.refund_turn()
  expect accounts.nearest_limit() == (:section, 8m) and accounts.thinking == 8m
  expect accounts.before_sections() == 1m
}
