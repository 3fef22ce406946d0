fn section(limit: Allowance, carry_cap: Allowance = 0s) -> Section {
  Section { name: "Part", limit, carry_cap }
}

fn carried(used: Duration, carry_cap: Allowance) -> Duration {
  var first = section(10m), second = section(5m, carry_cap)
  first.begin()
  first.charge(used)
  second.begin_after(edit first, position: 0)
  second.carried_in
}

test "unused time is carried up to the cap" {
  expect carried(used: 9m, carry_cap: 2m) == 1m
  expect carried(used: 8m, carry_cap: 2m) == 2m
  expect carried(used: 1m, carry_cap: 2m) == 2m
  expect carried(used: 10m, carry_cap: 2m) == 0s
  expect carried(used: 1m, carry_cap: 0s) == 0s
}

test "a second visit brings nothing" {
  var first = section(10m, 2m), second = section(5m, 2m)
  first.begin()
  second.begin_after(edit first, position: 0)
  first.begin_after(edit second, position: 1)
  second.begin_after(edit first, position: 0)
  expect first.left() == 8m and second.left() == 7m
}

test "carried time is spent first, and isn't carried again" {
  var first = section(10m), second = section(5m, 1h), third = section(1m, 1h)
  second.begin_after(edit first, position: 0)
  second.charge(3m)
  third.begin_after(edit second, position: 1)
  expect third.carried_in == 5m
}
