import ./plan

test "the statement gives each account, and says what became of the save" {
  terms = plan.parse(`{"prompts": [">"], "save_command": "SAVE", "session_limit": "2h"}`)
  var state = Session.new(terms)
  state.pass_time(2.55s)
  state.program_prompted()
  state.pass_time(61m)
  for line in ["un", "deux"] { state.answer(line) }
  _ = state.next_line()
  state.end(:program_ended)
  expect statement(state, :killed(11)) == """

    Statement of time
      Thinking         1:01:00.0 of 2:00:00.0 allowed
      Program delays   0:02.5 (not charged)
      Breaks           0:00.0 (not charged), 0 of 0 taken
      Total            1:01:02.5
      Ended because    the program ended
      Save command     not sent, as the program had ended
      Program          killed by signal 11
      Never asked for  1 line
    """
}
