// The wrapper's notices, and the statement that it prints at the end.
import unicode
import ./accounts { Accounts }
import ./program { Fate }
import ./saving { Confirmation, Stage }
import ./sections { Section }
import ./session { Ending, Notice, Session }

// Writes a time as 4:05, or from an hour up as 1:04:05.
fn clock(seconds: Int) -> Text {
  minutes = seconds / 60
  lead = if minutes < 60 { "{minutes}" } else { "{minutes / 60}:{(minutes % 60).zero_pad(2)}" }
  "{lead}:{(seconds % 60).zero_pad(2)}"
}

// Time that's left is rounded up, so that it's never 0:00 while the learner can still answer.
fn rounded_up(time: Duration) -> Text { clock(time.round_up(1s).seconds()) }

// The statement rounds down, so that it never shows more than was used.
fn in_tenths(time: Duration) -> Text { "{clock(time.seconds())}.{time.ms() / 100 % 10}" }

expect rounded_up(59.001s) == "1:00" and rounded_up(1h + 5s) == "1:00:05"
expect in_tenths(59.999s) == "0:59.9" and in_tenths(0s) == "0:00.0"

table describe(ending: Ending) -> Str {
  :out_of_time(:session) => "the session's time ran out"
  :out_of_time(:section) => "the section's time ran out"
  :out_of_time(:idle)    => "nothing was entered for too long"
  :quit                  => "you quit"
  :interrupted           => "it was interrupted"
  :input_ended           => "the input ended"
  :input_lost            => "the input couldn't be read"
  :screen_lost           => "the screen was lost"
  :program_ended         => "the program ended"
  :did_not_move_on       => "the program didn't move on"
}

pub fn greeting(state: Session) -> Text {
  breaks = if state.breaks.allowed > 0 { " /break for a rest," } else { "" }
  next = if state.accounts.has_move_on() { " /next to move on," } else { "" }
  allowed = rounded_up(state.accounts.session_limit)
  "[You have {allowed}. The clock runs only while the program waits for you.]\n"
    + "[Type /time to see what's left,{breaks}{next} or /quit to save and stop.]"
}

pub const line_held =
  "[Kept for the next prompt. If the program is waiting for it now, type /send.]"

pub const output_skipped = "[Some output is left out here, as the screen was too far behind.]"

pub fn notice(news: Notice) -> Text {
  match news {
    :section_entered(section, left_in_session) if left_in_session < section.left() =>
      "[{section.name}: you have {rounded_up(left_in_session)} until the session ends.]"
    :section_entered(section, _) =>
      "[{section.name}: you have {rounded_up(section.left())}{carried(section)}.]"
    :given_back(name, time, receiver) => "[{name}: {rounded_up(time)} given back from {receiver}.]"
    :time_up(name) => "[{name}: time is up. Moving on.]"
    :section_closed(name) => "[{name}: closed. Moving on.]"
    :move_refused => "[You can't move on now.]"
    :warning(:session, left) => "[Warning: {rounded_up(left)} left in the session.]"
    :warning(:section, left) => "[Warning: {rounded_up(left)} left in this section.]"
    :warning(:idle, left) =>
      "[Still there? Answer or type /time within {rounded_up(left)}, or the session ends.]"
    :time_left(times) => "[{time_left(times)}.]"
    :break_began(length, more_allowed) =>
      "[On a break for up to {rounded_up(length)}, with {more_allowed} more allowed. "
        + "Type /resume to go on.]"
    :break_refused => "[There's no break to take.]"
    :break_over => "[The break is over.]"
    :no_break_to_end => "[You aren't on a break.]"
    :nothing_held => "[No line is waiting to be sent.]"
    :blank_line => "[A blank line isn't an answer.]"
    :send_put_off(left) =>
      "[The program may be busy. The line goes in {rounded_up(left)}, unless it prompts first.]"
    :too_late => "[That line came after the session ended, and wasn't sent.]"
    :too_late_for_section => "[That line came after the section closed, and wasn't sent.]"
    :ended(reason) => "[The session is over: {describe(reason)}.]"
  }
}

// Carried time is only news until some of it has been spent.
fn carried(section: Section) -> Text {
  if section.carried_in == 0s or section.used > 0s { return "" }
  ", with {rounded_up(section.carried_in)} carried over"
}

fn time_left(times: Accounts) -> Text {
  in_session = "{rounded_up(times.session_limit - times.thinking)} left in the session"
  section = times.section() else return in_session
  left = if section.is_closed { 0s } else { section.left() }
  "{in_session}, and {rounded_up(left)} in this section"
}

fn section_table(times: Accounts) -> Text {
  var rows: List<List<Text>> = [["Section", "Limit", "Carried in", "Used", "Carried out", "Unused"]]
  if times.has_move_on() { rows[0].push("Skipped") }
  for section in times.sections {
    amounts = [section.limit, section.carried_in, section.used, section.carried_out, section.left()]
    shown = if section.has_begun { amounts[..] } else { amounts[..1] }
    var row = [section.name] + shown.map(amount => in_tenths(amount))
    if section.is_closed { row.push("{section.skipped}") }
    rows.push(row)
  }

  outside = times.before_sections()
  if outside > 0s {
    rows.push(["(before any section)", "", "", in_tenths(outside)])
  }

  table_text = unicode.format_table(rows, [:left, :right, :right, :right, :right, :right, :right])
  table_text.lines().map(line => "\n  {line}").join("")
}

fn program_outcome(fate: Fate) -> Text {
  match fate {
    :stopped => "stopped"
    :ended(:exited(code)) => "exited with code {code}"
    :ended(:killed(signal)) => "killed by signal {signal}"
    :ended(_) => "lost"
  }
}

table save_outcome(stage: Stage, times_sent: Int, confirmation: Confirmation) -> Str {
  :not_sent          | _ | _        => "not sent, as the program had ended"
  _                  | 2 | :seen    => "sent twice, and the program confirmed it"
  _                  | 2 | :missing => "sent twice, but NOT CONFIRMED"
  _                  | _ | :seen    => "sent, and the program confirmed it"
  _                  | _ | :missing => "sent, but NOT CONFIRMED"
  :sent or :in_doubt | _ | _        => "sent, and then the program ended"
  :prompted          | _ | _        => "sent, and the program prompted again"
  :no_reply          | _ | _        => "sent, but NOT ACKNOWLEDGED in time"
}

pub fn statement(state: Session, fate: Fate) -> Text {
  times = state.accounts
  save = state.save
  var rows: List<(Text, Text)> = [
    ("Thinking", "{in_tenths(times.thinking)} of {in_tenths(times.session_limit)} allowed"),
    ("Program delays", "{in_tenths(times.delays)} (not charged)"),
    (
      "Breaks",
      "{in_tenths(times.breaks)} (not charged), "
        + "{state.breaks.taken} of {state.breaks.allowed} taken",
    ),
  ]

  if times.has_move_on() {
    rows.push(("Moving on", "{in_tenths(times.moves)} (not charged)"))
  }

  rows.append([
    ("Total", in_tenths(times.total())),
    ("Ended because", describe(state.ending else panic("a statement comes after the end"))),
    ("Save command", save_outcome(save.stage, save.times_sent, save.confirmation)),
    ("Program", program_outcome(fate)),
  ])

  unsent = state.outbox.held.size
  if unsent > 0 {
    rows.push(("Never asked for", unsent.with_noun("line", "lines")))
  }

  var text = "\nStatement of time"
  for (label, value) in rows { text.add("\n  {label.pad_end(17)}{value}") }
  if not times.sections.is_empty() { text.add("\n{section_table(times)}") }
  text
}
