// The accounts of a session's time. Each moment is entered in exactly one of them, and only the
// learner's thinking counts against an allowance.
import ./plan { Allowance, Plan }

// An allowance that can run out.
pub type Limit = session | idle

pub type Accounts {
  pub readonly session_limit: Allowance,
  pub readonly idle_limit: Allowance?,
  pub readonly thinking: Allowance = 0s,
  pub readonly delays: Total = 0s,
  // The part of `thinking` since the current prompt, which is refunded if that wasn't a real one.
  pub readonly turn: Allowance = 0s,
  // The part of `turn` since the learner last typed a line.
  pub readonly idle: Allowance = 0s,
}
  // Nobody is charged more than they were allowed.
  claim @idle <= @turn <= @thinking <= @session_limit
  claim if @idle_limit is some(limit) { @idle <= limit }

pub type Total = Duration where it >= 0s

pub fn Accounts.new(terms: Plan) -> Accounts {
  Accounts {
    session_limit: terms.session_limit.length,
    idle_limit: terms.idle_limit.map(limit => limit.length),
  }
}

pub fn Accounts.total(self) -> Duration { @thinking + @delays }

// Returns none if there's no such limit.
pub fn Accounts.left_of(self, limit: Limit) -> Duration? {
  match limit {
    :session => @session_limit - @thinking
    :idle => (try @idle_limit) - @idle
  }
}

// Returns the limit that will run out first, and how much of it is left. The session wins a tie.
pub fn Accounts.nearest_limit(self) -> (Limit, Duration) {
  claim result.1 >= 0s and @left_of(result.0) == result.1
  claim every limit: Limit {
    if @left_of(limit) is some(left) { result.1 <= left }
  }

  var nearest = (Limit.session, @session_limit - @thinking)
  if @left_of(:idle) is some(left) and left < nearest.1 { nearest = (:idle, left) }
  nearest
}

pub fn Accounts.time_left(self) -> Duration { @nearest_limit().1 }

// Time past the deadline means that this wrapper was late to act, so it's entered as a delay.
pub fn Accounts.charge_thinking(edit self, time: Total) {
  claim @thinking == old @thinking + min(time, old @time_left())
  claim @total() == old @total() + time

  charged = min(time, @time_left())
  @thinking += charged
  @turn += charged
  @idle += charged
  @delays += time - charged
}

pub fn Accounts.add_delay(edit self, time: Total) {
  claim identical(self, Accounts { ..old self, delays: old @delays + time })

  @delays += time
}

pub fn Accounts.reset_idle(edit self) { @idle = 0s }

// Makes the charge for the current prompt final.
pub fn Accounts.end_turn(edit self) {
  @turn = 0s
  @idle = 0s
}

// The program wasn't waiting after all, so the time since its prompt was a delay of its own.
pub fn Accounts.refund_turn(edit self) {
  claim @thinking == old @thinking - old @turn
  claim @total() == old @total()

  @thinking -= @turn
  @delays += @turn
  @turn = 0s
  @idle = 0s
}
