// The breaks that the plan approves, and how far the learner has got with them.
import ./accounts { Total }
import ./plan { Allowance, Plan }

pub type BreakAllowance {
  pub readonly length: Allowance,
  pub readonly allowed: Size,
  pub readonly taken: Size = 0,
  // What's left of the current break, or 0s if there isn't one.
  pub readonly left: Allowance = 0s,
}
  claim @taken <= @allowed and @left <= @length

pub fn BreakAllowance.new(terms: Plan) -> BreakAllowance {
  BreakAllowance {
    length: terms.breaks?.length.length else 0s,
    allowed: terms.breaks?.count else 0,
  }
}

pub fn BreakAllowance.is_running(self) -> Bool { @left > 0s }

// Returns false if there's no break to take. One that's running just goes on.
pub fn BreakAllowance.begin(edit self) -> Bool {
  if @is_running() { return true }
  if @taken == @allowed { return false }
  @taken += 1
  @left = @length
  true
}

// Returns how much of the time was on a break.
pub fn BreakAllowance.pass_time(edit self, time: Total) -> Duration {
  on_break = min(time, @left)
  @left -= on_break
  on_break
}

pub fn BreakAllowance.end(edit self) { @left = 0s }
