// One section's allowance, how it's closed, and the rules for carrying time on and giving it back.
import ./plan { Allowance, MoveOn }

pub type Section {
  pub readonly name: Text,
  pub readonly limit: Allowance,
  pub readonly carry_cap: Allowance,
  pub readonly move_on: MoveOn? = none,
  pub readonly has_begun: Bool = false,
  pub readonly carried_in: Allowance = 0s,
  // The position of the section that `carried_in` came from.
  pub readonly carried_from: Size? = none,
  pub readonly carried_out: Allowance = 0s,
  pub readonly used: Duration = 0s,
  pub readonly is_closed: Bool = false,
  // How often the `move_on` line has been sent.
  pub readonly skipped: Int = 0,
}
  claim @carried_in <= @carry_cap
  // Time that was carried in isn't carried out again.
  claim @carried_out <= @limit
  // No time is both used and carried out.
  claim 0s <= @used <= @limit + @carried_in - @carried_out
  claim if not @has_begun { @carried_in == 0s and @carried_from is none }
  claim if @carried_from is none { @carried_in == 0s }
  // A section is credited once, and keeps that time unless it gives it back.
  claim every method {
    not old @has_begun
      or (@has_begun and @carried_in <= old @carried_in and @carried_from == old @carried_from)
  }
  claim every method except [give_back] { not old @has_begun or @carried_in == old @carried_in }
  // Its line only goes once it's closed, and no more often than the plan allows.
  claim if @is_closed {
    @has_begun and @move_on is some(terms) and 0 <= @skipped <= terms.at_most
  } else {
    @skipped == 0
  }
  // It's closed for good, and its count never starts again.
  claim every method {
    (@is_closed or not old @is_closed) and @skipped >= old @skipped
  }

pub fn Section.new(terms: plan.Section) -> Section {
  Section {
    name: terms.name,
    limit: terms.limit.length,
    carry_cap: terms.carry_cap.length,
    move_on: terms.move_on,
  }
}

pub fn Section.left(self) -> Duration { @limit + @carried_in - @carried_out - @used }

pub spec fn Section.has_times_of(self, other: Section) -> Bool {
  @limit == other.limit
    and @carry_cap == other.carry_cap
    and @has_begun == other.has_begun
    and @carried_in == other.carried_in
    and @carried_from == other.carried_from
    and @carried_out == other.carried_out
    and @used == other.used
}

pub fn Section.charge(edit self, time: Duration) {
  require 0s <= time <= @left()
  claim identical(self, Section { ..old self, used: old @used + time })

  @used += time
}

pub fn Section.refund(edit self, time: Duration) {
  require 0s <= time <= @used
  claim identical(self, Section { ..old self, used: old @used - time })

  @used -= time
}

pub fn Section.can_close(self) -> Bool { @move_on is not none and not @is_closed }

pub fn Section.close(edit self) {
  require @has_begun and @can_close()
  claim identical(self, Section { ..old self, is_closed: true })

  @is_closed = true
}

pub fn Section.can_skip(self) -> Bool {
  @is_closed and @move_on is some(terms) and @skipped < terms.at_most
}

// Counts one more skip, and returns the line that makes it.
pub fn Section.skip(edit self) -> Text {
  require @can_skip()
  claim identical(self, Section { ..old self, skipped: old @skipped + 1 })
  claim result == @move_on?.line

  @skipped += 1
  @move_on?.line else panic("only a section with move_on is closed")
}

// Begins the session's first section, which has nothing before it to take time from.
pub fn Section.begin(edit self) { @has_begun = true }

// Moves on from `previous`, which is at `position` in the plan. Only a section's first visit brings
// time with it, and what the cap doesn't admit stays behind.
pub fn Section.begin_after(edit self, edit previous: Section, position: Size) {
  claim identical(self, Section {
    ..old self,
    has_begun: true,
    carried_in: @carried_in,
    carried_from: @carried_from,
  })

  claim @carried_from == if old @has_begun { old @carried_from } else { position }
  claim identical(previous, Section { ..old previous, carried_out: previous.carried_out })
  claim @left() + previous.left() == old @left() + old previous.left()
  claim @carried_in
    == if old @has_begun {
      old @carried_in
    } else {
      min(@carry_cap, min(old previous.left(), old previous.limit - old previous.carried_out))
    }

  if @has_begun { return }
  own_time_left = min(previous.left(), previous.limit - previous.carried_out)
  carried = min(own_time_left, @carry_cap)
  previous.carried_out += carried
  @has_begun = true
  @carried_in = carried
  @carried_from = position
}

// Returns how much this section can give back to the one at `position`. That's all that came from
// there, unless less is left here, since no time may be spent twice.
pub fn Section.owed_to(self, position: Size) -> Duration {
  if @carried_from == position { min(@carried_in, @left()) } else { 0s }
}

pub fn Section.give_back(edit self, edit source: Section, time: Duration) {
  require 0s <= time <= min(@carried_in, @left()) and time <= source.carried_out
  claim identical(self, Section { ..old self, carried_in: old @carried_in - time })
  claim identical(source, Section { ..old source, carried_out: old source.carried_out - time })

  @carried_in -= time
  source.carried_out -= time
}
