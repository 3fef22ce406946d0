// The accounts of a session's time. Each moment is entered in exactly one of them, and only the
// learner's thinking counts against an allowance.
import ./plan { Allowance, Plan }
import ./sections { Section }

// An allowance that can run out.
pub type Limit = session | section | idle

pub type Accounts {
  pub readonly session_limit: Allowance,
  pub readonly idle_limit: Allowance?,
  pub readonly sections: List<Section>,
  // The plan lets a section that runs out have its carried time back.
  pub readonly gives_back: Bool,
  // The position of the section that's being charged. It's none until the first heading.
  pub readonly current: Size? = none,
  pub readonly thinking: Allowance = 0s,
  pub readonly delays: Total = 0s,
  pub readonly breaks: Total = 0s,
  // The time spent getting the program out of closed sections.
  pub readonly moves: Total = 0s,
  // The part of `thinking` since the current prompt, which is refunded if that wasn't a real one.
  pub readonly turn: Allowance = 0s,
  // The part of `thinking` since the learner last typed a line, which may be several prompts ago.
  pub readonly idle: Allowance = 0s,
}
  // Nobody is charged more than they were allowed.
  claim max(@idle, @turn) <= @thinking <= @session_limit
  claim if @idle_limit is some(limit) { @idle <= limit }
  claim if @current is some(index) { index < @sections.size and @turn <= @sections[index].used }
  // Carrying moves time between sections, and never makes any.
  claim @sections.sum(section => section.carried_in.micros())
    == @sections.sum(section => section.carried_out.micros())
  // What has left a section is just what the others hold from it.
  claim every i in 0..@sections.size {
    @sections[i].carried_from != i and @sections[i].carried_out.micros() == held_from(@sections, i)
  }
  // The sections' used times are parts of `thinking`.
  claim @sections.sum(section => section.used.micros()) <= @thinking.micros()
  // Nothing is entered for a section that hasn't begun, so the statement can leave its row blank.
  claim every section in @sections {
    section.has_begun or (section.used == 0s and section.carried_out == 0s)
  }
  claim if @current is some(index) {
    @sections[index].has_begun
  } else {
    every section in @sections { not section.has_begun }
  }
  // Once a section has begun, all further thinking is some section's.
  claim every method {
    old @current is none or (@current is not none and @before_sections() == old @before_sections())
  }
  // The plan's limits, caps and lines never change.
  claim every method {
    @session_limit == old @session_limit
      and @idle_limit == old @idle_limit
      and @gives_back == old @gives_back
      and @sections.size == old @sections.size
      and every i in 0..@sections.size {
        @sections[i].limit == (old @sections)[i].limit
          and @sections[i].carry_cap == (old @sections)[i].carry_cap
          and @sections[i].move_on == (old @sections)[i].move_on
      }
  }
  // No section is charged, refunded or credited unless the learner is in it, or has just left it.
  claim every method except [give_back] {
    every i in 0..min(@sections.size, old @sections.size) {
      @current == i or old @current == i or identical(@sections[i], (old @sections)[i])
    }
  }

pub type Total = Duration where it >= 0s

// The time, in microseconds, that sections hold from the one at this position.
spec fn held_from(all: [Section], index: Int) -> Int {
  all.sum(section => if section.carried_from == index { section.carried_in.micros() } else { 0 })
}

// Whether the section at this position is open and has run out, while the session and the idle
// allowance haven't, and the plan lets it have back some carried time that's still to be had.
pub spec fn Accounts.is_owed_time(self, index: Size) -> Bool {
  @gives_back
    and @sections.get(index) is some(source)
    and not source.is_closed
    and source.left() == 0s
    and @left_of(:session) != 0s
    and @left_of(:idle) != 0s
    and any section in @sections {
      section.carried_from == index and section.carried_in > 0s and section.left() > 0s
    }
}

// The carried time that a section still holds once the one at this position has had its own back.
spec fn kept_by(section: Section, index: Size) -> Duration {
  if section.carried_from != index { return section.carried_in }
  max(section.carried_in - section.left(), 0s)
}

// Whether each section that got time from the one at this position has returned as much of it as
// it had left, that one alone has gained, and no other time in the statement has changed.
pub spec fn Accounts.has_given_back(self, before: Accounts, index: Size) -> Bool {
  @thinking == before.thinking
    and @delays == before.delays
    and @breaks == before.breaks
    and @moves == before.moves
    and @sections.size == before.sections.size
    and every i, section in @sections {
      spec had = before.sections[i]
      section.used == had.used
        and section.has_begun == had.has_begun
        and section.carried_from == had.carried_from
        and section.carried_in == kept_by(had, index)
        and if i == index {
          section.carried_out < had.carried_out
        } else {
          section.carried_out == had.carried_out
        }
    }
}

pub fn Accounts.new(terms: Plan) -> Accounts {
  // The learner starts with all that the plan allows.
  claim result.total() == 0s and result.current is none
  claim result.left_of(:session) == terms.session_limit.length
  claim result.left_of(:idle) == terms.idle_limit.map(limit => limit.length)
  claim result.sections.size == terms.sections.size and result.gives_back == terms.give_back
  claim every i, section in result.sections {
    section.limit == terms.sections[i].limit.length
      and section.left() == section.limit
      and section.carry_cap == terms.sections[i].carry_cap.length
      and section.move_on == terms.sections[i].move_on
      and not section.is_closed
  }

  Accounts {
    session_limit: terms.session_limit.length,
    idle_limit: terms.idle_limit.map(limit => limit.length),
    sections: terms.sections.map(section => Section.new(section)),
    gives_back: terms.give_back,
  }
}

pub fn Accounts.total(self) -> Duration { @thinking + @delays + @breaks + @moves }

pub fn Accounts.section(self) -> read Section? { @sections[try @current] }

// The thinking that came before the first heading, which no section was charged for.
pub fn Accounts.before_sections(self) -> Duration {
  claim result >= 0s
  claim result.micros() + @sections.sum(section => section.used.micros()) == @thinking.micros()
  claim if @current is none { result == @thinking }

  @thinking - @sections.sum(section => section.used.micros()) * 1us
}

pub fn Accounts.has_move_on(self) -> Bool { @sections.any(section => section.move_on is not none) }

pub fn Accounts.can_close_section(self) -> Bool {
  @section() is some(section) and section.can_close()
}

// Whether the session can go on when the current section's time runs out.
pub fn Accounts.can_outlast_section(self) -> Bool { @can_close_section() or @can_give_back() }

pub fn Accounts.is_section_closed(self) -> Bool {
  @section() is some(section) and section.is_closed
}

// Returns none if there's no such limit. A closed section's can't run out again.
pub fn Accounts.left_of(self, limit: Limit) -> Duration? {
  match limit {
    :session => @session_limit - @thinking
    :section if @is_section_closed() => none
    :section => @sections[try @current].left()
    :idle => (try @idle_limit) - @idle
  }
}

// Returns the limit that will run out first, and how much of it is left. In a tie the session's
// comes first, and then the section's, unless that one would let the session go on.
pub fn Accounts.nearest_limit(self) -> (Limit, Duration) {
  claim result.1 >= 0s and @left_of(result.0) == result.1
  claim every limit: Limit {
    if @left_of(limit) is some(left) { result.1 <= left }
  }

  fixed = @nearest_fixed_limit()
  left = @left_of(:idle) else return fixed
  wins_tie = fixed.0 is :section and @can_outlast_section()
  if left < fixed.1 or (left == fixed.1 and wins_tie) { (:idle, left) } else { fixed }
}

// Like `nearest_limit`, among the limits that typing a line doesn't put off.
pub fn Accounts.nearest_fixed_limit(self) -> (Limit, Duration) {
  in_session = @session_limit - @thinking
  if @left_of(:section) is some(left) and left < in_session { return (:section, left) }
  (:session, in_session)
}

pub fn Accounts.time_left(self) -> Duration { @nearest_limit().1 }

// Time past the deadline means that this wrapper was late to act, so it's entered as a delay.
pub fn Accounts.charge_thinking(edit self, time: Total) {
  claim @thinking == old @thinking + min(time, old @time_left())
  claim @total() == old @total() + time

  // Each allowance that applies goes down by the charge, and by nothing more.
  claim every limit: Limit {
    if (old self).left_of(limit) is some(left) {
      @left_of(limit) == left - (@thinking - old @thinking)
    }
  }

  charged = min(time, @time_left())
  if @current is some(index) { @sections[index].charge(charged) }
  @thinking += charged
  @turn += charged
  @idle += charged
  @delays += time - charged
}

pub fn Accounts.add_delay(edit self, time: Total) {
  claim identical(self, Accounts { ..old self, delays: old @delays + time })

  @delays += time
}

pub fn Accounts.add_break(edit self, time: Total) {
  claim identical(self, Accounts { ..old self, breaks: old @breaks + time })

  @breaks += time
}

pub fn Accounts.add_move(edit self, time: Total) {
  claim identical(self, Accounts { ..old self, moves: old @moves + time })

  @moves += time
}

pub fn Accounts.reset_idle(edit self) { @idle = 0s }

// Makes the charge for the current prompt final.
pub fn Accounts.end_turn(edit self) { @turn = 0s }

// The program wasn't waiting after all, so the time since its prompt was a delay of its own.
pub fn Accounts.refund_turn(edit self) {
  claim @thinking == old @thinking - old @turn
  claim @total() == old @total()

  if @current is some(index) { @sections[index].refund(@turn) }
  @thinking -= @turn
  @delays += @turn
  @idle -= min(@idle, @turn)
  @turn = 0s
}

pub fn Accounts.close_section(edit self) {
  @end_turn()
  @sections[@current else panic("only the current section is closed")].close()
}

// Returns the current section's `move_on` line, and counts it as sent.
pub fn Accounts.skip(edit self) -> Text {
  @sections[@current else panic("only the current section is skipped")].skip()
}

pub fn Accounts.enter_section(edit self, index: Size) {
  require index < @sections.size and @current != index
  claim @current == index and @sections[index].has_begun

  // A section that has begun is never credited again.
  claim every i in 0..@sections.size {
    if (old @sections)[i].has_begun {
      @sections[i].has_begun and @sections[i].carried_in == (old @sections)[i].carried_in
    }
  }

  // Moving on costs nothing, and no used time moves with the learner.
  claim @thinking == old @thinking and @delays == old @delays and @breaks == old @breaks
  claim every i, section in @sections { section.used == (old @sections)[i].used }

  // A first visit brings all the unused time that the cap admits, out of the section that's left,
  // and none of what was carried into that one. Any other move leaves every allowance as it was.
  claim if old @current is some(previous) and not (old @sections)[index].has_begun {
    spec last = (old @sections)[previous]
    spec carried = @sections[index].carried_in
    carried == min(@sections[index].carry_cap, min(last.left(), last.limit - last.carried_out))
      and @sections[index].carried_from == previous
      and @sections[index].left() == @sections[index].limit + carried
      and @sections[previous].left() == last.left() - carried
  } else {
    every i, section in @sections { section.left() == (old @sections)[i].left() }
  }

  // A later visit changes no section, and no visit changes whether this one is owed time.
  claim if (old @sections)[index].has_begun { identical(@sections, old @sections) }
  claim @is_owed_time(index) == (old self).is_owed_time(index)

  @end_turn()
  if @current is some(previous) {
    @sections.edit_two(index, previous, (next, last) => next.begin_after(edit last, previous))
  } else {
    @sections[index].begin()
  }

  @current = index
}

// Whether the current section has time to come back to it, should it run out.
pub fn Accounts.can_give_back(self) -> Bool {
  @gives_back
    and not @is_section_closed()
    and @current is some(index)
    and @sections.any(section => section.owed_to(index) > 0s)
}

pub fn Accounts.is_give_back_due(self) -> Bool {
  claim result == (@current is some(index) and @is_owed_time(index))

  @nearest_limit() == (:section, 0s) and @can_give_back()
}

// Gives the current section back the time that was carried out of it. Returns the name of each
// section that gave some, and how much.
pub fn Accounts.give_back(edit self) -> List<(Text, Duration)> {
  require @is_give_back_due()
  claim @current is some(position) and @has_given_back(old self, position)

  index = @current else panic("only the current section is given time back")
  spec before = @sections
  var given = List<(Text, Duration)>()
  for other in 0..@sections.size {
    invariant @sections.size == before.size
    invariant every i, section in @sections {
      section.used == before[i].used
        and section.has_begun == before[i].has_begun
        and section.carried_from == before[i].carried_from
        and section.carried_in
          == if i < other { kept_by(before[i], index) } else { before[i].carried_in }
        and (i == index or section.carried_out == before[i].carried_out)
    }

    invariant @sections[index].carried_out <= before[index].carried_out
    invariant every i in 0..other {
      before[i].owed_to(index) == 0s or @sections[index].carried_out < before[index].carried_out
    }

    time = @sections[other].owed_to(index)
    if time == 0s { continue }
    @sections.edit_two(other, index, (receiver, source) => receiver.give_back(edit source, time))
    given.push((@sections[other].name, time))
  }

  given
}
