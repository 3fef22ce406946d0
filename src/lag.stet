// How far the program may be behind the lines that it has been sent.
//
// A line normally goes at an open prompt, so there's no lag. Each line that goes without one may
// still have its prompt to come, and that prompt mustn't pass for the one that follows the save.
// Two counts keep track of those lines, and the other fields make up for what counting can't tell:
// - A program that has its next line already may never let a prompt settle, so the counts stand
//   still. `brief_prompts_owed` follows it all the same.
// - A brief prompt may be mere text, so it can't be trusted to use up a line's time. Each one
//   restarts the wait for the save, and `catch_up_left` limits how long that goes on.
// - A move can't wait for the counts, which only go down during the save. It goes by
//   `may_have_unread_line`.
import ./accounts { Total }
import ./plan { Allowance }

// Why a line goes now.
pub type Occasion =
  | prompted
  // The session has ended, and the program has taken longer than `save_wait`.
  | overdue
  // The learner typed /send, and the program has been silent for `save_wait`.
  | forced

pub type Lag {
  // The lines that went to an overdue program. Each has a prompt to come.
  pub readonly overdue_lines: Int = 0,
  // The lines that /send forced. Each has a prompt to come if the program was busy, but not if it
  // was at a prompt that the plan doesn't list.
  pub readonly forced_lines: Int = 0,
  // How many more prompts, however brief, would show that the program may have dealt with the save.
  pub readonly brief_prompts_owed: Int = 0,
  // When a save command goes, this is `save_wait` for each line in the counts. A program that takes
  // no longer over them has come to the save by the time that it runs out.
  pub readonly catch_up_left: Duration = 0s,
  // The program hasn't rested at a prompt for `save_wait` since a line was forced on it, so it may
  // already have a line for each prompt that it shows.
  pub readonly may_have_unread_line: Bool = false,
}
  claim @overdue_lines >= 0 and @forced_lines >= 0

pub fn Lag.new() -> Lag { Lag {} }

pub fn Lag.has_lines(self) -> Bool { @overdue_lines > 0 or @forced_lines > 0 }

// Whether a prompt that settles now may be the one after the save, though lines are still counted.
pub fn Lag.may_be_past_save(self) -> Bool { @overdue_lines == 0 or @brief_prompts_owed == 0 }

pub fn Lag.note_line(edit self, occasion: Occasion) {
  match occasion {
    :prompted => {}
    :overdue => @overdue_lines += 1
    :forced => {
      @forced_lines += 1
      @may_have_unread_line = true
    }
  }
}

pub fn Lag.begin_catching_up(edit self, save_wait: Allowance) {
  @catch_up_left = save_wait * (@overdue_lines + @forced_lines)
  @brief_prompts_owed = @overdue_lines + 1
}

pub fn Lag.pass_time(edit self, time: Total) { @catch_up_left -= min(time, @catch_up_left) }

pub fn Lag.note_brief_prompt(edit self) {
  if @brief_prompts_owed > 0 { @brief_prompts_owed -= 1 }
}

// Puts a settled prompt down to one of the lines.
pub fn Lag.spend_prompt(edit self) {
  proved require @has_lines()

  if @overdue_lines > 0 { @overdue_lines -= 1 } else { @forced_lines -= 1 }
}

// The program has rested at an open prompt for `save_wait`, so it has read all that it was sent.
pub fn Lag.note_long_rest(edit self) { @may_have_unread_line = false }
