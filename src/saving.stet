// Saving the program once the session has ended: when the save command goes, what shows that it
// worked, and when the program may be stopped.
import ./accounts { Total }
import ./lag { Lag }
import ./plan { Allowance, Plan }
import ./prompts { Activity, settle_time }

// How far the program has got with saving. It isn't stopped before `prompted` or `no_reply`.
// It's `in_doubt` after a prompt that may be the one at which it only reads the save command.
pub type Stage = not_sent | sent | in_doubt | prompted | no_reply

// Whether the program has printed the plan's `saved_message`.
pub type Confirmation = not_expected | missing | seen

pub type Save {
  pub readonly command: Text,
  // The plan's `save_wait`, which is how long the program may take over each line.
  pub readonly wait: Allowance,
  // Once the session has ended, how long the program has been busy with its current line.
  pub readonly waited: Total = 0s,
  pub readonly stage: Stage = :not_sent,
  pub readonly times_sent: Int = 0,
  pub readonly confirmation: Confirmation,
  // How many answers in the backlog were the save command, as the learner can type that too.
  pub readonly own_saves: Int = 0,
  // How many saved messages are still to come for those of them that another answer followed.
  pub readonly outdated_messages: Int = 0,
}
  claim if @stage is :in_doubt | :prompted { @confirmation is not :missing }
  // The save command goes at most twice, and only once if the plan has no saved message.
  claim 0 <= @times_sent <= 2 and (@times_sent == 0) == (@stage is :not_sent)
  claim if @times_sent == 2 { @confirmation is not :not_expected }
  claim 0 <= @outdated_messages <= @own_saves

pub fn Save.new(terms: Plan) -> Save {
  Save {
    command: terms.save_command,
    wait: terms.save_wait.length,
    confirmation: if terms.saved_message is none { :not_expected } else { :missing },
  }
}

fn Save.is_under_way(self) -> Bool { @stage is :sent | :in_doubt }

pub fn Save.is_program_overdue(self) -> Bool { @waited >= @wait }

pub fn Save.pass_time(edit self, time: Total) { @waited += time }

pub fn Save.restart_wait(edit self) { @waited = 0s }

// The program has yet to confirm any save command in a backlog. When it does, that will say nothing
// about the answers that came after it.
pub fn Save.note_backlog_answer(edit self, answer: [u8]) {
  if answer == @command.bytes { @own_saves += 1 } else { @outdated_messages = @own_saves }
}

// Whether the save command is the next line, once no answer is left. There's a second one because
// the program may have taken the first for Enter, at a pause.
pub fn Save.is_command_due(self, program: Activity) -> Bool {
  if @stage is :not_sent { return true }
  @stage is :sent
    and @times_sent == 1
    and @is_program_overdue()
    and @confirmation is :missing
    and program is not :busy
}

pub fn Save.note_command(edit self, edit lag: Lag) {
  proved require @times_sent == 0 or (@times_sent == 1 and @confirmation is :missing)

  // A program that's sent the command again is at rest, so it's through its backlog.
  if @times_sent > 0 { @outdated_messages = 0 }
  @stage = :sent
  @times_sent += 1
  @restart_wait()
  lag.begin_catching_up(@wait)
}

// Returns whether the prompt is put down to the save command or to a line before it. Each of those
// lines has its own prompt first, which gives the program the whole of `save_wait` again.
pub fn Save.spend_prompt(edit self, edit lag: Lag) -> Bool {
  if not @is_under_way() { return false }
  may_have_saved = @confirmation is not :missing
  if lag.has_lines() {
    if may_have_saved and lag.may_be_past_save() { @stage = :in_doubt }
    lag.spend_prompt()
    @restart_wait()
    return true
  }

  if may_have_saved { @stage = :prompted }
  may_have_saved
}

// A program that already has its next line prints on at once, so its prompt never settles. Such a
// prompt can't be told from text that looks like one. So it's never a reason to stop the program,
// and it's time, not a count, that limits how long prompts can put that off.
pub fn Save.note_brief_prompt(edit self, edit lag: Lag) {
  // Prompts with no work between them count as one.
  if @waited >= settle_time { lag.note_brief_prompt() }
  if @is_catching_up(lag) { @restart_wait() }
}

pub fn Save.is_catching_up(self, lag: Lag) -> Bool {
  @is_under_way() and lag.catch_up_left > 0s and (lag.has_lines() or @confirmation is :missing)
}

// The message means nothing until the save command has gone out.
pub fn Save.note_saved_message(edit self) {
  if @stage is :not_sent { return }
  if @outdated_messages > 0 { @outdated_messages -= 1 } else { @confirmation = :seen }
}

// Gives up waiting for an overdue program, unless it's to be sent the command again.
pub fn Save.enforce(edit self, program: Activity) {
  if not @is_under_way() or not @is_program_overdue() or @is_command_due(program) { return }
  @stage = if @stage is :in_doubt { :prompted } else { :no_reply }
}

pub fn Save.is_over(self) -> Bool {
  @stage is :prompted | :no_reply and (@confirmation is :seen or @is_program_overdue())
}
