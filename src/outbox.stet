// The lines that are on their way to the program: the learner's answers, and then the save command.

// A `skip` is a closed section's `move_on` line. It's for one prompt alone, so it's never held
// here.
pub type Outgoing = answer(List<u8>) | skip(Text) | save

// A closed outbox takes no more answers, and a finished one has given out the save command.
pub type State = open | closed | finished

pub type Outbox {
  pub readonly state: State = :open,
  pub readonly held: List<List<u8>> = [],
  pub readonly accepted: ProofOnly<List<List<u8>>> = proof_only([]),
  pub readonly delivered: ProofOnly<List<List<u8>>> = proof_only([]),
}
  // No answer is lost, repeated or moved.
  claim @accepted == @delivered + @held
  // Every answer goes before the save command.
  claim if @state is :finished { @delivered == @accepted }

pub fn Outbox.new() -> Outbox { Outbox {} }

// Returns false if the answer is too late.
pub fn Outbox.accept(edit self, answer: [u8]) -> Bool {
  claim result == (@state is :open) and @state == old @state
  claim @accepted == if result { old @accepted + [answer] } else { old @accepted }

  if @state is not :open { return false }
  @held.push(answer)
  @accepted = proof_only(@accepted + [answer])
  true
}

pub fn Outbox.close(edit self) {
  if @state is :open { @state = :closed }
}

pub fn Outbox.next(edit self) -> Outgoing? {
  claim @accepted == old @accepted
  claim match result {
    some(:answer(line)) => @delivered == old @delivered + [line] and @state == old @state
    some(:skip(_)) => false
    some(:save) => old @state is :closed and @state is :finished and @delivered == old @delivered
    none => identical(self, old self) and @held.is_empty() and @state is not :closed
  }

  if not @held.is_empty() {
    line = @held.remove(0)
    @delivered = proof_only(@delivered + [line])
    return :answer(line)
  }

  if @state is not :closed { return none }
  @state = :finished
  :save
}

test "answers come out in order, and then the save command, once" {
  var outbox = Outbox.new()
  expect outbox.next() is none
  expect outbox.accept("un") and outbox.accept("deux")
  outbox.close()
  expect not outbox.accept("trois")
  expect outbox.next() == :answer("un".bytes) and outbox.next() == :answer("deux".bytes)
  expect outbox.next() == :save
  outbox.close()
  expect outbox.next() is none
}
