// The learner's answers, on their way to the program.

pub type Outbox {
  pub readonly is_open: Bool = true,
  pub readonly held: List<List<u8>> = [],
  pub readonly accepted: ProofOnly<List<List<u8>>> = proof_only([]),
  pub readonly delivered: ProofOnly<List<List<u8>>> = proof_only([]),
}
  // No answer is lost, repeated or moved.
  claim @accepted == @delivered + @held

pub fn Outbox.new() -> Outbox { Outbox {} }

// Returns false if the answer is too late.
pub fn Outbox.accept(edit self, answer: [u8]) -> Bool {
  claim result == @is_open and @is_open == old @is_open
  claim @accepted == if result { old @accepted + [answer] } else { old @accepted }

  if not @is_open { return false }
  @held.push(answer)
  @accepted = proof_only(@accepted + [answer])
  true
}

pub fn Outbox.close(edit self) { @is_open = false }

pub fn Outbox.next(edit self) -> List<u8>? {
  claim @accepted == old @accepted
  claim match result {
    some(line) => @delivered == old @delivered + [line] and @is_open == old @is_open
    none => identical(self, old self) and @held.is_empty()
  }

  if @held.is_empty() { return none }
  line = @held.remove(0)
  @delivered = proof_only(@delivered + [line])
  line
}

test "answers come out in order, and none is taken once the outbox is closed" {
  var outbox = Outbox.new()
  expect outbox.next() is none
  expect outbox.accept("un") and outbox.accept("deux")
  outbox.close()
  expect not outbox.accept("trois")
  expect outbox.next() == "un".bytes and outbox.next() == "deux".bytes
  expect outbox.next() is none
}
