// What a prompt says about the program.
//
// A prompt's text is *brief* as soon as it's printed, and has *settled* once the program has stayed
// silent after it. Only a settled prompt can start the clock or be sent a line.

// Output that ends like a prompt is taken for one after this much silence. A terminal delivers
// "Ready?" and the line break after it in separate pieces.
pub const settle_time = 20ms

// The program is at a prompt from when that settles until it's sent a line or prints again.
pub type Activity =
  | busy
  // The prompt asks for a line.
  | at_open_prompt
  // The prompt was put down to a line that had been sent already, which only happens during a save.
  | at_spent_prompt

// A step in the exchange with the program: a prompt that it showed, or a line that it was sent.
pub type Step = prompt | line

// How many more prompts the program has to show before it has dealt with every line and is asking
// for another. It prompts once before each line that it reads, and a spare prompt earns no credit.
pub spec fn prompts_owed(exchange: [Step]) -> Int {
  claim result >= 0

  last = exchange.last() else return 1
  before = prompts_owed(exchange[..exchange.size - 1])
  if last is :line { before + 1 } else { max(before - 1, 0) }
}
