// The lines that are meant for the wrapper, and not for the program.

pub table Request | word: Str {
  time            | "/time"
  take_break      | "/break"
  resume          | "/resume"
  send            | "/send"
  quit            | "/quit"
}

// Any other line is an answer, even if it begins with a slash, as a pronunciation does.
pub fn parse(line: [u8]) -> Request? {
  for request in Request.all {
    if line.trim_end() == request.word.bytes { return request }
  }

  none
}

expect parse("/quit") == :quit and parse("/time ") == :time
expect parse("/kæt/") is none and parse("/time/") is none and parse(" /quit") is none
