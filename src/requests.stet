// The lines that are meant for the wrapper, and not for the program.

pub table Request | word: Str? {
  time            | "/time"
  take_break      | "/break"
  resume          | "/resume"
  send            | "/send"
  next            | "/next"
  quit            | "/quit"
  blank           | none
}

pub fn is_blank_line(line: [u8]) -> Bool { line.all(byte => byte is ' ' | '\t') }

// Any other line is an answer, even if it begins with a slash, as a pronunciation does.
pub fn parse(line: [u8], blank_answers: Bool) -> Request? {
  if not blank_answers and is_blank_line(line) { return :blank }
  for request in Request.all {
    if request.word is some(word) and line.trim_end() == word.bytes { return request }
  }

  none
}

test "a request is a whole line, and a blank one counts only if the plan says so" {
  blank_answers = each(true, false)
  expect parse("/quit", blank_answers) == :quit and parse("/time ", blank_answers) == :time
  expect parse(each("/kæt/", "/time/", " /quit"), blank_answers) is none
  expect parse(each("", " \t"), blank_answers) == if blank_answers { none } else { Request.blank }
}
