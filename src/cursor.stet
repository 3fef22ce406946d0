// Follows a terminal's cursor along its line, to tell whether any text stands in front of it.
import unicode

const tab_width = 8

// `text_start` is the column at which the line's text begins, or none if it's blank.
data Place { column: Int = 0, text_start: Int? = none }

pub type Cursor {
  place: Place = Place {},
  saved: Place = Place {},
  // The bytes so far of a character that takes several.
  character: List<u8> = [],
}

pub fn Cursor.new() -> Cursor { Cursor {} }

pub fn Cursor.begins_line(self) -> Bool {
  if @place.text_start is some(start) { @place.column <= start } else { true }
}

// Takes a byte of visible text. One that isn't part of a UTF-8 character fills a column.
pub fn Cursor.write(edit self, byte: u8) {
  if @begins_line() { @place.text_start = @place.column }
  @place.column += 1
  if byte is not 0x80..=0xbf or @character.size == 4 { @character.clear() }
  if byte < 0x80 { return }
  @character.push(byte)
  if @character.decode_char(0) is some((character, size)) {
    @move_to(@place.column - size + unicode.char_width(character))
    @character.clear()
  }
}

// Takes a blank or a control character.
pub fn Cursor.apply_control(edit self, byte: u8) {
  match byte {
    '\n' => @place = Place {}
    '\r' => @move_to(0)
    '\u{8}' => @move_to(@place.column - 1)
    '\t' => @move_to((@place.column + 1).round_up(tab_width))
    // A vertical tab and a form feed both go down a line.
    '\u{b}' | '\u{c}' => @place.text_start = none
    ' ' => {
      @forget_text_ahead()
      @place.column += 1
    }
    else => {}
  }
}

// Takes the byte that follows an escape character.
pub fn Cursor.apply_escape(edit self, code: u8) {
  match code {
    '7' => @saved = @place
    '8' => @place = @saved
    'E' => @place = Place {}
    'c' => self = Cursor {}
    else => {}
  }
}

// Takes a control sequence, such as the "1;5" and 'H' of `\e[1;5H`.
pub fn Cursor.apply_sequence(edit self, parameters: [u8], code: u8) {
  // The alternate screen starts out blank. A terminal's other extensions move nothing.
  if code == 'h' and parameters == "?1049".bytes { return @clear_screen() }
  if not parameters.all(byte => byte.is_digit() or byte == ';') { return }

  (first, second) = parameters.cut(';')
  number = read_parameter(first)
  count = max(number, 1)
  match code {
    'C' => @move_to(@place.column + count)
    'D' => @move_to(@place.column - count)
    'G' | '`' => @move_to(count - 1)
    'E' | 'F' => @place = Place {}
    'H' | 'f' => @move_to(read_parameter(second else []) - 1)
    'A' | 'B' | 'd' => @forget_text_ahead()
    'J' | 'K' if number == 0 => @forget_text_ahead()
    'J' if number == 2 => @clear_screen()
    'J' | 'K' if number <= 2 => @place.text_start = none
    's' => @saved = @place
    'u' => @place = @saved
    else => {}
  }
}

// As at a terminal, one that's left out is 0, and a huge one is only as far as any screen reaches.
fn read_parameter(digits: [u8]) -> Int { min(digits.to_int() else 0, Int(u16.max_value())) }

// The cursor stops at the left edge.
fn Cursor.move_to(edit self, column: Int) { @place.column = max(column, 0) }

fn Cursor.forget_text_ahead(edit self) {
  if @begins_line() { @place.text_start = none }
}

fn Cursor.clear_screen(edit self) {
  @place.text_start = none
  @saved.text_start = none
}
