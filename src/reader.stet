// The words, numbers and comments that workflows and scripts have in common.
import scan
import ./spans { Millis }

const word_bytes = ascii_set_where(c => c is 'a'..='z' | 'A'..='Z' | '0'..='9' | '_' | '-' | '.')

// Line breaks mean nothing, so a name that was also a keyword could be read in two ways.
const keywords: List<Text> = [
  "workflow", "scope", "parallel", "optional", "do", "undo", "nothing", "manually", "takes",
  "timeout", "limit", "grace", "retry", "wait", "backoff", "tolerate", "after", "times",
]

pub type Reader { input: scan.Scanner }

pub fn Reader.new(text: Str) -> Reader { Reader { input: scan.new(text.trim_prefix("\u{feff}")) } }

fn is_line_break(c: Char) -> Bool { c is '\n'..='\r' | '\u{85}' | '\u{2028}' | '\u{2029}' }

// Skips spaces and comments. A scanner's own comments only end at LF, and so could hide what an
// editor shows as the next line.
fn Reader.skip_to_token(edit self) {
  while @input.eat_token("#") { _ = @input.eat_chars_while(c => not is_line_break(c)) }
  _ = @input.skip_to_token()
}

// Returns where the next token starts.
pub fn Reader.mark(edit self) -> Size {
  @skip_to_token()
  @input.offset()
}

pub fn Reader.is_at_end(edit self) -> Bool {
  @skip_to_token()
  @input.is_at_end()
}

pub fn Reader.eat_symbol(edit self, symbol: Str) -> Bool {
  @skip_to_token()
  @input.eat(symbol)
}

pub fn Reader.eat_keyword(edit self, word: Str) -> Bool {
  @skip_to_token()
  @input.eat_keyword(word, word_bytes)
}

pub fn Reader.error_at(self, mark: Size, message: Str) -> scan.ParseError {
  @input.error_at(mark, message)
}

// Returns an error that says what should have come next, and what did.
pub fn Reader.expected(edit self, wanted: Str) -> scan.ParseError {
  mark = @mark()
  var ahead = copy @input
  word = ahead.eat_while(word_bytes)
  found: Text = if not word.is_empty() {
    "`{word}`"
  } else if ahead.peek() is some(symbol) {
    "`{symbol}`"
  } else {
    "the end of the file"
  }

  @error_at(mark, "expected {wanted}, but found {found}")
}

// Returns the word that comes next, without consuming it.
pub fn Reader.next_word(edit self) -> Text {
  @skip_to_token()
  var ahead = copy @input
  ahead.eat_word(word_bytes)
}

pub fn Reader.name(edit self) -> Text {
  mark = @mark()
  word = @next_word()
  if keywords.has(word) {
    fail @error_at(mark, "expected a name, but `{word}` is a keyword")
  }

  if word.is_empty() or not word[0].is_letter() { fail @expected("a name") }
  @input.eat_word(word_bytes)
}

pub fn Reader.span(edit self) -> Millis {
  span = spans.parse(@next_word())
    else fail @expected("a length of time that fits on the clock, such as 500ms, 30s or 1h30m")
  _ = @input.eat_word(word_bytes)
  span
}

pub fn Reader.number(edit self, least: Int) -> Int {
  word = @next_word()
  if word.to_int() is some(number) and number >= least {
    _ = @input.eat_word(word_bytes)
    return number
  }

  fail @expected("a whole number, {least} or more")
}

// Returns none if no quote comes next. The text will be printed, so it can't hold a line break or
// anything else that a terminal would act on.
pub fn Reader.quoted_text(edit self) -> Text? {
  if not @eat_symbol("\"") { return none }
  text: Text = @input.eat_chars_while(c => c != '"' and not c.is_unsafe_to_print())
  if not @input.eat("\"") { fail @input.error("expected a closing quote") }
  text
}

// Consumes the keyword if it comes next, and fails if that setting has been given already.
pub fn Reader.eat_setting(edit self, keyword: Str, edit given: Set<Text>) -> Bool {
  mark = @mark()
  if not @eat_keyword(keyword) { return false }
  if given.has(keyword) { fail @error_at(mark, "`{keyword}` is given twice") }
  given.add(keyword)
  true
}
