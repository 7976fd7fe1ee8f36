// Splits a program into tokens, and steps through them. Line breaks are only white space.
import scan { ParseError }

pub type Kind = word | number | text(Text) | symbol | end

// `source` is the token as it was written, at byte `offset`.
pub data Token { kind: Kind, source: Str, offset: Size }

// The last token is always the end.
pub type Tokens { source: Str, all: List<Token>, pub readonly position: Size = 0 }

const digits = ascii_set("0123456789")
const line_ends = ascii_set("\n\r")
const word_bytes = ascii_set_where(c => c is 'a'..='z' | 'A'..='Z' | '0'..='9' | '_')

// A symbol comes before any that it starts with.
const symbols = `-> += -= == != <= >= { } ( ) [ ] < > = + - * / , : . #`

pub fn Tokens.new(source: Str) -> Tokens {
  var input = scan.new(source), all = List<Token>()
  while input.skip_to_token() is not none {
    // The Scanner's own comments would run on past a lone carriage return.
    if input.eat("//") {
      _ = input.eat_until_one_of(line_ends)
      continue
    }

    offset = input.offset()
    kind = scan_token(edit input)
    all.push(Token { kind, source: source[offset..input.offset()], offset })
  }

  all.push(Token { kind: :end, source: "", offset: source.size })
  Tokens { source, all }
}

fn scan_token(edit input: scan.Scanner) -> Kind {
  start = input.offset()
  if input.eat("\"") { return :text(scan_text(edit input, start)) }

  word = input.eat_while(word_bytes)
  if not word.is_empty() {
    if not digits.has(word[0]) { return :word }
    if word.bytes.all(byte => digits.has(byte)) { return :number }
    fail input.error_at(start, "a name can't start with a digit")
  }

  for symbol in symbols.words() {
    if input.eat(symbol) { return :symbol }
  }

  fail input.error("this character can't be used outside quotes")
}

// Texts end up on a terminal, so they can't hold what would act on it.
fn scan_text(edit input: scan.Scanner, start: Size) -> Text {
  var text = ""
  loop {
    text.add(input.eat_chars_while(c => c is not '"' | '\\' and not c.is_unsafe_to_print()))
    if input.eat("\"") { return text }
    if input.eat(`\"`) {
      text.push('"')
    } else if input.eat(`\\`) {
      text.push('\\')
    } else {
      fail match input.peek_byte() {
        none | some('\n') | some('\r') => input.error_at(start, "this text has no closing quote")
        some('\\') => input.error(`the only escapes are \" and \\`)
        some(_) => input.error("a text can't hold a control character or a direction mark")
      }
    }
  }
}

// Returns the next token, or one that's further ahead.
pub fn Tokens.peek(self, ahead: Size = 0) -> read Token {
  @all[min(@position + ahead, @all.size - 1)]
}

pub fn Tokens.skip(edit self) {
  if @peek().kind is not :end { @position += 1 }
}

// Consumes a keyword or a symbol if it comes next.
pub fn Tokens.eat(edit self, source: Str) -> Bool {
  if @peek().source != source { return false }
  @skip()
  true
}

pub fn Tokens.consume(edit self, source: Str) {
  if not @eat(source) { fail @unexpected("`{source}`") }
}

pub fn Tokens.word(edit self, wanted: Str) -> Text {
  if @peek().kind is not :word { fail @unexpected(wanted) }
  word: Text = @peek().source
  @skip()
  word
}

pub fn Tokens.text(edit self, wanted: Str) -> Text {
  :text(text) = copy @peek().kind else fail @unexpected(wanted)
  @skip()
  text
}

// Reads a whole number, which may have a minus sign.
pub fn Tokens.number(edit self) -> Int {
  start = @position
  sign = if @eat("-") { "-" } else { "" }
  if @peek().kind is not :number { fail @unexpected("a number") }
  number = "{sign}{@peek().source}".to_int()
    else fail @error_at(start, "this number doesn't fit in 64 bits")
  @skip()
  number
}

// What was consumed since `start`, on one line and without comments.
pub fn Tokens.source_since(self, start: Size) -> Text {
  var text = "", end = @all[start].offset
  for token in @all[start..@position] {
    if token.offset > end { text.push(' ') }
    text.add(token.source)
    end = token.offset + token.source.size
  }

  text
}

// An error at the token whose position was `start`.
pub fn Tokens.error_at(self, start: Size, message: Str) -> ParseError {
  scan.new(@source).error_at(@all[start].offset, message)
}

pub fn Tokens.unexpected(self, wanted: Str) -> ParseError {
  found = if @peek().kind is :end { "the end of the file" } else { "`{@peek().source}`" }
  @error_at(@position, "expected {wanted}, but found {found}")
}
