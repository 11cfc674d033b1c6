// Splits a file into tokens, and lets a parser step through them.
import codec
import scan
import ./problems { Place, Problem }
import ./values { quoted, spaced_hex }

pub type Kind =
  | word
  | symbol
  | number(i128)
  | string(List<u8>)
  | hex(List<u8>)
  | line_end
  | file_end

// A line's end is spelled "\n", whether the file has LF, CR LF or CR.
pub data Token { kind: Kind, spelling: Str, offset: Size, line: Int }

pub type Tokens { file: Str, all: List<Token>, at: Size = 0 }

const blanks = ascii_set(" \t")
const hex_separators = ascii_set(" \t,")
const word_bytes = ascii_set_where(c => c is 'a'..='z' | 'A'..='Z' | '0'..='9' | '_')
const symbols = `.. << >> { } ( ) ] , : . = + - * / % & | ^ ~`

pub fn Tokens.new(file: Str, source: Str) -> Tokens {
  var input = scan.new(source), all = List<Token>(), place = Place { file, line: 1 }
  _ = input.eat("\u{FEFF}")
  loop {
    input.skip_while(blanks)
    skip_comment(edit input)
    offset = input.offset()
    line = place.line
    is_index = ends_with_name(all) and not begins_spaced_hex(input.rest) and input.eat("[")
    kind: Kind = if is_index { :symbol } else { scan_token(edit input, edit place) }
    spelling = if kind is :line_end { "\n" } else { input.text_since(offset) }
    all.push(Token { kind, spelling, offset, line })
    if spelling.is_empty() { return Tokens { file, all } }
  }
}

// A bracket after a name picks an item, and any other begins hex.
fn ends_with_name(tokens: [Token]) -> Bool {
  last = tokens.last() else return false
  last.kind is :word and not is_keyword_before_hex(last.spelling, tokens.get(tokens.size - 2))
}

// Hex may follow four keywords. Each may be a name too, so the token before it has to decide.
fn is_keyword_before_hex(word: Str, before: read Token?) -> Bool {
  match word {
    "with" => before?.spelling == "padded"
    "default" | "is" | "as" => not (before is some(token) and token.leads_to_value())
    else => false
  }
}

// A value begins a line, or follows an operator, a comma or the like. Those keywords never do,
// since they come after a whole name, type or value, which may end with a closing bracket.
fn Token.leads_to_value(self) -> Bool {
  @kind is :symbol | :line_end and @spelling is not ")" | "]" | "}"
}

// No index begins like `[01 03`, so that's hex whose `is` or `=` was forgotten.
fn begins_spaced_hex(rest: [u8]) -> Bool {
  rest is ['[', a, b, ' ', c, ..] and [a, b, c].all(digit => digit.to_digit(16) is not none)
}

// A line ends with LF, CR LF or CR. Only these two functions know that.
fn begins_line_end(c: Char) -> Bool { c is '\r' | '\n' }

// Moves `place` to the next line, if this one ends here.
fn eat_line_end(edit input: scan.Scanner, edit place: Place) -> Bool {
  has_ended = input.eat("\r\n") or input.eat("\n") or input.eat("\r")
  if has_ended { place.line += 1 }
  has_ended
}

// Consumes up to the end of the line, or the first character at which it `stops`.
fn eat_in_line(edit input: scan.Scanner, stops: fn(Char) -> Bool) -> Str {
  input.eat_chars_while(c => not begins_line_end(c) and not stops(c))
}

fn skip_comment(edit input: scan.Scanner) {
  if input.eat("#") { _ = eat_in_line(edit input, _ => false) }
}

fn scan_token(edit input: scan.Scanner, edit place: Place) -> Kind {
  first = input.peek() else return :file_end
  if eat_line_end(edit input, edit place) { return :line_end }
  if input.eat("\"") { return :string(scan_string(edit input, place)) }
  if input.eat("[") { return :hex(scan_hex(edit input, edit place)) }
  if first.is_digit() { return :number(scan_number(edit input, place)) }
  if not input.eat_while(word_bytes).is_empty() { return :word }
  for symbol in symbols.words() {
    if input.eat(symbol) { return :symbol }
  }

  fail place.problem("unexpected character '{first}' (U+{Int(first).hex(4).upper_ascii()})")
}

fn scan_number(edit input: scan.Scanner, place: Place) -> i128 {
  word = input.eat_while(word_bytes)
  (digits, radix) = match word.bytes {
    ['0', 'x' | 'X', ..] => (word[2..], 16)
    ['0', 'b', ..] => (word[2..], 2)
    else => (word, 10)
  }

  parse_i128(digits, radix) else fail place.problem(
    "{word} isn't a number of at most 127 bits, such as 126, 0x7E or 0b1010"
  )
}

// The prelude's parse_digits stops at 63 bits.
fn parse_i128(digits: [u8], radix: Int) -> i128? {
  if digits.is_empty() { return none }

  var number: i128 = 0
  for digit in digits {
    shifted = try number.checked_mul(radix)
    number = try shifted.checked_add(try digit.to_digit(radix))
  }

  number
}

fn scan_string(edit input: scan.Scanner, place: Place) -> List<u8> {
  var bytes = List<u8>()
  loop {
    bytes.extend(eat_in_line(edit input, c => c is '"' | '\\'))
    if input.eat("\"") { return bytes }
    if not input.eat("\\") { fail place.problem("this text has no closing quote") }
    bytes.push(
      scan_backslashed(edit input) else fail place.problem(
        `a backslash has to begin \r, \n, \t, \", \\ or a byte such as \x1B`
      )
    )
  }
}

fn scan_backslashed(edit input: scan.Scanner) -> u8? {
  if input.eat("r") { return '\r' }
  if input.eat("n") { return '\n' }
  if input.eat("t") { return '\t' }
  if input.eat("\"") { return '"' }
  if input.eat("\\") { return '\\' }
  if not input.eat("x") { return none }

  digits = input.rest.first_bytes(2)
  _ = input.eat(digits)
  (try codec.from_hex(digits)).first()
}

// Takes bytes as manuals print them: in pairs or runs of digits, with or without 0x and commas.
fn scan_hex(edit input: scan.Scanner, edit place: Place) -> List<u8> {
  first_line = place.line
  var bytes = List<u8>()
  loop {
    row = eat_in_line(edit input, c => c is ']' | '#')
    for group in row.split_in(hex_separators) {
      digits = if group.bytes is ['0', 'x' | 'X', _, ..] { group[2..] } else { group }
      bytes.append(
        codec.from_hex(digits)
          else fail place.problem("expected pairs of hex digits or ], but found {group}")
      )
    }

    skip_comment(edit input)
    if input.eat("]") { return bytes }
    if not eat_line_end(edit input, edit place) {
      fail Place { ..place, line: first_line }.problem("these bytes have no closing ]")
    }
  }
}

pub fn Tokens.peek(self) -> read Token { @all[@at] }

pub fn Tokens.peek_second(self) -> read Token? { @all.get(@at + 1) }

pub fn Tokens.place(self) -> Place { Place { file: @file, line: @peek().line } }

pub fn Tokens.advance(edit self) {
  require @peek().kind is not :file_end

  @at += 1
}

// Consumes a keyword or a symbol, if it comes next.
pub fn Tokens.eat(edit self, spelling: Str) -> Bool {
  if @peek().spelling != spelling { return false }
  @advance()
  true
}

pub fn Tokens.skip(edit self, spelling: Str) {
  if not @eat(spelling) { fail @expected("'{spelling}'") }
}

pub fn Tokens.word(edit self, what: Str) -> Text {
  if @peek().kind is not :word { fail @expected(what) }
  word: Text = @peek().spelling
  @advance()
  word
}

pub fn Tokens.number(edit self) -> u64 {
  place = @place()
  number = @wide_number()
  u64.of(number) else fail place.problem("{number} is wider than 64 bits")
}

pub fn Tokens.wide_number(edit self) -> i128 {
  :number(number) = @peek().kind else fail @expected("a number")
  @advance()
  number
}

pub fn Tokens.hex(edit self) -> List<u8> {
  :hex(bytes) = copy @peek().kind else fail @expected("bytes in brackets, such as [7E 01]")
  @advance()
  bytes
}

// Consumes words in quotes that are meant for the manual's reader, if they come next.
pub fn Tokens.prose(edit self) -> Text? {
  :string(bytes) = @peek().kind else return none
  prose: Text = bytes.utf8() else fail @place().problem("this text isn't UTF-8")
  if prose.chars.any(c => c.is_unsafe_to_print()) {
    fail @place().problem("a title or an explanation can't hold a control character")
  }

  @advance()
  prose
}

pub fn Tokens.skip_line_ends(edit self) {
  while @eat("\n") {}
}

// Consumes a comma, after which a list may go on in the next line.
pub fn Tokens.eat_comma(edit self) -> Bool {
  if not @eat(",") { return false }
  @skip_line_ends()
  true
}

// Reads braces that hold an item on each line, or items with commas between them.
pub fn Tokens.block(edit self, read_item: fn(edit Tokens) fails Problem) {
  @skip("\{")
  @skip_line_ends()
  while not @eat("}") {
    if @peek().kind is :file_end { fail @expected("'}'") }
    read_item(edit self)
    if not @eat(",") and not @eat("\n") and @peek().spelling != "}" {
      fail @expected("the end of the line or '}'")
    }

    @skip_line_ends()
  }
}

// Returns how many tokens have been consumed.
pub fn Tokens.position(self) -> Size { @at }

// Returns what was consumed since an earlier position, as one printable line with no comments.
pub fn Tokens.source_since(self, position: Size) -> Text {
  var source = "", end = @all[position].offset
  for token in @all[position..@at] {
    if token.kind is :line_end { continue }
    if token.offset > end { source.push(' ') }
    source.add(token.printable())
    end = token.offset + token.spelling.size
  }

  source
}

// A comment inside brackets is dropped too, since a line ending always follows it.
fn Token.printable(self) -> Text {
  is_unsafe = @spelling.chars.any(c => c.is_unsafe_to_print())
  match @kind {
    :string(bytes) if is_unsafe => quoted(bytes)
    :hex(bytes) if is_unsafe => "[{spaced_hex(bytes)}]"
    else => @spelling
  }
}

pub fn Tokens.expected(self, what: Str) -> Problem {
  found = match @peek().kind {
    :line_end => "the end of the line"
    :file_end => "the end of the file"
    :hex(_) => "bytes in brackets"
    :word | :symbol | :number(_) | :string(_) => "'{@peek().spelling}'"
  }

  @place().problem("expected {what}, but found {found}")
}
