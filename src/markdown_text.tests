import scan
import ./helpers { file_of, manual_of }
import ./values { quoted }

// Returns the Markdown for a message's note, and for the value of its text.
fn note_and_value(note: Str, value: Str) -> (Text, Text) {
  step = "M x = {quoted(value)} {quoted(note)}"
  manual = manual_of(file_of("x text", step, declarations: ""))
  page = render(transcripts.play(manual.conversations[0]))
  lines = page.lines()
  (_, some(cells)) = lines[lines.size - 1].cut_text("| x | ") else panic("there's no row")
  (lines[4], cells.trim_suffix(" |  |"))
}

test "padding isn't collapsed, and a note doesn't become a list" {
  expect note_and_value("- 5 degrees", "AB   ") == (`\- 5 degrees`, `"AB &nbsp;&nbsp;"`)
  expect note_and_value("255. No more", "A B") == (`255\. No more`, `"A B"`)
}

// Returns what a reader sees of some inline Markdown, or none if it may hold markup.
fn seen(markdown: Str) -> Text? {
  collapsed = markdown.words().list().join(" ")
  var input = scan.new(collapsed), text = ""
  while input.peek() is some(c) {
    if input.eat("&nbsp;") {
      text.push(' ')
      continue
    }

    is_escaped = input.eat("\\")
    if not is_escaped and "`*_[]<>|#&~$".chars.any(mark => mark == c) { return none }

    shown = input.rest.first_bytes(1)
    if is_escaped and shown is "" | " " | "a" | "1" { return none }
    _ = input.eat(shown)
    text.add(shown)
  }

  text
}

fn may_begin_block(line: Str) -> Bool {
  first_word = line.words().first() else ""
  after_digits = first_word.trim_chars(ascii_set("0123456789"))
  line.starts_with("-")
    or line.starts_with("+")
    or (after_digits is "." | ")" and not first_word.starts_with(after_digits))
}

const alphabet = "    a1.)-+=\\`*_[]<>|#&~$"
type Letter = Int where 0 <= it < 24

test "a reader sees a note and a value as they were written" (letters: List<Letter>) {
  text =
    each("a", "1", "11", "-", "+", " ") + letters.map(at => "{Char(alphabet[at])}").join("") + "a"
  (note, value) = note_and_value(text, text)
  expect seen(note) == text and not may_begin_block(note)
  expect seen(value) == quoted(text)
}
