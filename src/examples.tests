import server/scenarios { CommandResult }
import ./helpers { file_of, last_outcome_of, outcome, outcomes_of }
import ./main { expect_run, refused }
import ./values { spaced_hex }

test "a message that a receiver would read differently is refused" {
  fields = "x bytes, y u8 raw, z u8"
  expect outcome(fields, "x = [01], y = 0x7D, z = 0x5F") == "01 7D 5F"
  expect outcome(fields, "x = [01], y = 0x7D, z = 0x5E")
    == "M.x wouldn't decode to its value, since a receiver would mistake its end"
}

test "text can't hold its own delimiter" {
  fields = "x text until end, end u8 = 0"
  expect outcome(fields, `x = "ab"`, declarations: "") == "61 62 00"
  expect outcome(fields, `x = "a\x00b"`, declarations: "")
    == "M.x wouldn't decode to its value, since a receiver would mistake its end"
}

test "a size may be worked out from a field that has none" {
  fields = "x bytes, mask bytes(length(x))"
  expect outcome(fields, `x = [01 02], mask = [FF 0F]`, declarations: "") == "01 02 FF 0F"
}

test "a receiver finds a separator that the layout gives, but not one that the conversation does" {
  protocol = `
    message Known from a { x text, star text = "*", y text until nul, nul u8 = 0 }
    message Open from a { x text, star text(1) default "*", y text until nul, nul u8 = 0 }
    `
  expect last_outcome_of(protocol + `conversation "T" { Known x = "A", y = "B" }`) == "41 2A 42 00"
  expect last_outcome_of(protocol + `conversation "T" { Open x = "A", star = "*", y = "B" }`)
    == "Open.x wouldn't decode to its value, since a receiver would mistake its end"
}

table Quoting | rules: Str                         | quote: Str | backslash: Str {
  doubled     | "[22] as [22 22]"                  | `""`       | `\`
  backslashed | "[22] as [5C 22], [5C] as [5C 5C]" | `\"`       | `\\`
  quote_led   | "[22] as [22 22], [5C] as [22 61]" | `""`       | `"a`
}

type Letter = plain | quote | backslash
type Letters = List<Letter> where it.size <= 5

fn Letter.byte(self) -> u8 { `a"\`[Int(self)] }

fn Quoting.sent(self, letter: Letter) -> Str {
  match letter {
    :plain => "a"
    :quote => @quote
    :backslash => @backslash
  }
}

test "delimited text builds and passes exactly if a receiver that undoes the escapes reads it" (
  letters: Letters,
  quoting: Quoting,
  is_raw: Bool,
) {
  close = each(Letter.all)
  next = each(Letter.all)
  escapes = "escapes \{ {quoting.rules} }"
  fields = "x text until close, close u8 {if is_raw { "raw" } else { "" }} = {close.byte()},"
    + " y u8 raw = {next.byte()}"
  stated = "x = [{spaced_hex(letters.map(letter => letter.byte()))}]"
  printed = outcome(fields, stated, escapes)

  delimiter: List<u8> = if is_raw { [close.byte()] } else { quoting.sent(close).bytes }
  ends_early = letters.any(letter => quoting.sent(letter).bytes == delimiter)
  runs_on = Letter.all.any(letter => quoting.sent(letter).bytes == delimiter + [next.byte()])
  if ends_early or runs_on {
    expect printed == "M.x wouldn't decode to its value, since a receiver would mistake its end"
    return
  }

  text = letters.map(letter => quoting.sent(letter)).join("")
  hex = spaced_hex(concat([text, delimiter, [next.byte()]]))
  expect printed == hex
  expect outcomes_of(file_of(fields, "M is [{hex}], M {stated} is [{hex}]", escapes)) == [hex, hex]
}

test "quoted text is built with its quotes doubled" with scenarios {
  source = `
    escapes { [22] as [22 22] }
    message Say from host { open u8 raw = 0x22, s text until close, close u8 raw = 0x22, end text = "\n" }
    conversation "Quotes" {
      Say s = "a\"b"
      Say is [22 35 22 22 22 0A]
    }
    `
  printed = `
    Quotes
    ======

    1. Say, from host

       22 61 22 22 62 22 0A

       Offset  Bytes        Field  Value      Explanation
            0  22           open   34 (0x22)
            1  61 22 22 62  s      "a\"b"     22 is sent as 22 22
            5  22           close  34 (0x22)
            6  0A           end    "\n"

    2. Say, from host

       22 35 22 22 22 0A

       Offset  Bytes     Field  Value      Explanation
            0  22        open   34 (0x22)
            1  35 22 22  s      "5\""      22 is sent as 22 22
            4  22        close  34 (0x22)
            5  0A        end    "\n"
    `
  expect_run("build p.wire", source, CommandResult { stdout: "{printed}\n" })
}

test "a doubled quote passes a check, stated or not" with scenarios {
  source = `
    escapes { [22] as [22 22] }
    message Say from host { open u8 raw = 0x22, s text until close, close u8 raw = 0x22, end text = "\n" }
    conversation "Quotes" {
      Say s = "a\"b" is [22 61 22 22 62 22 0A]
      Say is [22 61 22 22 62 22 0A]
      Say s = "\"" is [22 22 22 22 0A]
      Say s = "" is [22 22 0A]
    }
    `
  expect_run("check p.wire", source, CommandResult {
    stdout: "Checked 4 examples: 4 right, 0 wrong.\n",
  })
}

test "a closing quote can't be followed by another" with scenarios {
  source = `
    escapes { [22] as [22 22] }
    message Say from host { s text until close, close u8 raw = 0x22, mark u8 raw }
    conversation "Fine" { Say s = "a", mark = 0x21 }
    conversation "Two quotes" { Say s = "a", mark = 0x22 }
    `
  expect_run(
    "build p.wire",
    source,
    refused("p.wire:4: Say.s wouldn't decode to its value, since a receiver would mistake its end"),
  )
}
