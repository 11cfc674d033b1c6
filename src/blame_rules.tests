// Tries the rules that settle the blame where the hex alone can't. The other tests of blame are in
// pinpointing.tests.
import server/scenarios { CommandResult }
import ./helpers { blamed_for, correction, mistake_in, pasted, verdict }
import ./main { expect_run }

// The alphabet is small, so that text often holds a part of its ending.
type Letter = Int where 0 <= it < 5
type Letters = List<Letter> where it.size <= 6

fn spelled(letters: Letters) -> List<u8> {
  alphabet: [u8] = ['A', '\r', '\n', 0x7D, 0x5E]
  letters.map(letter => alphabet[letter])
}

table Ending | declaration: Str                  | wire: [u8] {
  number     | `u8 = 13`                         | [0x0D]
  line       | `text = "\r\n"`                   | [0x0D, 0x0A]
  repeating  | `text = "\r\n\r\n"`               | [0x0D, 0x0A, 0x0D, 0x0A]
  escaped    | `u16be = 0x7E0A`                  | [0x7D, 0x5E, 0x0A]
  padded     | `text(3) padded with [0A] = "\r"` | [0x0D, 0x0A, 0x0A]
}

test "if more of its ending makes hex right, the correction adds the least that does" (
  letters: Letters,
  ending: Ending,
) {
  text = spelled(letters)
  last = "end {ending.declaration}"
  layouts: List<(Text, List<u8>)> = [
    ("x text until end, {last}", []),
    ("x bytes, {last}", []),
    ("n u8 = length(x), x bytes raw, {last}", [u8(text.size)]),
    ("a text until comma, comma u8 = 0x2C, x bytes until end raw, {last}", ['A', ',']),
    ("lines list \{ id u8, x text until end, {last} }", concat(["1A", ending.wire, "2"])),
  ]

  for (fields, head) in layouts {
    written = head + text
    size = ending.wire.size
    longer = List.filled_by(size + 1, added => concat([written, ending.wire.last_items(added)]))
    right = longer.first_where(wire => mistake_in(fields, pasted(wire)) is none) else continue
    mistake = mistake_in(fields, pasted(written)) else continue
    expect mistake.flaw is :cut_short(at) and mistake.attempt.shape.name_at(at).ends_with("end")
    expect mistake.start == right.size - size
    expect mistake.corrected?.wire == right
  }
}

test "an ending is only missing if the stated values agree" {
  fields = `x text until end, end text = "\r\n"`
  agrees = pasted("A\r", `x = "A\r"`)
  expect verdict(fields, agrees) == "2..2 M.end is cut short"
  expect correction(fields, agrees) == `"A\r\r\n"`

  differs = pasted("A\r", `x = "B"`)
  expect verdict(fields, differs) == "0..0 M.x should be 42"
  expect correction(fields, differs) == `"B\r\n"`
}

test "a mistyped ending is kept as text, unless that would make another field wrong" {
  plain = `x text until end, end text = "\r\n"`
  expect verdict(plain, pasted("A\n")) == "2..2 M.end is cut short"
  expect correction(plain, pasted("A\n")) == `"A\n\r\n"`

  measured = `n dec1 = length(x), x text, end text = "\r\n"`
  expect verdict(measured, pasted("1A\n\r")) == "2..4 M.end should be 0D 0A"
  expect correction(measured, pasted("1A\n\r")) == `"1A\r\n"`
}

const names = `n dec1 = count(x), x list(n) { name text until end, end text = ";" }`

test "a count that's one too high isn't taken for a missing ending" {
  expect verdict(names, pasted("2;")) == "0..1 M.n should be 31"
  expect correction(names, pasted("2;")) == `"1;"`
  expect verdict(names, pasted("2A;B")) == "4..4 M.x[1].end is cut short"
  expect correction(names, pasted("2A;B")) == `"2A;B;"`
}

const uart = `baud text until c1, c1 text = ",", bits text until c2, c2 text = ","`
  + `, stop text until end, end text = "\r\n"`

test "a delimiter that a receiver finds isn't blamed for a mistake elsewhere" {
  expect mistake_in(uart, pasted("9600,8;1\r\n")).map(blamed_for) == "M.c2"

  one_name = `x text until end, end text = ";"`
  expect verdict(one_name, pasted("A;B")) == "2..3 extra bytes"
  expect correction(one_name, pasted("A;B")) == `"A;"`
  expect verdict(names, pasted("2A;")) == "0..1 M.n should be 31"
  expect correction(names, pasted("2A;")) == `"1A;"`
}

type Width = Int where 0 <= it <= 4
type Widths = List<Width> where 1 <= it.size <= 4

// What follows some right columns, and what should be blamed for it.
table Slip     | fields: Str                     | written: Str | blamed: Str {
  wrong_comma  | `y text until c, c text = ",", z text until end, end text = "\r\n"` | "8;1\r\n" | "M.c"
  no_comma     | `y text until c, c text = ",", z text until end, end text = "\r\n"` | "81\r\n" | "M.c"
  short_number | `n hex2 = 3, end text = "\r\n"` | "3\r\n"      | "M.n"
  no_number    | `n hex2 = 3, end text = "\r\n"` | "\r\n"       | "M.n"
  short_value  | `v bytes(2)`                    | "1"          | "M.v"
  stray_byte   | `v bytes(2)`                    | "123"        | "extra bytes"
}

test "right columns are never blamed for a slip after them, and a correction keeps them" (
  widths: Widths,
  is_comma_long: Bool,
) {
  comma = if is_comma_long { ", " } else { "," }
  var columns = "", right = ""
  for at, width in widths {
    columns.add("x{at} text until c{at}, c{at} text = \"{comma}\", ")
    right.add("9".repeat(width) + comma)
  }

  for slip in Slip.all {
    mistake = mistake_in(columns + slip.fields, pasted(right + slip.written))
      else panic("the slip was missed")
    expect blamed_for(mistake) == slip.blamed
    if mistake.corrected is some(example) { expect example.wire.starts_with(right) }
  }
}

test "a delimiter that a receiver finds is blamed only if that leaves fewer mistakes" {
  head = `x text until c, c text = ","`
  line = pasted("A;B,C")
  expect verdict("{head}, y text(2), z text(1)", line) == "1..2 M.c should be 2C"
  expect correction("{head}, y text(2), z text(1)", line) == `"A,B,C"`
  expect verdict("{head}, y text(3)", line) == "4..5 M.y is cut short"
  expect correction("{head}, y text(3)", line) is none
}

test "a stated value's missing delimiter is blamed, though a receiver finds one later" {
  fields = "name text until nul, nul u8 = 0, id u16be"
  line = `name = "A", id = 0x0500 is [41 05 00]`
  expect verdict(fields, line) == "1..2 M.nul should be 00"
  expect correction(fields, line) == `"A\x00\x05\x00"`
}

test "a constant still says where a field ends if a length that uses a field is wrong" {
  fields = "w dec1, n dec1 = length(x) / w, x {each("bytes", "list of u8")}"
    + `, star text = "*", unit text until end, end text = ";"`
  line = pasted("2{each("0", "1", "9")}ABCD*V;")
  expect verdict(fields, line) == "1..2 M.n should be 32"
  expect correction(fields, line) == `"22ABCD*V;"`
}

type Crumb = u8 where it <= 2
type Crumbs = List<Crumb> where it.size <= 8

test "if bytes are left over, the correction is the longest right message that the hex begins with" (
  crumbs: Crumbs,
) {
  fields = each(
    "x bytes, y bytes(length(x))",
    "x bytes, y bytes(length(x) * 2), z u8",
    "x bytes, n u8, y bytes(n)",
    "x bytes, y bytes until nul, nul u8 = 0, z u8",
    "x bytes until nul, nul u8 = 0",
    "x bytes until nul, nul u8 = 0, z u8",
  )
  wire = crumbs.map(crumb => u8(crumb))
  mistake = mistake_in(fields, pasted(wire)) else return
  if mistake.flaw is not :extra_bytes { return }

  beginnings = List.filled_by(wire.size, size => copy wire[..size])
  longest = beginnings.last_where(beginning => mistake_in(fields, pasted(beginning)) is none)
  expect mistake.corrected?.wire == longest and mistake.start == longest?.size
}

// The rest run the whole command.

test "a short line ending is filled out, and the text is kept" with scenarios {
  source = `
    message Set from host { line text until end, end text = "\r\n" }
    conversation "Right" { Set is [42 41 55 44 3D 39 36 30 30 0D 0A] }
    conversation "No LF" { Set is [42 41 55 44 3D 39 36 30 30 0D] }
    conversation "No ending" { Set is [42 41 55 44 3D 39 36 30 30] }
    `
  printed = `
    p.wire:3: Set.end, at offset 9, is missing or cut short
      in         message 1 of "No LF"
      written    42 41 55 44 3D 39 36 30 30 0D
                                            ^^
      corrected  42 41 55 44 3D 39 36 30 30 0D 0A

    p.wire:4: Set.end, at offset 9, is missing or cut short
      in         message 1 of "No ending"
      written    42 41 55 44 3D 39 36 30 30
                                            ^^
      corrected  42 41 55 44 3D 39 36 30 30 0D 0A

    Checked 3 examples: 1 right, 2 wrong.
    `
  expect_run("check p.wire", source, CommandResult { exit_code: 1, stdout: "{printed}\n" })
}

test "a second line is extra, and a lone LF is kept as text" with scenarios {
  source = `
    message Reply from modem { line text until end, end text = "\r\n" }
    conversation "Two lines" { Reply is [4F 4B 0D 0A 4F 4B 0D 0A] }
    conversation "Only LF" { Reply is [4F 4B 0A] }
    `
  printed = `
    p.wire:2: the message should end after Reply.end, but goes on at offset 4
      in         message 1 of "Two lines"
      written    4F 4B 0D 0A 4F 4B 0D 0A
                             ^^ ^^ ^^ ^^
      corrected  4F 4B 0D 0A

    p.wire:3: Reply.end, at offset 3, is missing or cut short
      in         message 1 of "Only LF"
      written    4F 4B 0A
                          ^^
      corrected  4F 4B 0A 0D 0A

    Checked 2 examples: 0 right, 2 wrong.
    `
  expect_run("check p.wire", source, CommandResult { exit_code: 1, stdout: "{printed}\n" })
}

test "a list's last ending is only missing if its record was begun" with scenarios {
  source = `
    message Names from device { n u8 = count(names), names list(n) { name text until end, end text = ";" } }
    conversation "One too many" { Names is [02 41 3B] }
    conversation "No last ending" { Names is [02 41 3B 42] }
    `
  printed = `
    p.wire:2: Names.n, at offset 0, is wrong
      in         message 1 of "One too many"
      written    02 41 3B
                 ^^
      found      [02] = 2
      expected   [01] = 1
                 count of names
      corrected  01 41 3B

    p.wire:3: Names.names[1].end, at offset 4, is missing or cut short
      in         message 1 of "No last ending"
      written    02 41 3B 42
                             ^^
      corrected  02 41 3B 42 3B

    Checked 2 examples: 0 right, 2 wrong.
    `
  expect_run("check p.wire", source, CommandResult { exit_code: 1, stdout: "{printed}\n" })
}

test "a short checksum is blamed, and not the star before it" with scenarios {
  source = `
    message Sentence from receiver {
      start text = "$", type text(5), fields text until star, star text = "*"
      checksum hex2 = xor8(type..fields), end text = "\r\n"
    }
    conversation "One digit" { Sentence is [24 47 50 48 44 54 2C 32 37 34 2E 30 37 2C 54 2A 33 0D 0A] }
    conversation "No star" { Sentence is [24 47 50 48 44 54 2C 32 37 34 2E 30 37 2C 54 2B 30 33 0D 0A] }
    `
  printed = `
    p.wire:5: Sentence.checksum, at offset 16, is wrong
      in         message 1 of "One digit"
      written    24 47 50 48 44 54 2C 32 37 34 2E 30 37 2C 54 2A
                 33 0D 0A
                 ^^ ^^
      found      [33 0D]
      expected   [30 33] = 3
                 xor8 of type to fields
      corrected  24 47 50 48 44 54 2C 32 37 34 2E 30 37 2C 54 2A
                 30 33 0D 0A

    p.wire:6: Sentence.star, at offset 15, is wrong
      in         message 1 of "No star"
      written    24 47 50 48 44 54 2C 32 37 34 2E 30 37 2C 54 2B
                                                              ^^
                 30 33 0D 0A
      found      [2B] = "+"
      expected   [2A] = "*"
      corrected  24 47 50 48 44 54 2C 32 37 34 2E 30 37 2C 54 2A
                 30 33 0D 0A

    Checked 2 examples: 0 right, 2 wrong.
    `
  expect_run("check p.wire", source, CommandResult { exit_code: 1, stdout: "{printed}\n" })
}

test "a wrong second comma is blamed, and not the first" with scenarios {
  source = `
    message Uart from host {
      baud text until c1, c1 text = ",", bits text until c2, c2 text = ","
      stop text until end, end text = "\r\n"
    }
    conversation "Right" { Uart is [39 36 30 30 2C 38 2C 31 0D 0A] }
    conversation "A semicolon" { Uart is [39 36 30 30 2C 3B 0D 0A] }
    `
  printed = `
    p.wire:6: Uart.c2, at offset 5, is wrong
      in         message 1 of "A semicolon"
      written    39 36 30 30 2C 3B 0D 0A
                                ^^
      found      [3B] = ";"
      expected   [2C] = ","
      corrected  39 36 30 30 2C 2C 0D 0A

    Checked 2 examples: 1 right, 1 wrong.
    `
  expect_run("check p.wire", source, CommandResult { exit_code: 1, stdout: "{printed}\n" })
}

test "a stated value's missing delimiter is reported where it belongs" with scenarios {
  source = `
    message Tag from host { name text until nul, nul u8 = 0, id u16be }
    conversation "No nul" { Tag name = "A", id = 0x0500 is [41 05 00] }
    `
  printed = `
    p.wire:2: Tag.nul, at offset 1, is wrong
      in         message 1 of "No nul"
      written    41 05 00
                    ^^
      found      [05] = 5
      expected   [00] = 0
      corrected  41 00 05 00

    Checked 1 example: 0 right, 1 wrong.
    `
  expect_run("check p.wire", source, CommandResult { exit_code: 1, stdout: "{printed}\n" })
}

test "an odd byte is all that a correction drops" with scenarios {
  source = `
    message Twin from host { x bytes, y bytes(length(x)) }
    conversation "An odd byte" { Twin is [01 02 03 04 05] }
    `
  printed = `
    p.wire:2: the message should end after Twin.y, but goes on at offset 4
      in         message 1 of "An odd byte"
      written    01 02 03 04 05
                             ^^
      corrected  01 02 03 04

    Checked 1 example: 0 right, 1 wrong.
    `
  expect_run("check p.wire", source, CommandResult { exit_code: 1, stdout: "{printed}\n" })
}
