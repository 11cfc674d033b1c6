import codec
import server/scenarios { CommandResult }
import ./examples
import ./helpers { hdlc, outcomes_of, step_of }
import ./main { expect_run }
import ./values { spaced_hex }

const doubling = `escapes { [10] as [10 10] }`

// Returns each field's bytes, with its escapes undone.
fn split(fields: Str, given: Str, hex: Str, escapes: Str = hdlc) -> Text {
  step = step_of(fields, given, escapes)
  context = Context { step, echoed: Map() }
  wire = codec.from_hex(hex.replace(" ", "")) else panic("{hex} isn't hex")
  reading = Decoder { context, wire }.decode()
  reading.pieces.map(piece => piece.map(it => spaced_hex(it.plain)) else "?").join("|")
}

test "a fixed size counts bytes before escaping" {
  expect split("a u16be, b u8 raw, c u8", "a = 0, b = 0, c = 0", "7D 5E 01 7D 5E") == "7E 01|7D|5E"
}

test "an earlier field may give a size, before or after escaping" {
  given = "n = 0, x = [], y = []"
  expect split("n u8, x bytes(n), y bytes", given, "02 7D 5E 01 02") == "02|7E 01|02"
  expect split("n u8, x bytes(n after escaping), y bytes", given, "02 7D 5E 01 02") == "02|7E|01 02"
  expect split("n i8, x bytes(n), y bytes", given, each("FF 01", "02 01")).ends_with("|?|?")
}

test "a field with no size leaves room for a trailer, escaped or not" {
  fields = "x bytes, sum u8 = 0, end u8 raw = 0"
  expect split(fields, "x = []", "01 02 03 7E") == "01 02|03|7E"
  expect split(fields, "x = []", "01 7D 5E 7E") == "01|7E|7E"
  expect split(fields, "x = []", "03 7E") == "|03|7E"
  expect split(fields, "x = []", "7E") == "?|?|?"
  expect split("x bytes, end bytes(2) raw = []", "x = []", "10 10 10 03", doubling) == "10|10 03"
}

test "a bad digit spoils only its own field" {
  expect split("a dec2, b u8", "a = 0, b = 0", "31 41 05") == "?|05"
}

test "a field ends at the first delimiter that isn't escaped" {
  fields = "x bytes until end, end bytes(2) raw = [10 03], y bytes"
  expect split(fields, "x = [], y = []", "10 10 03 10 03 07", doubling) == "10 03|10 03|07"
  expect split(fields, "x = [], y = []", "10 10 03", doubling) == "?|?|?"
}

table Tail | declaration: Str {
  fixed    | "y bytes(2)"
  counted  | "n u8, y bytes(n)"
  ended    | "y bytes until nul, nul u8 = 0"
}

fn Tail.allows(self, bytes: [u8]) -> Bool {
  match self {
    :fixed => bytes.size == 2
    :counted => bytes.first() is some(count) and count == bytes.size - 1
    :ended => bytes.find(0) == bytes.size - 1
  }
}

test "a field with no size ends at the first place from which the layout allows the rest" {
  tail = each(Tail.all)
  step = step_of("x bytes, mark u8 = 1, {tail.declaration}", "is []")
  context = Context { step, echoed: Map() }

  // These are all the messages of up to six bytes, each of which is 0, 1 or 2.
  for size in 0..=6 {
    for number in 0..3.pow(size) {
      wire = List.filled_by(size, at => u8(number / 3.pow(at) % 3))
      ends = List.filled_by(size, at => at)
      end = ends.first_where(at => wire[at] == 1 and tail.allows(wire[at + 1..])) else continue
      expect Decoder { context, wire }.decode().ends.first() == end
    }
  }
}

test "a field with no size is found whenever its length is sent" (x: List<Bool>, y: [Bool; 2]) {
  tail = each(Tail.all)
  size = "size u32be = length(x {each("before", "after")} escaping) * 2 + 1"
  fields = each("{size}, x bytes, {tail.declaration}", "x bytes, {tail.declaration}, {size}")
  x_hex = x.map(is_escaped => if is_escaped { "7E" } else { "03" }).join(" ")
  y_hex = y.map(is_escaped => if is_escaped { "7D" } else { "01" }).join(" ")
  count = if tail == :counted { ", n = 2" } else { "" }
  step = step_of(fields, "x = [{x_hex}], y = [{y_hex}]{count}")
  expect examples.Example.build(Context { step, echoed: Map() }) succeeds
}

type Pairs = List<[Bool; 2]> where it.size <= 4

test "a length or a count finds its field's end, wherever its other numbers come from" (
  pairs: Pairs,
) {
  two = each(
    "2",
    "early",
    "late",
    "half * 2",
    "widths[1]",
    "Setup.width",
    "count(Setup.ids)",
    "next(c)",
  )
  bytes = pairs.flat_map(pair => pair.map(is_set => u8(if is_set { 0x56 } else { 0 })))
  items = "\{{bytes.map(byte => "{byte}").join(", ")}}"
  hex = spaced_hex(concat([[2, 1, 9, 2, u8(pairs.size)], bytes, [0x56, 0, 2]]))
  forms: List<(Text, Text, Text)> = [
    ("length", "bytes", "[{spaced_hex(bytes)}]"),
    ("length", "list of u8", items),
    ("count", "list of u8", items),
  ]

  for (measure, kind, value) in forms {
    file = """
      counter c from 2 to 2
      message Setup from a \{ width u8 = 2, ids list of u8 = \{0, 0} }
      message M from b \{
        early u8, half u8 = 1, widths list(2) of u8, n u8 = {measure}(x) / ({two})
        x {kind}, unit text until nul, nul u8 = 0, late u8
      }
      conversation "T" \{
        Setup
        M early = 2, widths = \{9, 2}, x = {value}, unit = "V", late = 2
        M is [{hex}]
      }
      """
    expect outcomes_of(file) == ["02 00 00", hex, hex]
  }
}

test "a length that also uses a field says where the data ends" with scenarios {
  source = `
    message Dump from device { width u8, n u8 = length(data) / width, data bytes, unit text until nul, nul u8 = 0 }
    conversation "Samples" {
      Dump width = 2, data = [01 02 03 04], unit = "V"
      Dump is [02 02 01 02 03 04 56 00]
    }
    `
  printed = `
    Samples
    =======

    1. Dump, from device

       02 02 01 02 03 04 56 00

       Offset  Bytes        Field  Value    Explanation
            0  02           width  2
            1  02           n      2        computed as length(data) / width
            2  01 02 03 04  data   4 bytes
            6  56           unit   "V"
            7  00           nul    0

    2. Dump, from device

       02 02 01 02 03 04 56 00

       Offset  Bytes        Field  Value    Explanation
            0  02           width  2
            1  02           n      2        computed as length(data) / width
            2  01 02 03 04  data   4 bytes
            6  56           unit   "V"
            7  00           nul    0
    `
  expect_run("build p.wire", source, CommandResult { stdout: "{printed}\n" })
}

test "in damaged hex, bytes with no size and a bare list settle for different ends" with scenarios {
  source = `
    message Block from device { n u8 = length(x), x bytes, star text = "*", unit text until end, end text = ";" }
    message Items from device { n u8 = length(x), x list of u8, star text = "*", unit text until end, end text = ";" }
    conversation "As bytes" { Block is [01 2A 41 3B] }
    conversation "As a list" { Items is [01 2A 41 3B] }
    `
  printed = `
    p.wire:3: Block.n, at offset 0, is wrong
      in         message 1 of "As bytes"
      written    01 2A 41 3B
                 ^^
      found      [01] = 1
      expected   [00] = 0
                 length of x
      corrected  00 2A 41 3B

    p.wire:4: Items.star, at offset 2, is wrong
      in         message 1 of "As a list"
      written    01 2A 41 3B
                       ^^
      found      [41] = "A"
      expected   [2A] = "*"
      corrected  01 2A 2A 3B

    Checked 2 examples: 0 right, 2 wrong.
    `
  expect_run("check p.wire", source, CommandResult { exit_code: 1, stdout: "{printed}\n" })
}
