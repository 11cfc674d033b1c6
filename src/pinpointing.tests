// Tries which field a check blames. The three rules for hex that can't settle it have their own
// tests, in blame_rules.tests.
import server/scenarios { CommandResult }
import ./hdlc_model { Symbol, Variant }
import ./helpers { counted, framed, manual_of, outcome, tagged, verdict }
import ./main { expect_run }
import ./models { Dialect, FewLines }
import ./reports
import ./transcripts
import ./values { spaced_hex }

test "the first wrong field is named" {
  expect verdict(framed, "is [02 01 02 06 7E]") == "3..4 M.sum should be 05"
  expect verdict(framed, "is [02 01 02 06 7F]") == "3..4 M.sum should be 05"
  expect verdict(framed, "is [03 01 02 06 7E]") == "0..1 M.size should be 02"
  expect verdict(framed, "data = [01 03] is [02 01 02 05 7E]") == "1..3 M.data should be 01 03"
  expect verdict("x u8 default 1", "is [02]") == "0..1 M.x should be 01"
}

test "a field isn't blamed for what's missing after it" {
  expect verdict("sum u8 = sum8(x), x u16be", "is [09 01]") == "1..2 M.x is cut short"
  expect verdict("n u8 = length(x), x u16be", "is [09 01]") == "0..1 M.n should be 02"
}

test "a wrong length is blamed, and not the fields that it displaces" {
  fields = "m u8 = length(x), x bytes(m), n u8 = length(y), y bytes(n), sum u8 = sum8(m..y)"
  expect verdict(fields, "is [02 10 20 01 30 63]") == "right"

  // The sum may be the right message's, or have been worked out from the wrong one.
  wrong = each("01 10 20 01 30 63", "01 10 20 01 30 62", "03 10 20 01 30 64", "FF 10 20 01 30 63")
  expect verdict(fields, "is [{wrong}]") == "0..1 M.m should be 02"
  expect verdict(fields, "is [02 10 20 02 30 64]") == "3..4 M.n should be 01"
}

test "a damaged trailer is blamed, and not the length before it" {
  expect verdict(framed, "is [02 01 02 05]") == "4..4 M.end is cut short"
  expect verdict(framed, "is [02 01 02 05 7E 7E]") == "5..6 extra bytes"
}

test "a wrong delimiter is blamed, and not the text before it" {
  fields = "x text until end, end u8 = 0, sum u8 = sum8(x)"
  expect verdict(fields, "is [41 42 20 83]") == "2..3 M.end should be 00"
}

test "a mistyped escape is blamed, and not the data before it" {
  fields = "seq u8 = 0x7C, size u8 = length(x), x bytes, sum u8 = sum8(seq..x), end u8 raw = 0x7E"
  expect verdict(fields, each("", "x = [01] ") + "is [7C 01 01 7D 7D 7E]")
    == "3..5 M.sum should be 7D 5E"
}

test "a stated value isn't blamed for a byte that's missing or added after it" {
  named = "x text until nul, nul u8 = 0, end bytes = [0D 0A]"
  expect verdict(named, `x = "A" is [41 0D 0A]`) == "1..2 M.nul should be 00"

  sized = "n u8 = length(x), x bytes(n), sum u16be = sum16(x), end u8 = 3"
  expect verdict(sized, "x = [AA] is [01 AA 00 FF AA 03]") == "2..4 M.sum should be 00 AA"
}

// These have lists.

test "a stated list has the stated items, whatever the hex has" {
  hex = each("03 04 09 01", "01 04", "FF 04 09")
  expect outcome(counted, "ids = \{4, 9} is [{hex}]") == "M.n, at offset 0, is wrong"
  expect outcome("x list of u8", `x = {4, 9} is [04]`)
    == "M.x[1], at offset 1, is missing or cut short"
  expect outcome("x list of u8", `x = {4} is [04 09]`)
    == "the message should end after M.x[0], but goes on at offset 1"
  expect outcome("x list(2) of u8", `x = {4} is [04 09]`)
    == "M.x, at offset 0, is wrong: it has 1 item, but its count is 2, which is 2"
}

test "a wrong count is blamed, and not the fields that it displaces" {
  fields = counted + ", m u8 = count(y), y list(m) of u16be, sum u8 = sum8(n..y)"
  expect outcome(fields, "is [{each("00", "01", "03", "FF")} 10 20 01 00 30 63]")
    == "M.n, at offset 0, is wrong"
  expect outcome(fields, "is [02 10 20 {each("00", "02")} 00 30 63]")
    == "M.m, at offset 3, is wrong"
}

test "a wrong length in a record is blamed on that item" {
  size = each("00", "01", "03", "04", "FF")
  expect outcome(tagged, "is [01 00 01 02 {size} 10 20 34 03 01 05 09]")
    == "M.params[1].size, at offset 4, is wrong"
}

test "wrong items aren't explained away as fewer items" {
  stale = "01 00 FF 02 02 10 20 FF 03 01 05 FF 04 00 FF"
  expect outcome(tagged, "is [{stale} {each("", "05", "05 01")}]")
    == "M.params[0].check, at offset 2, is wrong"
  expect outcome(tagged, "is [01 00 01 02 02 10 20 34 03]")
    == "M.params[2].size, at offset 9, is missing or cut short"
  expect outcome(`x list { n u8 = length(y), y bytes(n) }`, "is [01 41 01 42 03 43 44]")
    == "M.x[2].n, at offset 4, is wrong"
}

test "a damaged trailer is blamed, and not the count of the bare list before it" {
  head = "n u8 = count(x), x list of u16be"
  expect outcome("{head}, sum u8 = sum8(x), end u8 raw = 0x7E", "is [01 01 02 03 7E 7E]")
    == "the message should end after M.end, but goes on at offset 5"
  expect outcome("{head}, y text until nul, nul u8 = 0, end u8 = 3", "is [01 01 02 41 00 04]")
    == "M.end, at offset 5, is wrong"
}

test "check names the wrong item" with scenarios {
  source = `
    message Write from master {
      unit     u8
      function u8 = 16
      address  u16be
      count    u16be = count(words)
      size     u8 = length(words)
      words    list(count) of i16be "New values"
      crc      u16le = crc16_modbus(unit..words)
    }
    message Log from device {
      first u8
      entries list {
        number u8 = first + index
        level  u16le
        check  u8 = xor8(number..level)
      }
    }
    conversation "Right" {
      Write is [11 10 00 01 00 02 04 00 0A 01 02 C6 F0]
      Log is [05 05 10 00 15 06 20 01 27]
    }
    conversation "A mistyped value" {
      Write words = {10, 258} is [11 10 00 01 00 02 04 00 0A 01 20 C6 F0]
    }
    conversation "A stale checksum" {
      Log is [05 05 10 00 15 06 20 01 26]
    }
    conversation "A copied number" {
      Log entries = {{level = 16}, {}} is [05 05 10 00 15 05 20 01 24]
    }
    `
  printed = `
    p.wire:23: Write.words[1], at offset 9, is wrong
      in         message 1 of "A mistyped value"
      written    11 10 00 01 00 02 04 00 0A 01 20 C6 F0
                                            ^^ ^^
      found      [01 20] = 288 (0x0120)
      expected   [01 02] = 258 (0x0102)
      corrected  11 10 00 01 00 02 04 00 0A 01 02 C6 F0

    p.wire:26: Log.entries[1].check, at offset 8, is wrong
      in         message 1 of "A stale checksum"
      written    05 05 10 00 15 06 20 01 26
                                         ^^
      found      [26] = 38 (0x26)
      expected   [27] = 39 (0x27)
                 xor8 of number to level
      corrected  05 05 10 00 15 06 20 01 27

    p.wire:29: Log.entries[1].number, at offset 5, is wrong
      in         message 1 of "A copied number"
      written    05 05 10 00 15 05 20 01 24
                                ^^
      found      [05] = 5
      expected   [06] = 6
                 computed as first + index
      corrected  05 05 10 00 15 06 20 01 27

    Checked 5 examples: 2 right, 3 wrong.
    `
  expect_run("check p.wire", source, CommandResult { exit_code: 1, stdout: "{printed}\n" })
}

// The rest damage messages that a model gives.

test "with its values stated, a mistyped byte is blamed on its own field" (
  variant: Variant,
  payload: List<Symbol>,
  position: u16,
  typo: Symbol,
) {
  data = payload.map(symbol => symbol.byte)
  fields = variant.model(0, data)
  var wire = fields.flat_map(field => field)
  offset = Int(position) % wire.size
  if wire[offset] == typo.byte { return }

  right = copy wire
  wire[offset] = typo.byte
  manual = manual_of(variant.source(["Ask data = [{spaced_hex(data)}] is [{spaced_hex(wire)}]"]))
  mistake = transcripts.play(manual.conversations[0]).mistake else panic("the typo was missed")

  var field_start = 0
  for field in fields {
    if field_start + field.size > offset { break }
    field_start += field.size
  }

  expect mistake.start == field_start
  expect mistake.corrected?.wire == right
}

test "in any dialect, a typo in a message whose values are stated is blamed on its own field" (
  dialect: Dialect,
  lines: FewLines,
  position: u16,
  typo: models.Letter,
) {
  said = dialect.play(lines)
  last = said[said.size - 1]
  var wire = last.wire()
  offset = Int(position) % wire.size
  if wire[offset] == dialect.stuffing.byte(typo) { return }
  wire[offset] = dialect.stuffing.byte(typo)

  var told = said.map(message => "{message.head} {message.values}")
  told[said.size - 1].add(" is [{models.hex(wire)}]")
  manual = manual_of(dialect.source(told))
  transcript = transcripts.play(manual.conversations[0])

  var at = 0, start = 0
  while start + last.fields[at].wire.size <= offset {
    start += last.fields[at].wire.size
    at += 1
  }

  report = reports.describe(transcript) else panic("the typo was missed")
  expect report.contains("{last.side.message}.{last.fields[at].name}, at offset {start}, is ")
  expect transcript.mistake?.corrected?.wire == last.wire()
}

type Slip = dropped(Few) | added(Few, models.Letter) | cut_off
type Few = Int where 1 <= it <= 3

test "when bytes are dropped or added, the blame reaches the first byte that differs" (
  dialect: Dialect,
  line: models.Line,
  slip: Slip,
) {
  message = dialect.play([line])[0]
  right = message.wire()
  for offset in 0..right.size {
    wire = match slip {
      :dropped(count) => concat([right[..offset], right[min(offset + count, right.size)..]])
      :added(count, letter) => concat([
        right[..offset],
        List.filled(count, dialect.stuffing.byte(letter)),
        right[offset..],
      ])
      :cut_off => copy right[..offset]
    }

    var same = 0
    while wire.get(same) == right.get(same) { same += 1 }

    manual = manual_of(dialect.source(["{message.head} {message.values} is [{models.hex(wire)}]"]))
    mistake = transcripts.play(manual.conversations[0]).mistake else panic("the slip was missed")
    right_size = match mistake.flaw {
      :differs(at, _, _) | :invalid(at, _) | :cut_short(at) => {
        name = mistake.attempt.shape.name_at(at)
        (message.fields.first_where(field => field.name == name)
          else panic("{name} has no bytes")).wire.size
      }
      :extra_bytes => 0
    }

    expect mistake.start <= same < max(mistake.end, mistake.start + right_size)
    expect mistake.corrected?.wire == right
  }
}
