// Tries lists from the file to the printed rows and reports.
import server/scenarios { CommandResult }
import ./helpers { counted, file_of, hdlc, last_outcome_of, outcome, rows_of, tagged }
import ./main { expect_run, refused }
import ./values { spaced_hex }

const channels = hdlc + `values V { heat = 1, flow = 2 }`
const counter = hdlc + "counter seq from 1 to 9"

test "each item is a formula, and they may be on separate lines" {
  expect outcome(counted, "ids = \{4, n * 2\n 0x7E,\n }") == "03 04 06 7D 5E"
  expect outcome(counted, `ids = {}`) == "00"
  expect outcome("x list(2) of text(2)", `x = {"A" + "B", [0001]}`) == "41 42 00 01"
  expect outcome("x list(2) of u8, y u8 = next(seq)", `x = {next(seq), next(seq)}`, counter)
    == "01 01 01"
}

test "a list may be computed, or have a default" {
  fields = `x list(2) of u8 as V default {flow, heat}, y list(1) of u8 = {count(x)}`
  expect outcome(fields, "", channels) == "02 01 02"
  expect outcome(fields, `x = {heat, 7}`, channels) == "01 07 02"
  expect outcome(fields, `y = {2}`, channels)
    == "M.y is computed, so it can't be given a value (a default can)"
}

test "a frame may hold a list, which a message may set" {
  file = `
    frame F { n u8 = count(path), path list(n) of u8 default {1}, body, size u8 = length(body) }
    message M from a in F { x list(2) of u16be, path = {5, 6} }
    conversation "T" { M x = {1, 2} }
    `
  expect last_outcome_of(file) == "02 05 06 00 01 00 02 04"
}

test "a length or a checksum covers every item, escaped or raw" {
  sums = "a u8 = length(x), b u8 = length(x after escaping), c u8 = sum8(x after escaping)"
  expect outcome("x list(2) of u8, {sums}", `x = {1, 0x7E}`) == "01 7D 5E 02 03 DC"
  expect outcome("x list(2) of u8 raw, {sums}", `x = {1, 0x7E}`) == "01 7E 02 02 7F"
}

test "a list's wrong values are refused" {
  expect outcome("x list(3) of u8", `x = {1, 2}`)
    == "M.x: it has 2 items, but its count is 3, which is 3"
  expect outcome("n u8, x list(n - 1) of u8", `n = 0, x = {}`)
    == "M.x: it has 0 items, but its count is n - 1, which is -1"
  expect outcome(counted, `ids = {1, 256}`) == "M.ids[1]: 256 isn't from 0 to 255"
  expect outcome(counted, "ids = 1") == "M.ids takes items in braces, or another list"
  expect outcome(counted, "") == "M needs a value for ids"
  expect outcome(counted, `ids = {1, sum8(ids)}`)
    == "circular calculation in M: ids depends on itself"
}

test "a list that's badly declared or used is refused" {
  expect outcome("n u8, x list(1) of {each("bytes", "text(n)", "text until n")}", "")
    == "the items of x need a type of fixed size"
  expect outcome("x list(n) of u8, n u8", "")
    == "the size of x depends on n, which isn't sent before it"
  expect outcome("x bytes(count(ids)), {counted}", "")
    == "the size of x depends on ids, which isn't sent before it"
  expect outcome("{counted}, x u8 = ids", "") == "ids is a list, and not one value"
  expect outcome("{counted}, x u8 = count(n)", "") == "count takes one list, and not n"
}

test "a size may use a later list whose size is constant" {
  fields = "n u8 = length(x..y), x bytes(n - length(y)), y list(2) of u8"
  expect outcome(fields, each(`x = [09], y = {1, 2}`, "is [03 09 01 02]")) == "03 09 01 02"
}

test "list, of and count can be names too" {
  expect outcome("list u8, of u8 = list, count u8 = of + 1", "list = 1") == "01 01 02"
  file = `
    crc count { width = 8, poly = 7 }
    message M from a { x u8, list list(1) of u8, crc u8 = count(x), n u8 = count(list) }
    conversation "T" { M x = 1, list = {2} }
    `
  expect last_outcome_of(file) == "01 02 07 01"
}

test "each item has a row, and only the first has the list's description" {
  fields = `n u8 = count(ids), ids list(n) of u8 as V "Wanted.", size u8 = length(ids)`
  expect rows_of(file_of(fields, `M ids = {flow, 0x7D}`, channels)) == [
    "0 n 2: count of ids",
    "1 ids[0] 2 (flow): Wanted",
    "2 ids[1] 125 (0x7D): 7D is sent as 7D 5D",
    "4 size 2: length of ids, before escaping",
  ]

  expect rows_of(file_of(fields, `M ids = {}`, channels))[1] == "1 ids no items: Wanted"
}

test "a check reads an unstated list, and names a wrong item" {
  expect outcome(counted, "is [02 04 09]") == "02 04 09"
  expect outcome(counted, `ids = {4, 8} is [02 04 09]`) == "M.ids[1], at offset 2, is wrong"
  expect outcome(counted, "is [02 04 7E]") == "M.ids[1], at offset 2, is wrong"
  expect outcome("x list(3) of u16be", "is [00 01 00]")
    == "M.x[1], at offset 2, is missing or cut short"
}

test "a bare list takes what the other fields leave" {
  fields = "x list of u16be, sum u8 = sum8(x), end u8 raw = 0x7E"
  expect outcome(fields, each(`x = {0x7D, 1}`, "is [00 7D 5D 00 01 7D 5E 7E]"))
    == "00 7D 5D 00 01 7D 5E 7E"
  expect outcome(fields, each(`x = {}`, "is [00 7E]")) == "00 7E"
  expect outcome(fields, "is [00 01 01 7F]") == "M.end, at offset 3, is wrong"
  expect outcome(fields, "is [00 01 01]") == "M.end, at offset 3, is missing or cut short"
}

test "a bare list is the one field with no size, unless its layout writes out its items" {
  expect outcome("x list of u8 {each("", `default {1}`)}, y {each("bytes", "list of u8")}", "")
    == "x and y both have no size, so a receiver couldn't tell them apart"
  expect outcome(`x list of u8 = {1, 2}, y bytes`, "y = [03]") == "01 02 03"
}

test "a bare list that a receiver would miscount is refused" {
  fields = "x list of u8, y text until nul, nul u8 = 0"
  line = `x = {1, 2}, y = "A"`
  expect outcome(fields, line)
    == "M.x wouldn't decode to its value, since a receiver would mistake its end"
  expect outcome("{fields}, n u8 = {each("count", "length")}(x)", line) == "01 02 41 00 02"
}

test "a list may follow a field with no size, or give a later field its size" {
  expect outcome("x text, {counted}", each(`x = "A", ids = {7}`, "is [41 01 07]")) == "41 01 07"
  expect outcome(
    "x list of u8, y list(count(x)) of u16be",
    each(`x = {1}, y = {2}`, "is [01 00 02]"),
  ) == "01 00 02"
}

test "each record's fields are worked out for that item" {
  line = each(
    `params = {{data = [01 7E]}, {id = 9, data = []}, {data = [05]}}`,
    `params = {{}, {id = 9}, {}} is [01 02 01 7D 5E 82 09 00 09 03 01 05 09]`,
  )
  expect outcome(tagged, line) == "01 02 01 7D 5E 82 09 00 09 03 01 05 09"
  expect outcome(
    `x list { name text until end, end text = ";" }`,
    `x = {{name = "A"}, {name = ""}}`,
  ) == "41 3B 3B"
}

test "in a record, a name is the item's field, or the message's, or the index" {
  expect outcome(`a u8 = 5, b u8 = 6, x list { a u8 = 1, c u8 = a + b + index }`, `x = {{}, {}}`)
    == "05 06 01 07 01 08"
  expect outcome(`index u8 = 5, x list { a u8 }`, `x = {{a = index}}`) == "05 05"
  expect outcome(`x list { index u8 = 5, a u8 = index }`, `x = {{}}`) == "05 05"
  expect outcome(`x list { a u8 }`, `x = {{a = 9}, {a = index}}`) == "09 01"
  expect outcome("x list of u8", `x = {index}`) == "M.x[0]: M has no field named index"
}

test "a record may cover the message's fields, but not by a range across its edge" {
  expect outcome(
    `a u8 = 5, x list { b u8 = index, c u8 = sum8(a, b), n u8 = length(a..x) }`,
    `x = {{}, {}}`,
  ) == "05 00 05 07 01 06 07"
  range = each("a..b", "b..z")
  expect outcome("a u8, x list \{ b u8, c u8 = sum8({range}) }, z u8", "")
    == "{range} crosses the edge of a record"
  expect outcome(`x list { b u8 = length(x, b) }`, "") == "b is covered twice"
}

test "a record can't hold a list, a counter or a field with no size" {
  expect outcome(`x list { y list(1) of u8 }`, "") == "x.y is a list, which a record can't hold"
  expect outcome(`x list(1) { y bytes }`, "") == "x.y has no size, which a record's field needs"
  expect outcome(`x list { y u8 = next(seq) }`, "", counter) == "the record in x can't use next"
  expect outcome(`x list { y u8 }`, `x = {{y = next(seq)}}`, counter)
    == "M.x[0].y: the record in x can't use next"
  expect outcome(`x list {}`, "") == "the record in x has no fields"
  expect outcome(`x list { y u8, y u8 }`, "") == "two fields are named x.y"
  expect outcome(`x list { y u8 } default {}`, "")
    == "x holds records, so only its fields can have = or default"
}

test "a receiver has to be able to find where a record's fields end" {
  expect outcome(`x list { y bytes(n), n u8 }`, "")
    == "the size of x.y depends on x.n, which isn't sent before it"
  expect outcome(`x list { y bytes(n) }, n u8`, "")
    == "the size of x.y depends on n, which isn't sent before it"
  expect outcome(`x list { y bytes(count(x)) }`, "")
    == "the size of x.y depends on x, which isn't sent before it"
  expect outcome(`x list(2) { y text until z, z u8 = 0 }`, `x = {{y = ""}, {y = [00]}}`)
    == "M.x[1].y wouldn't decode to its value, since a receiver would mistake its end"
}

test "items with no bytes are only printed if a receiver can count them" {
  line = `x = {{y = []}, {y = []}}`
  expect outcome(`n u8 = count(x), x list(n) { y bytes(0) }`, line) == "02"
  expect outcome(`n u8 = 0, x list { y bytes(n) }`, line)
    == "M.x wouldn't decode to its value, since a receiver would mistake its end"
}

test "a refusal names the item" {
  first = `params = {{data = []}, `
  expect outcome(tagged, first + `{}}`) == "M needs a value for params[1].data"
  expect outcome(tagged, first + `{id = 256, data = []}}`)
    == "M.params[1].id: 256 isn't from 0 to 255"
  expect outcome(tagged, first + `{id = 1, id = 2}}`) == "M.params[1].id is given two values"
  expect outcome(tagged, first + `{x = 1}}`) == "M.params[1] has no field named x"
  expect outcome(tagged, first + "1}")
    == "expected a record in braces for M.params[1], but found '1'"
  expect outcome(tagged, first + `{size = 1}}`)
    == "M.params[1].size is computed, so it can't be given a value (a default can)"
}

test "in a circle, a record's field is one field" {
  expect outcome(`x list(2) { seal u8 = total }, total u8 = sum8(x)`, "")
    == "circular calculation in M: total depends on x.seal, which depends on total"

  fields = `x list { a u8 default b, b u8 }`
  expect outcome(fields, `x = {{a = 1, b = a}}`) == "01 01"
  expect outcome(fields, `x = {{a = 1, b = a}, {b = 2}}`)
    == "circular calculation in M: x.a depends on x.b, which depends on x.a"
  expect outcome(`n u8 = count(x), x list(n) { left u8 = n - index }`, `x = {{}, {}}`) == "02 02 01"
}

test "a record's rows name its own fields briefly" {
  fields =
    `x list { a u8 raw = index "First", b u8 raw = a, c u8 = sum8(z, a..b) } "All", z u8 raw = 1`
  expect rows_of(file_of(fields, `M x = {{}, {}}`)) == [
    "0 x[0].a 0: All; First; computed as index",
    "1 x[0].b 0: same as a",
    "2 x[0].c 1: sum8 of z and a to b",
    "3 x[1].a 1: First; computed as index",
    "4 x[1].b 1: same as a",
    "5 x[1].c 3: sum8 of z and a to b",
    "6 z 1: ",
  ]
}

test "an item is picked by a formula, and named with its index worked out" {
  fields = `last u8 = x[count(x) - 1].b, ids list(2) of u8, x list { b u8 = ids[1 - index] }`
  expect rows_of(file_of(fields, `M ids = {4, 9}, x = {{}, {}}`)) == [
    "0 last 4: same as x[1].b",
    "1 ids[0] 4: ",
    "2 ids[1] 9: ",
    "3 x[0].b 9: same as ids[1]",
    "4 x[1].b 4: same as ids[0]",
  ]
}

test "a size may pick from what's sent before it" {
  expect outcome(
    `sizes list(3) of u8, x list { y bytes(sizes[index]) }`,
    each(`sizes = {1, 0, 2}, x = {{y = [0A]}, {y = []}, {y = [0B0C]}}`, "is [01 00 02 0A 0B 0C]"),
  ) == "01 00 02 0A 0B 0C"
  expect outcome(`x list { n u8, y bytes(x[0].n) }`, "is [01 0A 07 0B]") == "01 0A 07 0B"
  expect outcome("y bytes(x[0]), x list(1) of u8", "")
    == "the size of y depends on x, which isn't sent before it"
}

test "picking what isn't there is refused" {
  index = each("2", "-1", "18446744073709551616")
  expect outcome("ids list of u8, x u8 = ids[{index}]", `ids = {4, 9}`)
    == "M.x: there's no ids[{index}], since ids has 2 items"
  expect outcome("n u8, x u8 = n[0]", "") == "M has no list of plain values named n"
  expect outcome(`r list { a u8 }, x u8 = r[0]`, "") == "M has no list of plain values named r"
  expect outcome("ids list of u8, x u8 = ids[0].a", "")
    == "M has no list named ids with a field named a"
  expect outcome(`ids list(1) of u8, r list { ids u8, x u8 = ids[0] }`, "")
    == "the item's own ids isn't a list"
  expect outcome(`r list { a u8 }`, `r = {{a = 1}, {a = r[0].a}}`)
    == "circular calculation in M: r.a depends on itself"
}

// Returns a file in which R answers M.
fn reply(fields: Str, line: Str, ids: Str = "4, 9") -> Text {
  asked = counted + `, r list(1) { a text(1) }`
  file_of(asked, "M ids = \{{ids}}, r = \{\{a = [41]}}\n R {line}")
    .replace("conversation", "message R from b \{ {fields} } conversation")
}

test "an echo may count or pick items, or take them all" {
  fields = "x list of u16be = M.ids, n u8 = count(M.r), a text(1) = previous.r[n - 1].a"
  expect rows_of(reply(fields, "")) == [
    "0 x[0] 4: echoes ids[0] of message 1",
    "2 x[1] 9: echoes ids[1] of message 1",
    "4 n 1: computed as count(M.r)",
    `5 a "A": echoes r[0].a of message 1`,
  ]

  expect rows_of(reply(fields, "", ids: ""))[0] == "0 x no items: echoes ids of message 1"
}

test "a list may take all of another, in the layout or the conversation" {
  fields = "index u8 = 7, z list(2) of u8 = y, y list(count(M.ids)) of u8 default x, x list of u8"
  expect last_outcome_of(reply(fields, each("x = M.ids", "is [07 04 09 04 09 04 09]")))
    == "07 04 09 04 09 04 09"
  expect last_outcome_of(reply(fields, `y = {1, M.ids[1]}, x = {}`)) == "07 01 09 01 09"
  expect outcome("x list(1) of u8 = y, y list(1) of u8", "y = x")
    == "circular calculation in M: x depends on y, which depends on x"
}

test "an echo of the wrong kind, or of what isn't there, is refused" {
  expect last_outcome_of(reply("x u8 = M.ids", ""))
    == "R.x refers to M.ids, but that's a list, and not one value"
  expect last_outcome_of(reply(each("x u8 = count(M.n)", "x list of u8 = M.n"), ""))
    == "R.x refers to M.n, but that isn't a list"
  expect last_outcome_of(reply("x list of u8 = M.r", ""))
    == "R.x refers to M.r, but M has no list of plain values named r"
  expect last_outcome_of(reply(`x list { id u8 = M.ids[index] }`, `x = {{}, {}, {}}`))
    == "R.x[2].id: there's no M.ids[2], since M.ids has 2 items"
  expect last_outcome_of(
    reply("x list of u8", "x = \{1, late.ids[0]}\n late: M ids = \{}, r = \{}")
  ) == "R.x[1] refers to late.ids, but that's in a later message, on line 3"
}

test "a count of billions is reported" {
  items = each("of u8", "of bytes(0)", `{ y bytes(k) }`)
  expect outcome(
    "k u8, n u64be, x list(n) {items}",
    "is [00 {each("00000000", "FFFFFFFF")} FFFFFFFF 01]",
  ).starts_with("M.x, at offset 9, is ")
  expect outcome("n u32be = count(x), x list(n) of u8", "is [FFFFFFFF 01]")
    == "M.n, at offset 0, is wrong"
  expect outcome("x list(4000000000) of u8", "is [01]")
    .starts_with("M.x, at offset 0, is wrong: it has 1 item")
}

data Parameter { id: u8, data: Short }
type Short = List<u8> where it.size <= 3
type Parameters = List<Parameter> where it.size <= 4

// Returns the bytes of a reply that echoes each id, and has a length and a sum for each item.
fn modeled_reply(parameters: [Parameter]) -> List<u8> {
  plain = parameters.flat_map(parameter => {
    summed = concat([[parameter.id, u8(parameter.data.size)], parameter.data])
    summed + [u8(summed.sum(byte => Int(byte)) % 256)]
  })

  plain.replace([0x7D], [0x7D, 0x5D]).replace([0x7E], [0x7D, 0x5E])
}

test "each item echoes its own id, and no byte of one can change unnoticed" (
  parameters: Parameters,
  flipped: u8,
) {
  fields = "x {each("list", "list(M.n)")} "
    + `{ id u8 = M.ids[index], size u8 = length(data), data bytes(size), sum u8 = sum8(id..data) }`
  ids = parameters.map(parameter => "{parameter.id}").join(", ")
  items = parameters.map(parameter => "\{data = [{spaced_hex(parameter.data)}]}").join(", ")
  right = modeled_reply(parameters)
  for line in ["x = \{{items}}", "is [{spaced_hex(right)}]"] {
    expect last_outcome_of(reply(fields, line, ids)) == spaced_hex(right)
  }

  for at in 0..right.size {
    var wire = copy right
    wire[at] ^= max(flipped, 1)
    expect last_outcome_of(reply(fields, "is [{spaced_hex(wire)}]", ids)).contains("at offset")
  }
}

test "a bare list of items with no bytes doesn't keep a check busy" {
  fields = `n u8 = length(x), x list { y bytes(n) }, z u8 = count(x) + 1000`
  expect outcome(fields, "is [00 07]") == "M.z, at offset 1, is wrong: 1000 isn't from 0 to 255"
}

test "braces in the wrong place are refused by name" {
  expect outcome("x u8", `x = {1}`) == "M.x takes one value, with no braces"
  expect outcome(counted, `ids = {1, {a = 2}}`) == "M.ids[1] takes one value, with no braces"
  expect outcome(tagged, `params = {{id = {}}}`) == "M.params[0].id takes one value, with no braces"
  expect outcome(tagged, "params = M.params") == "M.params takes records in braces"
}

// The rest run the whole command.

test "build prints a row for each register" with scenarios {
  source = `
    message Write from master {
      unit     u8
      function u8 = 16
      address  u16be
      count    u16be = count(words)
      size     u8 = length(words)
      words    list(count) of i16be "New values"
      crc      u16le = crc16_modbus(unit..words)
    }
    conversation "Writing registers" {
      Write unit = 17, address = 1, words = {10, 0x0102, -2}
    }
    `
  printed = `
    Writing registers
    =================

    1. Write, from master

       11 10 00 01 00 03 06 00 0A 01 02 FF FE 71 98

       Offset  Bytes  Field     Value           Explanation
            0  11     unit      17 (0x11)
            1  10     function  16 (0x10)
            2  00 01  address   1
            4  00 03  count     3               count of words
            6  06     size      6               length of words
            7  00 0A  words[0]  10 (0x000A)     New values
            9  01 02  words[1]  258 (0x0102)
           11  FF FE  words[2]  -2
           13  71 98  crc       39025 (0x9871)  crc16_modbus of unit to words
    `
  expect_run("build p.wire", source, CommandResult { stdout: "{printed}\n" })
}

test "build prints records, with their echoes and escapes, and empty lists" with scenarios {
  source = `
    escapes { [7E] as [7D 5E], [7D] as [7D 5D] }
    message Query from host { n u8 = count(ids), ids list(n) of u8 }
    message Report from device {
      total u8 = length(params after escaping)
      params list(Query.n) {
        id    u8 = Query.ids[index]
        state u8 default 0
        size  u8 = length(data)
        data  bytes(size)
        check u8 = sum8(id..data)
      }
    }
    conversation "Parameters" {
      Query ids = {4, 0x7D}
      Report params = {{data = [01 7E]}, {state = 1, data = []}}
      Query ids = {}
      Report params = {}
    }
    `
  printed = `
    Parameters
    ==========

    1. Query, from host

       02 04 7D 5D

       Offset  Bytes  Field   Value       Explanation
            0  02     n       2           count of ids
            1  04     ids[0]  4
            2  7D 5D  ids[1]  125 (0x7D)  7D is sent as 7D 5D

    2. Report, from device

       0D 04 00 02 01 7D 5E 85 7D 5D 01 00 7D 5E

       Offset  Bytes     Field            Value       Explanation
            0  0D        total            13 (0x0D)   length of params, after escaping
            1  04        params[0].id     4           echoes ids[0] of message 1
            2  00        params[0].state  0
            3  02        params[0].size   2           length of data, before escaping
            4  01 7D 5E  params[0].data   2 bytes     7E is sent as 7D 5E
            7  85        params[0].check  133 (0x85)  sum8 of id to data, before escaping
            8  7D 5D     params[1].id     125 (0x7D)  echoes ids[1] of message 1; 7D is sent as 7D 5D
           10  01        params[1].state  1
           11  00        params[1].size   0           length of data, before escaping
           12            params[1].data   0 bytes
           12  7D 5E     params[1].check  126 (0x7E)  sum8 of id to data, before escaping; 7E is sent as 7D 5E

    3. Query, from host

       00

       Offset  Bytes  Field  Value     Explanation
            0  00     n      0         count of ids
            1         ids    no items

    4. Report, from device

       00

       Offset  Bytes  Field   Value     Explanation
            0  00     total   0         length of params, after escaping
            1         params  no items
    `
  expect_run("build p.wire", source, CommandResult { stdout: "{printed}\n" })
}

test "build prints a whole echo in Markdown" with scenarios {
  source = `
    values Channel { heat = 1, flow = 2 }
    message Watch from host { channels list of u8 as Channel }
    message Watching from device {
      channels list of u8 as Channel = Watch.channels
      last     u8 = Watch.channels[count(Watch.channels) - 1]
    }
    conversation "Watching" {
      Watch channels = {flow, heat}
      Watching
    }
    `
  printed = """
    ## Watching

    ### 1. Watch, from host

    ```
    02 01
    ```

    | Offset | Bytes | Field | Value | Explanation |
    |-:|-|-|-|-|
    | 0 | `02` | channels\\[0\\] | 2 (flow) |  |
    | 1 | `01` | channels\\[1\\] | 1 (heat) |  |

    ### 2. Watching, from device

    ```
    02 01 01
    ```

    | Offset | Bytes | Field | Value | Explanation |
    |-:|-|-|-|-|
    | 0 | `02` | channels\\[0\\] | 2 (flow) | echoes channels\\[0\\] of message 1 |
    | 1 | `01` | channels\\[1\\] | 1 (heat) | echoes channels\\[1\\] of message 1 |
    | 2 | `01` | last | 1 | echoes channels\\[1\\] of message 1 |
    """
  expect_run("build p.wire --format markdown", source, CommandResult { stdout: "{printed}\n" })
}

test "a list with too few items is refused" with scenarios {
  source = `
    message Read from master { count u8 }
    message Registers from device { words list(Read.count) of u16be }
    conversation "One too few" {
      Read count = 3
      Registers words = {1, 2}
    }
    `
  expect_run(
    "build p.wire",
    source,
    refused("p.wire:5: Registers.words: it has 2 items, but its count is Read.count, which is 3"),
  )
}

test "an answer to an item that wasn't asked for is refused" with scenarios {
  source = `
    message Query from host { ids list of u8 }
    message Report from device {
      params list { id u8 = Query.ids[index], level u8 }
    }
    conversation "More answers than questions" {
      Query ids = {4, 9}
      Report params = {{level = 1}, {level = 2}, {level = 3}}
    }
    `
  expect_run(
    "build p.wire",
    source,
    refused("p.wire:7: Report.params[2].id: there's no Query.ids[2], since Query.ids has 2 items"),
  )
}

test "a circle through a record is refused" with scenarios {
  source = `
    message Batch from host {
      jobs list(2) { code u8, seal u8 = total }
      total u8 = sum8(jobs)
    }
    conversation "A circle" {
      Batch jobs = {{code = 1}, {code = 2}}
    }
    `
  expect_run(
    "build p.wire",
    source,
    refused(
      "p.wire:1: circular calculation in Batch: total depends on jobs.seal, which depends on total"
    ),
  )
}

test "the words of lists can be names, and hex may touch its keyword" with scenarios {
  source = `
    message Page from host { list u8, index u8 default 3, count u8 = index + list, of bytes(1) default[01] }
    conversation "Old names" {
      Page list = 2 is[02 03 05 01]
    }
    `
  printed = `
    Old names
    =========

    1. Page, from host

       02 03 05 01

       Offset  Bytes  Field  Value   Explanation
            0  02     list   2
            1  03     index  3
            2  05     count  5       computed as index + list
            3  01     of     1 byte
    `
  expect_run("build p.wire", source, CommandResult { stdout: "{printed}\n" })
}
