// Tries padding from the file to the printed rows and reports.
import server/scenarios { CommandResult }
import ./helpers { file_of, last_outcome_of, manual_of, outcome, rows_of }
import ./main { expect_run, refused }
import ./plain_text
import ./transcripts

const name = "x text(4) padded with [20]"

test "a shorter value is filled out on the right, and a longer one is refused" {
  fields = "x {each("text(4)", "bytes(2 * 2)")} padded with{each(" [20]", "[0x20]", ` " "`)}"
  expect outcome(fields, `x = ""`) == "20 20 20 20"
  expect outcome(fields, `x = " A"`) == "20 41 20 20"
  expect outcome(fields, `x = "A  B"`) == "41 20 20 42"
  expect outcome(fields, each(`x = "ABCDE"`, `x = "ABCD "`))
    == "M.x: it has 5 bytes, but its size is 4"
  expect outcome("x bytes(0) padded with [00], y u8 = 1", "x = []") == "01"
}

test "a value that ends with its pad byte is refused, since it wouldn't decode" {
  reason = "it ends with its pad byte, 20, so it wouldn't decode to its value"
  expect outcome(name, each(`x = " "`, `x = "A "`, `x = "ABC "`)) == "M.x: {reason}"
  expect outcome("y text(2), {name} = y", `y = "A "`) == "M.x: {reason}"
  expect outcome(name, `x = "A " is [41 20 20 20]`) == "M.x, at offset 0, is wrong: {reason}"
  expect outcome("x list of text(2) padded with [20]", `x = {"A", " "}`) == "M.x[1]: {reason}"
}

test "only bytes or text of fixed size can be padded" {
  before = each(
    "u8",
    "u8 raw",
    "text",
    "text(n)",
    "text(4 after escaping)",
    "text until end",
    "text(4) raw",
    "list(2)",
    "list of u8",
    "list of text(n)",
    "list \{ y text(4) }",
  )
  expect outcome("n u8, x {before} padded with [20], end u8 = 0", "")
    == "x can only be padded just after text(N) or bytes(N) of fixed size"
}

test "the padding is one byte, in brackets or quotes" {
  pad = each("with []", "with [20 20]", `with ""`, `with "é"`, "with 0x20", "with", `" "`)
  advice = `has to be padded with one byte, as in padded with [20] or padded with " "`
  expect outcome("x text(4) padded {pad}", "") == "x {advice}"
  expect outcome("x list of text(4) padded {pad}", "") == "x {advice}"
  expect outcome("r list \{ x text(4) padded {pad} }", "") == "r.x {advice}"
}

test "padded and with can be names too" {
  fields = "with list(1) of u8, x text until padded\n padded u8 = 0, y u8 default with [00]"
  expect outcome(fields, `with = {7}, x = "A"`) == "07 41 00 07"
  expect outcome(fields, `with = {7}, x = "", y = padded + with[00]`) == "07 00 07"
  expect outcome("x text(1)\n padded u8\n with u8", "is [41 01 02]") == "41 01 02"
  expect outcome("padded text(2) padded with [20] default [41]", "") == "41 20"
}

test "padding is escaped unless it's raw, and lengths and checksums cover it" {
  covers = "n u8 = length(x), m u8 = length(x after escaping), sum u8 = sum8(x)"
  expect outcome("x bytes(3) padded with [7E], {covers}", "x = [01]") == "01 7D 5E 7D 5E 03 05 FD"
  expect outcome("x bytes(3) padded with [7E] raw, {covers}", "x = [01]") == "01 7E 7E 03 03 FD"
}

test "the second byte of an escape isn't padding" {
  expect outcome(
    "x bytes(2) padded with [5E], y bytes(1) raw = x",
    each("x = [7E]", "is [7D5E5E7E]"),
  ) == "7D 5E 5E 7E"
}

test "formulas and echoes get the value without its padding, whether it's stated or read" {
  first = each(`x = "A"`, "is [41 20 20 20 41 21]")
  file = file_of(name + `, y text = x + "!"`, "M {first}\n M x = previous.x + \"B\"")
  expect last_outcome_of(file) == "41 42 20 20 41 42 21"
}

test "a frame's field keeps its padding when a message sets it" {
  file = `
    frame F { verb text(3) padded with "_", body }
    message M from a in F { verb = "GO", x u8 }
    conversation "T" { M x = 1 }
    `
  expect last_outcome_of(file) == "47 4F 5F 01"
}

test "each item is padded to its own list's size" {
  fields = "x list(2) of text(2) padded with [20], y list of text(3) padded with [00] = x"
  expect outcome(fields, each(`x = {"A", ""}`, "is [41 20 20 20 41 00 00 00 00 00]"))
    == "41 20 20 20 41 00 00 00 00 00"
}

test "a padded constant only ends another field where its padding is too" {
  fields = "x {each("text", "text until end")}, end text(2) padded with [20] = \";\""
    + ", y text until nul, nul u8 = 0"
  expect outcome(fields, each(`x = "A;B", y = "C"`, "is [41 3B 42 3B 20 43 00]"))
    == "41 3B 42 3B 20 43 00"
}

test "hex whose value is stated or echoed needs the right padding" {
  hex = each("41 00 20 20", "41 20 20 00", "20 20 20 41", "41 00 00 00")
  wrong = "M.x, at offset 0, is wrong"
  expect outcome(name, "x = \"A\" is [{hex}]") == wrong
  expect outcome(name, "x = \"A\"\n M x = previous.x is [{hex}]") == wrong
  expect outcome(name, "is [{hex}]") == hex
}

test "padding that's miscounted or left unescaped is wrong" {
  expect outcome("{name}, end u8 = 3", `x = "A" is [41 20 20 03]`) == "M.x, at offset 0, is wrong"
  expect outcome(name, `x = "A" is [41]`) == "M.x, at offset 0, is missing or cut short"
  expect outcome(name, `x = "A" is [41 20 20 20 20]`)
    == "the message should end after M.x, but goes on at offset 4"
  expect outcome("x bytes(2) padded with [7E]", "is [01 7E]") == "M.x, at offset 0, is wrong"
}

test "a row shows the value alone, and explains the padding if there is any" {
  expect rows_of(file_of(name, each(`M x = "A"`, "M is [41 20 20 20]")))
    == [`0 x "A": padded with 20`]
  expect rows_of(file_of(name, `M x = "A BC"`)) == [`0 x "A BC": `]
  expect rows_of(file_of("x list of text(4) padded with [20]", `M x = {}`)) == ["0 x no items: "]
}

test "padding is explained after the formula and before the escapes" {
  fields = `y bytes(1), x bytes(3) padded with [7e] = y "A copy."`
  expect rows_of(file_of(fields, "M y = [01]"))[1]
    == "1 x 1 byte: A copy; same as y; padded with 7E; 7E is sent as 7D 5E"
}

fn table_of(text: Str) -> List<Text> {
  manual = manual_of(file_of("x text(26) padded with [00]", "M x = \"{text}\""))
  printed = plain_text.render(transcripts.play(manual.conversations[0]))
  printed.lines().last_items(4).map(line => line.words().list().join(" "))
}

test "only a long value runs down beside its bytes, and its padding doesn't" {
  expect table_of("AAAAAAAAB") == [
    `0 41 41 41 41 41 41 41 41 x "AAAAAAAAB" padded with 00`,
    "42 00 00 00 00 00 00 00",
    "00 00 00 00 00 00 00 00",
    "00 00",
  ]

  expect table_of("AAAAAAAABBBBBBBBC") == [
    `0 41 41 41 41 41 41 41 41 x "AAAAAAAA" padded with 00`,
    `42 42 42 42 42 42 42 42 "BBBBBBBB"`,
    `43 00 00 00 00 00 00 00 "C"`,
    "00 00",
  ]
}

// The rest run the whole command.

test "a length and a checksum cover a name's padding" with scenarios {
  source = `
    message Rename from host {
      size u8 = length(name)
      name text(8) padded with [20] "The new name"
      crc  u16le = crc16_modbus(size..name)
    }
    conversation "Names" {
      Rename name = "PUMP"
      Rename name = "VALVE-12"
      Rename name = ""
    }
    `
  printed = `
    Names
    =====

    1. Rename, from host

       08 50 55 4D 50 20 20 20 20 B0 CA

       Offset  Bytes                    Field  Value           Explanation
            0  08                       size   8               length of name
            1  50 55 4D 50 20 20 20 20  name   "PUMP"          The new name; padded with 20
            9  B0 CA                    crc    51888 (0xCAB0)  crc16_modbus of size to name

    2. Rename, from host

       08 56 41 4C 56 45 2D 31 32 EE 62

       Offset  Bytes                    Field  Value           Explanation
            0  08                       size   8               length of name
            1  56 41 4C 56 45 2D 31 32  name   "VALVE-12"      The new name
            9  EE 62                    crc    25326 (0x62EE)  crc16_modbus of size to name

    3. Rename, from host

       08 20 20 20 20 20 20 20 20 DA 5F

       Offset  Bytes                    Field  Value           Explanation
            0  08                       size   8               length of name
            1  20 20 20 20 20 20 20 20  name   ""              The new name; padded with 20
            9  DA 5F                    crc    24538 (0x5FDA)  crc16_modbus of size to name
    `
  expect_run("build p.wire", source, CommandResult { stdout: "{printed}\n" })
}

test "an echo leaves its source's padding behind" with scenarios {
  source = `
    message Rename from host { name text(6) padded with " " }
    message Renamed from device {
      stored text(8) padded with [00] = Rename.name
      size   u8 = length(label)
      label  text(size) = Rename.name + "!"
    }
    conversation "Echoes" {
      Rename name = "PUMP"
      Renamed
    }
    `
  printed = `
    Echoes
    ======

    1. Rename, from host

       50 55 4D 50 20 20

       Offset  Bytes              Field  Value   Explanation
            0  50 55 4D 50 20 20  name   "PUMP"  padded with 20

    2. Renamed, from device

       50 55 4D 50 00 00 00 00 05 50 55 4D 50 21

       Offset  Bytes                    Field   Value    Explanation
            0  50 55 4D 50 00 00 00 00  stored  "PUMP"   echoes name of message 1; padded with 00
            8  05                       size    5        length of label
            9  50 55 4D 50 21           label   "PUMP!"  computed as Rename.name + "!"
    `
  expect_run("build p.wire", source, CommandResult { stdout: "{printed}\n" })
}

test "padding in a frame is escaped, unless it's raw" with scenarios {
  source = `
    escapes { [10] as [10 10] }
    frame Packet {
      key  bytes(3) padded with [10]
      body
      size u8 = length(key..body after escaping)
    }
    message Store from host in Packet { data bytes(4) padded with [10] raw }
    conversation "Escapes" { Store key = [01], data = [0203] }
    `
  printed = """
    ## Escapes

    ### 1. Store, from host

    ```
    01 10 10 10 10 02 03 10 10 09
    ```

    | Offset | Bytes | Field | Value | Explanation |
    |-:|-|-|-|-|
    | 0 | `01 10 10 10 10` | key | 1 byte | padded with 10; 10 is sent as 10 10 |
    | 5 | `02 03 10 10` | data | 2 bytes | padded with 10 |
    | 9 | `09` | size | 9 | length of key to data, after escaping |
    """
  expect_run("build p.wire --format markdown", source, CommandResult { stdout: "{printed}\n" })
}

test "plain items and a record's fields are padded" with scenarios {
  source = `
    message Table from device {
      units list(2) of text(3) padded with [20]
      tags  list { with text(4) padded with [FF], padded u8 = sum8(with) }
    }
    conversation "Lists" {
      Table units = {"V", "kWh"}, tags = {{with = "T1"}, {with = "FAN"}}
    }
    `
  printed = `
    Lists
    =====

    1. Table, from device

       56 20 20 6B 57 68 54 31 FF FF 83 46 41 4E FF D4

       Offset  Bytes        Field           Value       Explanation
            0  56 20 20     units[0]        "V"         padded with 20
            3  6B 57 68     units[1]        "kWh"
            6  54 31 FF FF  tags[0].with    "T1"        padded with FF
           10  83           tags[0].padded  131 (0x83)  sum8 of with
           11  46 41 4E FF  tags[1].with    "FAN"       padded with FF
           15  D4           tags[1].padded  212 (0xD4)  sum8 of with
    `
  expect_run("build p.wire", source, CommandResult { stdout: "{printed}\n" })
}

test "a check drops the padding from a value that it reads" with scenarios {
  source = `
    message Rename from host { name text(6) padded with " " }
    message Renamed from device {
      stored text(8) padded with [00] = Rename.name
      size   u8 = length(label)
      label  text(size) = Rename.name + "!"
    }
    conversation "Echoes" {
      Rename is [50 55 4D 50 20 20]
      Renamed is [50 55 4D 50 00 00 00 00 05 50 55 4D 50 21]
    }
    `
  expect_run("check p.wire", source, CommandResult {
    stdout: "Checked 2 examples: 2 right, 0 wrong.\n",
  })
}

test "a check reports wrong padding" with scenarios {
  source = `
    message Rename from host { unit u8, name text(6) padded with [20] }
    conversation "Wrong padding" { Rename name = "PUMP" is [01 50 55 4D 50 00 20] }
    `
  printed = `
    p.wire:2: Rename.name, at offset 1, is wrong
      in         message 1 of "Wrong padding"
      written    01 50 55 4D 50 00 20
                    ^^ ^^ ^^ ^^ ^^ ^^
      found      [50 55 4D 50 00 20] = "PUMP\x00"
      expected   [50 55 4D 50 20 20] = "PUMP"
                 padded with 20
      corrected  01 50 55 4D 50 20 20

    Checked 1 example: 0 right, 1 wrong.
    `
  expect_run("check p.wire", source, CommandResult { exit_code: 1, stdout: "{printed}\n" })
}

test "a value that's too long for its padded field is refused" with scenarios {
  source = `
    message Rename from host { name text(8) padded with [20] }
    conversation "Too long" { Rename name = "COMPRESSOR" }
    `
  expect_run(
    "build p.wire",
    source,
    refused("p.wire:2: Rename.name: it has 10 bytes, but its size is 8"),
  )
}

test "padding on a field with no fixed size is refused" with scenarios {
  source = `
    message Rename from host { size u8, nickname text(size) padded with [20] }
    conversation "No fixed size" { Rename size = 8, nickname = "PUMP" }
    `
  expect_run(
    "build p.wire",
    source,
    refused("p.wire:1: nickname can only be padded just after text(N) or bytes(N) of fixed size"),
  )
}
