// Tries padding from the file to the printed rows and reports.
import ./helpers { file_of, last_outcome_of, manual_of, outcome, rows_of }
import ./plain_text
import ./transcripts

const name = "x text(4) padded with [20]"

test "a shorter value is filled out on the right, and a longer one is refused" {
  fields = "x {each("text(4)", "bytes(2 * 2)")} padded with{each(" [20]", "[0x20]", ` " "`)}"
  expect outcome(fields, `x = ""`) == "20 20 20 20"
  expect outcome(fields, `x = " A"`) == "20 41 20 20"
  expect outcome(fields, `x = "A  B"`) == "41 20 20 42"
  expect outcome(fields, each(`x = "ABCDE"`, `x = "ABCD "`))
    == "M.x: it has 5 bytes, but its size is 4"
  expect outcome("x bytes(0) padded with [00], y u8 = 1", "x = []") == "01"
}

test "a value that ends with its pad byte is refused, since it wouldn't decode" {
  reason = "it ends with its pad byte, 20, so it wouldn't decode to its value"
  expect outcome(name, each(`x = " "`, `x = "A "`, `x = "ABC "`)) == "M.x: {reason}"
  expect outcome("y text(2), {name} = y", `y = "A "`) == "M.x: {reason}"
  expect outcome(name, `x = "A " is [41 20 20 20]`) == "M.x, at offset 0, is wrong: {reason}"
  expect outcome("x list of text(2) padded with [20]", `x = {"A", " "}`) == "M.x[1]: {reason}"
}

test "only bytes or text of fixed size can be padded" {
  before = each(
    "u8",
    "u8 raw",
    "text",
    "text(n)",
    "text(4 after escaping)",
    "text until end",
    "text(4) raw",
    "list(2)",
    "list of u8",
    "list of text(n)",
    "list \{ y text(4) }",
  )
  expect outcome("n u8, x {before} padded with [20], end u8 = 0", "")
    == "x can only be padded just after text(N) or bytes(N) of fixed size"
}

test "the padding is one byte, in brackets or quotes" {
  pad = each("with []", "with [20 20]", `with ""`, `with "é"`, "with 0x20", "with", `" "`)
  advice = `has to be padded with one byte, as in padded with [20] or padded with " "`
  expect outcome("x text(4) padded {pad}", "") == "x {advice}"
  expect outcome("x list of text(4) padded {pad}", "") == "x {advice}"
  expect outcome("r list \{ x text(4) padded {pad} }", "") == "r.x {advice}"
}

test "padded and with are still names" {
  fields = "with list(1) of u8, x text until padded\n padded u8 = 0, y u8 default with [00]"
  expect outcome(fields, `with = {7}, x = "A"`) == "07 41 00 07"
  expect outcome(fields, `with = {7}, x = "", y = padded + with[00]`) == "07 00 07"
  expect outcome("x text(1)\n padded u8\n with u8", "is [41 01 02]") == "41 01 02"
  expect outcome("padded text(2) padded with [20] default [41]", "") == "41 20"
}

test "padding is escaped unless it's raw, and lengths and checksums cover it" {
  covers = "n u8 = length(x), m u8 = length(x after escaping), sum u8 = sum8(x)"
  expect outcome("x bytes(3) padded with [7E], {covers}", "x = [01]") == "01 7D 5E 7D 5E 03 05 FD"
  expect outcome("x bytes(3) padded with [7E] raw, {covers}", "x = [01]") == "01 7E 7E 03 03 FD"
}

test "the second byte of an escape isn't padding" {
  expect outcome(
    "x bytes(2) padded with [5E], y bytes(1) raw = x",
    each("x = [7E]", "is [7D5E5E7E]"),
  ) == "7D 5E 5E 7E"
}

test "formulas and echoes get the value without its padding, whether it's stated or read" {
  first = each(`x = "A"`, "is [41 20 20 20 41 21]")
  file = file_of(name + `, y text = x + "!"`, "M {first}\n M x = previous.x + \"B\"")
  expect last_outcome_of(file) == "41 42 20 20 41 42 21"
}

test "a frame's field keeps its padding when a message sets it" {
  file = `
    frame F { verb text(3) padded with "_", body }
    message M from a in F { verb = "GO", x u8 }
    conversation "T" { M x = 1 }
    `
  expect last_outcome_of(file) == "47 4F 5F 01"
}

test "each item is padded to its own list's size" {
  fields = "x list(2) of text(2) padded with [20], y list of text(3) padded with [00] = x"
  expect outcome(fields, each(`x = {"A", ""}`, "is [41 20 20 20 41 00 00 00 00 00]"))
    == "41 20 20 20 41 00 00 00 00 00"
}

test "a padded constant only ends another field where its padding is too" {
  fields = "x {each("text", "text until end")}, end text(2) padded with [20] = \";\""
    + ", y text until nul, nul u8 = 0"
  expect outcome(fields, each(`x = "A;B", y = "C"`, "is [41 3B 42 3B 20 43 00]"))
    == "41 3B 42 3B 20 43 00"
}

test "hex whose value is stated or echoed needs the right padding" {
  hex = each("41 00 20 20", "41 20 20 00", "20 20 20 41", "41 00 00 00")
  wrong = "M.x, at offset 0, is wrong"
  expect outcome(name, "x = \"A\" is [{hex}]") == wrong
  expect outcome(name, "x = \"A\"\n M x = previous.x is [{hex}]") == wrong
  expect outcome(name, "is [{hex}]") == hex
}

test "padding that's miscounted or left unescaped is wrong" {
  expect outcome("{name}, end u8 = 3", `x = "A" is [41 20 20 03]`) == "M.x, at offset 0, is wrong"
  expect outcome(name, `x = "A" is [41]`) == "M.x, at offset 0, is missing or cut short"
  expect outcome(name, `x = "A" is [41 20 20 20 20]`)
    == "the message should end after M.x, but goes on at offset 4"
  expect outcome("x bytes(2) padded with [7E]", "is [01 7E]") == "M.x, at offset 0, is wrong"
}

test "a row shows the value alone, and explains the padding if there is any" {
  expect rows_of(file_of(name, each(`M x = "A"`, "M is [41 20 20 20]")))
    == [`0 x "A": padded with 20`]
  expect rows_of(file_of(name, `M x = "A BC"`)) == [`0 x "A BC": `]
  expect rows_of(file_of("x list of text(4) padded with [20]", `M x = {}`)) == ["0 x no items: "]
}

test "padding is explained after the formula and before the escapes" {
  fields = `y bytes(1), x bytes(3) padded with [7e] = y "A copy."`
  expect rows_of(file_of(fields, "M y = [01]"))[1]
    == "1 x 1 byte: A copy; same as y; padded with 7E; 7E is sent as 7D 5E"
}

fn table_of(text: Str) -> List<Text> {
  manual = manual_of(file_of("x text(26) padded with [00]", "M x = \"{text}\""))
  printed = plain_text.render(transcripts.play(manual.conversations[0]))
  printed.lines().last_items(4).map(line => line.words().list().join(" "))
}

test "only a long value runs down beside its bytes, and its padding doesn't" {
  expect table_of("AAAAAAAAB") == [
    `0 41 41 41 41 41 41 41 41 x "AAAAAAAAB" padded with 00`,
    "42 00 00 00 00 00 00 00",
    "00 00 00 00 00 00 00 00",
    "00 00",
  ]

  expect table_of("AAAAAAAABBBBBBBBC") == [
    `0 41 41 41 41 41 41 41 41 x "AAAAAAAA" padded with 00`,
    `42 42 42 42 42 42 42 42 "BBBBBBBB"`,
    `43 00 00 00 00 00 00 00 "C"`,
    "00 00",
  ]
}
