import server/scenarios { CommandResult, run_command, write_file }
import ./main { expect_run, with_tool }
import ./values { quoted, spaced_hex }

fn kinds(source: Str) -> List<Kind> { Tokens("a", source).all.map(token => token.kind) }

fn scanning_error(source: Str) -> Text {
  _ = kinds(source) catch problem { return "{problem}" }
  "accepted"
}

test "each kind of token" {
  expect kinds("\u{FEFF}a..b # why\r\n") == [:word, :symbol, :word, :line_end, :file_end]
  expect kinds("010 0x10 0b10") == [:number(10), :number(16), :number(2), :file_end]
  expect kinds("0xFFFFFFFFFFFFFFFF") == [:number(u64.max_value()), :file_end]
}

test "hex may be pasted in several styles" {
  source = each("[7e 01 FF]", "[7E01ff]", "[0x7E, 0x01, 0XFF]", "[7E # a ] here\r\n 01 FF\n]")
  expect kinds(source) == [:hex([0x7E, 1, 0xFF]), :file_end]
}

test "printed values can be read back" (bytes: List<u8>) {
  expect kinds("{quoted(bytes)} [{spaced_hex(bytes)}]") == [:string(bytes), :hex(bytes), :file_end]
}

test "a bad token is refused at its line" {
  expect scanning_error("[01\n02]\n?") == "a:3: unexpected character '?' (U+003F)"
  expect scanning_error("[01\n2]") == "a:2: expected pairs of hex digits or ], but found 2"
  expect scanning_error("[0x]") == "a:1: expected pairs of hex digits or ], but found 0x"
  expect scanning_error("[01\n") == "a:1: these bytes have no closing ]"
  expect scanning_error("\"a\nb\"") == "a:1: this text has no closing quote"
  expect scanning_error(each(`"\q"`, `"\x1"`, `"\x`)).starts_with("a:1: a backslash has to begin")
  expect scanning_error(each("7E", "0x", "0x8" + "0".repeat(31)))
    .contains("isn't a number of at most")
}

test "a bracket begins hex after a keyword, and an index after a name" {
  before_hex = each(
    "M is",
    "M x = is is",
    "x bytes(1) default",
    "x = \{} is ",
    "x = a[0] is",
    "[7E] as",
    "x =",
  )
  expect kinds("{before_hex}[10]").has(:hex([0x10]))
  expect kinds(each("ids", "ids ", "x = is", "M.default", "1 + as") + "[10]").has(:number(10))
  expect kinds("Read [01 0A]").has(:hex([1, 10]))
}

table Scrap | source: Str {
  line_end  | "\n"
  space     | " "
  word      | "is"
  name      | "a"
  comment   | "# ]"
  quote     | "\""
  backslash | "\\x"
  open      | "["
  digits    | "01"
  close     | "]"
}

// Returns all that a parser can learn from a file.
fn meaning(source: Str) -> Text {
  var input = Tokens("a", source) catch problem { return "{problem}" }
  var seen = ""
  while input.peek().kind is not :file_end {
    seen.add("{input.place()} {input.peek().kind} ")
    if input.eat("\n") { seen.add("\n") } else { input.advance() }
  }

  "{seen} {input.place()} {input.source_since(0)}"
}

test "a file means the same, whether its lines end with LF, CR LF or CR" (scraps: List<Scrap>) {
  source = scraps.map(scrap => scrap.source).join("")
  for ending in ["\r\n", "\r"] {
    expect meaning(source.replace("\n", ending)) == meaning(source)
  }
}

test "a file may mix its line endings, and quoted text can't hold one" {
  expect scanning_error("# a\r\r\n\n\r[01 # b\r02\r\n]\r?")
    == "a:8: unexpected character '?' (U+003F)"
  expect scanning_error("\"a\rb\"") == "a:1: this text has no closing quote"
}

test "files are checked whether their lines end with LF, CR or CR LF" with scenarios {
  printed = `
    cr.wire:3: Ping.kind, at offset 0, is wrong
      in         message 1 of "Old"
      written    02
                 ^^
      found      [02] = 2
      expected   [01] = 1
      corrected  01

    crlf.wire:3: Ping.kind, at offset 0, is wrong
      in         message 1 of "Older"
      written    03
                 ^^
      found      [03] = 3
      expected   [01] = 1
      corrected  01

    Checked 3 examples: 1 right, 2 wrong.
    `
  with_tool(() => {
    write_file(
      "p.wire",
      "message Ping from host \{ kind u8 = 1 }\nconversation \"New\" \{ Ping is [01] }\n",
    )
    write_file("cr.wire", "# From the old manual\rconversation \"Old\" \{\r  Ping is [02]\r}\r")
    write_file(
      "crlf.wire",
      "# From the old manual\r\nconversation \"Older\" \{\r\n  Ping is [03]\r\n}\r\n",
    )
    expect run_command("check p.wire cr.wire crlf.wire")
      == CommandResult { exit_code: 1, stdout: "{printed}\n" }
  })
}

test "a file may mix its line endings, in comments and in hex" with scenarios {
  source = "# Pasted\rmessage Pick from host \{ with list(2) of u8, tag text(2) padded with[20],"
    + " last u8 = with[01] }\r\n\rconversation \"Mixed\" \{\n"
    + "  Pick with = \{4, 9} is[04 09  # with\r    41 20  # tag ]\r\n    09]\r"
    + "  Pick is [04 09 41 20 04]\n}\r"
  printed = `
    p.wire:8: Pick.last, at offset 4, is wrong
      in         message 2 of "Mixed"
      written    04 09 41 20 04
                             ^^
      found      [04] = 4
      expected   [09] = 9
                 same as with[1]
      corrected  04 09 41 20 09

    Checked 2 examples: 1 right, 1 wrong.
    `
  expect_run("check p.wire", source, CommandResult { exit_code: 1, stdout: "{printed}\n" })
}
