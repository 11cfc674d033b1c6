// These tests run the real main on a simulated machine. They're about the command itself, and each
// feature's own file runs it too, by the helpers here.
import server/scenarios { CommandResult, run_command, start_command, write_file }
import ./models { Dialect, Line, Message, hex }

const modbus: [u8] = embed "../examples/modbus.wire"
const old_manual: [u8] = embed "../examples/old_manual.wire"
const sensor: [u8] = embed "../examples/sensor.wire"
const modbus_text: [u8] = embed "../examples/modbus.txt"

pub fn with_tool(scene: fn()) {
  scenarios.run(
    main,
    autostart: false,
    files: [("ping", `message Ping from host { id u8 }`)],
    () => {
      write_file("modbus", modbus)
      scene()
    },
  )
}

// Runs a command that names p.wire, which holds `source`.
pub fn expect_run(command: Str, source: Str, expected: CommandResult) {
  with_tool(() => {
    write_file("p.wire", source)
    expect run_command(command) == expected
  })
}

pub fn refused(message: Str) -> CommandResult {
  CommandResult { exit_code: 2, stderr: "{message}\n" }
}

test "build prints annotated examples" with scenarios {
  with_tool(() => {
    expect run_command("build modbus") == CommandResult { stdout: modbus_text.utf8_lossy() }
  })
}

test "build prints Markdown, in which a value can't break a table" with scenarios {
  with_tool(() => {
    write_file(
      "story",
      `message Say from host { the_text text } conversation "<T>" { Say the_text = "a|b" "2*2" }`,
    )
    expect run_command("build --format markdown story").stdout.lines() == [
      `## \<T\>`,
      "",
      "### 1. Say, from host",
      "",
      `2\*2`,
      "",
      "```",
      "61 7C 62",
      "```",
      "",
      "| Offset | Bytes | Field | Value | Explanation |",
      "|-:|-|-|-|-|",
      "| 0 | `61 7C 62` | the\\_text | \"a\\|b\" |  |",
    ]
  })
}

test "a refusal names its file and line, and no example is printed" with scenarios {
  with_tool(() => {
    write_file(
      "story",
      `
        conversation "Good" { Ping id = 1 }
        conversation "Bad" { Ping id = 256 }
        `,
    )
    expect run_command("build ping story") == refused("story:2: Ping.id: 256 isn't from 0 to 255")
  })
}

test "check pinpoints the first wrong field" with scenarios {
  with_tool(() => {
    write_file("old", old_manual)
    report = """
      old:10: Registers.size, at offset 2, is wrong
        in         message 2 of "Section 4.2"
        written    11 03 04 AE 41 56 52 43 40 49 AD
                         ^^
        found      [04] = 4
        expected   [06] = 6
                   length of data
        corrected  11 03 06 AE 41 56 52 43 40 49 AD
      """
    expect run_command("check modbus old") == CommandResult {
      exit_code: 1,
      stdout: "{report}\n\nChecked 4 examples: 3 right, 1 wrong.\n",
    }

    expect run_command("build modbus old") == CommandResult { exit_code: 1, stderr: "{report}\n" }
  })
}

// A thorough run damages these files too, which between them use most of the language.
test "check finds a missing escape in the sensor's manual" with scenarios {
  with_tool(() => {
    write_file("sensor", sensor)
    write_file(
      "old",
      `
        conversation "Logging in" {
          set requests = 1
          Login user = "lab" is [7E 08 01 01 6C 61 62 00 12 34 E1 BD 7E]
          Welcome is [7E 03 01 7E 42 0D 88 7E]
        }
        `,
    )
    checked = run_command("check sensor old")
    expect checked.exit_code == 1
    expect checked.stdout.starts_with("old:4: Welcome.token, at offset 3, is wrong\n")
    expect checked.stdout.contains("corrected  7E 03 01 7D 5E 42 0D 88 7E\n")
  })
}

test "values read from hex are echoed, and can be built on" with scenarios {
  with_tool(() => {
    write_file("story", `conversation "T" { Ping is [41], Ping id = previous.id + 1 }`)
    expect run_command("check ping story")
      == CommandResult { stdout: "Checked 1 example: 1 right, 0 wrong.\n" }
    expect run_command("build ping story").stdout.contains("\n   42\n")
  })
}

test "a wrong message ends only its own conversation" with scenarios {
  with_tool(() => {
    write_file(
      "story",
      `conversation "A" { Ping is [], Ping is [] } conversation "B" { Ping is [01] }`,
    )
    expect run_command("check ping story").stdout
      .ends_with("Checked 2 examples: 1 right, 1 wrong. Skipped 1 that came after a wrong one.\n")
  })
}

test "a check in which no example is right still reports them" with scenarios {
  with_tool(() => {
    write_file("story", `conversation "A" { Ping is [] }`)
    checked = run_command("check ping story")
    expect checked.exit_code == 1
    expect checked.stdout.starts_with("story:1: Ping.id, at offset 0, is missing or cut short\n")
  })
}

test "there has to be something to build or check" with scenarios {
  with_tool(() => {
    expect run_command("build ping") == refused("wirebook: these files have no conversations")
    expect run_command("check modbus")
      == refused("wirebook: no message has hex to check, as in `Read is [01 03]`")
    expect run_command("build x") == refused("wirebook: x: no such file or folder")
    expect run_command("build").exit_code == 2
    expect run_command("--help").stdout.contains("usage")
  })
}

test "a reader that goes away ends the tool with 141" with scenarios {
  with_tool(() => {
    process = start_command("build modbus")
    process.close_output()
    expect process.wait_for_exit(1m) == 141
  })
}

type Lines = List<Line> where 1 <= it.size <= 8

// Returns each message's hex, which in both formats is the paragraph before its table.
fn printed_hex(output: Str) -> List<Text> {
  paragraphs = output.split_text("\n\n")
  paragraphs[1..].chunks(3).map(parts => parts[1].replace("```", "").words().list().join(" "))
}

test "a build prints the model's bytes, and what it prints passes a check" (
  dialect: Dialect,
  lines: Lines,
  format: Format,
  states_values: Bool,
) with scenarios {
  said = dialect.play(lines)
  with_tool(() => {
    write_file("told", dialect.source(said.map(message => "{message.head} {message.values}")))
    built = run_command("build --format {format.name} told")
    printed = printed_hex(built.stdout)
    expect built.exit_code == 0 and built.stderr == ""
    expect printed == said.map(message => hex(message.wire()))

    var pasted = List<Text>()
    for turn, message in said {
      pasted.push(
        "{message.head} {if states_values { message.values } else { "" }} is [{printed[turn]}]"
      )
    }

    write_file("pasted", dialect.source(pasted))
    expect run_command("check pasted") == CommandResult {
      stdout: "Checked {said.size.with_noun("example", "examples")}: {said.size} right, 0 wrong.\n",
    }
  })
}

test "build prints a row for each register" with scenarios {
  source = `
    message Write from master {
      unit     u8
      function u8 = 16
      address  u16be
      count    u16be = count(words)
      size     u8 = length(words)
      words    list(count) of i16be "New values"
      crc      u16le = crc16_modbus(unit..words)
    }
    conversation "Writing registers" {
      Write unit = 17, address = 1, words = {10, 0x0102, -2}
    }
    `
  printed = `
    Writing registers
    =================

    1. Write, from master

       11 10 00 01 00 03 06 00 0A 01 02 FF FE 71 98

       Offset  Bytes  Field     Value           Explanation
            0  11     unit      17 (0x11)
            1  10     function  16 (0x10)
            2  00 01  address   1
            4  00 03  count     3               count of words
            6  06     size      6               length of words
            7  00 0A  words[0]  10 (0x000A)     New values
            9  01 02  words[1]  258 (0x0102)
           11  FF FE  words[2]  -2
           13  71 98  crc       39025 (0x9871)  crc16_modbus of unit to words
    `
  expect_run("build p.wire", source, CommandResult { stdout: "{printed}\n" })
}

test "build prints records, with their echoes and escapes, and empty lists" with scenarios {
  source = `
    escapes { [7E] as [7D 5E], [7D] as [7D 5D] }
    message Query from host { n u8 = count(ids), ids list(n) of u8 }
    message Report from device {
      total u8 = length(params after escaping)
      params list(Query.n) {
        id    u8 = Query.ids[index]
        state u8 default 0
        size  u8 = length(data)
        data  bytes(size)
        check u8 = sum8(id..data)
      }
    }
    conversation "Parameters" {
      Query ids = {4, 0x7D}
      Report params = {{data = [01 7E]}, {state = 1, data = []}}
      Query ids = {}
      Report params = {}
    }
    `
  printed = `
    Parameters
    ==========

    1. Query, from host

       02 04 7D 5D

       Offset  Bytes  Field   Value       Explanation
            0  02     n       2           count of ids
            1  04     ids[0]  4
            2  7D 5D  ids[1]  125 (0x7D)  7D is sent as 7D 5D

    2. Report, from device

       0D 04 00 02 01 7D 5E 85 7D 5D 01 00 7D 5E

       Offset  Bytes     Field            Value       Explanation
            0  0D        total            13 (0x0D)   length of params, after escaping
            1  04        params[0].id     4           echoes ids[0] of message 1
            2  00        params[0].state  0
            3  02        params[0].size   2           length of data, before escaping
            4  01 7D 5E  params[0].data   2 bytes     7E is sent as 7D 5E
            7  85        params[0].check  133 (0x85)  sum8 of id to data, before escaping
            8  7D 5D     params[1].id     125 (0x7D)  echoes ids[1] of message 1; 7D is sent as 7D 5D
           10  01        params[1].state  1
           11  00        params[1].size   0           length of data, before escaping
           12            params[1].data   0 bytes
           12  7D 5E     params[1].check  126 (0x7E)  sum8 of id to data, before escaping; 7E is sent as 7D 5E

    3. Query, from host

       00

       Offset  Bytes  Field  Value     Explanation
            0  00     n      0         count of ids
            1         ids    no items

    4. Report, from device

       00

       Offset  Bytes  Field   Value     Explanation
            0  00     total   0         length of params, after escaping
            1         params  no items
    `
  expect_run("build p.wire", source, CommandResult { stdout: "{printed}\n" })
}

test "build prints a whole echo in Markdown" with scenarios {
  source = `
    values Channel { heat = 1, flow = 2 }
    message Watch from host { channels list of u8 as Channel }
    message Watching from device {
      channels list of u8 as Channel = Watch.channels
      last     u8 = Watch.channels[count(Watch.channels) - 1]
    }
    conversation "Watching" {
      Watch channels = {flow, heat}
      Watching
    }
    `
  printed = """
    ## Watching

    ### 1. Watch, from host

    ```
    02 01
    ```

    | Offset | Bytes | Field | Value | Explanation |
    |-:|-|-|-|-|
    | 0 | `02` | channels\\[0\\] | 2 (flow) |  |
    | 1 | `01` | channels\\[1\\] | 1 (heat) |  |

    ### 2. Watching, from device

    ```
    02 01 01
    ```

    | Offset | Bytes | Field | Value | Explanation |
    |-:|-|-|-|-|
    | 0 | `02` | channels\\[0\\] | 2 (flow) | echoes channels\\[0\\] of message 1 |
    | 1 | `01` | channels\\[1\\] | 1 (heat) | echoes channels\\[1\\] of message 1 |
    | 2 | `01` | last | 1 | echoes channels\\[1\\] of message 1 |
    """
  expect_run("build p.wire --format markdown", source, CommandResult { stdout: "{printed}\n" })
}

test "a list with too few items is refused" with scenarios {
  source = `
    message Read from master { count u8 }
    message Registers from device { words list(Read.count) of u16be }
    conversation "One too few" {
      Read count = 3
      Registers words = {1, 2}
    }
    `
  expect_run(
    "build p.wire",
    source,
    refused("p.wire:5: Registers.words: it has 2 items, but its count is Read.count, which is 3"),
  )
}

test "an answer to an item that wasn't asked for is refused" with scenarios {
  source = `
    message Query from host { ids list of u8 }
    message Report from device {
      params list { id u8 = Query.ids[index], level u8 }
    }
    conversation "More answers than questions" {
      Query ids = {4, 9}
      Report params = {{level = 1}, {level = 2}, {level = 3}}
    }
    `
  expect_run(
    "build p.wire",
    source,
    refused("p.wire:7: Report.params[2].id: there's no Query.ids[2], since Query.ids has 2 items"),
  )
}

test "a circle through a record is refused" with scenarios {
  source = `
    message Batch from host {
      jobs list(2) { code u8, seal u8 = total }
      total u8 = sum8(jobs)
    }
    conversation "A circle" {
      Batch jobs = {{code = 1}, {code = 2}}
    }
    `
  expect_run(
    "build p.wire",
    source,
    refused(
      "p.wire:1: circular calculation in Batch: total depends on jobs.seal, which depends on total"
    ),
  )
}

test "the words of lists can be names, and hex may touch its keyword" with scenarios {
  source = `
    message Page from host { list u8, index u8 default 3, count u8 = index + list, of bytes(1) default[01] }
    conversation "Old names" {
      Page list = 2 is[02 03 05 01]
    }
    `
  printed = `
    Old names
    =========

    1. Page, from host

       02 03 05 01

       Offset  Bytes  Field  Value   Explanation
            0  02     list   2
            1  03     index  3
            2  05     count  5       computed as index + list
            3  01     of     1 byte
    `
  expect_run("build p.wire", source, CommandResult { stdout: "{printed}\n" })
}
