// These tests run the real main on a simulated machine. They're about the command itself, and each
// feature's own file runs it too, by the helpers here.
import server/scenarios { CommandResult, run_command, start_command, write_file }
import ./models { Dialect, Line, Message, hex }

const modbus: [u8] = embed "../examples/modbus.wire"
const old_manual: [u8] = embed "../examples/old_manual.wire"
const sensor: [u8] = embed "../examples/sensor.wire"
const modbus_text: [u8] = embed "../examples/modbus.txt"
const readme: [u8] = embed "../README.md"

pub fn with_tool(scene: fn()) {
  scenarios.run(
    main,
    autostart: false,
    files: [("ping", `message Ping from host { id u8 }`)],
    () => {
      write_file("modbus", modbus)
      scene()
    },
  )
}

// Runs a command that names p.wire, which holds `source`.
pub fn expect_run(command: Str, source: Str, expected: CommandResult) {
  with_tool(() => {
    write_file("p.wire", source)
    expect run_command(command) == expected
  })
}

pub fn refused(message: Str) -> CommandResult {
  CommandResult { exit_code: 2, stderr: "{message}\n" }
}

test "build prints annotated examples" with scenarios {
  with_tool(() => {
    expect run_command("build modbus") == CommandResult { stdout: modbus_text.utf8_lossy() }
  })
}

test "README.md shows the example files whole, and what a build prints" {
  for file in [modbus, modbus_text, old_manual] {
    lines = file.utf8_lossy().lines().map(line => "    {line}".trim_end() + "\n")
    expect readme.contains(lines.join(""))
  }
}

test "build prints Markdown, in which a value can't break a table" with scenarios {
  with_tool(() => {
    write_file(
      "story",
      `message Say from host { the_text text } conversation "<T>" { Say the_text = "a|b" "2*2" }`,
    )
    expect run_command("build --format markdown story").stdout.lines() == [
      `## \<T\>`,
      "",
      "### 1. Say, from host",
      "",
      `2\*2`,
      "",
      "```",
      "61 7C 62",
      "```",
      "",
      "| Offset | Bytes | Field | Value | Explanation |",
      "|-:|-|-|-|-|",
      "| 0 | `61 7C 62` | the\\_text | \"a\\|b\" |  |",
    ]
  })
}

test "a refusal names its file and line, and no example is printed" with scenarios {
  with_tool(() => {
    write_file(
      "story",
      `
        conversation "Good" { Ping id = 1 }
        conversation "Bad" { Ping id = 256 }
        `,
    )
    expect run_command("build ping story") == refused("story:2: Ping.id: 256 isn't from 0 to 255")
  })
}

test "check pinpoints the first wrong field" with scenarios {
  with_tool(() => {
    write_file("old", old_manual)
    report = """
      old:10: Registers.size, at offset 2, is wrong
        in         message 2 of "Section 4.2"
        written    11 03 04 AE 41 56 52 43 40 49 AD
                         ^^
        found      [04] = 4
        expected   [06] = 6
                   length of data
        corrected  11 03 06 AE 41 56 52 43 40 49 AD
      """
    expect run_command("check modbus old") == CommandResult {
      exit_code: 1,
      stdout: "{report}\n\nChecked 4 examples: 3 right, 1 wrong.\n",
    }

    expect run_command("build modbus old") == CommandResult { exit_code: 1, stderr: "{report}\n" }
  })
}

// A thorough run damages these files too, which between them use most of the language.
test "check finds a missing escape in the sensor's manual" with scenarios {
  with_tool(() => {
    write_file("sensor", sensor)
    write_file(
      "old",
      `
        conversation "Logging in" {
          set requests = 1
          Login user = "lab" is [7E 08 01 01 6C 61 62 00 12 34 E1 BD 7E]
          Welcome is [7E 03 01 7E 42 0D 88 7E]
        }
        `,
    )
    checked = run_command("check sensor old")
    expect checked.exit_code == 1
    expect checked.stdout.starts_with("old:4: Welcome.token, at offset 3, is wrong\n")
    expect checked.stdout.contains("corrected  7E 03 01 7D 5E 42 0D 88 7E\n")
  })
}

test "values read from hex are echoed, and can be built on" with scenarios {
  with_tool(() => {
    write_file("story", `conversation "T" { Ping is [41], Ping id = previous.id + 1 }`)
    expect run_command("check ping story")
      == CommandResult { stdout: "Checked 1 example: 1 right, 0 wrong.\n" }
    expect run_command("build ping story").stdout.contains("\n   42\n")
  })
}

test "a wrong message ends only its own conversation" with scenarios {
  with_tool(() => {
    write_file(
      "story",
      `conversation "A" { Ping is [], Ping is [] } conversation "B" { Ping is [01] }`,
    )
    expect run_command("check ping story").stdout
      .ends_with("Checked 2 examples: 1 right, 1 wrong. Skipped 1 that came after a wrong one.\n")
  })
}

test "a check in which no example is right still reports them" with scenarios {
  with_tool(() => {
    write_file("story", `conversation "A" { Ping is [] }`)
    checked = run_command("check ping story")
    expect checked.exit_code == 1
    expect checked.stdout.starts_with("story:1: Ping.id, at offset 0, is missing or cut short\n")
  })
}

test "there has to be something to build or check" with scenarios {
  with_tool(() => {
    expect run_command("build ping") == refused("wirebook: these files have no conversations")
    expect run_command("check modbus")
      == refused("wirebook: no message has hex to check, as in `Read is [01 03]`")
    expect run_command("build x") == refused("wirebook: x: no such file or folder")
    expect run_command("build").exit_code == 2
    expect run_command("--help").stdout.contains("usage")
  })
}

test "a reader that goes away ends the tool with 141" with scenarios {
  with_tool(() => {
    process = start_command("build modbus")
    process.close_output()
    expect process.wait_for_exit(1m) == 141
  })
}

type Lines = List<Line> where 1 <= it.size <= 8

// Returns each message's hex, which in both formats is the paragraph before its table.
fn printed_hex(output: Str) -> List<Text> {
  paragraphs = output.split_text("\n\n")
  paragraphs[1..].chunks(3).map(parts => parts[1].replace("```", "").words().list().join(" "))
}

test "a build prints the model's bytes, and what it prints passes a check" (
  dialect: Dialect,
  lines: Lines,
  format: Format,
  states_values: Bool,
) with scenarios {
  said = dialect.play(lines)
  with_tool(() => {
    write_file("told", dialect.source(said.map(message => "{message.head} {message.values}")))
    built = run_command("build --format {format.name} told")
    printed = printed_hex(built.stdout)
    expect built.exit_code == 0 and built.stderr == ""
    expect printed == said.map(message => hex(message.wire()))

    var pasted = List<Text>()
    for turn, message in said {
      pasted.push(
        "{message.head} {if states_values { message.values } else { "" }} is [{printed[turn]}]"
      )
    }

    write_file("pasted", dialect.source(pasted))
    expect run_command("check pasted") == CommandResult {
      stdout: "Checked {said.size.with_noun("example", "examples")}: {said.size} right, 0 wrong.\n",
    }
  })
}
