// These tests run the real main on a simulated machine.
import server/scenarios { CommandResult, run_command, start_command, write_file }

const modbus: [u8] = embed "../examples/modbus.wire"
const modbus_text: [u8] = embed "../examples/modbus.txt"

fn with_tool(scene: fn()) {
  scenarios.run(
    main,
    autostart: false,
    files: [("ping", `message Ping from host { id u8 }`)],
    () => {
      write_file("modbus", modbus)
      scene()
    },
  )
}

fn refused(message: Str) -> CommandResult { CommandResult { exit_code: 2, stderr: "{message}\n" } }

test "build prints annotated examples" with scenarios {
  with_tool(() => {
    expect run_command("build modbus") == CommandResult { stdout: modbus_text.utf8_lossy() }
  })
}

test "a refusal names its file and line, and no example is printed" with scenarios {
  with_tool(() => {
    write_file(
      "story",
      `
        conversation "Good" { Ping id = 1 }
        conversation "Bad" { Ping id = 256 }
        `,
    )
    expect run_command("build ping story") == refused("story:2: Ping.id: 256 isn't from 0 to 255")
  })
}

test "there has to be something to build" with scenarios {
  with_tool(() => {
    expect run_command("build ping") == refused("wirebook: these files have no conversations")
    expect run_command("build x") == refused("wirebook: x: no such file or folder")
    expect run_command("build").exit_code == 2
    expect run_command("--help").stdout.contains("usage")
  })
}

test "a reader that goes away ends the tool with 141" with scenarios {
  with_tool(() => {
    process = start_command("build modbus")
    process.close_output()
    expect process.wait_for_exit(1m) == 141
  })
}
