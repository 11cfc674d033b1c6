// The wirebook command. Only this module reads files or prints.
import cli
import io
import system
import ./manuals { Manual }
import ./plain_text
import ./problems { Problem }
import ./transcripts

// Compiles a protocol manual's sample conversations into annotated bytes.
data Options { command: Command }

type Command =
  | build(files: Files)  // print each conversation's messages, with every field explained

type Files = List<cli.File> where it.size > 0

Options is cli.Cli { command as "COMMAND" }

const exit_refused = 2
const exit_output_lost = 3

fn read_manual(files: Files) -> Manual {
  var manual = Manual {}
  for file in files { manual.add_file(file.text(), io.read_text(file.path())) }
  manual
}

fn build(files: Files) -> u8 {
  // A build that's refused prints no examples.
  claim if fails { io.with_stdout never called }

  manual = read_manual(files)
  if manual.conversations.is_empty() {
    return complain(exit_refused, "wirebook: these files have no conversations")
  }

  played = manual.conversations.map(transcripts.play)
  print(played.map(plain_text.render).join("\n"), 0)
}

fn print(output: Str, exit_code: u8) -> u8 {
  io.with_stdout(add => add(output)) catch e {
    return complain(exit_output_lost, "wirebook: the output is incomplete: {e.unquoted()}")
  }

  exit_code
}

fn complain(exit_code: u8, message: Str) -> u8 {
  io.report(exit_code, "{system.unquoted_line(message)}")
}

fn main() -> u8 {
  options = cli.read<Options>("wirebook") catch e { return cli.report(e) }
  {
    match options.command {
      :build(files) => build(files)
    }
  } catch e {
    match e {
      Problem(problem) => complain(exit_refused, "{problem}")
      io.Error(error) => complain(exit_refused, "wirebook: {error.unquoted()}")
    }
  }
}
