// The wirebook command. Only this module reads files or prints.
import cli
import io
import system
import ./manuals { Manual }
import ./markdown_text
import ./plain_text
import ./problems { Problem }
import ./reports { Tally }
import ./transcripts { Transcript }

// Compiles a protocol manual's sample conversations into annotated bytes, and checks old examples.
data Options { command: Command }

type Command =
  | build(files: Files, Build)  // print each message, with every field explained
  | check(files: Files)         // find the first wrong field in the messages that have hex

data Build { format: Format = :text }
type Format = text | markdown
type Files = List<cli.File> where it.size > 0

Options is cli.Cli { command as "COMMAND" }
Build is cli.Cli { format as "--format" }

const exit_wrong_example = 1
const exit_refused = 2
const exit_output_lost = 3

fn read_manual(files: Files) -> Manual {
  var manual = Manual {}
  for file in files { manual.add_file(file.text(), io.read_text(file.path())) }
  manual
}

fn Format.render(self, transcript: Transcript) -> Text {
  match self {
    :text => plain_text.render(transcript)
    :markdown => markdown_text.render(transcript)
  }
}

fn build(files: Files, format: Format) -> u8 {
  // A build that's refused prints no examples.
  claim if fails or result == exit_wrong_example or result == exit_refused {
    io.with_stdout never called
  }

  claim never uses Console except [io.with_stdout]

  manual = read_manual(files)
  if manual.conversations.is_empty() {
    return complain(exit_refused, "wirebook: these files have no conversations")
  }

  played = manual.conversations.map(transcripts.play)
  mistakes = played.filter_map(reports.describe)
  if not mistakes.is_empty() {
    io.print_error(mistakes.join("\n").trim_end())
    return exit_wrong_example
  }

  print(played.map(transcript => format.render(transcript)).join("\n"), 0)
}

fn check(files: Files) -> u8 {
  manual = read_manual(files)
  played = manual.conversations.map(transcripts.play)
  tally = Tally.of(played)
  if tally.right + tally.wrong == 0 {
    return complain(exit_refused, "wirebook: no message has hex to check, as in `Read is [01 03]`")
  }

  paragraphs = played.filter_map(reports.describe) + [tally.summary()]
  print(paragraphs.join("\n"), if tally.wrong > 0 { exit_wrong_example } else { 0 })
}

fn print(output: Str, exit_code: u8) -> u8 {
  io.with_stdout(add => add(output)) catch e {
    return complain(exit_output_lost, "wirebook: the output is incomplete: {e.unquoted()}")
  }

  exit_code
}

fn complain(exit_code: u8, message: Str) -> u8 {
  io.report(exit_code, "{system.unquoted_line(message)}")
}

fn main() -> u8 {
  options = cli.read<Options>("wirebook") catch e { return cli.report(e) }
  {
    match options.command {
      :build(files, chosen) => build(files, chosen.format)
      :check(files) => check(files)
    }
  } catch e {
    match e {
      Problem(problem) => complain(exit_refused, "{problem}")
      io.Error(error) => complain(exit_refused, "wirebook: {error.unquoted()}")
    }
  }
}
