// The wirebook command. Only this module reads files or prints.
import cli
import io
import system
import ./manuals { Manual }
import ./markdown_text
import ./plain_text
import ./problems { Problem }
import ./reports { Tally }
import ./transcripts { Transcript }

// Compiles a protocol manual's sample conversations into annotated bytes, and checks old examples.
data Options { command: Command }

type Command =
  | build(files: Files, Build)  // print each message, with every field explained
  | check(files: Files)         // find the first wrong field in the messages that have hex

data Build { format: Format = :text }
type Format = text | markdown
type Files = List<cli.File> where it.size > 0

Options is cli.Cli { command as "COMMAND" }
Build is cli.Cli { format as "--format" }

const exit_wrong_example = 1
const exit_refused = 2
const exit_output_lost = 3

fn read_manual(files: Files) -> Manual {
  var manual = Manual {}
  for file in files { manual.add_file(file.text(), io.read_text(file.path())) }
  manual
}

fn play_all(manual: Manual) -> List<Transcript> {
  claim if succeeds {
    result.size == manual.conversations.size and every at, transcript in result {
      identical(transcript.conversation, manual.conversations[at])
    }
  }

  manual.conversations.map(transcripts.play)
}

// Every conversation in these files was played, and `is_clean` is whether none had a mistake.
spec fn were_played(files: Files, is_clean: Bool) -> Bool {
  any read_manual(named) returned manual {
    identical(named, files) and any play_all(given) returned played {
      identical(given, manual)
        and is_clean == every transcript in played { transcript.mistake is none }
    }
  }
}

fn Format.render(self, transcript: Transcript) -> Text {
  match self {
    :text => plain_text.render(transcript)
    :markdown => markdown_text.render(transcript)
  }
}

fn build(files: Files, format: Format) -> u8 {
  // A build that's refused prints no examples.
  claim if fails or result == exit_wrong_example or result == exit_refused {
    io.with_stdout never called
  }

  claim never uses Console except [io.with_stdout]
  claim if succeeds and result == 0 { were_played(files, is_clean: true) }
  claim if succeeds and result == exit_wrong_example { were_played(files, is_clean: false) }

  manual = read_manual(files)
  if manual.conversations.is_empty() {
    return complain(exit_refused, "wirebook: these files have no conversations")
  }

  played = play_all(manual)
  mistakes = played.filter_map(reports.describe)
  if not mistakes.is_empty() {
    io.print_error(mistakes.join("\n").trim_end())
    return exit_wrong_example
  }

  print(played.map(transcript => format.render(transcript)).join("\n"), 0)
}

fn check(files: Files) -> u8 {
  // It exits with 0 only if every example passed, and with 1 only if one is wrong.
  claim if succeeds and result == 0 { were_played(files, is_clean: true) }
  claim if succeeds and result == exit_wrong_example { were_played(files, is_clean: false) }

  // A wrong example that was found is never passed off as there being nothing to check.
  claim if succeeds and result == exit_refused { were_played(files, is_clean: true) }

  manual = read_manual(files)
  played = play_all(manual)
  tally = Tally.of(played)
  if tally.right + tally.wrong == 0 {
    return complain(exit_refused, "wirebook: no message has hex to check, as in `Read is [01 03]`")
  }

  paragraphs = played.filter_map(reports.describe) + [tally.summary()]
  print(paragraphs.join("\n"), if tally.wrong > 0 { exit_wrong_example } else { 0 })
}

fn print(output: Str, exit_code: u8) -> u8 {
  io.with_stdout(add => add(output)) catch e {
    return complain(exit_output_lost, "wirebook: the output is incomplete: {e.unquoted()}")
  }

  exit_code
}

fn complain(exit_code: u8, message: Str) -> u8 {
  io.report(exit_code, "{system.unquoted_line(message)}")
}

fn main() -> u8 {
  claim never uses Console except [build, check, cli.read, cli.report]

  // No failure is turned into a success on the way out. --help also exits with 0.
  claim if result == 0 {
    cli.read<Options> failed _ or any cli.read<Options> returned options {
      match options.command {
        :build(files, _) | :check(files) => were_played(files, is_clean: true)
      }
    }
  }

  options = cli.read<Options>("wirebook") catch e { return cli.report(e) }
  {
    match options.command {
      :build(files, chosen) => build(files, chosen.format)
      :check(files) => check(files)
    }
  } catch e {
    match e {
      Problem(problem) => complain(exit_refused, "{problem}")
      io.Error(error) => complain(exit_refused, "wirebook: {error.unquoted()}")
    }
  }
}
