// The command line. Only this module reads files or prints.
import cli
import io
import ./conversation { Conversation }
import ./display
import ./summary

const exit_ok: u8 = 0
const exit_problems: u8 = 1
const exit_bad_request: u8 = 2
const exit_output_lost: u8 = 3

// Replays the saved messages between an editor and its language helper.
data Options { command: Command }

type Command =
  | summary(stream: cli.FileOrDash)  // list the encoding, the documents and any problems

Options is cli.Cli { command as "COMMAND" }

fn Command.stream(self) -> read cli.FileOrDash {
  match self {
    :summary(stream) => stream
  }
}

fn complain(message: Str) {
  io.print_error(display.line("replay: {message}").trim_suffix("\n"))
}

fn run(command: Command, conversation: Conversation) -> u8 {
  var is_sound = true
  io.with_stdout(write => {
    is_sound = match command {
      :summary(_) => summary.print(conversation, line => write(display.line(line)))
    }
  })

  if is_sound { exit_ok } else { exit_problems }
}

fn main() -> u8 {
  options = cli.read<Options>("replay") catch e { return cli.report(e) }
  stream = io.reader_or_stdin(options.command.stream().path()).read_all() catch e {
    complain("{e}")
    return exit_bad_request
  }

  run(options.command, conversation.read(stream)) catch e {
    complain("the output is incomplete: {e}")
    exit_output_lost
  }
}
