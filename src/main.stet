// The command line. Only this module reads files or prints.
import cli
import io
import ./columns { Encoding }
import ./conversation { Conversation }
import ./display
import ./misplaced
import ./show
import ./summary
import ./warnings

const exit_ok: u8 = 0
const exit_problems: u8 = 1
const exit_bad_request: u8 = 2
const exit_output_lost: u8 = 3

// Replays the saved messages between an editor and its language helper.
data Options {
  encoding: Encoding?,  // count columns this way, whatever the stream says
  command: Command,
}

type Command =
  | summary(stream: cli.FileOrDash)  // list the encoding, the documents and any problems
  | warnings(stream: cli.FileOrDash, WarningsOptions)  // quote the text that each warning covered
  // list the warnings that underlined the wrong text
  | misplaced(stream: cli.FileOrDash, MisplacedOptions)
  // print one version of a document, by default the last
  | show(stream: cli.FileOrDash, document: Text, version: Int?, ShowOptions)

data WarningsOptions {
  compare: Bool,  // also quote what each would cover in the other units
}

data MisplacedOptions {
  saw: Text?,  // list instead those that were drawn on this text, in any unit
}

data ShowOptions {
  at: Size?,  // look no further than this message
}

Options is cli.Cli { encoding as "--encoding", command as "COMMAND" }
WarningsOptions is cli.Cli
MisplacedOptions is cli.Cli { saw as "--saw TEXT" }
ShowOptions is cli.Cli { at as "--at MESSAGE" }

fn Command.stream(self) -> read cli.FileOrDash {
  match self {
    :summary(stream) | :warnings(stream, _) | :misplaced(stream, _) | :show(stream, _, _, _) =>
      stream
  }
}

fn complain(message: Str) { io.print_error("replay: {display.escape(message)}") }

// Gives a listing a way to print lines, in which nothing from the stream can act on the terminal.
fn run_listing(list: fn(fn(Str) fails io.Error) -> Bool fails io.Error) -> u8 {
  var is_sound = true
  io.with_stdout(write => is_sound = list(line => write(display.escape(line) + "\n")))
  if is_sound { exit_ok } else { exit_problems }
}

// Standard output gets the document's exact bytes and nothing else.
fn run_show(conversation: Conversation, query: show.Query) -> u8 {
  claim before show.rebuild(source, asked) { identical(source, conversation) and asked == query }
  claim if succeeds and result == exit_ok {
    any show.rebuild(_, _) returned rebuilt {
      rebuilt.draft is :known(buffer) and io.printed() == buffer.text.bytes
    }
  }

  claim if succeeds and result != exit_ok {
    io.printed() == ""
      and show.rebuild called
      and every show.rebuild(_, _) returned rebuilt { rebuilt.draft is :unknown(_) }
  }

  for finding in conversation.findings { complain("{finding}") }
  rebuilt = show.rebuild(conversation, query) catch e {
    complain(e.reason)
    return exit_bad_request
  }

  for note in rebuilt.notes { complain("{note}") }
  if rebuilt.agreement.basis is :no_answer { complain("{rebuilt.agreement}") }
  match rebuilt.draft {
    :known(buffer) => {
      io.with_stdout(write => write(buffer.text))
      exit_ok
    }
    :unknown(loss) => {
      complain("{loss}")
      exit_problems
    }
  }
}

fn run(command: Command, conversation: Conversation) -> u8 {
  match command {
    :summary(_) => run_listing(print_line => summary.print(conversation, print_line))
    :warnings(_, options) =>
      run_listing(print_line => warnings.print(conversation, options.compare, print_line))
    :misplaced(_, options) =>
      run_listing(print_line => misplaced.print(conversation, options.saw, print_line))
    :show(_, name, version, options) =>
      run_show(conversation, show.Query { name, version, at: options.at })
  }
}

fn main() -> u8 {
  options = cli.read<Options>("replay") catch e { return cli.report(e) }
  stream = io.reader_or_stdin(options.command.stream().path()).read_all() catch e {
    complain("{e}")
    return exit_bad_request
  }

  run(options.command, conversation.read(stream, options.encoding)) catch e {
    complain("the output is incomplete: {e}")
    exit_output_lost
  }
}
