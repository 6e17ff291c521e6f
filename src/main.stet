// The command line.
import cli
import io
import ./maildir { Maildir }

// Tags the messages in Maildir folders, safely beside other mail tools.
type Command =
  | init(folder: cli.File)     // make an empty mail folder
  | deliver(folder: cli.File)  // store standard input as a new message, and print its id

Command is cli.Cli

fn run(command: Command) {
  match command {
    :init(folder) => maildir.create(folder.path())
    :deliver(folder) => Console.print(Maildir.open(folder.path()).deliver())
  }
}

fn main() -> u8 {
  command = cli.read<Command>("mailtag") catch e { return cli.report(e) }
  run(command) catch e { return io.report(1, "mailtag: {e}") }
  0
}
