// The command: it reads a project as JSON, and prints its settlement. It imports the library by
// name, so it can use only what any other caller can.
import cli
import io
import robot_line
import system

// Settles a robot line's holdback from its acceptance tests.
data Options {
  file: cli.FileOrDash,  // the project as JSON, or - for standard input
}

Options is cli.Cli { file as "FILE" }

fn statement_for(source: [u8]) -> Text {
  claim never panics

  robot_line.render(robot_line.settle(robot_line.parse(source)))
}

fn report_error(exit_code: u8, message: Str) -> u8 {
  io.report(exit_code, "settle: {system.unquoted_line(message)}")
}

// All output goes through here, so that losing any of it has the same exit code.
fn print(text: Str) -> u8 {
  io.write_stdout(text) catch e { return report_error(3, "the output is incomplete: {e}") }

  0
}

fn main() -> u8 {
  options = cli.read<Options>("settle", prints_help: false) catch e {
    if e.reason is not :help { return cli.report(e) }
    return print(e.help.map(line => "{line}\n").join(""))
  }

  source = io.reader_or_stdin(options.file.path()).read_all() catch e {
    return report_error(2, "{e}")
  }

  text = statement_for(source) catch e { return report_error(1, "{e}") }
  print(text)
}
