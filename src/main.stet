// The command line, and all reading and writing of files.
import cli
import io
import system
import ./notebook

// Prints a notebook in Jupyter's own layout.
data Options { notebook: cli.File }

Options is cli.Cli { notebook as "NOTEBOOK" }

table Failure | exit_code: u8 {
  refused     | 1
  unreadable  | 2
  unwritable  | 3
}

fn report(message: Str) { Log.line("nbsplit: {system.unquoted_line(message)}") }

fn read_notebook(file: cli.File) -> notebook.Notebook {
  bytes = io.read(file.path()) catch e {
    report(e.unquoted())
    fail Failure.unreadable
  }

  notebook.parse(bytes) catch e {
    report("{file.text()}: not a notebook: {e}")
    fail Failure.refused
  }
}

fn print_notebook(file: cli.File) {
  text = read_notebook(file).format()
  io.with_stdout(print => print(text)) catch e {
    report("the output is incomplete: {e}")
    fail Failure.unwritable
  }
}

fn main() -> u8 {
  options = cli.read<Options>("nbsplit") catch e { return cli.report(e) }
  print_notebook(options.notebook) catch failure { return failure.exit_code }
  0
}
