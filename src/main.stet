// The command line, and all reading and writing of files.
import cli
import io
import system
import ./edition
import ./lesson { Lesson }
import ./markers
import ./notebook
import ./selection { Audience }

// Makes learner and instructor editions of Jupyter notebooks.
data Options {
  notebook: cli.File,
  reader: Reader = :learner,  // whose edition to make
  without: List<Extra>,       // leave these out of the learner edition
}

Options is cli.Cli {
  notebook as "NOTEBOOK", reader as "--for", without as "--without"
}

type Reader = instructor | learner

table Extra | kind: markers.Kind {
  hints     | :hint
  optional  | :optional
}

table Failure | exit_code: u8 {
  refused     | 1
  unreadable  | 2
  unwritable  | 3
}

fn Options.audience(self, reader: Reader) -> Audience {
  match reader {
    :instructor => :instructor
    :learner => :learner(@without.map(extra => extra.kind))
  }
}

fn report(message: Str) { Log.line("nbsplit: {system.unquoted_line(message)}") }

fn read_lesson(file: cli.File) -> Lesson {
  bytes = io.read(file.path()) catch e {
    report(e.unquoted())
    fail Failure.unreadable
  }

  source = notebook.parse(bytes) catch e {
    report("{file.text()}: not a notebook: {e}")
    fail Failure.refused
  }

  Lesson(source) catch mistake {
    report("{file.text()}: {mistake.place}: {mistake.message}")
    fail Failure.refused
  }
}

fn print_edition(file: cli.File, audience: Audience) {
  text = edition.build(read_lesson(file), audience).notebook.format()
  io.with_stdout(print => print(text)) catch e {
    report("the output is incomplete: {e}")
    fail Failure.unwritable
  }
}

fn main() -> u8 {
  options = cli.read<Options>("nbsplit") catch e { return cli.report(e) }
  print_edition(options.notebook, options.audience(options.reader)) catch failure {
    return failure.exit_code
  }

  0
}
