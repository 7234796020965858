// The command: it reads the options and the notebooks, and prints or saves their editions.
// Only this module may use files, so the other code that looks at the disk is in its parts.
part destinations, save_checks

import cli
import file_details
import io
import system
import unicode
import ./edition
import ./folders
import ./lesson { Lesson }
import ./markers
import ./notebook
import ./selection { Audience }
import ./symlinks

// Makes learner and instructor editions of Jupyter notebooks.
// It prints the learner edition of one notebook, or with --out saves both editions of each.
data Options {
  notebooks: Notebooks,
  readers: List<Reader>,  // make only this edition
  without: List<Extra>,   // leave these out of the learner edition
  out: cli.File?,         // save the editions in DIR/learner and DIR/instructor
  keep_folders: Bool,     // save each edition there at its notebook's relative path (needs --out)
}
  where out is not none or not keep_folders, "--keep-folders needs --out",
    out is not none or (notebooks.size == 1 and readers.size <= 1),
    "--out is needed for more than one notebook or edition"

Options is cli.Cli {
  notebooks as "NOTEBOOK", readers as "--for", without as "--without", out as "-o --out DIR"
}

type Notebooks = List<cli.File> where it.size > 0
type Reader = instructor | learner

table Extra | kind: markers.Kind {
  hints     | :hint
  optional  | :optional
}

// Whatever fails with one of these has already told the user why.
table Failure | exit_code: u8 {
  refused     | 1
  unreadable  | 2
  bad_usage   | 2
  unwritable  | 3
}

fn Options.audience(self, reader: Reader) -> Audience {
  match reader {
    :instructor => :instructor
    :learner => :learner(@without.map(extra => extra.kind))
  }
}

fn report(message: Str) { Log.line("nbsplit: {system.unquoted_line(message)}") }

fn refusal(message: Str) -> Failure {
  report(message)
  :bad_usage
}

fn read_lesson(file: cli.File) -> Lesson {
  claim if succeeds { Lesson.new returned _ }

  bytes = io.read(file.path()) catch e {
    report(e.unquoted())
    fail Failure.unreadable
  }

  source = notebook.parse(bytes) catch e {
    report("{file.text()}: not a notebook: {e}")
    fail Failure.refused
  }

  Lesson(source) catch mistake {
    report("{file.text()}: {mistake.place}: {mistake.message}")
    fail Failure.refused
  }
}

// The path that was given may not name the folders above the notebook. Its real path does, but may
// have other names for those that are symbolic links.
fn own_paths(file: cli.File) -> List<Text> {
  given = copy file.text()
  real = io.real_path(file.path()) catch e {
    if e.reason is not :missing {  // A pipe has no real path.
      report("{e.unquoted()}, so its links to itself through a folder may be missed")
    }

    return [given]
  }

  if real.cut_last('/').1 == file_name(file) { [given, real] } else { [given] }
}

fn make_edition(options: Options, reader: Reader, file: cli.File, source: Lesson) -> Text {
  built = edition.build(source, options.audience(reader), own_paths(file))
  for link in built.reports { report("{file.text()} ({reader.name} edition): {link}") }
  built.notebook.format()
}

fn print_edition(options: Options) {
  claim before io.with_stdout(_) { read_lesson returned _ }

  file = options.notebooks[0]
  text = make_edition(options, options.readers.first() else :learner, file, read_lesson(file))
  io.with_stdout(print => print(text)) catch e {
    report("the output is incomplete: {e}")
    fail Failure.unwritable
  }
}

fn save_editions(options: Options, plan: Plan, input: Input) {
  claim before io.save(_, _, _) { read_lesson returned _ }
  claim before io.save(_, _, _) { last refuse_exposure(plan: plan, inputs: [input]) returned _ }
  claim before io.save(_, _, _) { last refuse_overwrite(plan: plan, input: input) returned _ }

  source = read_lesson(input.file) catch failure {
    report_earlier_editions(plan, input)
    fail failure
  }

  for reader in plan.readers {
    text = make_edition(options, reader, input.file, source)
    {
      io.make_folders(plan.destination_folder(reader, input))

      // Some links only show once their folder exists.
      refuse_exposure(plan, [copy input])
      refuse_overwrite(plan, reader, input)
      io.save(plan.destination(reader, input), text)
    } catch io.Error(e) {
      report(e.unquoted())
      fail Failure.unwritable
    }
  }
}

fn report_earlier_editions(plan: Plan, input: Input) {
  for reader in plan.readers {
    path = plan.destination(reader, input)
    if may_be_file(path) {
      report("{shown(path)} is from an earlier run, and may be out of date")
    }
  }
}

// One notebook's failure doesn't hold up the others. Returns the highest exit code.
fn save_all(options: Options, out: Path) -> u8 {
  claim before save_editions(_, saved, _) { check_plan(plan: saved) returned _ }

  plan = Plan(options, out) catch failure { return failure.exit_code }
  check_plan(plan) catch failure { return failure.exit_code }

  var exit_code: u8 = 0
  for input in plan.inputs {
    save_editions(options, plan, input) catch failure {
      exit_code = max(exit_code, failure.exit_code)
    }
  }

  exit_code
}

fn main() -> u8 {
  // There's one way to change a file, and it leads past the checks for markers and overwrites.
  claim never uses files except [files.read, io.make_folders, io.save]
  claim never uses io.save except [save_editions]
  claim never uses save_editions except [save_all]

  options = cli.read<Options>("nbsplit") catch e { return cli.report(e) }
  if options.out is some(folder) { return save_all(options, folder.path()) }
  print_edition(options) catch failure { return failure.exit_code }
  0
}
