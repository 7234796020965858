// The command line, and all reading and writing of files.
import cli
import file_details
import io
import system
import unicode
import ./edition
import ./folders
import ./lesson { Lesson }
import ./markers
import ./notebook
import ./selection { Audience }
import ./symlinks

// Makes learner and instructor editions of Jupyter notebooks.
// It prints the learner edition of one notebook, or with --out saves both editions of each.
data Options {
  notebooks: Notebooks,
  readers: List<Reader>,  // make only this edition
  without: List<Extra>,   // leave these out of the learner edition
  out: cli.File?,         // save the editions in DIR/learner and DIR/instructor
  keep_folders: Bool,     // save each edition there at its notebook's relative path (needs --out)
}
  where out is not none or not keep_folders, "--keep-folders needs --out",
    out is not none or (notebooks.size == 1 and readers.size <= 1),
    "--out is needed for more than one notebook or edition"

Options is cli.Cli {
  notebooks as "NOTEBOOK", readers as "--for", without as "--without", out as "-o --out DIR"
}

type Notebooks = List<cli.File> where it.size > 0
type Reader = instructor | learner

table Extra | kind: markers.Kind {
  hints     | :hint
  optional  | :optional
}

// A notebook to save, and the folders that its editions go in, below learner/ and instructor/.
data Input { file: cli.File, folders: List<Text> }

// Whatever fails with one of these has already told the user why.
table Failure | exit_code: u8 {
  refused     | 1
  unreadable  | 2
  bad_usage   | 2
  unwritable  | 3
}

fn Options.audience(self, reader: Reader) -> Audience {
  match reader {
    :instructor => :instructor
    :learner => :learner(@without.map(extra => extra.kind))
  }
}

fn Options.readers_to_save(self) -> List<Reader> {
  Reader.all.filter(reader => @readers.is_empty() or @readers.has(reader))
}

fn report(message: Str) { Log.line("nbsplit: {system.unquoted_line(message)}") }

// The user may have ended --out with a slash.
fn shown(path: Path) -> Text { path.display().replace("//", "/") }

fn read_lesson(file: cli.File) -> Lesson {
  claim if succeeds { Lesson.new returned _ }

  bytes = io.read(file.path()) catch e {
    report(e.unquoted())
    fail Failure.unreadable
  }

  source = notebook.parse(bytes) catch e {
    report("{file.text()}: not a notebook: {e}")
    fail Failure.refused
  }

  Lesson(source) catch mistake {
    report("{file.text()}: {mistake.place}: {mistake.message}")
    fail Failure.refused
  }
}

// The path that was given may not name the folders above the notebook. Its real path does, but may
// have other names for those that are symbolic links.
fn own_paths(file: cli.File) -> List<Text> {
  given = copy file.text()
  real = io.real_path(file.path()) catch e {
    if e.reason is not :missing {  // A pipe has no real path.
      report("{e.unquoted()}, so its links to itself through a folder may be missed")
    }

    return [given]
  }

  if real.cut_last('/').1 == file_name(file) { [given, real] } else { [given] }
}

fn make_edition(options: Options, reader: Reader, file: cli.File, source: Lesson) -> Text {
  built = edition.build(source, options.audience(reader), own_paths(file))
  for link in built.reports { report("{file.text()} ({reader.name} edition): {link}") }
  built.notebook.format()
}

fn print_edition(options: Options) {
  claim before io.with_stdout(_) { read_lesson returned _ }

  file = options.notebooks[0]
  text = make_edition(options, options.readers.first() else :learner, file, read_lesson(file))
  io.with_stdout(print => print(text)) catch e {
    report("the output is incomplete: {e}")
    fail Failure.unwritable
  }
}

// An edition keeps its notebook's name, so that links from one notebook to another still work.
fn file_name(file: cli.File) -> Str { file.text().cut_last('/').1 else file.text() }

fn Options.input(self, file: cli.File) -> Input {
  if not @keep_folders { return Input { file, folders: [] } }
  kept = folders.leading_to(file.text()) catch problem {
    report("{file.text()}: with --keep-folders, {problem.message}")
    fail Failure.bad_usage
  }

  Input { file, folders: kept }
}

// Where its editions are, below learner/ and instructor/.
fn Input.saved_name(self) -> Text { (@folders + [copy file_name(@file)]).join("/") }

fn destination_folder(out: Path, reader: Reader, input: Input) -> Path {
  top: Path = "{out}/{reader.name}"
  if input.folders.is_empty() { return top }
  top.inside(input.folders.join("/")) else panic("the folders have plain names")
}

fn destination(out: Path, reader: Reader, input: Input) -> Path {
  "{destination_folder(out, reader, input)}/{file_name(input.file)}"
}

type Identity = (Int, Int)

// A file that can't be looked at has none. Reading or saving it will report why.
fn identity(path: Path) -> Identity? {
  stat = try (io.stat(path) catch _ { none })
  (stat.device, stat.inode)
}

fn refuse_overwrite(out: Path, reader: Reader, input: Input, given: Set<Identity>) {
  if identity(destination(out, reader, input)) is some(target) and given.has(target) {
    report(
      "the {reader.name} edition of {input.file.text()} would overwrite a notebook that was given"
    )
    fail Failure.bad_usage
  }
}

fn refuse_overwrites(options: Options, out: Path, inputs: [Input], given: Set<Identity>) {
  var names = Set<Text>()
  for input in inputs {
    name = unicode.fold_simple(input.saved_name())  // Many disks ignore case.
    if names.has(name) {
      report("two notebooks are named {input.saved_name()}, so their editions would collide")
      fail Failure.bad_usage
    }

    names.add(name)
    for reader in options.readers_to_save() { refuse_overwrite(out, reader, input, given) }
  }
}

// The absolute path that a folder in `out` leads to, or would once it was made.
fn location(out: Path, folder: Path) -> Text? {
  io.real_path(folder) catch _ {
    top = io.real_path(out) catch _ { return none }  // It's yet to be made, or a save will say why.
    return symlinks.resolve("{top}/{try folder.name()}", path => link_target(out, path))
  }
}

// The program may only read the links that are in `out`.
fn link_target(out: Path, path: Str) -> Text? {
  system.decode_file_name(file_details.link_target(out.resolve_inside(path))) catch _ { none }
}

fn is_within(out: Path, inner: Path, outer: Path) -> Bool {
  location(out, inner) is some(below)
    and location(out, outer) is some(above)
    and folders.is_within(below, above)
}

// Unlike a name from data, a literal one follows a link that leaves `out` and comes back.
fn literal_folder(out: Path, reader: Reader) -> Path {
  match reader {
    :instructor => "{out}/instructor"
    :learner => "{out}/learner"
  }
}

// The location of a folder below learner/ or instructor/, in one case, since many disks ignore it.
fn folded_location(out: Path, reader: Reader, kept: [Text]) -> Text? {
  top = try location(out, literal_folder(out, reader))
  resolved = try symlinks.resolve("{top}/{kept.join("/")}", path => link_target(out, path))
  unicode.fold_simple(resolved)
}

fn refuse_shared_folder(options: Options, out: Path) {
  instructor = literal_folder(out, :instructor)
  learner = literal_folder(out, :learner)
  is_inside = is_within(out, instructor, learner)

  // A folder that's mounted twice has two locations, but one identity.
  is_same = identity(learner) is some(folder) and identity(instructor) == folder
  if is_same or (is_inside and is_within(out, learner, instructor)) {
    report(
      "{shown(instructor)} and {shown(learner)} are one folder, so learners would get solutions"
    )
    fail Failure.bad_usage
  }

  if is_inside and options.readers_to_save().has(:instructor) {
    report("{shown(instructor)} is inside {shown(learner)}, so learners would get solutions")
    fail Failure.bad_usage
  }
}

// A kept folder may be a link, or be learner/ itself if that's inside instructor/.
fn refuse_shared_subfolder(options: Options, out: Path, input: Input) {
  if not options.keep_folders or not options.readers_to_save().has(:instructor) { return }
  instructor = folded_location(out, :instructor, input.folders) else return
  learners = [folded_location(out, :learner, []), folded_location(out, :learner, input.folders)]
  if learners.any(place => place is some(learner) and folders.is_within(instructor, learner)) {
    path = shown(destination(out, :instructor, input))
    report("{path} would be in the learners' folder, so learners would get solutions")
    fail Failure.bad_usage
  }
}

// Links can make one folder of two that are kept.
fn refuse_linked_collisions(options: Options, out: Path, inputs: [Input]) {
  if not options.keep_folders { return }
  var taken = Map<Text, Text>()
  for input in inputs {
    for reader in options.readers_to_save() {
      folder = folded_location(out, reader, input.folders) else continue
      place = "{folder}/{unicode.fold_simple(file_name(input.file))}"
      path = shown(destination(out, reader, input))
      if taken.get(place) is some(other) {
        report("{other} and {path} are one file, so those editions would collide")
        fail Failure.bad_usage
      }

      taken[place] = path
    }
  }
}

// A link that the program may not follow could lead to a file too.
fn may_be_file(path: Path) -> Bool {
  stat = io.stat(path) catch _ {
    return io.exists(path) catch _ { false }
  }

  stat?.kind == :file
}

fn report_earlier_editions(options: Options, out: Path, input: Input) {
  for reader in options.readers_to_save() {
    path = destination(out, reader, input)
    if may_be_file(path) {
      report("{shown(path)} is from an earlier run, and may be out of date")
    }
  }
}

fn save_editions(options: Options, out: Path, input: Input, given: Set<Identity>) {
  claim before io.save(_, _, _) { read_lesson returned _ }
  claim before io.save(_, _, _) { last refuse_shared_folder(out: out) returned _ }
  claim before io.save(_, _, _) {
    last refuse_shared_subfolder(out: out, input: input) returned _
  }

  claim before io.save(_, _, _) { last refuse_overwrite(out: out, input: input) returned _ }

  source = read_lesson(input.file) catch failure {
    report_earlier_editions(options, out, input)
    fail failure
  }

  for reader in options.readers_to_save() {
    text = make_edition(options, reader, input.file, source)
    {
      io.make_folders(destination_folder(out, reader, input))

      // Some links only show once their folder exists.
      refuse_shared_folder(options, out)
      refuse_shared_subfolder(options, out, input)
      refuse_overwrite(out, reader, input, given)
      io.save(destination(out, reader, input), text)
    } catch io.Error(e) {
      report(e.unquoted())
      fail Failure.unwritable
    }
  }
}

// One notebook's failure doesn't hold up the others. Returns the highest exit code.
fn save_all(options: Options, out: Path) -> u8 {
  claim before save_editions(_, folder, _, _) { refuse_overwrites(out: folder) returned _ }
  claim before save_editions(_, folder, _, _) { refuse_linked_collisions(out: folder) returned _ }

  inputs = options.notebooks.map(file => options.input(file)) catch failure {
    return failure.exit_code
  }

  given = Set.of(inputs.filter_map(input => identity(input.file.path())))
  {
    refuse_shared_folder(options, out)
    for input in inputs { refuse_shared_subfolder(options, out, input) }
    refuse_overwrites(options, out, inputs, given)
    refuse_linked_collisions(options, out, inputs)
  } catch failure {
    return failure.exit_code
  }

  var exit_code: u8 = 0
  for input in inputs {
    save_editions(options, out, input, given) catch failure {
      exit_code = max(exit_code, failure.exit_code)
    }
  }

  exit_code
}

fn main() -> u8 {
  // There's one way to change a file, and it leads past the checks for markers and overwrites.
  claim never uses files except [files.read, io.make_folders, io.save]
  claim never uses io.save except [save_editions]
  claim never uses save_editions except [save_all]

  options = cli.read<Options>("nbsplit") catch e { return cli.report(e) }
  if options.out is some(folder) { return save_all(options, folder.path()) }
  print_edition(options) catch failure { return failure.exit_code }
  0
}
