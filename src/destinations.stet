// Works out the paths that editions are saved at, and where those lead on the disk.
part of main

// What a run with --out is to save.
data Plan {
  out: Path,
  readers: List<Reader>,
  keeps_folders: Bool,
  inputs: List<Input>,
  given: Set<Identity>,  // The files of those notebooks.
}

// A notebook to save, and the folders that its editions go in, below learner/ and instructor/.
data Input { file: cli.File, folders: List<Text> }

fn Plan.new(options: Options, out: Path) -> Plan {
  inputs = options.notebooks.map(file => Input {
    file,
    folders: if options.keep_folders { kept_folders(file) } else { [] },
  })

  Plan {
    out,
    readers: Reader.all.filter(reader => options.readers.is_empty() or options.readers.has(reader)),
    keeps_folders: options.keep_folders,
    given: Set.of(inputs.filter_map(input => identity(input.file.path()))),
    inputs,
  }
}

fn kept_folders(file: cli.File) -> List<Text> {
  folders.leading_to(file.text()) catch problem {
    fail refusal("{file.text()}: with --keep-folders, {problem.message}")
  }
}

// An edition keeps its notebook's name, so that links from one notebook to another still work.
fn file_name(file: cli.File) -> Str { file.text().cut_last('/').1 else file.text() }

// Where its editions are, below learner/ and instructor/.
fn Input.saved_name(self) -> Text { (@folders + [copy file_name(@file)]).join("/") }

fn Plan.destination(self, reader: Reader, input: Input) -> Path {
  "{@destination_folder(reader, input)}/{file_name(input.file)}"
}

// The path to save by. Its names are filled in as data, so the runtime lets no link lead it out of
// `out`, and none in a kept folder's place lead it out of learner/ or instructor/.
fn Plan.destination_folder(self, reader: Reader, input: Input) -> Path {
  top: Path = "{@out}/{reader.name}"
  if input.folders.is_empty() { return top }
  top.inside(input.folders.join("/")) else panic("the folders have plain names")
}

// The path to look at learner/ or instructor/ by, and never to save by. Its name is written out, so
// it also follows a link that leaves `out` and comes back, as whoever reads that folder would.
fn Plan.folder_to_inspect(self, reader: Reader) -> Path {
  match reader {
    :instructor => "{@out}/instructor"
    :learner => "{@out}/learner"
  }
}

// The absolute path that learner/ or instructor/ leads to, or the `kept` folder below it. If that's
// missing, it's where it would lead once it was made.
fn Plan.location(self, reader: Reader, kept: [Text] = []) -> Text? {
  top = io.real_path(@folder_to_inspect(reader)) catch _ {
    // Without `out` there are no links to find. It's yet to be made, or a save will say why.
    real_out = io.real_path(@out) catch _ { return none }
    try @follow_links("{real_out}/{reader.name}")
  }

  if kept.is_empty() { top } else { @follow_links("{top}/{kept.join("/")}") }
}

// The program may only read the links that are in `out`.
fn Plan.follow_links(self, path: Str) -> Text? {
  symlinks.resolve(path, link => {
    system.decode_file_name(file_details.link_target(@out.resolve_inside(link))) catch _ { none }
  })
}

type Identity = (Int, Int)

// A file that can't be looked at has none. Reading or saving it will report why.
fn identity(path: Path) -> Identity? {
  stat = try (io.stat(path) catch _ { none })
  (stat.device, stat.inode)
}

// A link that the program may not follow could lead to a file too.
fn may_be_file(path: Path) -> Bool {
  stat = io.stat(path) catch _ {
    return io.exists(path) catch _ { false }
  }

  stat?.kind == :file
}

// The user may have ended --out with a slash.
fn shown(path: Path) -> Text { path.display().replace("//", "/") }
