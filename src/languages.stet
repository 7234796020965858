// The languages that a cell or a code fence can be in, and how each of them writes a comment.

// One semicolon makes a comment in Lisp, but two are usual, so that's its `long_comment`.
// Python's blank is a statement, so that a function whose whole body is a solution still parses.
pub table Style | comment: Str | long_comment: Str? | closing: Str | blank: Str {
  python        | "#"          | none               | ""           | "...  # YOUR CODE HERE"
  hash          | "#"          | none               | ""           | "# YOUR CODE HERE"
  slashes       | "//"         | none               | ""           | "// YOUR CODE HERE"
  dashes        | "--"         | none               | ""           | "-- YOUR CODE HERE"
  percent       | "%"          | none               | ""           | "% YOUR CODE HERE"
  semicolons    | ";"          | ";;"               | ""           | ";; YOUR CODE HERE"
  exclamation   | "!"          | none               | ""           | "! YOUR CODE HERE"
  parentheses   | "(*"         | none               | "*)"         | "(* YOUR CODE HERE *)"
  markup        | "<!--"       | none               | "-->"        | "<!-- YOUR CODE HERE -->"
}

// `comments_nest` says whether one /* */ comment can hold another.
pub data Language { style: Style, comments_nest: Bool = false }

const unknown = Language { style: :hash }

// A name may end in a version, as python3 and C++17 do.
fn named(name: Str) -> Language? {
  match name.lower_ascii().trim_end_chars(version_chars) {
    "python" | "ipython" => Language { style: :python }
    "bash" | "sh" | "r" | "julia" | "ruby" | "perl" => Language { style: :hash }
    "c" | "c++" | "cpp" | "c#" | "csharp" | "f#" | "fsharp" | "go" => Language { style: :slashes }
    "java" | "groovy" | "javascript" | "js" | "typescript" => Language { style: :slashes }
    "rust" | "swift" | "kotlin" | "scala" => Language { style: :slashes, comments_nest: true }
    "sql" | "haskell" | "lua" => Language { style: :dashes }
    "matlab" | "octave" | "prolog" | "erlang" | "latex" => Language { style: :percent }
    "clojure" | "scheme" | "racket" | "lisp" | "common-lisp" => Language { style: :semicolons }
    "fortran" => Language { style: :exclamation }
    "ocaml" | "wolfram language" => Language { style: :parentheses }
    "html" => Language { style: :markup }
    else => none
  }
}

const version_chars = ascii_set("0123456789.")

pub fn of_notebook(name: Str?) -> Language { named(name else "python") else unknown }

// A cell magic such as %%sql overrides the notebook's language.
pub fn of_cell(first_line: Str, notebook_language: Str?) -> Language {
  of_magic(first_line) else of_notebook(notebook_language)
}

fn of_magic(line: Str) -> Language? {
  word = try line.words().first()
  named(try word.strip_prefix("%%"))
}

// A fence may name its language as in "sql", "{r, echo=FALSE}" or "rust,ignore".
pub fn of_fence(info: Str, notebook_language: Str?) -> Language {
  name = info.split_in(name_stops).first_where(piece => not piece.is_empty())
    else return of_notebook(notebook_language)
  named(full_name(name.lower_ascii().trim_prefix("."))) else unknown
}

const name_stops = ascii_set(" \t\{},:")

fn full_name(name: Str) -> Str {
  match name {
    "py" => "python"
    "ts" => "typescript"
    "rs" => "rust"
    "cs" => "csharp"
    "kt" => "kotlin"
    "hs" => "haskell"
    "tex" => "latex"
    else => name
  }
}

// What comes before a line's code or comment.
pub fn indentation(text: Str) -> Str {
  claim every byte in result.bytes { byte.is_space() }

  text[..text.size - text.trim_start().size]
}
