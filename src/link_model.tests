// What should become of a link in a random lesson. It reads no Markdown, and works only from the
// author's record of the targets that were written.
import ./links { Trouble }

// There are few, so that they often repeat.
pub table Title | written: Str      | jupyter: Str     | github: Str | github_encoded: Str {
  notes         | "Notes"           | "Notes"          | "notes"     | "notes"
  cafe          | "**Café** `f(x)`" | "Caf%C3%A9-f(x)" | "café-fx"   | "caf%C3%A9-fx"
}

table Title.in_html(self) -> Str {
  :notes => "Notes"
  :cafe  => "<b>Caf&eacute;</b> <code>f(x)</code>"
}

pub type Form = hashes | underlined | html | html_in_prose

pub type Target = heading(Title, Form) | html_pair(Title, Title) | element

pub fn Target.titles(self) -> List<Title> {
  match self {
    :heading(title, _) => [title]
    :html_pair(first, second) => [first, second]
    :element => []
  }
}

// An empty line ends a block of HTML.
pub fn Target.lines(self) -> List<Text> {
  match self {
    :heading(title, :hashes) => ["## {title.written}"]
    :heading(title, :underlined) => ["", title.written, "==="]
    :heading(title, :html) => ["<H1 title='a > b'> {title.in_html()} </H1>", ""]
    :heading(title, :html_in_prose) => ["See <h6>{title.written}</h6> below."]
    :html_pair(first, second) => ["<h2>{first.in_html()}</h2><h3>{second.in_html()}</h3>", ""]
    :element => [`<a id="spot"></a>`]
  }
}

// Counts from 0, among the cells or among the headings with one title.
pub type Nth = Int where 0 <= it <= 3

pub type Name = jupyter(Title) | github(Title, Nth) | element | cell(Nth)

pub fn all_names() -> List<Name> {
  var names: List<Name> = [:element, :jupyter(:notes), :jupyter(:cafe)]
  for nth in 0..=3 {
    names.extend([Name.github(:notes, nth), :github(:cafe, nth), :cell(nth)])
  }

  names
}

pub fn Name.destination(self) -> Text {
  match self {
    :jupyter(title) => "#{title.jupyter}"
    :github(title, nth) => numbered(title.github_encoded, nth)
    :element => "#spot"
    :cell(nth) => "#cell-id=c{nth + 1}"
  }
}

fn numbered(slug: Str, nth: Int) -> Text {
  if nth == 0 { "#{slug}" } else { "#{slug}-{nth}" }
}

pub type Syntax = inline_link | html | reference

pub data Link { words: Text, label: Text, syntax: Syntax, name: Name }

// With no destination, it's the plain text that's left of a dead link.
pub fn Link.text(self, destination: Text?) -> Text {
  written = match (@syntax, destination) {
    (:inline_link, some(to)) => "[{@words}]({to} 'title')"
    (:html, some(to)) => "<a href=\"{to}\">{@words}</a>"
    (:reference, some(_)) => "[{@words}][{@label}]"
    (:html, none) => "<a>{@words}</a>"
    (_, none) => copy @words
  }

  "See {written}, not `[a]({@name.destination()})` or [b](other.ipynb{@name.destination()})."
}

pub fn Link.definition(self, destination: Text?) -> Text {
  if destination is some(to) { "[{@label}]: {to}" } else { "" }
}

// Whether learners get each target, in the lesson's order.
pub data Survivors {
  headings: List<(Title, Bool)> = [],
  elements: List<Bool> = [],
  cells: List<Bool> = [],
}

pub data Outcome { destination: Text?, trouble: Trouble? = none }

pub fn Survivors.outcome(self, name: Name) -> Outcome {
  (namesakes, nth) = match name {
    :jupyter(title) => (@titled(title), 0)
    :github(title, at) => (@titled(title), Int(at))
    :element => (copy @elements, 0)
    :cell(at) => (copy @cells, Int(at))
  }

  match namesakes.get(nth) {
    none => Outcome { destination: name.destination(), trouble: :never_worked }
    some(false) => Outcome { destination: none, trouble: :target_removed }
    some(true) if name is :github(title, _) and namesakes[..nth].has(false) => Outcome {
      destination: numbered(title.github, namesakes[..nth].count(is_kept => is_kept)),
    }
    some(true) => Outcome { destination: name.destination() }
  }
}

fn Survivors.titled(self, title: Title) -> List<Bool> {
  @headings.filter(heading => heading.0 == title).map(heading => heading.1)
}
