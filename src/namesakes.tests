// Draws headings and anchors whose names clash, and follows each link before and after the split.
// It reads no Markdown, and works only from the list of what was written.
import ./samples { Sample, learner_edition, prose }

table Word | text: Str  | slug: Str {
  title    | "Notes"    | "notes"
  lower    | "notes"    | "notes"
  numbered | "notes-1"  | "notes-1"
  signs    | "(Notes?)" | "notes"
}

type Form = heading | html_heading | anchor

data Spot { word: Word, form: Form, is_kept: Bool, starts_cell: Bool }

type Spots = List<Spot> where it.size <= 6

fn Spot.source(self) -> Text {
  line = match @form {
    :heading => "## {@word.text}"
    :html_heading => "<h2>{@word.text}</h2>"
    :anchor => "<a id=\"{@word.text}\"></a>"
  }

  if @is_kept { "{line}\n\n" } else { "<!-- BEGIN HINT -->\n{line}\n\n<!-- END HINT -->\n" }
}

// Where each name leads, as a position in `spots`. Exact names come first, and then GitHub's.
fn positions(spots: [Spot], is_present: fn(Spot) -> Bool) -> Map<Text, Int> {
  var exact = List<(Text, Int)>(), slugs = List<(Text, Int)>()
  for at, spot in spots {
    if not is_present(spot) { continue }
    exact.push((spot.word.text, at))
    if spot.form == :anchor { continue }

    var slug = copy spot.word.slug, number = 0
    while slugs.any(((taken, _)) => taken == slug) {
      number += 1
      slug = "{spot.word.slug}-{number}"
    }

    slugs.push((slug, at))
  }

  var found = Map<Text, Int>()
  for (name, at) in exact + slugs { _ = found.get_or_insert(name, at) }
  found
}

test "a link leads where it did or is reported, and only goes if its target does" (spots: Spots) {
  before = positions(spots, _ => true)
  after = positions(spots, spot => spot.is_kept)
  names = before.keys()

  var cells: List<Sample> = [prose(names.map(name => "[a](#{name})\n").join("")), prose("")]
  for spot in spots {
    if spot.starts_cell { cells.push(prose("")) }
    cells[cells.size - 1].source += spot.source()
  }

  built = learner_edition(cells, [:hint])
  for at, name in names {
    target = before[name]
    line = built.notebook.cells[0].lines[at]
    is_reported = built.reports.any(report => report.place.line == at)
    if not spots[target].is_kept {
      expect line == "a" and is_reported
    } else if after.get(name) == target {
      expect line == "[a](#{name})" and not is_reported
    } else if after.values().has(target) {
      new_name = line.trim_prefix("[a](#").trim_suffix(")").percent_decode_lenient().utf8_lossy()
      expect after.get(new_name) == target and not is_reported
    } else {
      expect line == "[a](#{name})" and is_reported  // No name leads there any more.
    }
  }
}
