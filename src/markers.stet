// Recognizes the tags and the marker comments that an instructor writes.
import unicode
import ./markdown { Span }
import ./quotes { Quotations }

pub type Kind = solution | hint | optional | starter

pub type Marker = begin(Kind) | end(Kind)

// A line that was probably meant as a marker. Taking it for text could publish a solution.
pub data Malformed { meant: Marker }

// The same, where the words or the style of comment are what's wrong, as in "# SOLUTION START".
pub data Misremembered { meant: Marker }

// Every style is accepted in every cell, since a magic or a code fence can change the language.
const comment_signs: List<Text> = ["#", "//", "/*", "--", "%", ";", "<!--", "(*", "!", "==="]

// Markdown shows nothing for a link's definition, so people use one as a comment.
const link_comment_signs: List<Text> = ["[//]:", "[comment]:"]

const block_comments: List<(Text, Text)> = [
  ("/*", "*/"),
  ("<!--", "-->"),
  ("(*", "*)"),
  ("#=", "=#"),
  ("#|", "|#"),
]

pub fn Kind.marker_word(self) -> Text { @name.upper_ascii() }

pub fn Marker.spelling(self) -> Text {
  match self {
    :begin(kind) => "BEGIN {kind.marker_word()}"
    :end(kind) => "END {kind.marker_word()}"
  }
}

// Reads a tag, or the second word of a marker, in any case and with or without a final s.
pub fn kind_named(word: Str) -> Kind? {
  visible = unicode.trim_where(word, c => c.is_space() or unicode.is_default_ignorable(c))
  Kind.from_name(visible.lower_ascii().trim_suffix("s"))
}

// A tag such as "solution, hint" was probably meant as two.
pub fn is_run_together(tag: Str) -> Bool {
  pieces = unicode.split_where(tag, c => c == ',' or c.is_space())
  kind_named(tag) is none and pieces.any(piece => kind_named(piece) == :solution)
}

// A marker is a comment on a line of its own, with no words but the marker's two.
pub fn parse(line: Str) -> Marker? {
  lower = line.lower_ascii()
  if not Kind.all.any(kind => lower.contains(kind.name)) { return none }

  for sign in link_comment_signs {
    if unicode.trim(lower).strip_prefix(sign) is some(comment) {
      refuse_misremembered(split_words(comment))
    }
  }

  words = split_words(line)
  quotations = Quotations(line)
  for at in 1..words.size {
    first = words[at - 1]
    second = words[at]
    marker = marker_named(first.text, second.text) else {
      refuse_beginning(first, second)
      continue
    }

    is_mention = is_quoted(first, second, quotations)
    if words.size == 2 and starts_with_comment(line) {
      // "## `END HINT`" could be a heading or a marker, and either guess could do harm.
      if is_mention or goes_past_comment(line) { fail Malformed { meant: marker } }
      return marker
    }

    if is_mention { continue }
    refuse_beginning(first, second)
    if is_meant_as_marker(first, second) or announces_end(marker, words, at - 1) {
      fail Malformed { meant: marker }
    }
  }

  if starts_with_comment(line) { refuse_misremembered(words) }
  none
}

// A word or a number, with the spaces and signs on each side of it.
data Word { before: Str, text: Str, after: Str, span: Span }

fn Word.has_only_spaces_after(self) -> Bool {
  not @after.is_empty() and unicode.trim(@after).is_empty()
}

fn split_words(line: Str) -> List<Word> {
  var words = List<Word>()
  start = unicode.split_prefix_where(line, c => not is_word_char(c))
  var before = start.0, rest = start.1
  while not rest.is_empty() {
    (text, tail) = split_first_word(rest)
    (after, next) = unicode.split_prefix_where(tail, c => not is_word_char(c))
    span = Span { start: line.size - rest.size, end: line.size - tail.size }
    words.push(Word { before, text, after, span })
    before = after
    rest = next
  }

  words
}

// BeginSolution1 is read like Begin Solution 1.
fn split_first_word(text: Str) -> (Str, Str) {
  (word, rest) = unicode.split_prefix_where(text, c => c is 'a'..='z' | 'A'..='Z')
  if word.is_empty() { return unicode.split_prefix_where(text, is_word_char) }
  for size in ["begin".size, "end".size] {
    if size < word.size and marker_named(word[..size], word[size..]) is not none {
      return (text[..size], text[size..])
    }
  }

  (word, rest)
}

fn is_word_char(c: Char) -> Bool { unicode.is_letter(c) or unicode.is_digit(c) }

fn marker_named(first: Str, second: Str) -> Marker? {
  if first.equals_no_case_ascii("begin") { return :begin(try kind_named(second)) }
  if first.equals_no_case_ascii("end") { return :end(try kind_named(second)) }
  none
}

fn starts_with_comment(line: Str) -> Bool {
  comment_signs.any(sign => unicode.trim(line).starts_with(sign))
}

// A marker's line is removed whole, which would lose the brace in "/* END SOLUTION */ }".
fn goes_past_comment(line: Str) -> Bool {
  block_comments.any(((opening, closing)) => {
    unicode.trim(line).strip_prefix(opening) is some(comment)
      and comment.cut_text(closing).1 is some(rest)
      and not rest.is_blank()
  })
}

fn is_quoted(first: Word, second: Word, quotations: Quotations) -> Bool {
  words = Span { start: first.span.start, end: second.span.end }
  around = Span { start: words.start - first.before.size, end: words.end + second.after.size }
  quotations.hold(words, around)
}

// Decides about a marker's two words in a line that isn't a marker. In lower case they're often
// plain English, as in "# end optional arguments", so only a solution's are held against the line.
fn is_meant_as_marker(first: Word, second: Word) -> Bool {
  is_in_capitals = [first.text, second.text].all(text => text == text.upper_ascii())
  starts_comment = comment_signs.any(sign => first.before.contains(sign))
  is_in_capitals or (starts_comment and kind_named(second.text) == :solution)
}

// A label may touch a BEGIN's words, as in "# Q1BEGIN SOLUTION". That doesn't go for an END, which
// would catch "BACKEND SOLUTION".
fn refuse_beginning(first: Word, second: Word) {
  verb = first.text.last_bytes("begin".size)
  if not (verb.equals_no_case_ascii("begin") and first.has_only_spaces_after()) { return }
  for kind in Kind.all {
    is_in_capitals = verb == "BEGIN" and second.text.starts_with(kind.marker_word())
    is_solution = kind == :solution and second.text.lower_ascii().starts_with(kind.name)
    if is_in_capitals or is_solution { fail Malformed { meant: :begin(kind) } }
  }
}

// "**End solution 2**" needs no comment sign or capitals to be meant as a marker. But a sentence
// may finish with "end solution".
fn announces_end(marker: Marker, words: [Word], first: Size) -> Bool {
  marker == :end(:solution)
    and first == 0
    and words[0].has_only_spaces_after()
    and words[2..].all(word => word.text[0].is_digit())
}

table Verb | meant: Marker {
  begin    | :begin(:solution)
  start    | :begin(:solution)
  end      | :end(:solution)
  stop     | :end(:solution)
}

// `words` are those of a comment that isn't a marker. Like a marker's, the two may be joined.
fn refuse_misremembered(words: [Word]) {
  phrase = words.flat_map(word => without_numbers(word.text)).join(" ").lower_ascii()
  for verb in Verb.all {
    noun = phrase.strip_prefix(verb.name) else phrase.strip_suffix(verb.name) else continue
    if kind_named(noun) == :solution { fail Misremembered { meant: verb.meant } }
  }
}

// A number's suffix goes with it, as in 1a and 2nd, but a word that's joined to it stays.
fn without_numbers(word: Str) -> List<Str> {
  pieces = unicode.split_where(word, unicode.is_digit)
  if pieces == [word] { pieces } else { pieces.filter(piece => piece.size > "nd".size) }
}
