// Recognizes the tags and the marker comments that an instructor writes.
import unicode
import ./quotes { Quotations }
import ./spans { Span }

pub type Kind = solution | hint | optional | starter

pub type Marker = begin(Kind) | end(Kind)

// What a line is.
pub type Meaning =
  | marker(Marker)  // A comment on a line of its own, with no words but the marker's two.
  | slip(Slip)      // Probably meant as a marker. Taking it for text could publish a solution.
  | mention         // Text that has a marker's words directly inside quotes.
  | text

pub data Slip { meant: Marker, fault: Fault }

pub type Fault =
  | not_alone      // A marker's words aren't alone in a comment: "x = 1  # BEGIN SOLUTION".
  | misremembered  // The words or the style of comment are wrong: "# SOLUTION START".

// Every style is accepted in every cell, since a magic or a code fence can change the language.
const comment_signs: List<Text> = ["#", "//", "/*", "--", "%", ";", "<!--", "(*", "!", "==="]

// Markdown shows nothing for a link's definition, so people use one as a comment.
const link_comment_signs: List<Text> = ["[//]:", "[comment]:"]

const block_comments: List<(Text, Text)> = [
  ("/*", "*/"),
  ("<!--", "-->"),
  ("(*", "*)"),
  ("#=", "=#"),
  ("#|", "|#"),
]

pub fn Kind.marker_word(self) -> Text { @name.upper_ascii() }

pub fn Marker.spelling(self) -> Text {
  match self {
    :begin(kind) => "BEGIN {kind.marker_word()}"
    :end(kind) => "END {kind.marker_word()}"
  }
}

// Reads a tag, or the second word of a marker, in any case and with or without a final s.
pub fn kind_named(word: Str) -> Kind? {
  visible = unicode.trim_where(word, c => c.is_space() or unicode.is_default_ignorable(c))
  Kind.from_name(visible.lower_ascii().trim_suffix("s"))
}

// A tag such as "solution, hint" was probably meant as two.
pub fn is_run_together(tag: Str) -> Bool {
  pieces = unicode.split_where(tag, c => c == ',' or c.is_space())
  kind_named(tag) is none and pieces.any(piece => kind_named(piece) == :solution)
}

pub fn parse(line: Str) -> Meaning {
  lower = line.lower_ascii()
  if not Kind.all.any(kind => lower.contains(kind.name)) { return :text }

  wording = Wording(line)
  if wording.marker() is some(marker) { return :marker(marker) }
  if wording.slip() is some(slip) { return :slip(slip) }
  if wording.has_mention() { :mention } else { :text }
}

// A line, taken apart. A pair is two neighboring words, and goes by the position of the first.
data Wording { trimmed: Str, words: List<Word>, quotations: Quotations, is_comment: Bool }

fn Wording.new(line: Str) -> Wording {
  trimmed = unicode.trim(line)
  Wording {
    trimmed,
    words: split_words(line),
    quotations: Quotations(line),
    is_comment: comment_signs.any(sign => trimmed.starts_with(sign)),
  }
}

fn Wording.marker(self) -> Marker? {
  if not @is_two_word_comment() or @is_quoted(0) or goes_past_comment(@trimmed) { return none }
  @marker_at(0)
}

fn Wording.slip(self) -> Slip? {
  stray = @stray_marker()
  misremembered = @misremembered_marker()

  // A line can be both. "# BEGIN SOLUTION 2" only has to lose its number, but
  // "[//]: # (BEGIN SOLUTION)" needs another style of comment.
  if stray is some(meant) and (misremembered is none or @is_comment) {
    return Slip { meant, fault: :not_alone }
  }

  Slip { meant: try misremembered, fault: :misremembered }
}

fn Wording.has_mention(self) -> Bool {
  for pair in 0..@words.size - 1 {
    if @marker_at(pair) is not none and @is_quoted(pair) { return true }
  }

  false
}

// The first marker that seems to be meant by a line that isn't one.
fn Wording.stray_marker(self) -> Marker? {
  for pair in 0..@words.size - 1 {
    if @marker_at(pair) is some(marker) {
      // "## `END HINT`" could be a heading or a marker, and either guess could do harm.
      if @is_two_word_comment() { return marker }
      if @is_quoted(pair) { continue }
      if @stands_out(marker, pair) { return marker }
    }

    if kind_begun(@words[pair], @words[pair + 1]) is some(kind) { return :begin(kind) }
  }

  none
}

// Whether a marker's own two words are set like a marker. In lower case they're often plain
// English, as in "# end optional arguments", so then only a solution's are held against the line.
fn Wording.stands_out(self, marker: Marker, pair: Size) -> Bool {
  first = @words[pair]
  is_in_capitals = @words[pair..pair + 2].all(word => word.text == word.text.upper_ascii())
  starts_comment = comment_signs.any(sign => first.before.contains(sign))

  // "**End solution 2**" has no other words, unlike a sentence that finishes with "end solution".
  is_whole_line =
    pair == 0 and first.has_only_spaces_after() and @words[2..].all(word => word.text[0].is_digit())

  match marker {
    :begin(:solution) => is_in_capitals or starts_comment
    :end(:solution) => is_in_capitals or starts_comment or is_whole_line
    else => is_in_capitals
  }
}

// A BEGIN counts even where it doesn't stand out, and a label may touch its words, as in
// "# Q1BEGIN SOLUTION". That doesn't go for an END, which would catch "BACKEND SOLUTION".
fn kind_begun(first: Word, second: Word) -> Kind? {
  verb = first.text.last_bytes("begin".size)
  if not (verb.equals_no_case_ascii("begin") and first.has_only_spaces_after()) { return none }
  if second.text.lower_ascii().starts_with("solution") { return :solution }
  Kind.all.first_where(kind => verb == "BEGIN" and second.text.starts_with(kind.marker_word()))
}

table Verb | meant: Marker {
  begin    | :begin(:solution)
  start    | :begin(:solution)
  end      | :end(:solution)
  stop     | :end(:solution)
}

// The marker that a comment's words are near to. Like a marker's, the two may be joined.
fn Wording.misremembered_marker(self) -> Marker? {
  words = try @comment_words()
  phrase = words.flat_map(word => without_numbers(word.text)).join(" ").lower_ascii()
  for verb in Verb.all {
    noun = phrase.strip_prefix(verb.name) else phrase.strip_suffix(verb.name) else continue
    if kind_named(noun) == :solution { return verb.meant }
  }

  none
}

// A number's suffix goes with it, as in 1a and 2nd, but a word that's joined to it stays.
fn without_numbers(word: Str) -> List<Str> {
  pieces = unicode.split_where(word, unicode.is_digit)
  if pieces == [word] { pieces } else { pieces.filter(piece => piece.size > "nd".size) }
}

// The word in "[comment]:" is part of its sign.
fn Wording.comment_words(self) -> [Word]? {
  if @is_comment { return @words }
  for sign in link_comment_signs {
    if @trimmed.first_bytes(sign.size).equals_no_case_ascii(sign) {
      return @words[split_words(sign).size..]
    }
  }

  none
}

fn Wording.is_two_word_comment(self) -> Bool { @is_comment and @words.size == 2 }

fn Wording.marker_at(self, pair: Size) -> Marker? {
  marker_named(@words[pair].text, @words[pair + 1].text)
}

fn Wording.is_quoted(self, pair: Size) -> Bool {
  first = @words[pair]
  second = @words[pair + 1]
  words = Span { start: first.span.start, end: second.span.end }
  around = Span { start: words.start - first.before.size, end: words.end + second.after.size }
  @quotations.hold(words, around)
}

fn marker_named(first: Str, second: Str) -> Marker? {
  if first.equals_no_case_ascii("begin") { return :begin(try kind_named(second)) }
  if first.equals_no_case_ascii("end") { return :end(try kind_named(second)) }
  none
}

// A marker's line is removed whole, which would lose the brace in "/* END SOLUTION */ }".
fn goes_past_comment(trimmed: Str) -> Bool {
  block_comments.any(((opening, closing)) => {
    trimmed.strip_prefix(opening) is some(comment)
      and comment.cut_text(closing).1 is some(rest)
      and not rest.is_blank()
  })
}

// A word or a number, with the spaces and signs on each side of it.
data Word { before: Str, text: Str, after: Str, span: Span }

fn Word.has_only_spaces_after(self) -> Bool {
  not @after.is_empty() and unicode.trim(@after).is_empty()
}

fn split_words(line: Str) -> List<Word> {
  var words = List<Word>()
  start = unicode.split_prefix_where(line, c => not is_word_char(c))
  var before = start.0, rest = start.1
  while not rest.is_empty() {
    (text, tail) = split_first_word(rest)
    (after, next) = unicode.split_prefix_where(tail, c => not is_word_char(c))
    span = Span { start: line.size - rest.size, end: line.size - tail.size }
    words.push(Word { before, text, after, span })
    before = after
    rest = next
  }

  words
}

// BeginSolution1 is read like Begin Solution 1.
fn split_first_word(text: Str) -> (Str, Str) {
  (word, rest) = unicode.split_prefix_where(text, c => c is 'a'..='z' | 'A'..='Z')
  if word.is_empty() { return unicode.split_prefix_where(text, is_word_char) }
  for size in ["begin".size, "end".size] {
    if size < word.size and marker_named(word[..size], word[size..]) is not none {
      return (text[..size], text[size..])
    }
  }

  (word, rest)
}

fn is_word_char(c: Char) -> Bool { unicode.is_letter(c) or unicode.is_digit(c) }
