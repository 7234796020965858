// Tells comments from code, in the languages that have // and /* */.

// For each line, whether it has nothing but comments and white space.
pub fn comment_lines(lines: [Text], can_nest: Bool) -> List<Bool> {
  // A /* that's never closed is something else, as in "!ls src/*".
  last_closing = lines.find_last_where(line => line.contains("*/"))
  var scanner = Scanner { can_nest }, found = List<Bool>()
  for at, line in lines {
    found.push(not scanner.finds_code(line, can_open: last_closing is some(last) and at <= last))
  }

  found
}

// What's open at the end of the lines that have been read.
data Scanner { can_nest: Bool, comment_depth: Int = 0, quote: Quote? = none }

table Quote | sign: Str | spans_lines: Bool {
  triple    | `"""`     | true
  backtick  | "`"       | true
  double    | `"`       | false
  single    | "'"       | false
}

fn Scanner.finds_code(edit self, line: [u8], can_open: Bool) -> Bool {
  var at = 0, has_code = false
  while at < line.size {
    rest = line[at..]
    may_open = can_open and @quote is none and (@comment_depth == 0 or @can_nest)
    if may_open and rest.starts_with("/*") {
      @comment_depth += 1
      at += 2
    } else if @comment_depth > 0 and rest.starts_with("*/") {
      @comment_depth -= 1
      at += 2
    } else if @comment_depth > 0 or rest[0].is_space() {
      at += 1
    } else if @quote is none and rest.starts_with("//") {
      break
    } else {
      has_code = true
      at += @read_code(rest)
    }
  }

  if @quote is some(open) and not open.spans_lines { @quote = none }
  has_code
}

// Reads an escape, a quote or one other byte, and returns its size.
fn Scanner.read_code(edit self, rest: [u8]) -> Int {
  if rest[0] == '\\' { return 2 }
  if @quote is some(open) {
    if not rest.starts_with(open.sign) { return 1 }
    @quote = none
    return open.sign.size
  }

  // An apostrophe with no partner is Rust's lifetime, or C++'s separator of digits.
  @quote = Quote.all.first_where(quote => {
    rest.starts_with(quote.sign) and (quote.spans_lines or rest[1..].contains(quote.sign))
  })

  @quote?.sign.size else 1
}
