// Divides one cell's Markdown into blocks, by the rules of CommonMark and GitHub's tables.
import ./masks { run_size }
import ./html_tags
import ../spans { Span }

pub type Kind = paragraph | heading | underlined_heading | table_cell | html

// Its lines leave out indentation, quotation signs, bullets and a heading's own signs.
pub data Block { kind: Kind, lines: List<Span> }

pub fn Block.span(self) -> Span {
  Span { start: @lines[0].start, end: @lines[@lines.size - 1].end }
}

// Code and horizontal rules aren't returned, since they hold no syntax.
pub fn find_blocks(text: Str) -> List<Block> { read_all(text).blocks }

// `info` is what follows its opening signs. `lines` spans the lines of its code.
pub data Fence { info: Text, lines: Span }

pub fn find_fences(text: Str) -> List<Fence> { read_all(text).fences }

fn read_all(text: Str) -> Reader {
  var reader = Reader {}
  for line in spans.line_spans(text) {
    reader.line_count += 1
    reader.read_line(text, line)
  }

  reader
}

type Container = quotation | list_item(indent: Int)

// What the next line may continue. HTML with no closing text ends at a blank line.
type Leaf = nothing | paragraph | rows | fence(sign: u8, size: Size) | html(closing: Text?)

type Reader {
  blocks: List<Block> = [],
  fences: List<Fence> = [],
  containers: List<Container> = [],
  leaf: Leaf = :nothing,
  line_count: Size = 0,  // This includes the line that's being read.
}

// markdown-it has the same limit, which keeps the reading from being quadratic.
const max_nesting = 100

fn Reader.read_line(edit self, text: [u8], span: Span) {
  var line = Cursor(text, span), depth = 0
  while depth < @containers.size and line.continue_in(@containers[depth]) { depth += 1 }
  if depth == @containers.size and @continue_leaf(text, line) { return }

  while depth < max_nesting
      and line.open_container(@leaf == :paragraph and depth == @containers.size)
        is some(container) {
    @containers.truncate(depth)
    @containers.push(container)
    @leaf = :nothing
    depth += 1
  }

  opening = line.opening(@leaf == :paragraph)
  if @leaf == :paragraph and opening is :text | :indented {
    @extend_block(line)  // A paragraph goes on even without its containers' signs.
  } else if @leaf == :rows and opening == :text and depth == @containers.size {
    @add_row(text, line.span())
  } else {
    @containers.truncate(depth)
    @start_leaf(opening, line)
  }
}

// Returns whether the open leaf takes the line, whatever else it could have begun.
fn Reader.continue_leaf(edit self, text: [u8], line: Cursor) -> Bool {
  signs = line.signs()
  match @leaf {
    :fence(sign, size) => if signs.size >= size and is_run_of(signs, sign) {
      @leaf = :nothing
    } else {
      @fences[@fences.size - 1].lines.end = @line_count
    }
    :html(none) if line.rest.is_empty() => return false
    :html(closing) => {
      @leaf = html_after(line, closing)
      @extend_block(line)
    }
    :paragraph if is_run_of(signs, '=') or is_run_of(signs, '-') => {
      @last_block().kind = :underlined_heading
      @leaf = :nothing
    }
    :paragraph if is_table_rule(signs) => return @start_table(text, line)
    :paragraph | :rows | :nothing => return false
  }

  true
}

fn Reader.start_leaf(edit self, opening: Opening, line: Cursor) {
  @leaf = match opening {
    :blank | :indented | :rule => :nothing
    :fence(sign, size) => {
      @fences.push(Fence {
        info: line.rest[size..].utf8_lossy(),
        lines: Span { start: @line_count, end: @line_count },
      })

      :fence(sign, size)
    }
    :heading(title) => {
      @blocks.push(Block { kind: :heading, lines: [title] })
      :nothing
    }
    :html(closing) => {
      @blocks.push(Block { kind: :html, lines: [line.span()] })
      html_after(line, closing)
    }
    :text => {
      @blocks.push(Block { kind: :paragraph, lines: [line.span()] })
      :paragraph
    }
  }
}

fn html_after(line: Cursor, closing: Text?) -> Leaf {
  if closing is some(end) and line.rest.lower_ascii().contains(end) {
    :nothing
  } else {
    :html(closing)
  }
}

fn Reader.last_block(self) -> edit Block { @blocks[@blocks.size - 1] }

fn Reader.extend_block(edit self, line: Cursor) { @last_block().lines.push(line.span()) }

// The paragraph's last line becomes a header, if it has as many cells as the rule below it.
fn Reader.start_table(edit self, text: [u8], rule: Cursor) -> Bool {
  edit lines = @last_block().lines
  header = lines[lines.size - 1]
  if cells(text, header).size != cells(text, rule.span()).size { return false }
  _ = lines.pop()
  if lines.is_empty() { _ = @blocks.pop() }
  @add_row(text, header)
  @leaf = :rows
  true
}

fn Reader.add_row(edit self, text: [u8], row: Span) {
  for cell in cells(text, row) { @blocks.push(Block { kind: :table_cell, lines: [cell] }) }
}

fn cells(text: [u8], row: Span) -> List<Span> {
  var found = List<Span>(), start = row.start
  for at in row.start..row.end {
    if text[at] != '|' or text.get(at - 1) == '\\' { continue }
    if at > row.start { found.push(Span { start, end: at }) }
    start = at + 1
  }

  if start < row.end { found.push(Span { start, end: row.end }) }
  found
}

fn is_run_of(signs: [u8], sign: u8) -> Bool {
  0 < signs.size and run_size(signs, sign) == signs.size
}

fn is_table_rule(signs: [u8]) -> Bool {
  signs.has('|') and signs.has('-') and signs.all(sign => "|-: \t".bytes.has(sign))
}

fn is_horizontal_rule(signs: [u8]) -> Bool {
  signs.first() is some('-' | '*' | '_')
    and signs.all(sign => sign == signs[0] or sign.is_space())
    and signs.count(sign => sign == signs[0]) >= 3
}

// The part of a line that's still to be read, with no white space at either end. `rest` is at the
// offset `start`, in `column`. Its containers account for the columns up to `margin`.
type Cursor { rest: [u8], start: Size, column: Int = 0, margin: Int = 0 }

const tab_width = 4
const code_indent = 4

fn Cursor.new(text: [u8], line: Span) -> Cursor {
  var cursor = Cursor { rest: text[line.start..line.end].trim_end(), start: line.start }
  cursor.pass(0)
  cursor
}

// Moves past some signs, and the white space after them.
fn Cursor.pass(edit self, sign_count: Size) {
  @column += sign_count
  @margin = @column
  var at = sign_count
  while @rest.get(at) is some(' ' | '\t') {
    @column += if @rest[at] == '\t' { tab_width - @column % tab_width } else { 1 }
    at += 1
  }

  @rest = @rest[at..]
  @start += at
}

fn Cursor.span(self) -> Span { Span { start: @start, end: @start + @rest.size } }

fn Cursor.indent(self) -> Int { @column - @margin }

// Signs that are indented like code mean nothing.
fn Cursor.signs(self) -> [u8] {
  if @indent() < code_indent { @rest } else { @rest[..0] }
}

fn Cursor.continue_in(edit self, container: Container) -> Bool {
  match container {
    :quotation if @signs().first() == '>' => {
      @pass(1)
      @margin += min(@indent(), 1)
    }
    :list_item(indent) if @rest.is_empty() or @indent() >= indent => @margin += indent
    :quotation | :list_item(_) => return false
  }

  true
}

fn Cursor.open_container(edit self, is_in_paragraph: Bool) -> Container? {
  if @continue_in(:quotation) { return :quotation }

  size = try bullet_size(@signs())
  may_interrupt = size < @rest.size and (size == 1 or @rest[..size - 1].to_int() == 1)
  if is_horizontal_rule(@rest) or (is_in_paragraph and not may_interrupt) { return none }

  outer_margin = @margin
  @pass(size)
  @margin += if 1 <= @indent() <= code_indent { @indent() } else { 1 }
  :list_item(@margin - outer_margin)
}

const digits = ascii_set("0123456789")

fn bullet_size(signs: [u8]) -> Size? {
  at = signs.skip(0, digits)
  is_sign = if at == 0 {
    signs.get(0) is some('-' | '*' | '+')
  } else {
    signs.get(at) is some('.' | ')')
  }

  if is_sign and signs.get(at + 1) is none | some(' ' | '\t') { at + 1 } else { none }
}

type Opening =
  | blank
  | indented
  | rule
  | fence(sign: u8, size: Size)
  | heading(title: Span)
  | html(closing: Text?)
  | text

fn Cursor.opening(self, is_in_paragraph: Bool) -> Opening {
  sign = @rest.first() else return :blank
  if @indent() >= code_indent { return :indented }
  size = run_size(@rest, sign)
  match sign {
    '~' if size >= 3 => :fence(sign, size)
    '`' if size >= 3 and not @rest[size..].has('`') => :fence(sign, size)
    '#' if size <= 6 and @rest.get(size) is none | some(' ' | '\t') => :heading(@title(size))
    '<' => html_opening(@rest, is_in_paragraph)
    else => if is_horizontal_rule(@rest) { :rule } else { :text }
  }
}

// "## Title ##" has the title "Title", but "## C#" has "C#".
fn Cursor.title(self, level: Size) -> Span {
  bare = @rest.trim_end_chars("#")
  size = if bare.last() is some(' ' | '\t') { bare.size } else { @rest.size }
  Span { start: @start + level, end: @start + size }
}

fn html_opening(line: [u8], is_in_paragraph: Bool) -> Opening {
  if line.starts_with("<!--") { return :html("-->") }

  is_end_tag = line.starts_with("</")
  rest = line[if is_end_tag { 2 } else { 1 }..]
  name = rest[..rest.find_in(name_stops) else rest.size].utf8_lossy().lower_ascii()
  if not is_end_tag and name is "pre" | "script" | "style" | "textarea" {
    return :html("</{name}>")
  }

  is_lone_tag =
    html_tags.read_tag(line, 0) is some(tag) and tag.is_well_formed and tag.span.end == line.size
  if block_elements.words().has(name) or (is_lone_tag and not is_in_paragraph) {
    :html(none)
  } else {
    :text
  }
}

const name_stops = ascii_set(" \t/>")

const block_elements = """
  address article aside base basefont blockquote body caption center col colgroup dd details dialog
  dir div dl dt fieldset figcaption figure footer form frame frameset h1 h2 h3 h4 h5 h6 head header
  hr html iframe legend li link main menu menuitem nav noframes ol optgroup option p param search
  section summary table tbody td tfoot th thead title tr track ul
  """
