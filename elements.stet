// Reads the elements of an XML document in order, with their attributes. Text isn't kept, and
// namespaces aren't resolved, since a glyph's outline has neither.

import scan

pub data Invalid { line: Int, reason: Text }

// A part of the document, as offsets in bytes.
pub data Span { start: Int, end: Int }

data Attribute { value: Str, offset: Size }

pub type Reader {
  scanner: scan.Scanner,
  // The names of the elements that have begun and not ended, from the root down.
  open: List<Str> = [],
  has_root: Bool = false,
  // These four are about the latest start tag. The attributes' values are as they're written.
  pub readonly name: Str = "",
  attributes: Map<Str, Attribute> = Map(),
  pub readonly tag_offset: Size = 0,
  is_self_closing: Bool = false,
}

const spaces = ascii_set(" \t\r\n")
const name_ends = ascii_set(" \t\r\n<>/=\"'&")

pub fn Reader.new(source: Str) -> Reader {
  var scanner = scan.new(source)
  _ = scanner.eat("\u{feff}")
  Reader { scanner }
}

// The number of bytes that haven't been read.
pub spec fn Reader.remaining(self) -> Int { @scanner.rest.size }

// Once `next_child` has returned false, this is where that element ends.
pub fn Reader.offset(self) -> Size { @scanner.offset() }

// Moves to the next child of the open element at `depth`, past whatever is left of the child
// before. Returns false once that element has ended. The root is at depth 1, and is the child of 0.
// Text among the children is refused, unless the element `holds_text`.
pub fn Reader.next_child(edit self, depth: Size, holds_text: Bool = false) -> Bool fails Invalid {
  claim terminates
  claim if succeeds {
    @remaining() <= old @remaining() - if result { 1 } else { 0 }
  }

  if replace(edit @is_self_closing, false) { _ = @open.pop() }

  while @open.size >= depth {
    invariant @remaining() <= old @remaining()
    decreases @remaining()

    may_have_text = holds_text or @open.size > depth
    @skip_text(is_allowed: may_have_text)
    if @scanner.is_at_end() {
      if @has_root and @open.is_empty() { return false }
      fail @syntax_error("the document ends too soon")
    }

    if @scanner.eat("<!--") {
      // A comment that has lost its end would otherwise swallow all the tags up to the next one.
      if @read_until("-->").contains("<!--") {
        fail @syntax_error("a comment isn't closed before the next one")
      }
    } else if @scanner.eat("<?") {
      _ = @read_until("?>")
    } else if may_have_text and @scanner.eat("<![CDATA[") {
      _ = @read_until("]]>")
    } else if not @has_root and @scanner.eat("<!DOCTYPE") {
      // Its own declarations could add attributes or elements, which would be missed here.
      if @read_until(">").has('[') { fail @syntax_error("the DOCTYPE has declarations") }
    } else if @scanner.eat("</") {
      @read_end_tag()
    } else {
      @read_start_tag()
      if @open.size == depth + 1 { return true }
      if replace(edit @is_self_closing, false) { _ = @open.pop() }
    }
  }

  false
}

// Returns the value of one of the latest start tag's attributes.
pub fn Reader.attribute(self, name: Str) -> Text? fails Invalid {
  (start, references) = (try @attributes.get(name)).value.cut('&')
  var value: Text = start
  for piece in (references else return value).split('&') {
    (reference, rest) = piece.cut(';')
    (some(char), some(text)) = (character(reference), rest)
      else fail @error("the attribute {name} has an & that doesn't stand for a character")

    value.push_char(char)
    value.add(text)
  }

  value
}

// Returns where that value is written, between its quotes.
pub fn Reader.attribute_span(self, name: Str) -> Span? {
  attribute = try @attributes.get(name)
  Span { start: attribute.offset, end: attribute.offset + attribute.value.size }
}

// Returns the first of the latest start tag's attributes that isn't one of `known`.
pub fn Reader.unknown_attribute(self, known: [Text]) -> Str? {
  for name, _ in @attributes {
    if not known.has(name) { return name }
  }

  none
}

// Returns a failure that's about the latest start tag.
pub fn Reader.error(self, reason: Str) -> Invalid {
  Invalid { line: scan.position(@scanner.text, @tag_offset).line, reason }
}

fn Reader.syntax_error(self, reason: Str) -> Invalid {
  Invalid { line: scan.position(@scanner.text, @scanner.offset()).line, reason }
}

// Text among the children that are being read is refused, since it may be a tag that lost its <.
fn Reader.skip_text(edit self, is_allowed: Bool) {
  if is_allowed { _ = @scanner.eat_until('<') } else { @scanner.skip_while(spaces) }
  if @scanner.peek_byte() is some(byte) and byte != '<' {
    fail @syntax_error("text doesn't belong here")
  }
}

fn Reader.read_start_tag(edit self) {
  claim terminates
  claim if succeeds { @remaining() < old @remaining() }

  if @has_root and @open.is_empty() {
    fail @syntax_error("more than one root element, or text outside the root element")
  }

  @tag_offset = @scanner.offset()
  @require_next("<")
  @name = @read_name()
  @open.push(@name)
  @has_root = true
  @attributes.clear()
  loop {
    invariant @remaining() < old @remaining()
    decreases @remaining()

    if @scanner.eat_token(">") { return }
    if @scanner.eat("/") { break }

    name = @read_name()
    @require_next("=")
    quote = if @scanner.eat_token("'") {
      "'"
    } else {
      @require_next("\"")
      "\""
    }

    offset = @offset()
    value = @read_until(quote)

    // A value that has lost its closing quote would otherwise swallow the next tag.
    if value.has('<') { fail @error("the attribute {name} has a < in it") }
    if @attributes.has(name) { fail @error("the attribute {name} is repeated") }
    @attributes[name] = Attribute { value, offset }
  }

  @require_next(">")
  @is_self_closing = true
}

fn Reader.read_end_tag(edit self) {
  name = @read_name()
  @require_next(">")
  if @open.pop() != name {
    fail @syntax_error("</{name}> doesn't end the element that's open")
  }
}

fn Reader.read_name(edit self) -> Str {
  name = @scanner.eat_until_one_of(name_ends)
  if name.is_empty() { fail @expected("a name") }
  name
}

// Returns what comes before `end`, and moves past both.
fn Reader.read_until(edit self, end: Str) -> Str {
  text = @scanner.eat_until_text(end)
  @require_next(end)
  text
}

fn Reader.require_next(edit self, token: Str) {
  if not @scanner.eat_token(token) { fail @expected(token) }
}

fn Reader.expected(self, what: Str) -> Invalid {
  @syntax_error(if @scanner.is_at_end() { "the document ends too soon" } else { "expected {what}" })
}

// Returns the character that `&reference;` stands for.
fn character(reference: Str) -> Char? {
  match reference {
    "amp" => '&'
    "lt" => '<'
    "gt" => '>'
    "quot" => '"'
    "apos" => '\''
    else => {
      number = try reference.strip_prefix("#")
      code = if number.strip_prefix("x") is some(hex) {
        hex.parse_digits(16)
      } else {
        number.parse_digits(10)
      }

      Char.of(try u32.of(try code))
    }
  }
}
