// Reads an XML document into a tree. It has no DTDs, and doesn't resolve namespaces.
import scan

// Something wrong with a document, either as XML or in what it says.
pub data Error { line: Int, message: Text }

pub data Element {
  name: Text,
  line: Int,
  attributes: Map<Text, Text>,
  children: List<Element> = [],
  text: Text = "",  // All of the text that's directly inside it
}

pub fn Element.error(self, problem: Str) -> Error {
  Error { line: @line, message: "<{@name}> {problem}" }
}

// Elements that have the root's namespace prefix lose it. Any others keep theirs, so that they
// can't be taken for the document's own.
//
// To save memory, an element whose name is in `unwanted` is checked, but kept with no children.
pub fn parse(bytes: [u8], unwanted: [Str] = []) -> Element {
  text = decode(bytes)
  var reader = Reader { input: scan.new(text), line_ends: find_line_ends(text), unwanted }
  reader.skip_outside_root()
  if reader.input.eat("<!DOCTYPE") { fail reader.error("a DOCTYPE isn't supported") }
  if not reader.input.eat("<") { fail reader.error("expected an XML element") }
  root = reader.read_element(is_wanted: true) catch TooDeep(_) {
    fail reader.error("elements nest too deeply")
  }

  reader.skip_outside_root()
  if not reader.input.is_at_end() { fail reader.error("there's more after the root element") }
  root
}

// Goes by the bytes and not the declaration, which exporters often get wrong. Only names can be
// affected by a wrong guess between UTF-8 and Latin-1, since markup and numbers are ASCII.
fn decode(bytes: [u8]) -> Text {
  match bytes {
    [0xff, 0xfe, ..] => Text.from_utf16(bytes[2..].chunks(2).map(pair => pair.le16(0) else 0xfffd))
    [0xfe, 0xff, ..] => Text.from_utf16(bytes[2..].chunks(2).map(pair => pair.be16(0) else 0xfffd))
    [0xef, 0xbb, 0xbf, ..] => bytes[3..].utf8_lossy()
    else => if bytes.utf8() is some(text) { copy text } else { Text.from_latin1(bytes) }
  }
}

// LF, CR LF and a lone CR each end one line. scan.LineIndex only knows LF.
fn find_line_ends(text: [u8]) -> List<Int> {
  var offsets = List<Int>()
  for at, byte in text {
    if byte == '\n' or (byte == '\r' and text.get(at + 1) is not some('\n')) { offsets.push(at) }
  }

  offsets
}

const spaces = ascii_set(" \t\r\n")

fn is_name_char(c: Char) -> Bool {
  c is 'a'..='z' | 'A'..='Z' | '0'..='9' | '_' | '-' | '.' | ':' or Int(c) > 127
}

// `root_prefix` includes its colon, and is none until the root's name has been read.
type Reader {
  input: scan.Scanner,
  line_ends: List<Int>,
  unwanted: [Str],
  root_prefix: Text? = none,
}

fn Reader.line_at(self, offset: Int) -> Int { 1 + @line_ends.partition_point(end => end < offset) }

fn Reader.line(self) -> Int { @line_at(@input.offset()) }

fn Reader.error_at(self, offset: Int, message: Str) -> Error {
  Error { line: @line_at(offset), message }
}

fn Reader.error(self, message: Str) -> Error { @error_at(@input.offset(), message) }

// What's missing from a tag belongs right after its last part, and not where the spaces end.
fn Reader.missing(self, what: Str) -> Error {
  @error_at(@input.text_since(0).trim_end().size, "expected {what}")
}

fn Reader.skip_outside_root(edit self) {
  loop {
    @input.skip_while(spaces)
    if not @skip_comment_or_instruction() { return }
  }
}

fn Reader.skip_comment_or_instruction(edit self) -> Bool {
  @read_section("<!--", "-->") is not none or @read_section("<?", "?>") is not none
}

// Returns the text between `start` and `end`, or none if `start` isn't next.
fn Reader.read_section(edit self, start: Str, end: Str) -> Text? {
  if not @input.eat(start) { return none }
  line = @line()
  text = @read_through(end)

  // Otherwise one that had lost its end would swallow the elements up to the next one's end.
  if text.contains(start) {
    fail Error { line, message: "a closing {end} is missing before the next {start}" }
  }

  text
}

// Returns the text before `end`, and moves past them both.
fn Reader.read_through(edit self, end: Str) -> Text {
  line = @line()
  text = copy @input.eat_until_text(end)
  if not @input.eat(end) { fail Error { line, message: "a closing {end} is missing" } }
  text
}

fn Reader.read_name(edit self) -> Text {
  name = copy @input.eat_chars_while(is_name_char)
  if name.is_empty() { fail @error("expected a name") }
  name
}

// Starts just after the element's <.
fn Reader.read_element(edit self, is_wanted: Bool) -> Element {
  max_depth 200

  line = @line()
  tag = @read_name()
  var element = Element { name: @local_name(tag), line, attributes: @read_attributes() }
  is_empty = @input.eat("/")
  if not @input.eat(">") { fail @missing("> to end <{tag}>") }
  if is_empty { return element }

  keeps_children = is_wanted and not @unwanted.has(element.name)
  loop {
    start = @input.offset()
    text = copy @input.eat_until('<')
    element.text.add(@unescape(text, start))
    if @input.is_at_end() { fail element.error("is never closed") }
    if @input.eat("</") { break }
    if @skip_comment_or_instruction() { continue }
    if @read_section("<![CDATA[", "]]>") is some(literal) {
      element.text.add(literal)
    } else if @input.eat("<") {
      child = @read_element(is_wanted: keeps_children)
      if keeps_children { element.children.push(child) }
    }
  }

  if @read_name() != tag or not @input.eat_token(">") { fail @missing("</{tag}>") }
  element
}

fn Reader.local_name(edit self, tag: Str) -> Text {
  if @root_prefix is some(prefix) { return tag.trim_prefix(prefix) }
  @root_prefix = if tag.cut(':') is (prefix, some(_)) { "{prefix}:" } else { "" }
  @local_name(tag)
}

fn Reader.read_attributes(edit self) -> Map<Text, Text> {
  var attributes = Map<Text, Text>()
  loop {
    @input.skip_while(spaces)
    if @input.peek_byte() is none | some('/' | '>' | '<') { return attributes }
    name = @read_name()
    if attributes.has(name) { fail @error("the attribute {name} is given twice") }
    if not @input.eat_token("=") { fail @missing("= after {name}") }
    quote = if @input.eat_token("\"") {
      "\""
    } else if @input.eat_token("'") {
      "'"
    } else {
      fail @missing("a quoted value for {name}")
    }

    start = @input.offset()
    value = @read_through(quote)

    // Otherwise a lost quote could swallow the elements that follow it.
    if value.find('<') is some(at) {
      fail @error_at(start + at, "the value of {name} contains a <")
    }

    attributes[name] = @unescape(value, start)
  }
}

// `start` is the offset of `escaped` in the document.
fn Reader.unescape(self, escaped: Str, start: Int) -> Text {
  var text = "", rest = escaped
  while rest.cut('&') is (before, some(reference)) {
    at = start + escaped.size - rest.size + before.size
    (name, some(after)) = reference.cut(';') else fail @error_at(at, "an & isn't escaped")
    text.add(before)
    text.push_char(referenced_char(name) else fail @error_at(at, "an & starts an unknown entity"))
    rest = after
  }

  text + rest
}

fn referenced_char(name: Str) -> Char? {
  match name {
    "lt" => '<'
    "gt" => '>'
    "amp" => '&'
    "quot" => '"'
    "apos" => '\''
    else => {
      number = try name.strip_prefix("#")
      code = if number.strip_prefix("x") is some(hex) {
        hex.parse_digits(16)
      } else {
        number.parse_digits(10)
      }

      Char.of(try u32.of(try code))
    }
  }
}
