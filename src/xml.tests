fn outline(element: Element) -> Text {
  attributes = element.attributes.map((name, value) => " {name}={value}").join("")
  "({element.name}{attributes}|{element.text.trim()}{element.children.map(outline).join("")})"
}

fn read(bytes: [u8]) -> Text {
  root = parse(bytes) catch e { return "{e.line}: {e.message}" }
  outline(root)
}

test "elements, attributes and text are read" {
  expect read(`<a x="1" y = '2>'><b/><c >3 4</c ></a>`) == "(a x=1 y=2>|(b|)(c|3 4))"
  expect read("<?xml version='1.0'?>\n<!-- <b> --><a>1<!-- <c/> -->2<?x <d/> ?></a><!---->\n")
    == "(a|12)"
  expect read("<a x='&lt;&#65;&#xe9;'>&amp;lt;<![CDATA[<b>&]]></a>") == "(a x=<Aé|&lt;<b>&)"
}

test "an element knows its line" {
  expect parse("\n<a>\r\n<b\n/>\n<c/></a>").children.map(child => child.line) == [3, 5]
}

test "only the root's prefix is dropped" {
  expect read("<x:a><x:b/><y:b/></x:a>") == "(a|(b|)(y:b|))"
  expect read("<a><y:b/></a>") == "(a|(y:b|))"
}

test "UTF-8, UTF-16 and Latin-1 are read" {
  latin1 = concat(["<a>", [0xe9], "</a>"])
  expect read(latin1) == "(a|é)"
  expect read(concat([[0xef, 0xbb, 0xbf], "<a>é</a>"])) == "(a|é)"
  expect read(concat([[0xff, 0xfe], latin1.flat_map(byte => [byte, 0])])) == "(a|é)"
  expect read(concat([[0xfe, 0xff], latin1.flat_map(byte => [0, byte])])) == "(a|é)"
}

test "malformed XML is refused, with its line" {
  expect read("") == "1: expected an XML element"
  expect read("<a>\n<b>") == "2: <b> is never closed"
  expect read("<a><b>\n</a>") == "2: expected </b>"
  expect read("<a/><a/>") == "1: there's more after the root element"
  expect read("<a x='1' x='2'/>") == "1: the attribute x is given twice"
  expect read("<a x=1/>") == "1: expected a quoted value for x"
  expect read("<a x/>") == "1: expected = after x"
  expect read("<a x='1/><b y='/>") == "1: the value of x contains a <"
  expect read("<a><!-- \n</a>") == "1: a closing --> is missing"
  expect read("<a>&more;</a>") == "1: an & starts an unknown entity"
  expect read("<a>&#xd800;</a>") == "1: an & starts an unknown entity"
  expect read("<a>b & c</a>") == "1: an & isn't escaped"
  expect read("<!DOCTYPE a><a/>") == "1: a DOCTYPE isn't supported"
  expect read("<a>".repeat(1000)) == "1: elements nest too deeply"
}

table Space       | text: Str {
  line_feed       | "\n"
  carriage_return | "\r"
  blank           | " "
}

// Puts the spaces at each ~, and removes the ^. Returns that text, and the line that the ^ was on.
fn spread_out(pattern: Str, drawn: [Space]) -> (Text, Int) {
  text = pattern.replace("~", drawn.map(space => space.text).join(""))
  before = text.cut('^').0
  (text.replace("^", ""), 1 + before.count("\n") + before.count("\r") - before.count("\r\n"))
}

test "an element's line is that of its <, whatever line ends come before it" (drawn: List<Space>) {
  (text, line) =
    spread_out("~<?x~?><a ~x='~'>~&#10;&#13;<!--~--><![CDATA[~]]>~^<b~>~</b>~</a>~", drawn)
  utf16 = concat([[0xff, 0xfe], text.bytes.flat_map(byte => [byte, 0])])
  expect parse(text).children[0].line == line
  expect parse(utf16).children[0].line == line
}

// There's at least one for each of the reader's messages. The ^ marks where the user should look.
const faults: List<(Str, Str)> = [
  ("~^b~<a/>", "expected an XML element"),
  ("~^<!DOCTYPE~ a><a/>", "a DOCTYPE isn't supported"),
  ("<a/>~^<b/>~", "there's more after the root element"),
  ("<a>~^<b>~", "<b> is never closed"),
  ("<a>~^< ~b/></a>", "expected a name"),
  ("<a>~^</b~>", "expected </a>"),
  ("<a><b>~</b^~</a>", "expected </b>"),
  ("<a ~x='1'^~", "expected > to end <a>"),
  ("<a ~x='1'^~<b/></a>", "expected > to end <a>"),
  ("<a ~/^ ~>", "expected > to end <a>"),
  ("<a x='1' ~^x~='2'/>", "the attribute x is given twice"),
  ("<a ~x^~/>", "expected = after x"),
  ("<a ~x~=^~/>", "expected a quoted value for x"),
  ("<a x=~^'1~/>", "a closing ' is missing"),
  ("<a x='1>~^<b~ y='2'/></a>", "the value of x contains a <"),
  ("<a>~^<!--~</a>", "a closing --> is missing"),
  ("<a>~^<?x~<?y?></a>", "a closing ?> is missing before the next <?"),
  ("<a>~é&lt;~^&~</a>", "an & isn't escaped"),
  ("<a>~&lt;~^&b~;~</a>", "an & starts an unknown entity"),
  ("<a x='~&lt;~^&~'/>", "an & isn't escaped"),
  ("<a x='~^&b;~'/>", "an & starts an unknown entity"),
]

test "each fault is reported on its own line, whatever line ends surround it" (drawn: List<Space>) {
  for (pattern, message) in faults {
    (text, line) = spread_out(pattern, drawn)
    expected = "{line}: {message}"
    expect read(text).first_bytes(expected.size) == expected
  }

  (deep, last_line) = spread_out("<a>".repeat(200) + "~^<a~>", drawn)
  expect read(deep) == "{last_line}: elements nest too deeply"
}

test "a document that's cut short is never accepted" {
  whole = `<?xml?><a x="&lt;"><!-- c --><b>1</b><![CDATA[2]]><c/></a>`.bytes
  expect parse(whole[..each(0..whole.size)]) fails Error { .. }
}

test "what's inside an unwanted element is dropped, but still has to be well formed" {
  expect outline(parse("<a><b><c><d/></c></b><c><d/></c></a>", unwanted: ["b"]))
    == "(a|(b|)(c|(d|)))"
  expect parse("<a><b><c></b></a>", unwanted: ["b"]) fails Error { .. }
}

// With few names, siblings and parents often share one.
type Name = line | spiral | feature
type Step = open(Name, Text) | empty(Name) | close | words(Text) | comment | cdata

fn escape(text: Str) -> Text {
  text
    .replace("&", "&amp;")
    .replace("<", "&lt;")
    .replace(">", "&gt;")
    .replace("\"", "&quot;")
    .replace("'", "&apos;")
}

// Lists each element's start, and then its children, its text and its end.
fn events(element: Element) -> List<Text> {
  start: List<Text> = ["start {element.name} {element.attributes.get("a") else "-"}"]
  start + element.children.flat_map(events) + ["end {element.text}"]
}

test "every element that's written is read, in its place and with its text" (steps: List<Step>) {
  var document = "<root>", expected: List<Text> = ["start root -"]
  var unclosed: List<(Text, Text)> = [("root", "")]
  for step in steps.first_items(100) {
    last = unclosed.size - 1
    match step {
      :open(name, value) => {
        document.add("<{name.name} a='{escape(value)}'>")
        expected.push("start {name.name} {value}")
        unclosed.push((name.name, ""))
      }
      :empty(name) => {
        document.add("<{name.name}/>")
        expected.append(["start {name.name} -", "end "])
      }
      :close => if last > 0 {
        (name, text) = unclosed.remove(last)
        document.add("</{name}>")
        expected.push("end {text}")
      }
      :words(text) => {
        document.add(escape(text))
        unclosed[last].1.add(text)
      }
      :comment => document.add("<!-- <line/> -->")
      :cdata => {
        document.add("<![CDATA[<line/>]]>")
        unclosed[last].1.add("<line/>")
      }
    }
  }

  for (name, text) in unclosed.reversed() {
    document.add("</{name}>")
    expected.push("end {text}")
  }

  expect events(parse(document)) == expected
}

test "each of XML's own entities is read" {
  expect parse("<a>&lt;&gt;&amp;&quot;&apos;</a>").text == `<>&"'`
}

test "elements can nest 200 deep, and no deeper" {
  expect parse("<a>".repeat(200) + "</a>".repeat(200)) succeeds
  expect read("<a>".repeat(201) + "</a>".repeat(201)) == "1: elements nest too deeply"
}

test "a section can hold dashes and markup, but not the start of another like it" {
  expect read("<a><!-- ---- <?x?> <b/> --><?x <!-- ?><![CDATA[<!-- <?]]></a>") == "(a|<!-- <?)"
  expect read("<a>\n<?x >\n<b/><?y ?></a>") == "2: a closing ?> is missing before the next <?"
  expect read("<a><![CDATA[1]><b/><![CDATA[2]]></a>")
    == "1: a closing ]]> is missing before the next <![CDATA["
}
