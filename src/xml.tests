fn outline(element: Element) -> Text {
  attributes = element.attributes.map((name, value) => " {name}={value}").join("")
  "({element.name}{attributes}|{element.text.trim()}{element.children.map(outline).join("")})"
}

fn read(bytes: [u8]) -> Text {
  root = parse(bytes) catch e { return "{e.line}: {e.message}" }
  outline(root)
}

test "elements, attributes and text are read" {
  expect read(`<a x="1" y = '2>'><b/><c >3 4</c ></a>`) == "(a x=1 y=2>|(b|)(c|3 4))"
  expect read("<?xml version='1.0'?>\n<!-- <b> --><a>1<!-- <c/> -->2<?x <d/> ?></a><!---->\n")
    == "(a|12)"
  expect read("<a x='&lt;&#65;&#xe9;'>&amp;lt;<![CDATA[<b>&]]></a>") == "(a x=<Aé|&lt;<b>&)"
}

test "an element knows its line" {
  expect parse("\n<a>\r\n<b\n/>\n<c/></a>").children.map(child => child.line) == [3, 5]
}

test "only the root's prefix is dropped" {
  expect read("<x:a><x:b/><y:b/></x:a>") == "(a|(b|)(y:b|))"
  expect read("<a><y:b/></a>") == "(a|(y:b|))"
}

test "UTF-8, UTF-16 and Latin-1 are read" {
  latin1 = concat(["<a>", [0xe9], "</a>"])
  expect read(latin1) == "(a|é)"
  expect read(concat([[0xef, 0xbb, 0xbf], "<a>é</a>"])) == "(a|é)"
  expect read(concat([[0xff, 0xfe], latin1.flat_map(byte => [byte, 0])])) == "(a|é)"
  expect read(concat([[0xfe, 0xff], latin1.flat_map(byte => [0, byte])])) == "(a|é)"
}

test "malformed XML is refused, with its line" {
  expect read("") == "1: expected an XML element"
  expect read("<a>\n<b>") == "2: <b> is never closed"
  expect read("<a><b>\n</a>") == "2: expected </b>"
  expect read("<a/><a/>") == "1: there's more after the root element"
  expect read("<a x='1' x='2'/>") == "1: the attribute x is given twice"
  expect read("<a x=1/>") == "1: expected a quoted value for x"
  expect read("<a x/>") == "1: expected = after x"
  expect read("<a x='1/><b y='/>") == "1: the value of x contains a <"
  expect read("<a><!-- \n</a>") == "1: a closing --> is missing"
  expect read("<a>&more;</a>") == "1: an & starts an unknown entity"
  expect read("<a>&#xd800;</a>") == "1: an & starts an unknown entity"
  expect read("<a>b & c</a>") == "1: an & isn't escaped"
  expect read("<!DOCTYPE a><a/>") == "1: a DOCTYPE isn't supported"
  expect read("<a>".repeat(1000)) == "1: elements nest too deeply"
}

test "a document that's cut short is never accepted" {
  whole = `<?xml?><a x="&lt;"><!-- c --><b>1</b><![CDATA[2]]><c/></a>`.bytes
  expect parse(whole[..each(0..whole.size)]) fails Error { .. }
}

test "what's inside an unwanted element is dropped, but still has to be well formed" {
  expect outline(parse("<a><b><c><d/></c></b><c><d/></c></a>", unwanted: ["b"]))
    == "(a|(b|)(c|(d|)))"
  expect parse("<a><b><c></b></a>", unwanted: ["b"]) fails Error { .. }
}
