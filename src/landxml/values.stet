// Reads the children, attributes and numbers of LandXML's elements, and checks their ranges.
import /src/stations { Measure }
import /src/xml { Element }

// A Feature holds a vendor's notes. It can be anywhere, and one that holds geometry is refused.
pub fn is_feature(element: Element) -> Bool { element.name == "Feature" }

pub spec fn without_features(elements: [Element]) -> [Element] {
  elements.filter(element => element.name != "Feature")
}

// It holds no other element, apart from Features.
pub spec fn is_leaf(element: Element) -> Bool {
  every child in element.children { child.name == "Feature" }
}

pub fn unsupported(element: Element) -> xml.Error {
  element.error("isn't supported, and the stakes could be wrong without it")
}

// Fails unless each child has one of these names, or is a Feature.
pub fn allow_only(parent: Element, names: [Str]) {
  claim succeeds == parent.children.all(child => child.name == "Feature" or names.has(child.name))

  for child in parent.children {
    if not is_feature(child) and not names.has(child.name) { fail unsupported(child) }
  }
}

// The readers pass over notes, repeated points and the text between elements. This makes sure that
// those hold only what LandXML allows there.
pub fn refuse_hidden_geometry(element: Element) {
  match element.name {
    "Feature" => allow_only(element, ["Property", "DocFileRef"])
    "Property" | "DocFileRef" | "Start" | "PI" => allow_only(element, [])
    "Alignment" | "CoordGeom" | "Line" | "Curve" | "Spiral" | "Profile" | "ProfAlign" => {
      refuse_stray_text(element)
    }
    // These have geometry of their own, which doesn't place the centerline.
    "AlignPIs" | "ProfSurf" | "Superelevation" | "Cant" | "CrossSects" => return
    else => {}
  }

  for child in element.children { refuse_hidden_geometry(child) }
}

pub fn refuse_stray_text(element: Element) {
  if not element.text.is_blank() {
    fail element.error("holds stray text, which could be damaged geometry")
  }
}

pub fn optional_child(parent: Element, name: Str) -> read Element? {
  if parent.children.count(child => child.name == name) > 1 {
    fail parent.error("has more than one <{name}>")
  }

  parent.children.first_where(child => child.name == name)
}

pub fn only_child(parent: Element, name: Str) -> read Element {
  optional_child(parent, name) else fail parent.error("has no <{name}>")
}

pub fn attribute(element: Element, name: Str) -> Text {
  (element.attributes.get(name) else fail element.error("has no {name}")).trim()
}

pub fn number(element: Element, name: Str) -> Measure {
  to_measure(attribute(element, name))
    else fail element.error("needs its {name} to be a number within a billion of 0")
}

pub fn optional_number(element: Element, name: Str) -> Measure? {
  if element.attributes.has(name) { number(element, name) } else { none }
}

// Reads the text of the only child that has this name.
pub fn child_number(parent: Element, name: Str) -> Measure {
  to_measure(only_child(parent, name).text.trim())
    else fail parent.error("needs its <{name}> to be a number within a billion of 0")
}

// Reads the element's text as numbers with spaces between them.
pub fn numbers(element: Element) -> List<Measure> {
  allow_only(element, [])
  element.text.words().map(word => {
    to_measure(word) else fail element.error("can only hold numbers within a billion of 0")
  })
}

fn to_measure(text: Str) -> Measure? { Measure.of(try text.to_float()) }
