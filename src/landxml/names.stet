// Words the messages about the names of alignments or profiles. An option refuses a name that's
// shared, so a message never offers one, and says what to rename instead.
import /src/xml { Element }

pub fn name_of(element: Element) -> Str { element.attributes.get("name") else "" }

// `kind` is "alignment" or "profile", which is also the name of its option.
pub type Names { pub readonly kind: Text, lines_by_name: Map<Text, List<Int>> }

// `elements` is all that the option looks among, including any profile that isn't a design.
pub fn Names.new(kind: Str, elements: [Element]) -> Names {
  var lines_by_name = Map<Text, List<Int>>()
  for element in elements {
    lines_by_name.get_or_insert(name_of(element), []).push(element.line)
  }

  Names { kind, lines_by_name }
}

// Returns none if the name isn't shared.
pub fn Names.rename_advice(self, name: Str) -> Text? {
  if not @is_shared(name) { return none }
  lines = @lines_by_name[name].map(line => "line {line}").join(" and ")
  "rename one of the {@kind}s named \"{name}\", on {lines}"
}

pub fn Names.ask_to_choose(self, candidates: [Element]) -> Text {
  if candidates.all(candidate => @is_shared(name_of(candidate))) {
    "the file has more than one {@kind}: {@offer(candidates)}"
  } else {
    "choose the {@kind} with --{@kind}: {@offer(candidates)}"
  }
}

pub fn Names.offer(self, candidates: [Element]) -> Text {
  if candidates.is_empty() { return "the file has none" }
  names = Set.of(candidates.map(candidate => copy name_of(candidate)))
  usable = names.keys().filter(name => not @is_shared(name)).map(name => "\"{name}\"")
  advice = names.filter_map(name => @rename_advice(name))

  var clauses = List<Text>()
  if not usable.is_empty() { clauses.push("the file has {usable.join(", ")}") }
  if not advice.is_empty() {
    clauses.push("a shared name can't be used, so {advice.join(", and ")}")
  }

  clauses.join("; ")
}

fn Names.is_shared(self, name: Str) -> Bool { @lines_by_name.get(name) is some([_, _, ..]) }
