// Picks out one of a file's alignments or profiles, or says why it can't. An option refuses a name
// that's shared, so a message never offers one, and says what to rename instead.
import /src/xml { Element }

// The user's choice doesn't pick out exactly one of the file's alignments or profiles.
pub data BadChoice { message: Text }

pub fn name_of(element: Element) -> Str { element.attributes.get("name") else "" }

// Only a profile that isn't a design has a `non_design_state`. It then has to be chosen by name.
pub data Candidate { element: read Element, non_design_state: Text? = none }

// `kind` is "alignment" or "profile", which is also the name of its option.
pub type Candidates {
  kind: Text,
  pub readonly list: List<Candidate>,
  lines_by_name: Map<Text, List<Int>>,
}

pub fn Candidates.new(kind: Str, take list: List<Candidate>) -> Candidates {
  var lines_by_name = Map<Text, List<Int>>()
  for candidate in list {
    lines_by_name.get_or_insert(name_of(candidate.element), []).push(candidate.element.line)
  }

  Candidates { kind, list, lines_by_name }
}

// Returns none only if no name was asked for, and nothing can be chosen without one.
pub fn Candidates.choose(self, wanted: Text?) -> read Element? {
  claim if succeeds {
    if result is some(chosen) {
      is_chosen(chosen, @list, wanted)
    } else {
      has_no_choice(@list, wanted)
    }
  }

  name = wanted else {
    designs = @list.filter(candidate => candidate.non_design_state is none)
    if designs.size <= 1 { return designs.first()?.element }
    fail BadChoice { message: @ask_to_choose(designs) }
  }

  named = @list.filter(candidate => name_of(candidate.element) == name)
  match named {
    [only] => only.element
    [_, second, ..] => {
      advice = @advice_for_lines(name, named.map(candidate => candidate.element.line))
      fail second.element.error("has the same name as an earlier {@kind}, so {advice}")
    }
    [] => fail BadChoice { message: "no {@kind} is named \"{name}\": {@offer(@list)}" }
  }
}

// The element is the only one that the user could have meant.
pub spec fn is_chosen(element: Element, list: [Candidate], wanted: Text?) -> Bool {
  list.count(candidate => could_be_meant(candidate, wanted)) == 1 and any candidate in list {
    could_be_meant(candidate, wanted) and identical(candidate.element, element)
  }
}

pub spec fn has_no_choice(list: [Candidate], wanted: Text?) -> Bool {
  wanted is none and every candidate in list { not could_be_meant(candidate, wanted) }
}

spec fn could_be_meant(candidate: Candidate, wanted: Text?) -> Bool {
  if wanted is some(name) {
    name_of(candidate.element) == name
  } else {
    candidate.non_design_state is none
  }
}

// Returns none if the name isn't shared.
pub fn Candidates.rename_advice(self, name: Str) -> Text? {
  if @is_shared(name) { @advice_for_lines(name, @lines_by_name[name]) } else { none }
}

fn Candidates.advice_for_lines(self, name: Str, lines: [Int]) -> Text {
  places = lines.map(line => "line {line}").join(" and ")
  "rename one of the {@kind}s named \"{name}\", on {places}"
}

fn Candidates.ask_to_choose(self, offered: [Candidate]) -> Text {
  if offered.all(candidate => @is_shared(name_of(candidate.element))) {
    "the file has more than one {@kind}: {@offer(offered)}"
  } else {
    "choose the {@kind} with --{@kind}: {@offer(offered)}"
  }
}

fn Candidates.offer(self, offered: [Candidate]) -> Text {
  if offered.is_empty() { return "the file has none" }
  names = Set.of(offered.map(candidate => copy name_of(candidate.element)))
  usable = names.keys().filter(name => not @is_shared(name)).map(name => "\"{name}\"")
  advice = names.filter_map(name => @rename_advice(name))

  var clauses = List<Text>()
  if not usable.is_empty() { clauses.push("the file has {usable.join(", ")}") }
  if not advice.is_empty() {
    clauses.push("a shared name can't be used, so {advice.join(", and ")}")
  }

  clauses.join("; ")
}

fn Candidates.is_shared(self, name: Str) -> Bool { @lines_by_name.get(name) is some([_, _, ..]) }
