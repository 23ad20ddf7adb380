// Reads a ProfAlign, which is the road as seen from the side.
import /src/profile { Profile, Vertex }
import /src/stations { is_too_short }
import /src/xml { Element }
import ./values

pub fn read_profile(design: Element) -> Profile {
  // Nothing is skipped: apart from Features, each child is understood, and becomes a vertex.
  claim if succeeds {
    (every child in design.children { child.name == "Feature" or is_known_vertex(child) })
      and result.vertices.size == design.children.count(child => child.name != "Feature")
  }

  // Each vertex comes from its own element, in the file's order.
  claim if succeeds {
    are_read_from(result.vertices, values.without_features(design.children))
  }

  var vertices = List<Vertex>()
  for at, element in design.children {
    invariant are_read_from(vertices, values.without_features(design.children[..at]))

    if values.is_feature(element) { continue }
    vertex = read_vertex(element)
    if vertices.last() is some(previous) and is_too_short(vertex.station - previous.station) {
      fail element.error("needs a station that's after the previous one")
    }

    vertices.push(vertex)
  }

  if vertices.size < 2 { fail design.error("needs at least two points") }
  if vertices[0].has_curve() or vertices[vertices.size - 1].has_curve() {
    fail design.error("can't begin or end with a curve, which needs a slope on each side")
  }

  Profile { vertices }
}

spec fn are_read_from(vertices: [Vertex], elements: [Element]) -> Bool {
  vertices.size == elements.size and every i, element in elements {
    read_vertex(element) returns vertex and identical(vertices[i], vertex)
  }
}

pub spec fn is_known_vertex(element: Element) -> Bool {
  element.name is "PVI" | "ParaCurve" | "UnsymParaCurve" and values.is_leaf(element)
}

fn read_vertex(element: Element) -> Vertex {
  claim if succeeds { is_known_vertex(element) }
  claim if succeeds {
    values.numbers(element) == [result.station, result.elevation]
  }

  (length_in, length_out) = match element.name {
    "PVI" => (0.0, 0.0)
    "ParaCurve" => {
      half = read_length(element, "length") / 2.0
      (half, half)
    }
    "UnsymParaCurve" => (read_length(element, "lengthIn"), read_length(element, "lengthOut"))
    else => fail values.unsupported(element)
  }

  [station, elevation] =
    values.numbers(element) else fail element.error("needs a station and an elevation")
  Vertex { station, elevation, length_in, length_out }
}

fn read_length(curve: Element, name: Str) -> F64 {
  length = values.number(curve, name)
  if length < 0.0 { fail curve.error("has a negative {name}") }
  length
}
