// Reads a point, which either has its own coordinates or names one of the document's CgPoints.
import /src/plan { Point }
import /src/xml { Element }
import ./values

// A name can be used more than once, which only matters if the alignment refers to it.
pub type NamedPoints { by_name: Map<Text, List<Element>> = Map() }

pub fn NamedPoints.new(root: Element) -> NamedPoints {
  var points = NamedPoints {}
  points.add_children(root)
  points
}

fn NamedPoints.add_children(edit self, parent: Element) {
  for child in parent.children {
    if child.name == "CgPoints" {
      @add_children(child)
    } else if child.name == "CgPoint" and child.attributes.get("name") is some(name) {
      @by_name.get_or_insert(name, []).push(child)
    }
  }
}

// Reads the child of `piece` that has this name. Its own coordinates come before its pntRef.
pub fn NamedPoints.read(self, piece: Element, name: Str) -> Point {
  claim if succeeds {
    every child in piece.children {
      if child.name == name { values.is_leaf(child) }
    }
  }

  element = values.only_child(piece, name)
  if element.text.is_blank() and element.attributes.get("pntRef") is some(reference) {
    values.allow_only(element, [])
    some([target]) = @by_name.get(reference)
      else fail element.error("refers to \"{reference}\", which has to name exactly one <CgPoint>")
    return read_coordinates(target)
  }

  read_coordinates(element)
}

// Any third number is an elevation, which is the profile's job.
fn read_coordinates(element: Element) -> Point {
  match values.numbers(element) {
    [north, east] | [north, east, _] => Point { north, east }
    else => fail element.error("needs a northing and an easting")
  }
}
