// Reads the unit that a document's lengths and elevations are in.
import /src/alignment { Unit }
import /src/xml { Element }
import ./values { only_child, optional_child }

pub fn read_unit(root: Element) -> Unit {
  // Wherever the file states a unit of length, it's this one.
  claim if succeeds {
    every units in root.children {
      if units.name == "Units" {
        every system in units.children {
          if system.name is "Metric" | "Imperial" { states_unit(system, result) }
        }
      }
    }
  }

  units = optional_child(root, "Units") else return :unstated
  metric = optional_child(units, "Metric")
  if metric is not none and optional_child(units, "Imperial") is not none {
    fail units.error("has both <Metric> and <Imperial>")
  }

  system = metric else only_child(units, "Imperial")
  (unit, elevation_unit) = match values.attribute(system, "linearUnit") {
    "meter" => (Unit.meter, "meter")
    "foot" => (Unit.foot, "feet")
    "USSurveyFoot" => (Unit.survey_foot, "feet")
    else => fail system.error("needs its linearUnit to be meter, foot or USSurveyFoot")
  }

  if system.attributes.get("elevationUnit") is some(stated) and stated != elevation_unit {
    fail system.error("has different units for lengths and elevations, which isn't supported")
  }

  unit
}

spec fn states_unit(system: Element, unit: Unit) -> Bool {
  values.attribute(system, "linearUnit") returns name and match unit {
    :meter => name == "meter"
    :foot => name == "foot"
    :survey_foot => name == "USSurveyFoot"
    :unstated => false
  }
}
