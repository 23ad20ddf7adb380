// The stakeout command. It exits with 1 if the file is rejected, and with 2 if the command line is
// wrong or the file can't be read.
import cli
import io
import system
import ./alignment { Alignment }
import ./bank { Crown }
import ./landxml
import ./landxml/candidates { BadChoice }
import ./mismatch { Mismatch, Tolerance, Tolerances }
import ./road { Offset, Rejected, Road }
import ./stakeout
import ./stations { Spacing }
import ./warnings
import ./wording { at_line }
import ./xml

// Prints a stakeout table for a LandXML 1.2 road alignment, as CSV, in the file's units.
data Options {
  file: cli.FileOrDash,               // the LandXML file, or - for standard input
  spacing: Spacing = 20,              // stake every multiple of this station
  curve_spacing: Spacing?,            // on arcs and spirals, also stake every multiple of this
  offsets: List<Offset>,              // to the right, or left if negative; 0 by default
  crown: Crown?,                      // how steeply the unbanked road falls; adds the pavement
  alignment: Text?,                   // which alignment, if the file has several
  profile: Text?,                     // which profile, if it isn't the only design
  gap_tolerance: Tolerance = 0.005,   // how far pieces may miss each other
  angle_tolerance: Tolerance = 0.01,  // how much they may differ in direction
  grade_tolerance: Tolerance = 0.01,  // how much the grade may change with no vertical curve
}

Options is cli.Cli {
  file as "FILE",
  spacing as "-s --spacing LENGTH",
  curve_spacing as "--curve-spacing LENGTH",
  offsets as "-o --offset LENGTH",
  crown as "--crown PERCENT",
  alignment as "--alignment NAME",
  profile as "--profile NAME",
  gap_tolerance as "--gap-tolerance LENGTH",
  angle_tolerance as "--angle-tolerance DEGREES",
  grade_tolerance as "--grade-tolerance PERCENT"
}

fn Options.tolerances(self) -> Tolerances {
  claim result.gap == @gap_tolerance
    and result.angle == @angle_tolerance
    and result.grade == @grade_tolerance

  Tolerances { gap: @gap_tolerance, angle: @angle_tolerance, grade: @grade_tolerance }
}

fn main() -> u8 {
  claim before run(options) {
    any cli.read<Options>(_, _, _, _, _) returned given { identical(options, given) }
  }

  claim run.calls.size <= 1
  claim cli.read failed _ or run returned result
  claim never uses Stdout except [run, cli.read, cli.report]

  options = cli.read<Options>("stakeout") catch e { return cli.report(e) }
  run(options)
}

fn run(options: Options) -> u8 {
  // A file that's rejected prints no part of a table, and one that's accepted prints all of it.
  claim if result == 0 { stakeout.print_table returned _ } else { Console.print never called }
  claim never uses Stdout except [stakeout.print_table]
  claim stakeout.print_table.calls.size <= 1

  // The table is of the road in the user's file, at their spacings and offsets.
  claim before stakeout.print_table(road, spacing, curve_spacing, offsets) {
    is_from_file(road.alignment, options)
      and identical(road.tolerances, options.tolerances())
      and road.alignment.fits(options.tolerances())
      and spacing == options.spacing
      and curve_spacing == (options.curve_spacing else options.spacing)
      and if options.offsets.is_empty() { offsets == [0] } else { offsets == options.offsets }
  }

  // A file that can be read, and whose road fits the user's tolerances, isn't rejected.
  claim io.reader_or_stdin failed _ or io.Reader.read_all failed _ or landxml.read called
  claim every landxml.read(_, _) returned alignment {
    (result == 0) == alignment.fits(options.tolerances())
  }

  // The user is told of each mismatch.
  claim after Road.new(_, _) failed rejected { tell_mismatches(rejected.mismatches, _) returned _ }

  // No table is printed until its warnings have been.
  claim before stakeout.print_table(road, _, _, _) { tell_warnings(road) returned _ }

  bytes = io.reader_or_stdin(options.file.path()).read_all() catch e { return stop(2, "{e}") }
  choice = landxml.Choice {
    alignment: options.alignment,
    profile: options.profile,
    crown: options.crown,
  }

  alignment = landxml.read(bytes, choice) catch e {
    return match e {
      xml.Error(error) => stop(1, at_line(error.line, error.message))
      BadChoice(bad) => stop(2, bad.message)
    }
  }

  road = Road(alignment, options.tolerances()) catch Rejected(rejected) {
    tell_mismatches(rejected.mismatches, alignment.unit.name_in_text)
    return stop(1, "the alignment is rejected")
  }

  tell_warnings(road)
  offsets: List<Offset> = if options.offsets.is_empty() { [0] } else { options.offsets }

  // Each multiple of the spacing is staked anyway, so as a curve spacing it adds no station.
  curve_spacing = options.curve_spacing else options.spacing
  stakeout.print_table(road, options.spacing, curve_spacing, offsets)
  0
}

// The alignment was read from all the bytes of the file that the user named, by the user's choice.
spec fn is_from_file(alignment: Alignment, options: Options) -> Bool {
  any landxml.read(bytes, choice) returned found {
    identical(found, alignment)
      and choice.alignment == options.alignment
      and choice.profile == options.profile
      and identical(choice.crown, options.crown)
      and any io.Reader.read_all(reader, _) returned contents {
        contents == bytes and any io.reader_or_stdin(path) returned opened {
          identical(path, options.file.path()) and identical(opened, reader)
        }
      }
  }
}

fn tell_mismatches(mismatches: [Mismatch], length_unit: Str) {
  claim tell.calls.size == mismatches.size
  claim before tell(message) { message == mismatches[tell.calls.size].describe(length_unit) }

  for mismatch in mismatches { tell(mismatch.describe(length_unit)) }
}

fn tell_warnings(road: Road) {
  claim tell.calls.size == warnings.for_road(road).size
  claim before tell(message) {
    message == "warning: {warnings.for_road(road)[tell.calls.size]}"
  }

  for warning in warnings.for_road(road) { tell("warning: {warning}") }
}

fn tell(message: Str) {
  claim Log.line called

  Log.line("stakeout: {system.unquoted_line(message)}")
}

fn stop(exit_code: u8, message: Str) -> u8 {
  tell(message)
  exit_code
}
