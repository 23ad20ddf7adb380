#!/bin/sh
# Tests the output and exit codes of the built program, $PROGRAM. It runs in an empty folder.
set -eu

# Runs a command, saves what it prints in the files out and err, and checks its exit code.
expect_exit() {
  expected_code=$1
  shift
  code=0
  "$@" > out 2> err || code=$?
  if [ "$code" != "$expected_code" ]; then
    echo "$*: expected exit code $expected_code, but got $code: $(cat err)"
    exit 1
  fi
}

expect_text() {
  grep -qF -- "$2" "$1" || { echo "expected '$2' in $1, but got: $(cat "$1")"; exit 1; }
}

cat > road.xml <<'END'
<LandXML><Alignments><Alignment name="A" staStart="0"><CoordGeom>
  <Line><Start>0 0</Start><End>100 0</End></Line>
  <Curve rot="cw"><Start>100 0</Start><Center>100 50</Center><End>150 50</End></Curve>
</CoordGeom></Alignment></Alignments></LandXML>
END

expect_exit 0 "$PROGRAM" road.xml --offset -2
expect_text out '178.5398,-2.0000,152.0000,50.0000,89.999981,,END'

sed 's/<End>100 0/<End>99 0/' road.xml > broken.xml
expect_exit 1 "$PROGRAM" broken.xml
expect_text err 'station 99.0000: the pieces miss each other by 1 units'
test ! -s out

expect_exit 2 "$PROGRAM" missing
expect_text err 'no such file or folder'

expect_exit 0 "$PROGRAM" --help
expect_text out usage
expect_text out '--curve-spacing LENGTH'
