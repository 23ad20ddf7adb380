#!/bin/sh
# Runs $PROGRAM on four roads of 1,000 km. Each is large in a different way:
# - road.xml has many pieces and vertical curves, and a large surface.
# - banked.xml has many banks on one piece.
# - ring.xml has many curves, which are staked at a curve spacing.
# - winding.xml has many banks that lean a curve outward.
set -eu

# Prints a LandXML document around standard input, and adds no line before it.
document() {
  printf '<LandXML><Units><Metric linearUnit="meter"/></Units>'
  cat
  echo '</LandXML>'
}

# 100,000 lines of 10 m under 10,000 vertical curves, after a surface of a million points.
awk 'BEGIN {
  print "<Surfaces><Surface><Pnts>"
  for (i = 0; i < 1000000; i++) printf "<P id=\"%d\">%d.123 %d.456 100.789</P>\n", i, i, i
  print "</Pnts></Surface></Surfaces><Alignments>"
  print "<Alignment staStart=\"0\" length=\"1000000\"><CoordGeom>"
  for (i = 0; i < 100000; i++)
    printf "<Line><Start>%d %d</Start><End>%d %d</End></Line>\n", 6 * i, 8 * i, 6 * i + 6, 8 * i + 8
  print "</CoordGeom><Profile><ProfAlign><PVI>0 0</PVI>"
  for (i = 1; i < 10000; i++) printf "<ParaCurve length=\"50\">%d %d</ParaCurve>\n", 100 * i, i % 2
  print "<PVI>1000000 0</PVI></ProfAlign></Profile></Alignment></Alignments>"
}' | document > road.xml

"$PROGRAM" road.xml --spacing 1 > table.csv
test "$(wc -l < table.csv)" -eq 1000002
grep -qx '999900.0000,0.0000,599940.0000,799920.0000,53.130102,0.8750,POT' table.csv
test "$(tail -n 1 table.csv)" = '1000000.0000,0.0000,600000.0000,800000.0000,53.130102,0.0000,END'

# One arc of 1,000 km, with 100,000 banks from last to first, and the crown between them.
awk 'BEGIN {
  print "<Alignments><Alignment staStart=\"0\">"
  print "<CoordGeom><Curve rot=\"cw\" length=\"1000000\"><Start>0 0</Start><Center>0 1000000</Center>"
  printf "<End>%.6f %.6f</End></Curve></CoordGeom>\n", 1000000 * sin(1), 1000000 * (1 - cos(1))
  split("BeginRunoutSta BeginRunoffSta FullSuperSta RunoffSta StartofRunoutSta EndofRunoutSta", tags)
  for (i = 99999; i >= 0; i--) {
    printf "<Superelevation><FullSuperelev>4</FullSuperelev>"
    for (j = 1; j <= 6; j++) printf "<%s>%d</%s>", tags[j], 10 * i + j, tags[j]
    print "</Superelevation>"
  }
  print "<Profile><ProfAlign><PVI>0 7</PVI><PVI>1000000 7</PVI></ProfAlign></Profile>"
  print "</Alignment></Alignments>"
}' | document > banked.xml

"$PROGRAM" banked.xml --spacing 1 --offset -5 --crown 2 > table.csv
test "$(wc -l < table.csv)" -eq 1200002
test "$(grep -c ',7.0000,4.0000,7.2000,FS$' table.csv)" -eq 200000
test "$(grep -c ',7.0000,-2.0000,6.9000,$' table.csv)" -eq 399999

# 100,000 pieces of 10 m, which go round a ring as a line and then an arc, over and over.
awk 'BEGIN {
  print "<Alignments>"
  print "<Alignment staStart=\"0\"><CoordGeom>"
  for (i = 0; i < 50000; i++) {
    a = i / 10000
    printf "<Line length=\"10\"><Start>%.6f %.6f</Start>", n, e
    n += 10 * cos(a); e += 10 * sin(a)
    printf "<End>%.6f %.6f</End></Line>\n", n, e
    printf "<Curve rot=\"cw\" length=\"10\"><Start>%.6f %.6f</Start>", n, e
    n -= 100000 * sin(a); e += 100000 * cos(a)
    printf "<Center>%.6f %.6f</Center>", n, e
    n += 100000 * sin(a + 0.0001); e -= 100000 * cos(a + 0.0001)
    printf "<End>%.6f %.6f</End></Curve>\n", n, e
  }
  print "</CoordGeom><Profile><ProfAlign><PVI>0 7</PVI><PVI>1000000 7</PVI></ProfAlign></Profile>"
  print "</Alignment></Alignments>"
}' | document > ring.xml

"$PROGRAM" ring.xml --curve-spacing 0.5 > table.csv
test "$(wc -l < table.csv)" -eq 1050002
test "$(grep -c '^99998[0-9]\.' table.csv)" -eq 1
test "$(grep -c '^99999[0-9]\.' table.csv)" -eq 20

# 100,000 arcs of 10 m that turn right and left in turn, each with a bank that runs 1 m onto the next.
awk 'BEGIN {
  print "<Alignments>"
  print "<Alignment staStart=\"0\" length=\"1000000\"><CoordGeom>"
  chord = 2000 * sin(0.005)
  for (i = 0; i < 100000; i++) {
    printf "<Curve rot=\"%s\" length=\"10\"><Start>%.6f 0</Start>", i % 2 ? "ccw" : "cw", i * chord
    printf "<Center>%.6f %.6f</Center>", (i + 0.5) * chord, (i % 2 ? -1000 : 1000) * cos(0.005)
    printf "<End>%.6f 0</End></Curve>\n", (i + 1) * chord
  }
  print "</CoordGeom><Profile><ProfAlign><PVI>0 7</PVI><PVI>1000000 7</PVI></ProfAlign></Profile>"
  split("BeginRunoutSta BeginRunoffSta FullSuperSta RunoffSta StartofRunoutSta EndofRunoutSta", tags)
  for (i = 0; i < 100000; i++) {
    printf "<Superelevation><FullSuperelev>4</FullSuperelev>"
    for (j = 1; j <= 6; j++) printf "<%s>%d</%s>", tags[j], 10 * i + 5 + j, tags[j]
    print "</Superelevation>"
  }
  print "</Alignment></Alignments>"
}' | document > winding.xml

"$PROGRAM" winding.xml --crown 2 > table.csv 2> warnings
test "$(wc -l < warnings)" -eq 99999
grep -q 'line 200002: <Superelevation> leans a curve outward from station 999990.0000,' warnings
