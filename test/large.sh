#!/bin/sh
# Runs $PROGRAM on a 1,000 km road of 100,000 pieces, in a file that also has a large surface.
set -eu

awk 'BEGIN {
  print "<LandXML><Units><Metric linearUnit=\"meter\"/></Units><Surfaces><Surface><Pnts>"
  for (i = 0; i < 1000000; i++) printf "<P id=\"%d\">%d.123 %d.456 100.789</P>\n", i, i, i
  print "</Pnts></Surface></Surfaces><Alignments>"
  print "<Alignment staStart=\"0\" length=\"1000000\"><CoordGeom>"
  for (i = 0; i < 100000; i++)
    printf "<Line><Start>%d %d</Start><End>%d %d</End></Line>\n", 6 * i, 8 * i, 6 * i + 6, 8 * i + 8
  print "</CoordGeom><Profile><ProfAlign><PVI>0 0</PVI>"
  for (i = 1; i < 10000; i++) printf "<ParaCurve length=\"50\">%d %d</ParaCurve>\n", 100 * i, i % 2
  print "<PVI>1000000 0</PVI></ProfAlign></Profile></Alignment></Alignments></LandXML>"
}' > road.xml

"$PROGRAM" road.xml --spacing 1 > table.csv
test "$(wc -l < table.csv)" -eq 1000002
grep -qx '999900.0000,0.0000,599940.0000,799920.0000,53.130102,0.8750,POT' table.csv
test "$(tail -n 1 table.csv)" = '1000000.0000,0.0000,600000.0000,800000.0000,53.130102,0.0000,END'
