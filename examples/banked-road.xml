<?xml version="1.0" encoding="UTF-8"?>
<LandXML xmlns="http://www.landxml.org/schema/LandXML-1.2" version="1.2" date="2027-01-07" time="09:00:00">
  <Units>
    <Metric areaUnit="squareMeter" linearUnit="meter" volumeUnit="cubicMeter" temperatureUnit="celsius" pressureUnit="HPA"/>
  </Units>
  <Alignments>
    <Alignment name="Banked Road" staStart="0" length="140">
      <CoordGeom>
        <Line length="40">
          <Start>5000.000000 2000.000000</Start>
          <End>5040.000000 2000.000000</End>
        </Line>
        <Curve rot="cw" crvType="arc" radius="200" length="60">
          <Start>5040.000000 2000.000000</Start>
          <Center>5040.000000 2200.000000</Center>
          <End>5099.104041 2008.932702</End>
        </Curve>
        <Line length="40">
          <Start>5099.104041 2008.932702</Start>
          <End>5137.317501 2020.753510</End>
        </Line>
      </CoordGeom>
      <Profile>
        <ProfAlign name="Finished grade">
          <PVI>0 50</PVI>
          <PVI>140 51.4</PVI>
        </ProfAlign>
      </Profile>
      <Superelevation>
        <BeginRunoutSta>10</BeginRunoutSta>
        <BeginRunoffSta>20</BeginRunoffSta>
        <FullSuperSta>50</FullSuperSta>
        <FullSuperelev>6</FullSuperelev>
        <RunoffSta>90</RunoffSta>
        <StartofRunoutSta>120</StartofRunoutSta>
        <EndofRunoutSta>130</EndofRunoutSta>
      </Superelevation>
    </Alignment>
  </Alignments>
</LandXML>
