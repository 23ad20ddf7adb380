<?xml version="1.0" encoding="UTF-8"?>
<LandXML xmlns="http://www.landxml.org/schema/LandXML-1.2" version="1.2" date="2027-01-06" time="09:00:00">
  <Units>
    <Metric areaUnit="squareMeter" linearUnit="meter" volumeUnit="cubicMeter" temperatureUnit="celsius" pressureUnit="HPA"/>
  </Units>
  <Alignments>
    <Alignment name="Mill Road" staStart="1000" length="210">
      <CoordGeom>
        <Line length="50">
          <Start>5000.000000 2000.000000</Start>
          <End>5025.000000 2043.301270</End>
        </Line>
        <Spiral spiType="clothoid" rot="cw" length="40" radiusStart="INF" radiusEnd="200">
          <Start>5025.000000 2043.301270</Start>
          <PI>5038.340324 2066.407389</PI>
          <End>5043.826133 2078.573852</End>
        </Spiral>
        <Curve rot="cw" crvType="arc" radius="200" length="45">
          <Start>5043.826133 2078.573852</Start>
          <Center>4861.503015 2160.782614</Center>
          <End>5057.571814 2121.323445</End>
        </Curve>
        <Spiral spiType="clothoid" rot="cw" length="40" radiusStart="200" radiusEnd="INF">
          <Start>5057.571814 2121.323445</Start>
          <PI>5060.204933 2134.407160</PI>
          <End>5062.831352 2160.958222</End>
        </Spiral>
        <Line length="35">
          <Start>5062.831352 2160.958222</Start>
          <End>5066.276720 2195.788230</End>
        </Line>
      </CoordGeom>
      <Profile>
        <ProfAlign name="Finished grade">
          <PVI>1000 50</PVI>
          <ParaCurve length="80">1110 52.2</ParaCurve>
          <PVI>1210 51.2</PVI>
        </ProfAlign>
      </Profile>
    </Alignment>
  </Alignments>
</LandXML>
