<?xml version="1.0" encoding="UTF-8"?>
<glyph name="o" format="2">
  <unicode hex="006F"/>
  <outline>
    <contour>
      <point x="540" y="250" type="curve"/>
      <point x="540" y="393"/>
      <point x="432" y="510"/>
      <point x="300" y="510" type="curve"/>
      <point x="168" y="510"/>
      <point x="60" y="393"/>
      <point x="60" y="250" type="curve"/>
      <point x="60" y="107"/>
      <point x="168" y="-10"/>
      <point x="300" y="-10" type="curve"/>
      <point x="432" y="-10"/>
      <point x="540" y="107"/>
    </contour>
    <contour>
      <point x="500" y="250" type="curve"/>
      <point x="500" y="126"/>
      <point x="410" y="25"/>
      <point x="300" y="25" type="curve"/>
      <point x="190" y="25"/>
      <point x="100" y="126"/>
      <point x="100" y="250" type="curve"/>
      <point x="100" y="374"/>
      <point x="190" y="475"/>
      <point x="300" y="475" type="curve"/>
      <point x="410" y="475"/>
      <point x="500" y="374"/>
    </contour>
  </outline>
</glyph>
