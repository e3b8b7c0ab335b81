<?xml version="1.0" encoding="UTF-8"?>
<glyph name="o" format="2">
  <unicode hex="006F"/>
  <outline>
    <contour>
      <point x="570" y="250" type="curve"/>
      <point x="570" y="396"/>
      <point x="448" y="515"/>
      <point x="300" y="515" type="curve"/>
      <point x="152" y="515"/>
      <point x="30" y="396"/>
      <point x="30" y="250" type="curve"/>
      <point x="30" y="104"/>
      <point x="152" y="-15"/>
      <point x="300" y="-15" type="curve"/>
      <point x="448" y="-15"/>
      <point x="570" y="104"/>
    </contour>
    <contour>
      <point x="300" y="110" type="curve"/>
      <point x="239" y="110"/>
      <point x="190" y="173"/>
      <point x="190" y="250" type="curve"/>
      <point x="190" y="327"/>
      <point x="239" y="390"/>
      <point x="300" y="390" type="curve"/>
      <point x="361" y="390"/>
      <point x="410" y="327"/>
      <point x="410" y="250" type="curve"/>
      <point x="410" y="173"/>
      <point x="361" y="110"/>
    </contour>
  </outline>
</glyph>
