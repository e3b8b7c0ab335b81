<?xml version="1.0" encoding="UTF-8"?>
<glyph name="v" format="2">
  <unicode hex="0076"/>
  <outline>
    <contour>
      <point x="190" y="0" type="line"/>
      <point x="370" y="0" type="line"/>
      <point x="560" y="500" type="line"/>
      <point x="400" y="500" type="line"/>
      <point x="285" y="160" type="line"/>
      <point x="275" y="160" type="line"/>
      <point x="160" y="500" type="line"/>
      <point x="0" y="500" type="line"/>
    </contour>
  </outline>
</glyph>
