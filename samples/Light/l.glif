<?xml version="1.0" encoding="UTF-8"?>
<glyph name="l" format="2">
  <unicode hex="006C"/>
  <outline>
    <contour>
      <point x="80" y="0" type="line"/>
      <point x="120" y="0" type="line"/>
      <point x="120" y="700" type="line"/>
      <point x="80" y="700" type="line"/>
    </contour>
  </outline>
</glyph>
