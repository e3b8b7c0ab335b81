<?xml version="1.0" encoding="UTF-8"?>
<glyph name="l" format="2">
  <unicode hex="006C"/>
  <outline>
    <contour>
      <point x="60" y="0" type="line"/>
      <point x="220" y="0" type="line"/>
      <point x="220" y="700" type="line"/>
      <point x="60" y="700" type="line"/>
    </contour>
  </outline>
</glyph>
