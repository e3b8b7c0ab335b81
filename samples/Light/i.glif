<?xml version="1.0" encoding="UTF-8"?>
<glyph name="i" format="2">
  <unicode hex="0069"/>
  <outline>
    <contour>
      <point x="80" y="0" type="line"/>
      <point x="120" y="0" type="line"/>
      <point x="120" y="500" type="line"/>
      <point x="80" y="500" type="line"/>
    </contour>
    <contour>
      <point x="80" y="620" type="line"/>
      <point x="120" y="620" type="line"/>
      <point x="120" y="680" type="line"/>
      <point x="80" y="680" type="line"/>
    </contour>
  </outline>
</glyph>
