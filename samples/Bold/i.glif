<?xml version="1.0" encoding="UTF-8"?>
<glyph name="i" format="2">
  <unicode hex="0069"/>
  <outline>
    <contour>
      <point x="60" y="580" type="line"/>
      <point x="220" y="580" type="line"/>
      <point x="220" y="720" type="line"/>
      <point x="60" y="720" type="line"/>
    </contour>
    <contour>
      <point x="60" y="0" type="line"/>
      <point x="220" y="0" type="line"/>
      <point x="220" y="500" type="line"/>
      <point x="60" y="500" type="line"/>
    </contour>
  </outline>
</glyph>
