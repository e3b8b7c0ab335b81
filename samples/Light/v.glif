<?xml version="1.0" encoding="UTF-8"?>
<glyph name="v" format="2">
  <unicode hex="0076"/>
  <outline>
    <contour>
      <point x="230" y="0" type="line"/>
      <point x="270" y="0" type="line"/>
      <point x="480" y="500" type="line"/>
      <point x="440" y="500" type="line"/>
      <point x="250" y="45" type="line"/>
      <point x="60" y="500" type="line"/>
      <point x="20" y="500" type="line"/>
    </contour>
  </outline>
</glyph>
