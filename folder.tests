test is_glyph_file {
  "a.glif"         => true
  "A_.GLIF"        => true
  ".notdef.glif"   => true
  "_notdef.glif"   => true
  "a._b.glif"      => true
  "._a.glif"       => false
  "a.glif~"        => false
  "a.glif.bak"     => false
  "aglif"          => false
  "contents.plist" => false
}
