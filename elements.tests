// Lists the root's children, each with its attribute `a` if it has one, or says why it can't.
fn children(source: Str) -> Text {
  var reader = Reader.new(source), found = List<Text>()
  {
    while reader.next_child(0) {
      while reader.next_child(1) {
        found.push(
          if reader.attribute("a") is some(value) { "{reader.name}={value}" } else { reader.name }
        )
      }
    }
  } catch e {
    return "{e.line}: {e.reason}"
  }

  found.join(" ")
}

test "children are listed, and what's inside them is passed over" {
  expect children("<r/>") == ""
  expect children("<r><b/><c>text<d/><e><f/></e></c ><g\r\n/></r>\n") == "b c g"
  expect children("<r><b><![CDATA[</b><c>]]></b><!-- <d/> --><?e <f/> ?></r><!-- -->") == "b"
  expect children("\u{feff}<?xml version='1.0'?>\n<!DOCTYPE r PUBLIC 'a' 'b'><r><b/></r>") == "b"
}

test "attributes are read in either kind of quotes" {
  expect children(`<r a="0"><b a = '"/>' /><c z="1" a=" é'"/><d/></r>`) == `b="/> c= é' d`
  expect children("<r><b a='1&lt;&gt;&amp;lt;&quot;&apos;&#233;&#xE9;2'/></r>") == `b=1<>&lt;"'éé2`
  expect children(
    "<r><b a='{each("&", "&amp", "&nbsp;", "&#;", "&#xD800;", "&#99999999999;")}'/></r>"
  ) == "1: the attribute a has an & that doesn't stand for a character"
}

test "a document that's cut short anywhere is refused" {
  whole = "<?xml version='1.0'?><r><!-- c --><b a='1'><c z=\"2\"/>text</b></r>"
  expect children(whole[..each(0..whole.size)]) == "1: the document ends too soon"
}

test "a comment that isn't closed doesn't hide the elements after it" {
  expect children("<r><!-- one {each("", "->", "-- >")}<b/>\n<!-- two --><c/></r>")
    == "2: a comment isn't closed before the next one"
  expect children("<r><!-- one -- two --><b/><!-- three --></r>") == "b"
}

test "damaged markup is refused" {
  expect children("<r>\n<b><c></b></r>") == "2: </b> doesn't end the element that's open"
  expect children("<r/></r>") == "1: </r> doesn't end the element that's open"
  expect children("<r>\n<<<<<<< HEAD\n<b/></r>") == "2: expected a name"
  expect children("<r>\nb a='1'/></r>") == "2: text doesn't belong here"
  expect children("<r/>\nmore") == "2: text doesn't belong here"
  expect children("<r><b a/></r>") == "1: expected ="
  expect children("<r><b a=1/></r>") == "1: expected \""
  expect children("<r><b a='1/><b a='2'/></r>") == "1: the attribute a has a < in it"
  expect children("<r><b a='1' a='2'/></r>") == "1: the attribute a is repeated"
  expect children("<r><!DOCTYPE r><b/></r>") == "1: expected ="
  expect children("<!DOCTYPE r [<!ENTITY b '<b/>'>]><r/>") == "1: the DOCTYPE has declarations"
}
