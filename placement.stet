// Works out which of a glyph's components stands for each of the reference's.

import ./contour { Coordinate }

// One use of the glyph `base` as part of another. Its place is just its offset.
pub data Component { base: Text, x: Coordinate = 0, y: Coordinate = 0 }

pub fn bases(components: [Component]) -> List<Text> {
  claim never panics
  claim terminates
  claim result.size == components.size and every at, base in result { base == components[at].base }

  components.map(component => component.base)
}
