// What the check keeps of a component: the glyph that it uses, its place, and how it's turned.

import ./contour { Coordinate }

// One use of the glyph `base` as part of another. Its place is just its offset.
pub data Component {
  base: Text,
  x: Coordinate = 0,
  y: Coordinate = 0,
  mirroring: Mirroring = :unmirrored,
  facing: Facing = Facing {},
}

// A component that's neither has been flattened to a line or a point.
pub type Mirroring = mirrored | unmirrored | neither

// Which of a component's four scales are below zero. With none, it's upright.
pub data Facing { x: Bool = false, xy: Bool = false, yx: Bool = false, y: Bool = false }

// True if one is mirrored and the other unmirrored.
pub fn is_flipped(reference: Component, component: Component) -> Bool {
  spec both = [reference.mirroring, component.mirroring]

  claim result == (both.has(:mirrored) and both.has(:unmirrored))

  (reference.mirroring, component.mirroring) is (:mirrored, :unmirrored) | (:unmirrored, :mirrored)
}

pub fn bases(components: [Component]) -> List<Text> {
  claim never panics
  claim terminates
  claim result.size == components.size and every at, base in result { base == components[at].base }

  components.map(component => component.base)
}
