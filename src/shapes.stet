// Ready-made outlines, to start from.
import ./curve { Knot }
import ./geometry { Point }

pub type Shape = drop | heart | oval | marquise | lotus

pub fn Shape.knots(self) -> List<Knot> {
  match self {
    :drop => [corner(0, -200), smooth(70, -85), smooth(130, 70), smooth(0, 200)]
    :heart => [corner(0, -80), smooth(80, -140), smooth(160, -50), smooth(100, 60), corner(0, 150)]
    :oval => [smooth(0, -170), smooth(75, -130), smooth(120, 0), smooth(75, 130), smooth(0, 170)]
    :marquise => [corner(0, -200), smooth(100, 0), corner(0, 200)]
    :lotus => [
      corner(0, -160),
      smooth(50, -100),
      corner(65, -40),
      smooth(120, -75),
      corner(180, -80),
      smooth(140, 65),
      smooth(0, 140),
    ]
  }
}

// These take tenths of a millimeter.
fn smooth(x: Int, y: Int) -> Knot { Knot { at: Point { x: 100 * x, y: 100 * y } } }

fn corner(x: Int, y: Int) -> Knot { Knot { ..smooth(x, y), is_corner: true } }
