// Where the awning parts, and the way that the rain goes from there while nothing is in its way.
import ./geometry { Point, curve, evenly_spaced }

// The awning can part in three places.
pub table Seam | x: F64 {
  left         | 150.0
  middle       | 320.0
  right        | 490.0
}

// The seam that a press would pull at, if it's on the awning.
pub fn seam_at(place: Point) -> Seam? {
  if not (0.0 < place.y < 142.0 and -20.0 < place.x < 660.0) { return none }
  Seam.all.min_by(seam => (seam.x - place.x).abs())
}

// A parting is a chain of points, called nodes, that are this far apart.
pub const node_gap = 8.0

// Rain keeps to the partings in the fur, which all go down to one toe. None of them crosses the
// middle of the back, so the itch has to be lured.
pub const partings: List<List<Point>> = Seam.all.map(parting_below)

fn parting_below(seam: Seam) -> List<Point> {
  line = match seam {
    :left => curve([
      (151, 340), (172, 378), (196, 412), (192, 458), (202, 505), (190, 552), (218, 590),
      (282, 602), (346, 612), (388, 646), (420, 690), (436, 738), (474, 776), (500, 806),
    ])
    :middle => curve([
      (320, 168), (336, 200), (372, 226), (380, 270), (384, 312), (424, 348), (450, 392),
      (446, 440), (454, 490), (446, 545), (468, 600), (466, 660), (492, 712), (504, 762),
      (500, 806),
    ])
    :right => curve([
      (489, 339), (480, 372), (458, 406), (446, 440), (452, 490), (432, 540), (400, 578),
      (394, 616), (400, 654), (420, 690), (436, 738), (474, 776), (500, 806),
    ])
  }

  evenly_spaced(line, node_gap)
}
