// Where the pieces' numbered tags stand. Each is on a pin, so as not to hide a small piece.
import math { tau }
import ./figure { Figure }
import ./geometry { Point, dish_radius, distance, nearest_of, polar }
import ./pieces
import ./web { Web }

// A tag tries these in order. Lengths are in radii of its head, and turns in twelfths of a circle.
const pin_lengths = [1.8, 3.0, 4.2]
const turns = [0.0, 1.0, -1.0, 2.0, -2.0, 3.0, -3.0, 4.0, -4.0, 5.0, -5.0, 6.0]

// A tag leans at an angle from its `tip` to the center of its round head.
pub data Tag { tip: Point, lean: F64, length: F64 }

pub fn Tag.head(self) -> Point { @tip + polar(@length, @lean) }

// The place on each piece that its tag points to.
pub fn tips(web: Web, figure: Figure) -> List<Point> {
  claim result.size == web.piece_count()

  tagged_junctions(web, figure).map(junction => figure.place(junction))
}

fn tagged_junctions(web: Web, figure: Figure) -> List<Size> {
  // No piece goes without a tag or gets two, and no tag stands on bare agar.
  claim pieces.is_one_per_piece(web.veins, result)
  claim result.size == web.piece_count()

  found = web.pieces
  var members = List.filled(found.head_of.size, List<Size>())
  for junction, head in found.head_of {
    invariant every h, piece in members {
      every j in piece { j < found.head_of.size and found.head_of[j] == h }
    }

    members[head].push(junction)
  }

  found.heads.map(head => most_central(figure, members[head]))
}

// The junction that's nearest to the middle of them all.
fn most_central(figure: Figure, junctions: [Size]) -> Size {
  claim junctions.has(result)

  places = junctions.map(junction => figure.place(junction))
  var sum: Point = Point.zero()
  for place in places { sum += place }
  junctions[nearest_of(places, sum / F64(places.size))]
}

// A tag for each place, given the radius of their heads.
pub fn stand(places: [Point], radius: F64) -> List<Tag> {
  claim result.size == places.size
  claim every index, tag in result { identical(tag.tip, places[index]) }

  var standing = List<Tag>(), heads = List<Point>()
  for tip in places {
    tag = stand_clear_of(heads, tip, radius)
    heads.push(tag.head())
    standing.push(tag)
  }

  standing
}

fn stand_clear_of(heads: [Point], tip: Point, radius: F64) -> Tag {
  // Near the rim, a tag leans inward to stay on the canvas.
  lean = if tip.length() > 400.0 { (-tip.y).atan2(-tip.x) } else { -tau / 4.0 }
  for length in pin_lengths {
    for turn in turns {
      tag = Tag { tip, lean: lean + turn * tau / 12.0, length: length * radius }
      if has_room(tag.head(), heads, radius) { return tag }
    }
  }

  // A shredded slime can have more pieces than there's room for tags.
  Tag { tip, lean, length: pin_lengths[0] * radius }
}

fn has_room(head: Point, others: [Point], radius: F64) -> Bool {
  head.max_abs_component() + radius <= dish_radius
    and others.all(other => distance(head, other) >= 2.0 * radius)
}
