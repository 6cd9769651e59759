// A lane with its trigonometry worked out beforehand, since cars are tried in thousands of places.
import ./geometry { Lane, Point, direction, distance, point }
import ./layout { PieceId }

// `ahead` is a millimeter further along the track.
pub data Place { piece: PieceId, at: Point, ahead: Point }

pub type Guide { pub readonly lane: Lane, pub readonly start: Place, pub readonly finish: Place }

pub fn Guide.new(piece: PieceId, lane: Lane) -> Guide {
  (start, finish) = (lane.start, lane.finish())
  Guide {
    lane,
    start: Place { piece, at: start.at, ahead: direction(start.heading) },
    finish: Place { piece, at: finish.at, ahead: direction(finish.heading) },
  }
}

pub fn Guide.piece(self) -> PieceId { @start.piece }

pub fn Guide.place_at(self, along: F64) -> Place {
  if @lane.bend == 0.0 {
    return Place { ..@start, at: @start.at + @start.ahead * along }
  }

  turn = along * @lane.bend
  @round_hub(@start.ahead.rotate(point(turn.cos(), turn.sin())))
}

// The center of a curve.
inline fn Guide.hub(self) -> Point { @start.at + @start.ahead.perpendicular() / @lane.bend }

// The place where a curve is heading that way.
fn Guide.round_hub(self, ahead: Point) -> Place {
  Place { piece: @piece(), at: @hub() - ahead.perpendicular() / @lane.bend, ahead }
}

// The arithmetic can leave an end just outside its own lane.
inline fn Guide.is_abreast_of(self, spot: Point) -> Bool {
  (spot - @start.at).dot(@start.ahead) >= -1e-6 and (spot - @finish.at).dot(@finish.ahead) <= 1e-6
}

pub fn Guide.nearest_to(self, spot: Point) -> Place {
  if not @is_abreast_of(spot) {
    return if distance(spot, @start.at) <= distance(spot, @finish.at) { @start } else { @finish }
  }

  if @lane.bend == 0.0 { return @place_at((spot - @start.at).dot(@start.ahead)) }
  @round_hub(((spot - @hub()).perpendicular() * @lane.bend).normalize() else return @start)
}

// Where the lane leaves a circle, or none if it doesn't between its ends.
pub fn Guide.leaves_circle(self, center: Point, radius: F64) -> Point? {
  found = if @lane.bend == 0.0 {
    (offset, ahead) = (center - @start.at, @start.ahead)
    @start.at + ahead * (offset.dot(ahead) + try side(radius, offset.cross(ahead)))
  } else {
    // Two circles meet on a line that's at right angles to the one between their centers.
    (offset, own_radius) = (center - @hub(), 1.0 / @lane.bend.abs())
    apart = offset.length()
    toward = (own_radius * own_radius + apart * apart - radius * radius) / (2.0 * apart)
    @hub()
      + (offset / apart).rotate(point(toward, (try side(own_radius, toward)).copysign(@lane.bend)))
  }

  if @is_abreast_of(found) { found } else { none }
}

// The third side of a right triangle, if there is one.
fn side(hypotenuse: F64, other: F64) -> F64? {
  if other.abs() <= hypotenuse { (hypotenuse * hypotenuse - other * other).sqrt() } else { none }
}
