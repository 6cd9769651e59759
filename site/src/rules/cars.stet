// The owner's longest car, which is the one that's tried for scrapes and runs in the trains.
import json { Json }
import ./geometry { Point, Pose, bearing }

pub type CarLength = F64 where 20.0 <= it <= 600.0, "Enter 20 to 600 mm."
pub type CarWidth = F64 where 10.0 <= it <= 80.0, "Enter 10 to 80 mm."

// `trucks` is the distance between the pivots of its two trucks, which follow the center line.
pub data Car { length: CarLength, width: CarWidth, trucks: CarLength } where trucks <= length
pub Car is Json

// If the trucks would no longer fit under the car, they move in to the same share of its length.
pub fn Car.with_length(self, length: CarLength) -> Car {
  if @trucks <= length { return Car { ..self, length } }
  Car { ..self, length, trucks: (length * @trucks / @length).round().clamp(20.0, length) }
}

// Where a car's middle is, when its trucks are at these two points.
pub fn car_pose(back: Point, front: Point) -> Pose {
  Pose { at: (back + front) / 2.0, heading: bearing(back, front) }
}
