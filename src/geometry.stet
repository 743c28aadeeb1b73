// Places on a chart, and the steps between them. x grows to the east, and y to the south.

// The file keeps a coordinate in 16 bits.
pub const max_side = 65_536

pub type Coordinate = Int where 0 <= it < max_side
pub data Spot { x: Coordinate, y: Coordinate }

pub Spot is Shown, FromText {
  misfit = "must be X,Y, each from 0 to 65535"

  fn text(self) -> Text { "{@x},{@y}" }

  fn read(text: Str) -> Spot? {
    (x, y) = text.cut(',')
    Spot { x: try read_coordinate(x), y: try read_coordinate(try y) }
  }
}

fn read_coordinate(digits: Str) -> Coordinate? { Coordinate.of(try digits.parse_digits(10)) }

// A step goes north, south, east or west.
pub fn Spot.steps_to(self, other: Spot) -> Int { (@x - other.x).abs() + (@y - other.y).abs() }

pub table Heading | across: Int | down: Int {
  north           | 0           | -1
  east            | 1           | 0
  south           | 0           | 1
  west            | -1          | 0
}

// A quarter turn.
pub fn Heading.turned(self, is_clockwise: Bool) -> Heading {
  match self {
    :north => if is_clockwise { :east } else { :west }
    :east => if is_clockwise { :south } else { :north }
    :south => if is_clockwise { :west } else { :east }
    :west => if is_clockwise { :north } else { :south }
  }
}

// One step on, if any chart reaches that far.
pub fn Spot.next(self, heading: Heading) -> Spot? {
  Spot { x: try Coordinate.of(@x + heading.across), y: try Coordinate.of(@y + heading.down) }
}

// A heading that leads nearer to another spot, along the side that has more steps left.
pub fn Spot.heading_to(self, other: Spot) -> Heading {
  if (other.x - @x).abs() >= (other.y - @y).abs() {
    if other.x > @x { :east } else { :west }
  } else {
    if other.y > @y { :south } else { :north }
  }
}

// A rectangle of cells, which includes all four of its sides.
pub data Area { left: Coordinate, top: Coordinate, right: Coordinate, bottom: Coordinate }
  where left <= right and top <= bottom

// Written as two opposite corners, or as one spot.
pub Area is Shown, FromText {
  misfit = "must be X,Y or X,Y:X,Y, each from 0 to 65535"

  fn text(self) -> Text { "{@left},{@top}:{@right},{@bottom}" }

  fn read(text: Str) -> Area? {
    (first, second) = text.cut(':')
    Area.between(try Spot.read(first), try Spot.read(second else first))
  }
}

pub fn Area.of(spot: Spot) -> Area { Area.between(spot, spot) }

pub fn Area.between(a: Spot, b: Spot) -> Area {
  Area { left: min(a.x, b.x), top: min(a.y, b.y), right: max(a.x, b.x), bottom: max(a.y, b.y) }
}

pub fn Area.width(self) -> Int { @right - @left + 1 }
pub fn Area.height(self) -> Int { @bottom - @top + 1 }

pub fn Area.has(self, spot: Spot) -> Bool {
  @left <= spot.x <= @right and @top <= spot.y <= @bottom
}

pub fn Area.nearest_to(self, spot: Spot) -> Spot {
  Spot { x: spot.x.clamp(@left, @right), y: spot.y.clamp(@top, @bottom) }
}

// Row by row, from the northwest.
pub fn Area.spots(self) -> List<Spot> {
  claim every spot: Spot { result.has(spot) == @has(spot) }

  var spots = List<Spot>()
  for y in @top..=@bottom {
    for x in @left..=@right {
      invariant every spot: Spot {
        spots.has(spot) == (@has(spot) and (spot.y, spot.x) < (y, x))
      }

      spots.push(Spot { x, y })
    }
  }

  spots
}

// The spots of this area that are one step from `spot`, with a none for each side that has none.
pub fn Area.neighbors(self, spot: Spot) -> [Spot?; 4] {
  claim if @has(spot) {
    every other: Spot {
      result.has(other) == (@has(other) and spot.steps_to(other) == 1)
    }
  }

  Spot { x, y } = spot
  [
    if x > @left { Spot { x: x - 1, y } } else { none },
    if x < @right { Spot { x: x + 1, y } } else { none },
    if y > @top { Spot { x, y: y - 1 } } else { none },
    if y < @bottom { Spot { x, y: y + 1 } } else { none },
  ]
}

pub fn Area.overlap(self, other: Area) -> Area? {
  (left, right) = (max(@left, other.left), min(@right, other.right))
  (top, bottom) = (max(@top, other.top), min(@bottom, other.bottom))
  if left <= right and top <= bottom { Area { left, top, right, bottom } } else { none }
}

// This area with a margin around it, as far as that fits in `bounds`.
pub fn Area.widened(self, margin: Coordinate, bounds: Area) -> Area {
  Area {
    left: max(@left - margin, bounds.left),
    top: max(@top - margin, bounds.top),
    right: min(@right + margin, bounds.right),
    bottom: min(@bottom + margin, bounds.bottom),
  }
}

// The fewest steps from a spot in this area to one in the other.
pub fn Area.steps_to(self, other: Area) -> Int {
  claim every a: Spot, b: Spot {
    if @has(a) and other.has(b) { result <= a.steps_to(b) }
  }

  across = max(0, max(@left - other.right, other.left - @right))
  down = max(0, max(@top - other.bottom, other.top - @bottom))
  across + down
}

// The smallest area that has this one and the spot.
pub fn Area.including(self, spot: Spot) -> Area {
  Area {
    left: min(@left, spot.x),
    top: min(@top, spot.y),
    right: max(@right, spot.x),
    bottom: max(@bottom, spot.y),
  }
}
