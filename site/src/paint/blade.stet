// The geometry of a petal or a leaf, and of brushstrokes that follow its veins.

pub data Point { x: F64, y: F64 }

fn Point.toward(self, other: Point, share: F64) -> Point {
  Point { x: @x + (other.x - @x) * share, y: @y + (other.y - @y) * share }
}

// Whole numbers keep a path short, so blades are drawn large and scaled down.
fn Point.text(self) -> Text {
  "{@x.round().to_int_clamped(-9999, 9999)} {@y.round().to_int_clamped(-9999, 9999)}"
}

// The two control points of a cubic curve from a blade's base to its tip.
pub data Edge { low: Point, high: Point }

pub fn edge(low_x: F64, low_y: F64, high_x: F64, high_y: F64) -> Edge {
  Edge { low: Point { x: low_x, y: low_y }, high: Point { x: high_x, y: high_y } }
}

fn Edge.mirrored(self) -> Edge { edge(-@low.x, @low.y, -@high.x, @high.y) }

fn Edge.at(self, tip: Point, along: F64) -> Point {
  rest = 1.0 - along
  (low, high, end) = (3.0 * rest * rest * along, 3.0 * rest * along * along, along * along * along)
  Point {
    x: low * @low.x + high * @high.x + end * tip.x,
    y: low * @low.y + high * @high.y + end * tip.y,
  }
}

// A blade grows from the origin. Its ruffle is how deeply the edges wave.
pub data Blade { tip: Point, left: Edge, right: Edge, ruffle: F64 = 0.0, ruffle_phase: F64 = 0.0 }

pub fn Blade.mirrored(self) -> Blade {
  Blade {
    ..self,
    tip: Point { x: -@tip.x, y: @tip.y },
    left: @right.mirrored(),
    right: @left.mirrored(),
  }
}

// A spot on a blade is `along` from 0 at the base to 1 at the tip, and `across` from -1 at the left
// edge to 1 at the right. Paint can't stray outside those.
pub fn Blade.at(self, along: F64, across: F64) -> Point {
  (height, side) = (along.clamp(0.0, 1.0), across.clamp(-1.0, 1.0))
  smooth = @left.at(@tip, height).toward(@right.at(@tip, height), (side + 1.0) / 2.0)
  phase = @ruffle_phase + side
  wave = (height * 31.0 + phase).sin() + 0.45 * (height * 83.0 + 2.0 * phase).sin()
  lift = @ruffle * wave * height * min(1.0, 12.0 * (1.0 - height)) * side * side
  Point { x: smooth.x + lift * side, y: smooth.y - lift }
}

pub fn Blade.outline(self) -> Text {
  steps = if @ruffle > 0.0 { 64 } else { 12 }
  around(steps, (along, side) => @at(along, side))
}

pub fn Blade.vein(self, across: F64) -> Text {
  points = List.filled_by(9, step => @at(0.04 + 0.115 * F64(step), across))
  "M{points[0].text()}{curve_through(points)}"
}

// A mark that's pointed at both ends. It runs up the blade, and bends from one vein to another.
pub data Stroke { from: F64, to: F64, from_across: F64, to_across: F64, width: F64 }

pub fn Blade.paint(self, strokes: [Stroke]) -> Text {
  strokes.map(stroke => around(6, (share, side) => @stroke_edge(stroke, share, side))).join("")
}

fn Blade.stroke_edge(self, stroke: Stroke, share: F64, side: F64) -> Point {
  middle = stroke.from_across + (stroke.to_across - stroke.from_across) * share
  swell = 4.0 * share * (1.0 - share)
  @at(stroke.from + (stroke.to - stroke.from) * share, middle + side * swell * stroke.width / 2.0)
}

// A closed path up the left side of a shape and down its right. They all wind the same way, so
// strokes that overlap don't cut holes in each other.
fn around(steps: Size, place: fn(F64, F64) -> Point) -> Text {
  points = List.filled_by(2 * steps + 1, step => {
    if step <= steps {
      place(F64(step) / F64(steps), -1.0)
    } else {
      place(F64(2 * steps - step) / F64(steps), 1.0)
    }
  })

  "M{points[0].text()}{curve_through(points)}Z"
}

// Each three points in turn are joined by the parabola that passes through them.
fn curve_through(points: [Point]) -> Text {
  var path = ""
  for at in 2..points.size by 2 {
    control = points[at - 2].toward(points[at], 0.5).toward(points[at - 1], 2.0)
    path.add("Q{control.text()} {points[at].text()}")
  }

  path
}

test "a blade runs from the origin to its tip, between its edges" {
  blade = Blade {
    tip: Point { x: 0.0, y: -80.0 },
    left: edge(-40.0, 0.0, -40.0, -80.0),
    right: edge(8.0, 0.0, 8.0, -80.0),
  }

  expect blade.at(0.0, 1.0).text() == "0 0" and blade.at(1.0, -1.0).text() == "0 -80"
  expect blade.at(0.5, -1.0).text() == "-30 -40" and blade.at(0.5, 5.0).text() == "6 -40"
  expect blade.mirrored().at(0.5, 1.0).text() == "30 -40"
}
