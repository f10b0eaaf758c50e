// A shape rebuilt as a rectangle: a stack of layers on one base, with a layer for each triangle.
// Shapes of equal area make the same rectangle on the same base.

import ../geometry/point { Point }
import ../geometry/rational { Rational }
import ./route { Route, upright_side }
import ./slicing { Gauge }
import ./steps { Fragment, NoRoom, Step, follow }
import ./triangles { Triangle }

data Layer { triangle: Triangle, forward: List<Step>, backward: List<Step> }

// The base starts at the origin. A point's level is the area of the rectangle below it, and `tops`
// has the level at which each layer ends.
pub type Stack { gauge: Gauge, layers: List<Layer>, tops: List<Rational> }

pub fn Stack.new(triangles: [Triangle], base: Point) -> Stack {
  var layers = List<Layer>(), tops = List<Rational>(), level = Rational(0)
  for triangle in triangles {
    route = Route(triangle, base)
    place = upright_side(base, level)
    layers.push(Layer { triangle, forward: route.forward(place), backward: route.backward(place) })
    level = level.add(triangle.area())
    tops.push(level)
  }

  Stack { gauge: Gauge(Point(0, 0), base.neg()), layers, tops }
}

// Cuts the shape up, and returns its fragments in their places in the rectangle.
pub fn Stack.gather(self, room: Size) -> List<Fragment> fails NoRoom {
  var gathered = List<Fragment>()
  for layer in @layers {
    whole = Fragment.at_rest(layer.triangle.corners())
    gathered.append(follow(whole, layer.forward, room - gathered.size))
  }

  gathered
}

// Lays this shape's cuts over fragments of the rectangle, and moves the parts out to the shape.
//
// Taking each fragment backward through the steps does that without comparing every fragment of one
// shape with every fragment of the other, so the work grows only with the number of parts.
pub fn Stack.scatter(self, take fragments: List<Fragment>, room: Size) -> List<Fragment>
    fails NoRoom {
  claim if succeeds { result.size <= room }

  var scattered = List<Fragment>()
  for fragment in take fragments {
    measured = @gauge.measure(fragment.corners)
    first = @tops.partition_point(top => not measured.low.is_below(top))
    last = @tops.partition_point(top => top.is_below(measured.high))
    for at, corners in take measured.slice(@tops[first..last]) {
      part = Fragment { corners, motion: fragment.motion }
      scattered.append(follow(part, @layers[first + at].backward, room - scattered.size))
    }
  }

  scattered
}
