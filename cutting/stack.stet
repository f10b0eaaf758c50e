// A shape rebuilt as a rectangle: a stack of layers on one base, with a layer for each triangle.
// Shapes of equal area make the same rectangle on the same base.

import ../geometry/point { Point }
import ../geometry/rational { Rational }
import ../geometry/vectors { is_zero }
import ./route { Route, upright_side }
import ./slicing { Gauge }
import ./steps { Fragment, NoRoom, Step, follow, followed, too_many }
import ./triangles { Triangle }

data Layer { whole: Fragment, forward: List<Step>, backward: List<Step> }

// The base starts at the origin. A point's level is the area of the rectangle below it, and `tops`
// has the level at which each layer ends.
pub type Stack { gauge: Gauge, layers: List<Layer>, tops: List<Rational> }

pub fn Stack.new(triangles: [Triangle], base: Point) -> Stack {
  proved require not is_zero(base)

  var layers = List<Layer>(), tops = List<Rational>(), level = Rational(0)
  for triangle in triangles {
    route = Route(triangle, base)
    place = upright_side(base, level)
    whole = Fragment.at_rest(triangle.corners())
    layers.push(Layer { whole, forward: route.forward(place), backward: route.backward(place) })
    level = level.add(triangle.area())
    tops.push(level)
  }

  Stack { gauge: Gauge(Point(0, 0), base.neg()), layers, tops }
}

// What `gather` returns if there's no limit.
pub spec fn Stack.gathered(self) -> [Fragment] {
  @layers.flat_map(layer => followed(layer.whole, layer.forward))
}

// Cuts the shape up, and returns its fragments in their places in the rectangle.
pub fn Stack.gather(self, room: Size) -> List<Fragment> fails NoRoom {
  claim fails == (@gathered().size > room)
  claim if succeeds { result == @gathered() }

  var gathered = List<Fragment>()
  for at, layer in @layers {
    invariant gathered == @layers[..at].flat_map(each => followed(each.whole, each.forward))

    gathered.append(follow(layer.whole, layer.forward, room - gathered.size))
  }

  gathered
}

// What `scatter` returns if there's no limit.
pub spec fn Stack.scattered(self, fragments: [Fragment]) -> [Fragment] {
  fragments.flat_map(fragment => @sent_back(fragment))
}

spec fn Stack.sent_back(self, fragment: Fragment) -> [Fragment] {
  opaque
  strips = @try_strips(fragment) else return too_many(fragment)
  strips.flat_map(strip => @strip_sent_back(strip))
}

spec fn Stack.strip_sent_back(self, strip: Strip) -> [Fragment] {
  claim result.size >= 1

  if 0 <= strip.layer < @layers.size {
    followed(strip.part, @layers[strip.layer].backward)
  } else {
    too_many(strip.part)
  }
}

// Lays this shape's cuts over fragments of the rectangle, and moves the parts out to the shape.
//
// Taking each fragment backward through the steps does that without comparing every fragment of one
// shape with every fragment of the other, so the work grows only with the number of parts.
pub fn Stack.scatter(self, fragments: [Fragment], room: Size) -> List<Fragment> fails NoRoom {
  claim fails == (@scattered(fragments).size > room)
  claim if succeeds { result == @scattered(fragments) }

  var scattered = List<Fragment>()
  for at, fragment in fragments {
    invariant scattered == @scattered(fragments[..at]) and scattered.size <= room

    scattered.append(@send_back(fragment, room - scattered.size))
  }

  scattered
}

fn Stack.send_back(self, fragment: Fragment, room: Size) -> List<Fragment> fails NoRoom {
  claim fails == (@sent_back(fragment).size > room)
  claim if succeeds { result == @sent_back(fragment) }

  strips = @strips(fragment)
  spec all = strips
  var parts = List<Fragment>()
  for at, strip in take strips {
    invariant parts == all[..at].flat_map(each => @strip_sent_back(each)) and parts.size <= room

    prove all[..at + 1].flat_map(each => @strip_sent_back(each)) == parts + @strip_sent_back(strip)
    parts.append(follow(strip.part, @layers[strip.layer].backward, room - parts.size))
  }

  parts
}

// The part of a fragment that's in one layer.
data Strip { layer: Int, part: Fragment }

fn Stack.strips(self, fragment: Fragment) -> List<Strip> {
  claim result.size >= 1 and every strip in result { 0 <= strip.layer < @layers.size }

  measured = @gauge.measure(fragment.corners)
  first = @tops.partition_point(top => not measured.low.is_below(top))
  last = @tops.partition_point(top => top.is_below(measured.high))
  if not (first <= last < @layers.size) { panic("a fragment has area, and lies in the rectangle") }

  var strips = List<Strip>()
  for at, corners in take measured.slice(@tops[first..last]) {
    strips.push(Strip { layer: first + at, part: Fragment { corners, motion: fragment.motion } })
  }

  strips
}

// Only claims call this. To them, its result is none if it doesn't return.
fn Stack.try_strips(self, fragment: Fragment) -> List<Strip>? { @strips(fragment) }

// So a limit that the gathered fragments exceed is exceeded by the pieces too.
pub proof fn Stack.scatter_joins_nothing(self, fragments: [Fragment]) {
  claim @scattered(fragments).size >= fragments.size

  if fragments.last() is some(last) { @scatter_joins_nothing(fragments[..fragments.size - 1]) }
}
