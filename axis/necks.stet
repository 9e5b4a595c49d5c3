// The necks of a shape, which are the places from which it widens in both directions.

import graph { UnionFind }
import ../shape/plane { Point, distance }
import ./axis { Branch }
import ./line { AxisPoint, Line, Sides }

// A neck's narrowest point, and the parts of the border that face each other there.
//
// Its position is exactly that of a point of one of the whole axis's lines. Joins and routes rely
// on that, since they look for it among those points with no tolerance.
pub data Neck { position: Point, half_width: F64, sides: Sides }

// A step of a branch's line. The ends are numbered over all the points of all the lines.
type Passage { from: Size, to: Size, narrow_end: Neck }

// Returns the necks, narrowest first. A stretch of even width is one neck, and a change of width
// that's within `rounding` doesn't count.
//
// It opens the passages from the widest down. A neck is one that joins two wider regions, or that
// closes a loop.
internal fn necks_of(nodes: [AxisPoint], branches: [Branch], rounding: F64) -> List<Neck> {
  // At first each point is a region of its own.
  var widest = nodes.map(node => node.half_width), passages = List<Passage>()
  for branch in branches {
    var from = branch.from
    for at, sides in branch.line.sides {
      (start, end) = (branch.line.points[at], branch.line.points[at + 1])
      is_last = at == branch.line.sides.size - 1
      to = if is_last { branch.to } else { widest.size }
      if not is_last { widest.push(end.half_width) }

      AxisPoint { position, half_width } = if start.half_width < end.half_width {
        start
      } else {
        end
      }

      passages.push(Passage { from, to, narrow_end: Neck { position, half_width, sides } })
      from = to
    }
  }

  passages.sort_by(passage => passage.narrow_end.half_width)

  var regions = UnionFind.new(), necks = List<Neck>()
  for Passage { from, to, narrow_end } in reverse passages {
    (behind, ahead) = (widest[regions.find(from)], widest[regions.find(to)])
    closes_loop = not regions.union(from, to)
    widest[regions.find(from)] = max(behind, ahead)
    if closes_loop or min(behind, ahead) > narrow_end.half_width + rounding {
      necks.push(narrow_end)
    }
  }

  necks.reversed()
}

// A place is at a neck if it's only rounding away.
internal fn Neck.is_at(self, place: Point, rounding: F64) -> Bool {
  distance(@position, place) <= rounding
}

// Returns the necks that a route's line meets, in order.
internal fn necks_along(line: Line, necks: [Neck], rounding: F64) -> List<Neck> {
  var waiting = Map<PositionKey, List<Neck>>()
  for neck in necks {
    meeting_point = neck.meeting_point(line, rounding)
    waiting.get_or_insert(key_of(meeting_point), []).push(neck)
  }

  var met = List<Neck>()
  for point in line.points {
    if waiting.swap_remove(key_of(point.position)) is some(here) { met.extend(here) }
  }

  met
}

// Returns the position that a route's line has to have among its points, to meet this neck. A line
// that runs through the neck has its exact position, but one that ends at it may stop just short.
fn Neck.meeting_point(self, line: Line, rounding: F64) -> Point {
  ends = [line.start().position, line.end().position]
  ends.first_where(end => @is_at(end, rounding)) else @position
}

type PositionKey = (u64, u64)

// Adding 0 turns -0 into 0.
fn key_of(point: Point) -> PositionKey { ((point.x + 0.0).bits(), (point.y + 0.0).bits()) }
