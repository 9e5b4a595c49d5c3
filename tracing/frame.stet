// The border as it looks to a disc that rolls along one site, the base.
//
// The time t says where the disc touches the base. On an edge, that's the distance along it. On a
// corner, it's the tangent of half the angle that the disc has swung through. Either way, how large
// the disc can grow before it touches another site is told by a quadratic in t: that site's
// profile.

import ../numbers/real { Real }
import ../shape/border { Border }
import ../shape/plane { Disc, Offset, Point, Segment, unit }

// The fraction `top / bottom`, where bottom is positive.
pub data Time<N: Real> { top: N, bottom: N }

// `a t² + b t + c`
pub data Quadratic<N: Real> { a: N, b: N, c: N }

// Over an edge, `curve / divisor` is the radius r. Over a corner, it's -(1 + t²) / r. So the site
// with the lower profile is always the nearer one.
pub data Profile<N: Real> { curve: Quadratic<N>, divisor: N }

// Coordinates with the origin at the start of the base. The x axis runs along the base, or if
// that's a corner, along the edge before it. They're scaled by that edge's length, which saves a
// root.
pub type Frame<N: Real> { origin: Point, heading: Point, x_axis: Offset<N>, is_corner: Bool }

// A point whose coordinates are still to be divided by `weight`.
type Center<N: Real> { position: Offset<N>, weight: N }

pub fn Frame.new(border: Border, base: Size) -> Frame<N> {
  site = border.sites[base]
  edge = if site.is_corner() { border.sites[site.previous].segment } else { site.segment }
  Frame {
    origin: site.segment.start,
    heading: unit(edge.end - edge.start),
    x_axis: Offset<N>.between(edge.start, edge.end),
    is_corner: site.is_corner(),
  }
}

fn Frame.local(self, from: Point, to: Point) -> Offset<N> {
  offset = Offset<N>.between(from, to)
  Offset { x: @x_axis.dot(offset), y: @x_axis.cross(offset) }
}

// Returns when the disc comes to the end of the base, given the site that follows it.
pub fn Frame.end_time(self, next: Segment) -> Time<N> {
  if not @is_corner { return Time { top: @x_axis.dot(@x_axis), bottom: N.of(1.0) } }

  direction = @local(next.start, next.end)
  Time { top: N.length_minus_x(direction.x, direction.y), bottom: direction.y.negated() }
}

// Returns the profile of a corner, or of the whole line that an edge lies on.
pub fn Frame.profile(self, site: Segment) -> Profile<N> {
  if site.start == site.end { @point_profile(site.start) } else { @line_profile(site) }
}

pub fn Frame.point_profile(self, point: Point) -> Profile<N> {
  p = @local(@origin, point)
  (x2, y2) = (twice(p.x), twice(p.y))
  if @is_corner {
    // 1 / r = 2 p·u / |p|², where u = (2t, 1 - t²) / (1 + t²) points at the disc's center.
    curve = Quadratic { a: y2, b: twice(x2).negated(), c: y2.negated() }
    return Profile { curve, divisor: p.dot(p) }
  }

  // r = ((t - x)² + y²) / 2y
  Profile { curve: Quadratic { a: N.of(1.0), b: x2.negated(), c: p.dot(p) }, divisor: y2 }
}

// Returns the profile of something that stops every disc at this radius.
pub fn Frame.radius_profile(self, radius: F64) -> Profile<N> {
  r = N.of(radius).times(@x_axis.dot(@x_axis).sqrt())
  (zero, one) = (N.of(0.0), N.of(1.0))
  if @is_corner {
    return Profile { curve: Quadratic { a: one, b: zero, c: one }.negated(), divisor: r }
  }

  Profile { curve: Quadratic { a: zero, b: zero, c: r }, divisor: one }
}

fn Frame.line_profile(self, edge: Segment) -> Profile<N> {
  // The origin is k / |d| to the left of the line.
  d = @local(edge.start, edge.end)
  k = @local(@origin, edge.start).cross(d)
  bend = N.length_minus_x(d.x, d.y)
  if @is_corner {
    // (1 + t²) / r = ((|d| + d.x) t² + 2 d.y t + |d| - d.x) / k
    curve = Quadratic { a: N.length_minus_x(d.x.negated(), d.y), b: twice(d.y), c: bend }
    return Profile { curve: curve.negated(), divisor: k }
  }

  // r = (k - d.y t) / (|d| - d.x)
  Profile { curve: Quadratic { a: N.of(0.0), b: d.y.negated(), c: k }, divisor: bend }
}

fn Frame.center(self, profile: Profile<N>, time: Time<N>) -> Center<N> {
  Time { top, bottom } = time
  Profile { curve, divisor } = profile
  value =
    curve.a.times(top).plus(curve.b.times(bottom)).times(top).plus(curve.c.times(square(bottom)))
  along = top.times(bottom).times(divisor)
  if @is_corner {
    position = Offset { x: twice(along), y: square(bottom).minus(square(top)).times(divisor) }
    return Center { position, weight: value.negated() }
  }

  Center { position: Offset { x: along, y: value }, weight: divisor.times(square(bottom)) }
}

// Returns the disc that touches the base at this time, and also the site with this profile. Past
// the point where two edges' lines cross, it lies behind both, and its radius is negative.
pub fn Frame.disc(self, profile: Profile<N>, time: Time<N>) -> Disc fails N.Doubt {
  center = @center(profile, time)
  scale = center.weight.times(@x_axis.dot(@x_axis).sqrt())
  offset = Point { x: center.position.x.ratio(scale), y: center.position.y.ratio(scale) }
  radius = if @is_corner { offset.length() } else { offset.y }
  Disc { center: @origin + offset.rotate(@heading), radius }
}

// Says whether the disc stays finite from one time to a later one. One that swings around a corner
// can open out into a half-plane.
pub fn Frame.stays_finite(self, site: Segment, start: Time<N>, end: Time<N>) -> Bool fails N.Doubt {
  if not @is_corner { return true }

  profile = @profile(site)
  if site.start == site.end { return @center(profile, end).weight.sign() > 0 }

  // A line's profile comes up to zero at its peak, and then falls again.
  profile.curve.slope(start).sign() <= 0 or profile.curve.slope(end).sign() > 0
}

// Says whether the disc that touches an edge's line at this time does so on the edge itself.
pub fn Frame.lands_on(self, edge: Segment, time: Time<N>) -> Bool fails N.Doubt {
  center = @center(@line_profile(edge), time)
  direction = @local(edge.start, edge.end)
  along = center.position.dot(direction)
  start = @local(@origin, edge.start).dot(direction).times(center.weight)
  end = @local(@origin, edge.end).dot(direction).times(center.weight)
  along.minus(start).sign() >= 0 and end.minus(along).sign() >= 0
}

// Compares where one disc touches two sites, going counterclockwise around it from the base.
pub fn Frame.compare_contacts(self, a: Segment, b: Segment, time: Time<N>) -> Int fails N.Doubt {
  // The nearer a contact is to the base, the more steeply its profile falls.
  (first, second) = (@profile(a), @profile(b))
  first.curve.slope(time)
    .times(second.divisor)
    .minus(second.curve.slope(time).times(first.divisor))
    .sign()
}

// Says whether any disc on the base can touch the site.
pub fn Profile.is_in_view(self) -> Bool fails N.Doubt { @divisor.sign() > 0 }

// Returns a curve that's positive while this profile is the higher one. Both must be in view.
pub fn Profile.above(self, other: Profile<N>) -> Quadratic<N> {
  (mine, theirs) = (@curve.scaled(other.divisor), other.curve.scaled(@divisor))
  Quadratic { a: mine.a.minus(theirs.a), b: mine.b.minus(theirs.b), c: mine.c.minus(theirs.c) }
}

fn Quadratic.scaled(self, by: N) -> Quadratic<N> {
  Quadratic { a: @a.times(by), b: @b.times(by), c: @c.times(by) }
}

fn Quadratic.negated(self) -> Quadratic<N> {
  Quadratic { a: @a.negated(), b: @b.negated(), c: @c.negated() }
}

// Returns the slope, times the time's bottom.
fn Quadratic.slope(self, time: Time<N>) -> N {
  twice(@a).times(time.top).plus(@b.times(time.bottom))
}

// Returns when the curve passes from positive to negative, if it does.
pub fn Quadratic.falling_root(self) -> Time<N>? fails N.Doubt {
  if @a.sign() == 0 {
    return if @b.sign() < 0 { Time { top: @c, bottom: @b.negated() } } else { none }
  }

  discriminant = square(@b).minus(twice(@a).times(twice(@c)))
  if discriminant.sign() <= 0 { return none }

  // Of the two ways to write the root, this takes the one whose terms don't cancel.
  root = discriminant.sqrt()
  if @b.sign() < 0 { return Time { top: twice(@c), bottom: root.minus(@b) } }
  Time<N>.of(@b.plus(root).negated(), twice(@a))
}

pub fn Quadratic.rising_root(self) -> Time<N>? fails N.Doubt { @negated().falling_root() }

// Returns when the curve is level, unless it's a straight line.
pub fn Quadratic.turning_point(self) -> Time<N>? fails N.Doubt {
  Time<N>.of(@b.negated(), twice(@a))
}

fn Time.of(top: N, bottom: N) -> Time<N>? fails N.Doubt {
  match bottom.sign() {
    0 => none
    1 => Time { top, bottom }
    else => Time { top: top.negated(), bottom: bottom.negated() }
  }
}

pub fn Time.compare(self, other: Time<N>) -> Int fails N.Doubt {
  @top.times(other.bottom).minus(other.top.times(@bottom)).sign()
}

fn twice<N: Real>(x: N) -> N { x.plus(x) }

fn square<N: Real>(x: N) -> N { x.times(x) }
