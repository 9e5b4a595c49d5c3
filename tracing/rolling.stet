// Rolls a disc between two sites, growing or shrinking to touch both, until it has to stop.

import ../numbers/estimate { Estimate, Undecided }
import ../numbers/exact { Exact }
import ../numbers/real { Real }
import ../shape/border { Border, Run, Site }
import ../shape/plane { Disc, Point, Segment }
import ../shape/site_search { DiscSearch, OutwardSearch }
import ../shape/site_tree { Cluster, SiteTree }
import ./frame { Frame, Profile, Quadratic, Time }
import ./reach { Reach }

// A disc rolls forward along the site on its right, and backward along the one on its left.
pub data Course { right: Size, left: Size, start: Event }

pub type Event =
  // The disc comes onto one of its two sites or runs off it, or it meets or leaves a third.
  | onto_right
  | off_right
  | onto_left
  | off_left
  | meets(Size)
  | leaves(Size)
  // It comes to a point of the border, or grows too large for the shape. These only say when it
  // must have stopped by.
  | reaches(Point)
  | outgrows_shape

pub data Stop {
  disc: Disc,
  // The sites that the disc touches, counterclockwise from the right one to the left one. If there
  // are only those two, it has shrunk to nothing in the corner between them.
  sites: List<Size>,
}

// `from` is the disc at the start of the course. What stops it is nearly always among the nearest
// few sites. If `patience` of those aren't enough, then it may be crossing open water, with any
// number of sites nearer than the one that it meets. So it closes in on that one first.
//
// Only a test sets `patience`, to make a disc close in even in a small shape.
pub fn roll(
  border: Border,
  tree: SiteTree,
  course: Course,
  from: Disc,
  patience: Int = 16,
) -> Stop {
  var trial = Trial.new(border, course, from, :off_right)
  if border.sites[course.right].is_smooth { trial.touched.push(border.sites[course.right].next) }

  before_left = border.sites[course.left].previous
  if border.sites[before_left].is_smooth { trial.offer(:off_left, before_left) }

  var search = OutwardSearch.new(tree, from.center), offers = 0
  while search.next(cluster => trial.may_meet(cluster)) is some(site) {
    // Closing in may have found this site already.
    if course.is_own_or_joined(border, site) or trial.end == :meets(site) { continue }

    trial.offer(:meets(site), site)
    offers += 1
    if offers == patience { trial.close_in(tree) }
  }

  trial.stop()
}

// Says whether a site is one of the course's two, or is joined to one of them.
fn Course.is_own_or_joined(self, border: Border, site: Size) -> Bool {
  [@right, @left].any(own => {
    own == site or border.is_joined(own, site) or border.is_joined(site, own)
  })
}

// A disc touches a ring's sites in the ring's order. So between two sites of one ring, it can't
// meet any that come after the left one and before the right one.
fn Course.has_behind(self, border: Border, run: Run) -> Bool {
  ring = border.rings[border.sites[@right].side.place().ring]
  if not [@left, run.first, run.last].all(site => ring.first <= site <= ring.last) { return false }

  (is_after_left, is_before_right) = (@left <= run.first, run.last <= @right)
  if @left < @right { is_after_left and is_before_right } else { is_after_left or is_before_right }
}

// A course, up to the earliest event that has been found so far. Each question about it is put to
// estimates first, and to exact numbers if those can't tell.
type Trial {
  border: read Border,
  course: Course,
  from: Disc,
  end: Event,
  // The sites that the disc comes to at that moment.
  touched: List<Size>,
  estimated: Sweep<Estimate>?,
  // It's none if the discs on the way don't stay finite, or are too large to measure.
  reach: Reach?,
}

fn Trial.new(border: Border, course: Course, from: Disc, end: Event) -> Trial {
  estimated = some(Sweep<Estimate>.new(border, course, end)) catch _ { none }
  var trial = Trial { border, course, from, end, touched: [], estimated, reach: none }
  is_finite = trial.quick().stays_finite() catch _ { trial.exact().stays_finite() }
  if is_finite {
    trial.reach = Reach.of(border, course.right, course.left, from, trial.last_disc())
  }

  trial
}

fn Trial.quick(self) -> read Sweep<Estimate> { @estimated else fail Undecided {} }

fn Trial.exact(self) -> Sweep<Exact> { Sweep<Exact>.new(@border, @course, @end) }

fn Trial.may_meet(self, cluster: Cluster) -> Bool {
  if @course.has_behind(@border, cluster.sites) { return false }
  if @reach is some(reach) { reach.may_touch(cluster.bounds) } else { true }
}

fn Trial.timing(self, event: Event) -> Timing {
  @quick().timing(event) catch _ { @exact().timing(event) }
}

fn Trial.end_at(edit self, event: Event, take touched: List<Size>) {
  self = Trial { ..Trial.new(@border, @course, @from, event), touched }
}

// Ends the trial at an event, if that happens, and no later than its present end.
fn Trial.offer(edit self, event: Event, site: Size) {
  match @timing(event) {
    :sooner => @end_at(event, touched: [site])
    :at_end => @touched.push(site)
    :missed => {}
  }
}

// Brings the end forward from the far side, which takes only a few steps however far off it is.
// allow(may-not-terminate): Each step ends the trial sooner, at one of a finite number of events.
fn Trial.close_in(edit self, tree: SiteTree) {
  if @timing(:outgrows_shape) is :sooner { @end_at(:outgrows_shape, touched: []) }
  while @deepest_obstacle(tree) is some(event) {
    @end_at(event, touched: if event is :meets(site) { [site] } else { [] })
  }
}

// A site that's less than this many roundings deep in a disc is a near tie. That's well over the
// error in the disc and in a site's bounds, so it covers every site that the disc only touches.
// There may be thousands of those, and `roll` comes to them anyway, so this only affects speed.
const near_tie_depth = 10.0

// Returns a sooner end, from whatever lies deepest in the last disc. It leaves out near ties.
fn Trial.deepest_obstacle(self, tree: SiteTree) -> Event? {
  disc = @last_disc()
  inside = Disc { ..disc, radius: disc.radius - near_tie_depth * @border.rounding() }
  var search = DiscSearch.new(tree, inside)
  while search.next(cluster => not @course.has_behind(@border, cluster.sites)) is some(site) {
    if @course.is_own_or_joined(@border, site) { continue }
    if @timing(:meets(site)) is :sooner { return :meets(site) }

    // Of all the edges around a bay, it may land on just one. But it can't pass the others' ends.
    Site { segment, previous, .. } = @border.sites[site]
    if [site, previous].any(near => @border.sites[near].is_corner()) { continue }
    if @timing(:reaches(segment.start)) is :sooner { return :reaches(segment.start) }
  }

  none
}

fn Trial.last_disc(self) -> Disc {
  right = @border.sites[@course.right]
  if @end is :off_right and right.next == @course.left {
    return Disc { center: right.segment.end, radius: 0.0 }
  }

  @quick().last_disc() catch _ { @exact().last_disc() }
}

fn Trial.stop(self) -> Stop {
  var touched = copy @touched
  touched.sort_with((a, b) => @is_touched_before(a, b))
  Stop { disc: @last_disc(), sites: [@course.right].list() + touched + [@course.left] }
}

fn Trial.is_touched_before(self, a: Size, b: Size) -> Bool {
  if @border.is_joined(a, b) { return true }
  if @border.is_joined(b, a) { return false }
  @quick().is_touched_before(a, b) catch _ { @exact().is_touched_before(a, b) }
}

// The discs of a course between two events, worked out in one kind of number.
type Sweep<N: Real> { track: Track<N>, start: Time<N>, end: Time<N> }

type Timing = sooner | at_end | missed

fn Sweep.new(border: Border, course: Course, end: Event) -> Sweep<N> fails N.Doubt {
  frame = Frame<N>.new(border, course.right)
  track = Track { border, course, frame, left: frame.profile(border.sites[course.left].segment) }
  start_time = track.time_of(course.start) else panic("a course starts at an event that happens")
  end_time = track.time_of(end) else panic("a sweep ends at an event that happens")
  Sweep { track, start: start_time, end: end_time }
}

fn Sweep.timing(self, event: Event) -> Timing fails N.Doubt {
  time = @track.time_of(event) else return :missed
  order = time.compare(@end)
  if order > 0 or time.compare(@start) <= 0 { return :missed }

  if event is :meets(site) and not @track.border.sites[site].is_corner() {
    if not @track.frame.lands_on(@track.segment(site), time) { return :missed }
  }

  if order < 0 { :sooner } else { :at_end }
}

fn Sweep.stays_finite(self) -> Bool fails N.Doubt {
  @track.frame.stays_finite(@track.segment(@track.course.left), @start, @end)
}

fn Sweep.last_disc(self) -> Disc fails N.Doubt { @track.frame.disc(@track.left, @end) }

fn Sweep.is_touched_before(self, a: Size, b: Size) -> Bool fails N.Doubt {
  @track.frame.compare_contacts(@track.segment(a), @track.segment(b), @end) < 0
}

// All the discs that touch a course's two sites, with the right one as their base.
type Track<N: Real> { border: read Border, course: Course, frame: Frame<N>, left: Profile<N> }

fn Track.segment(self, site: Size) -> Segment { @border.sites[site].segment }

// Returns none if the event never happens. An edge that's met or left counts as its whole line.
fn Track.time_of(self, event: Event) -> Time<N>? fails N.Doubt {
  match event {
    :onto_right => Time { top: N.of(0.0), bottom: N.of(1.0) }
    :off_right => @frame.end_time(@segment(@border.sites[@course.right].next))
    :onto_left => @time_at_joint(@course.left)
    :off_left => @time_at_joint(@border.sites[@course.left].previous)
    :meets(site) => (try @clearance(@frame.profile(@segment(site)))).falling_root()
    :leaves(site) => (try @clearance(@frame.profile(@segment(site)))).rising_root()
    :reaches(point) => (try @clearance(@frame.point_profile(point))).falling_root()
    :outgrows_shape => @frame.radius_profile(2.0 * @border.scale).above(@left).falling_root()
  }
}

// Returns a curve that's positive while the disc is clear of what has this profile.
fn Track.clearance(self, profile: Profile<N>) -> Quadratic<N>? fails N.Doubt {
  if profile.is_in_view() { profile.above(@left) } else { none }
}

// Returns when the disc touches the point where a site joins the next one. At least one of the two
// is an edge, and its profile meets that point's without crossing it.
fn Track.time_at_joint(self, first: Size) -> Time<N>? fails N.Doubt {
  site = @border.sites[first]
  point = @frame.point_profile(site.segment.end)
  line = @frame.profile(if site.is_corner() { @segment(site.next) } else { site.segment })
  if point.is_in_view() and line.is_in_view() { point.above(line).turning_point() } else { none }
}
