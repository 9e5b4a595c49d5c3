import ../numbers/exact { Exact }
import ../helpers/shapes { solid }

fn fraction(top: F64, bottom: F64) -> Time<Exact> {
  Time { top: Exact.of(top), bottom: Exact.of(bottom) }
}

fn falls_at(a: F64, b: F64, c: F64) -> F64? {
  time = try Quadratic { a: Exact.of(a), b: Exact.of(b), c: Exact.of(c) }.falling_root()
  time.top.ratio(time.bottom)
}

test "only a root where the curve falls through zero is found" {
  expect falls_at(1, -5, 6) == 2.0 and falls_at(-1, 5, -6) == 3.0 and falls_at(1, 5, 6) == -3.0
  expect falls_at(0, -2, 1) == 0.5
  expect falls_at(0, 2, 1) is none and falls_at(0, 0, 0) is none
  expect falls_at(1, -2, 1) is none and falls_at(1, 0, 1) is none
}

test "a site's profile gives a disc that touches both the site and the base" {
  border = Border.new(solid([0, 0, 5, 2, 11, 1, 12, 9, 6, 6, 1, 10]))
  base = each(0..border.sites.size)
  frame = Frame<Exact>.new(border, base)
  end = frame.end_time(border.sites[border.sites[base].next].segment)
  time = Time { ..end, top: end.top.times(Exact.of(0.375)) }

  for site in border.sites {
    profile = frame.profile(site.segment)
    if not profile.is_in_view() or not frame.stays_finite(site.segment, time, time) { continue }

    Disc { center, radius } = frame.disc(profile, time)
    expect border.sites[base].segment.distance_to(center).is_near(radius.abs(), 1e-9)
    touches = site.segment.distance_to(center).is_near(radius.abs(), 1e-9)
    expect touches == (site.is_corner() or frame.lands_on(site.segment, time))
  }
}

test "the contacts of the disc in a square are ordered counterclockwise" {
  border = Border.new(solid([0, 0, 1, 0, 1, 1, 0, 1]))
  (a, b) = (each(1..4), each(1..4))
  order = Frame<Exact>.new(border, 0)
    .compare_contacts(border.sites[a].segment, border.sites[b].segment, fraction(1, 2))
  expect order == (a - b).sign()
}
