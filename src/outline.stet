// Measures a region by its outline and the convex hull around that.
//
// An outline joins the middles of the pixels' outer sides, so its points are in half pixels. Going
// through their corners would make a shell a pixel longer when it lies on a slant.

import ./grid { Grid, Point }
import ./tally { area_of, start_of }

// The distances are in pixels.
pub data Measures {
  // The greatest distance across the region.
  length: F64,
  // The narrowest slot that it would pass through.
  width: F64,
  // The depths of its two deepest notches, added up. Overlapping shells leave one on each side.
  notch_depth: F64,
  // The part of its convex hull that it fills.
  solidity: F64,
}

// The measures of the region that has this label.
pub spec fn measures_of_label(label: Int, grid: Grid, labels: [u32]) -> Measures {
  measure(grid, labels, grid.point(start_of(label, labels)), area_of(label, labels))
}

// Measures the connected region of `area` pixels whose top row begins with the pixel `first`.
pub fn measure(grid: Grid, labels: [u32], first: Point, area: Size) -> Measures {
  outline = trace_outline(grid, labels, first)
  hull = convex_hull(outline)
  Measures {
    length: longest_span(hull) / 2.0,
    width: narrowest_span(hull) / 2.0,
    notch_depth: notch_depths(outline, hull).sorted_by(depth => -depth).first_items(2).sum() / 2.0,
    solidity: F64(area) / pixels_within(hull),
  }
}

// Walks clockwise around the outside of a region, and ends by repeating the first point.
fn trace_outline(grid: Grid, labels: [u32], first: Point) -> List<Point> {
  label = labels[grid.index(first)]
  var pixel = first, outward = Point { x: 0, y: -1 }, outline = List<Point>()
  loop {
    outline.push(pixel.plus(pixel).plus(outward))
    if outline.size > 1 and outline.last() == outline[0] { return outline }

    forward = Point { x: -outward.y, y: outward.x }
    ahead = pixel.plus(forward)
    if has_label(grid, labels, ahead.plus(outward), label) {
      (pixel, outward) = (ahead.plus(outward), Point { x: -forward.x, y: -forward.y })
    } else if has_label(grid, labels, ahead, label) {
      pixel = ahead
    } else {
      outward = forward
    }
  }
}

fn has_label(grid: Grid, labels: [u32], pixel: Point, label: u32) -> Bool {
  grid.has(pixel) and labels[grid.index(pixel)] == label
}

// Andrew's monotone chain. The hull starts, turns and ends as the outline does.
fn convex_hull(outline: [Point]) -> List<Point> {
  downward = outline[1..].sorted_by(point => (point.y, point.x))
  half_hull(downward) + half_hull(downward.reversed())[1..]
}

fn half_hull(points: [Point]) -> List<Point> {
  var chain = List<Point>()
  for point in points {
    while chain.size >= 2 and cross(chain[chain.size - 2], chain[chain.size - 1], point) <= 0 {
      _ = chain.pop()
    }

    chain.push(point)
  }

  chain
}

// It's positive if going from a to b and on to c turns clockwise in the picture.
fn cross(a: Point, b: Point, c: Point) -> Int {
  (b.x - a.x) * (c.y - a.y) - (b.y - a.y) * (c.x - a.x)
}

// How far a point lies inside the hull's side from a to b.
fn inset(a: Point, b: Point, point: Point) -> F64 { F64(cross(a, b, point)) / a.distance(b) }

// A hull on a grid has few corners, a few thousand at the very most, so these try every pair.
fn longest_span(hull: [Point]) -> F64 {
  var longest = 0.0
  for at, a in hull {
    for b in hull[..at] { longest = max(longest, a.distance(b)) }
  }

  longest
}

fn narrowest_span(hull: [Point]) -> F64 {
  var narrowest = F64.infinity()
  for side in 1..hull.size {
    (a, b) = (hull[side - 1], hull[side])
    farthest = hull.max_by(corner => cross(a, b, corner)) else panic("the hull has a side")
    narrowest = min(narrowest, inset(a, b, farthest))
  }

  narrowest
}

// An outline cuts across its corner pixels, and so loses half a pixel in all, which this adds back.
fn pixels_within(hull: [Point]) -> F64 {
  var eighths = 4
  for side in 1..hull.size { eighths += cross(hull[0], hull[side - 1], hull[side]) }
  F64(eighths) / 8.0
}

// How far the outline sinks below each side of the hull.
fn notch_depths(outline: [Point], hull: [Point]) -> List<F64> {
  var depths = List<F64>(), deepest = 0.0
  for point in outline[1..] {
    (a, b) = (hull[depths.size], hull[depths.size + 1])
    deepest = max(deepest, inset(a, b, point))
    if point == b { depths.push(replace(edit deepest, 0.0)) }
  }

  depths
}
