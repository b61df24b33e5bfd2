// A piece that's too small for its label gets a tag nearby, with a line to it. This finds places
// for the tags. Lengths are in pixels, from the top left of the grid.
import math { tau }
import ./scale { Frame, Scale }
import ./site { Site }

const tag_height = 20.0
const clearance = 3.0

// The margins end here. To the right and below, the picture grows to hold the tags.
const leftmost = -54.0
const topmost = -32.0

// Places are tried on wider and wider rings around the piece. In a crowd they start further out, or
// the first tags would wall in the other pieces.
const first_radius = 20.0
const crowd_radius = 40.0
const ring_growth = 1.15
const places_per_ring = 48

// Each of these is as bad as a line that's so much longer.
const slanted_cost = 8.0
const on_paving_cost = 50.0
const crossing_cost = 100.0
const mix_up_cost = 2000.0  // for a line that meets two tags

pub type Sheet {
  site: read Site,
  scale: Scale,
  targets: List<Frame>,  // all the pieces that need tags
  tags: List<Frame> = [],
  taken: List<Frame>,       // Neither a tag nor its line should cover these.
  lines: List<Frame> = [],  // points along the lines so far
}

pub fn Sheet.new(
  site: Site,
  scale: Scale,
  take targets: List<Frame>,
  take taken: List<Frame>,
) -> Sheet {
  Sheet { site, scale, targets, taken }
}

// Takes a clear place for a tag that points to the middle of the target.
pub fn Sheet.place(edit self, target: Frame, width: F64) -> Frame {
  tag = @best_place(target, width)
  @taken.push(tag)
  @tags.push(tag)
  @lines.append(points_between(target, tag))
  tag
}

fn Sheet.best_place(self, target: Frame, width: F64) -> Frame {
  (x, y) = target.middle()
  crowd = @targets.count(other => other != target and other.overlaps(target.grown(crowd_radius)))
  var best: Frame? = none, least_cost = F64.infinity()
  var radius = first_radius + F64(crowd) * width / 3.0
  while radius < least_cost {
    reach = Frame.around(x, y, width, tag_height).grown(radius + clearance)
    taken = @taken.filter(frame => frame.overlaps(reach))
    tags = @tags.filter(frame => frame.overlaps(reach))
    lines = @lines.filter(point => point.overlaps(reach))
    for i in 0..places_per_ring {
      angle = tau * F64(i) / F64(places_per_ring)
      (across, down) = ((radius * angle.cos()).round(), (radius * angle.sin()).round())
      tag = Frame.around(x + across, y + down, width, tag_height)
      if tag.x < leftmost or tag.y < topmost { continue }
      if taken.any(frame => frame.overlaps(tag.grown(clearance))) { continue }

      var cost = radius
      if across != 0.0 and down != 0.0 { cost += slanted_cost }
      if @is_on_paving(tag) { cost += on_paving_cost }
      if cost >= least_cost { continue }

      if crosses(target, tag, taken) { cost += crossing_cost }
      if lines.any(point => point.overlaps(tag)) or crosses(target, tag, tags) {
        cost += mix_up_cost
      }

      if cost < least_cost { (best, least_cost) = (tag, cost) }
    }

    radius *= ring_growth
  }

  best else panic("a wide enough ring has a clear place")
}

// It goes by the tag's corners.
fn Sheet.is_on_paving(self, tag: Frame) -> Bool {
  [tag.x, tag.x + tag.width].any(x => [tag.y, tag.y + tag.height].any(y => {
    @site.ground(@scale.square_at(x), @scale.square_at(y)) is :paving
  }))
}

fn crosses(target: Frame, tag: Frame, taken: [Frame]) -> Bool {
  points_between(target, tag).any(point => {
    taken.any(frame => frame.overlaps(point) and not frame.overlaps(target))
  })
}

fn points_between(target: Frame, tag: Frame) -> List<Frame> {
  ((x, y), (end_x, end_y)) = (target.middle(), tag.middle())
  length = (end_x - x).hypot(end_y - y)
  var points = List<Frame>(), done = clearance
  while done < length {
    part = done / length
    points.push(Frame.around(x + (end_x - x) * part, y + (end_y - y) * part, clearance, clearance))
    done += clearance
  }

  points
}
