// Draws the laying plan as SVG: a heading, the patio on its grid, and a key to the sizes.
part captions

import markup
import ./blocks
import ./cuts
import ./cutting_list
import ./design { Design }
import ./plan { Plan }
import ./report { Tally }
import ./scale { Frame, Scale, full_size }
import ./shape { Shape }
import ./site { Site, Slab, SlabSize, Square }
import ./tags { Sheet }

// Lengths in the picture are in pixels.
const margin = 56
const line_height = 24
const letter_width = 8  // a generous average
const min_width = 640
const rim_width = 4

const rim_color = "#b3160f"
const saw_color = "#0b4fd1"
const edge_color = "#5a5346"

// Smaller slabs take the first colors.
const stone_colors: List<Text> = [
  "#d9a383", "#ecd9b0", "#a9b8c0", "#e6e2d8", "#b9bf9c", "#c9b2bd", "#d4b779", "#9fbdb4",
]

// In the saved picture, a suggested slab has the class `missing`, and its label has `wanted`.
const style: Html = """
  <style>
  text \{ font: 15px sans-serif; fill: #2e2a24 }
  .headline \{ font-size: 22px; font-weight: bold }
  .unfinished \{ fill: #b3160f }
  .ruler \{ font-size: 11px; fill: #77725f; text-anchor: middle }
  .number \{ font-weight: bold; text-anchor: middle }
  .size \{ font-size: 10px; fill: #5a5346; text-anchor: middle }
  .slab \{ stroke: #5a5346; stroke-width: 1 }
  .bare \{ fill: url(#hatch); shape-rendering: crispEdges }
  .missing \{ fill: none; stroke: #b3160f; stroke-width: 2; stroke-dasharray: 6 4 }
  .wanted \{ font-size: 12px; font-weight: bold; fill: #b3160f; text-anchor: middle; stroke: #fff; stroke-width: 5; paint-order: stroke }
  .mortar \{ fill: #7b7465; shape-rendering: crispEdges }
  </style>
  """

fn patterns(scale: Scale) -> Html {
  """
    <defs>
    <pattern id="lawn" width="{scale.pixels}" height="{scale.pixels}" patternUnits="userSpaceOnUse">
    <rect width="{scale.pixels}" height="{scale.pixels}" fill="#e9f0dc" stroke="#cfdcba"/></pattern>
    <pattern id="hatch" width="8" height="8" patternUnits="userSpaceOnUse" patternTransform="rotate(45)">
    <rect width="8" height="8" fill="#fff"/><rect width="3" height="8" fill="#ec8f88"/></pattern>
    </defs>
    """
}

pub fn svg(design: Design) -> Text {
  plan = design.plan
  scale = Scale(plan.slabs + design.suggested)
  tallies = report.tallies(plan)
  notes = [
    "No four-corner joints, and no seam longer than {plan.site.seam_limit.with_noun("square", "squares")}.",
  ] + report.advice(design)
  patio_top = margin + (notes.size + 1) * line_height + 16
  cut_captions = captions(design, scale)
  (tags_right, tags_bottom) = extent_of_tags(cut_captions)
  key_top = patio_top + max(scale.room_for(plan.site.height()), tags_bottom) + line_height
  cut_lines = cutting_list.lines(plan)
  text_width = width_of(notes + cut_lines)
  patio_width = max(scale.room_for(plan.site.width()), tags_right)
  width = max(patio_width, max(text_width, min_width)) + 2 * margin
  (key_lines, key_height) = key(plan, tallies, scale, has_cuts: not cut_lines.is_empty())
  list_top = key_top + key_height
  (list, list_height) = columns_of(cut_lines, list_top, width - 2 * margin)
  height = list_top + list_height + margin / 2

  picture: Html = """
    <svg xmlns="http://www.w3.org/2000/svg" width="{width}" height="{height}" viewBox="0 0 {width} {height}">
    <title>Patio laying plan</title>
    {style}
    {patterns(scale)}
    <rect width="{width}" height="{height}" fill="#fffefa"/>
    <g transform="translate({margin} {margin})">{heading(plan, notes)}</g>
    <g transform="translate({margin} {patio_top})">
    {rulers(plan.site, scale)}{patio(plan, tallies, scale)}
    {design.suggested.map(slab => suggested_slab(plan.site, slab, scale))}{draw_captions(cut_captions)}</g>
    <g transform="translate({margin} {key_top})">{key_lines}</g>{list}
    </svg>

    """
  picture.xml()
}

fn width_of(lines: [Text]) -> Int { lines.map(line => line.size * letter_width).max() else 0 }

fn heading(plan: Plan, notes: [Text]) -> List<Html> {
  classes = if plan.is_complete() { "headline" } else { "headline unfinished" }
  var parts: List<Html> = ["<text class='{classes}' y='-4'>{report.headline(plan)}</text>\n"]
  for i, note in notes {
    parts.push("<text y='{(i + 1) * line_height}'>{note}</text>\n")
  }

  parts
}

fn rulers(site: Site, scale: Scale) -> List<Html> {
  var parts = List<Html>()
  for x in 0..site.width() by scale.squares {
    parts.push("<text class='ruler' x='{scale.middle(x)}' y='-8'>{x + 1}</text>\n")
  }

  for y in 0..site.height() by scale.squares {
    parts.push("<text class='ruler' x='-16' y='{scale.middle(y) + 4.0}'>{y + 1}</text>\n")
  }

  parts
}

// The rim of the bare ground could hide a thin pit, so those pits are drawn last.
fn patio(plan: Plan, tallies: [Tally], scale: Scale) -> List<Html> {
  pits = pit_frames(plan.site, scale)
  [lawn(plan.site, scale)]
    + pits.filter(pit => not is_thin(pit)).map(pit => tree_pit(pit))
    + slabs(plan, tallies, scale)
    + [rim(plan.bare, scale)]
    + frames_of(plan.bare, scale).map(frame => hatching(frame))
    + pits.filter(pit => is_thin(pit)).map(pit => tree_pit(pit))
}

fn is_thin(pit: Frame) -> Bool { min(pit.width, pit.height) < F64(2 * rim_width) }

fn lawn(site: Site, scale: Scale) -> Html {
  (width, height) = (scale.length(site.width()), scale.length(site.height()))
  "<rect width='{width}' height='{height}' fill='url(#lawn)'/>\n"
}

// Each frame gets a tree, so it goes on down through wider rows, to make a larger one. `blocks.of`
// would start a new frame wherever the width changes, which suits only a plain fill like hatching.
fn pit_frames(site: Site, scale: Scale) -> List<Frame> {
  var frames = List<Frame>(), drawn = Set<Square>()
  for y, row in site.rows {
    for x, kind in row {
      if kind is :tree_pit and not drawn.has(Square { x, y }) {
        (columns, rows) = mark_pit(site, x, y, edit drawn)
        frames.push(scale.frame(x, y, columns, rows))
      }
    }
  }

  frames
}

// Returns the columns and rows of the largest rectangle of pit that's found by going right and then
// down.
fn mark_pit(site: Site, x: Int, y: Int, edit drawn: Set<Square>) -> (Int, Int) {
  var columns = 1, rows = 0
  while is_new_pit(site, drawn, x + columns, y) { columns += 1 }
  while List.filled_by(columns, i => x + i).all(at => is_new_pit(site, drawn, at, y + rows)) {
    for at in x..x + columns { _ = drawn.add(Square { x: at, y: y + rows }) }
    rows += 1
  }

  (columns, rows)
}

fn is_new_pit(site: Site, drawn: Set<Square>, x: Int, y: Int) -> Bool {
  site.ground(x, y) is :tree_pit and not drawn.has(Square { x, y })
}

fn tree_pit(pit: Frame) -> Html {
  Frame { x, y, width, height } = pit
  (middle_x, middle_y) = (width / 2.0, height / 2.0)
  radius = min(width, height) * 2.0 / 5.0
  highlight_offset = (radius / 6.0).floor()

  // In a pit that's narrower than a full-size square, the leaves shrink to stay inside it.
  leaf = min(min(width, height) / full_size.length(1), 1.0)
  """
    <g class="pit" transform="translate({x} {y})">
    <rect width="{width}" height="{height}" fill="#6b4f3a" shape-rendering="crispEdges"/>
    <circle cx="{middle_x}" cy="{middle_y}" r="{radius - 3.0 * leaf}" fill="#6a994e" stroke="#6a994e" stroke-width="{9.0 * leaf}" stroke-linecap="round" stroke-dasharray="0 {8.0 * leaf}"/>
    <circle cx="{middle_x - highlight_offset}" cy="{middle_y - highlight_offset}" r="{radius / 2.0}" fill="#86b366"/></g>

    """
}

fn color_of(size: SlabSize, tallies: [Tally]) -> Text {
  index = tallies.find_where(tally => tally.size == size) else panic("a slab comes from the stock")
  stone_colors[index % stone_colors.size]
}

fn slabs(plan: Plan, tallies: [Tally], scale: Scale) -> List<Html> {
  var parts = List<Html>()
  for i, slab in plan.slabs {
    color = color_of(slab.size(), tallies)
    if cuts.is_whole(plan.site, slab) {
      parts.push(numbered_slab(slab, i + 1, color, scale))
    } else {
      parts.push(cut_slab(Shape(plan.site, slab, scale), color))
    }
  }

  parts
}

fn numbered_slab(slab: Slab, number: Int, color: Str, scale: Scale) -> Html {
  frame = scale.frame(slab.x, slab.y, slab.width, slab.height)
  Frame { x, y, width, height } = frame
  """
    <rect class="mortar" x="{x}" y="{y}" width="{width}" height="{height}"/>
    <rect class="slab" x="{x + 2.0}" y="{y + 2.0}" width="{width - 4.0}" height="{height - 4.0}" rx="3" fill="{color}"/>
    {number_and_size(frame, "{number}", slab.size().text())}
    """
}

// The stone goes over the mark, which would otherwise hide a thin piece.
fn cut_slab(shape: Shape, color: Str) -> Html {
  """
    <path class="mortar" d="{shape.outline(0.0)}"/>
    {saw_mark(shape.sawn_edges())}
    <path class="slab" d="{shape.outline(2.0)}" fill="{color}"/>

    """
}

// It's dashed, so that it shows without color too.
fn saw_mark(path: Str) -> Html {
  """
    <path d="{path}" fill="none" stroke="#fff" stroke-width="4"/>
    <path class="sawn" d="{path}" fill="none" stroke="{saw_color}" stroke-width="4" stroke-dasharray="6 3"/>
    """
}

fn number_and_size(room: Frame, number: Str, size: Str) -> Html {
  (middle_x, middle_y) = room.middle()
  """
    <text class="number" x="{middle_x}" y="{middle_y}">{number}</text>
    <text class="size" x="{middle_x}" y="{middle_y + 12.0}">{size}</text>

    """
}

// A red line around the bare ground, since a strip that's drawn small has no room for hatching. The
// hatching goes over the line's inner half, so it marks just the bare squares.
fn rim(bare: Set<Square>, scale: Scale) -> Html {
  if scale == full_size or bare.is_empty() { return "" }

  var path = ""
  for side in edge_frames(bare, 0, -1, scale) { path.add("M{side.x} {side.y}h{side.width}") }
  for side in edge_frames(bare, -1, 0, scale) { path.add("M{side.x} {side.y}v{side.height}") }
  for side in edge_frames(bare, 0, 1, scale) {
    path.add("M{side.x} {side.y + side.height}h{side.width}")
  }

  for side in edge_frames(bare, 1, 0, scale) {
    path.add("M{side.x + side.width} {side.y}v{side.height}")
  }

  """
    <path class="rim" d="{path}" fill="none" stroke="{rim_color}" stroke-width="{rim_width}" stroke-linecap="square"/>

    """
}

// The straight lines of bare squares that have none beside them in this direction.
fn edge_frames(bare: Set<Square>, across: Int, down: Int, scale: Scale) -> List<Frame> {
  var edge = Set<Square>()
  for square in bare {
    if not bare.has(Square { x: square.x + across, y: square.y + down }) { _ = edge.add(square) }
  }

  frames_of(edge, scale)
}

fn frames_of(squares: Set<Square>, scale: Scale) -> List<Frame> {
  blocks.of(squares).map(block => scale.frame(block.x, block.y, block.width, block.height))
}

fn hatching(frame: Frame) -> Html {
  Frame { x, y, width, height } = frame
  "<rect class='bare' x='{x}' y='{y}' width='{width}' height='{height}'/>\n"
}

fn suggested_slab(site: Site, slab: Slab, scale: Scale) -> Html {
  if not cuts.is_whole(site, slab) {
    return "<path class='missing' d='{Shape(site, slab, scale).outline(3.0)}'/>\n"
  }

  frame = scale.frame(slab.x, slab.y, slab.width, slab.height)
  Frame { x, y, width, height } = frame
  """
    <rect class="missing" x="{x + 3.0}" y="{y + 3.0}" width="{width - 6.0}" height="{height - 6.0}" rx="3"/>
    {suggested_size(frame, slab.size().text())}
    """
}

fn suggested_size(room: Frame, size: Str) -> Html {
  (middle_x, middle_y) = room.middle()
  """
    <text class="wanted" x="{middle_x}" y="{middle_y + 4.0}">{size}</text>

    """
}

// It also returns the key's height, which has a blank line below the sizes if nothing else is
// there.
fn key(plan: Plan, tallies: [Tally], scale: Scale, has_cuts: Bool) -> (List<Html>, Int) {
  var parts = List<Html>()
  for i, tally in tallies {
    label = "{tally.size}: lay {tally.laid} of {tally.stock}, leaving {tally.spare} spare"
    parts.push(key_line(i, color_of(tally.size, tallies), edge_color, label))
  }

  if not plan.is_complete() {
    edge = if scale == full_size { edge_color } else { rim_color }
    parts.push(key_line(tallies.size, "url(#hatch)", edge, "unfinished"))
  }

  if has_cuts {
    y = parts.size * line_height
    parts.push("{saw_mark("M1 {y + 9}h24")}\n<text x='36' y='{y + 14}'>sawn edge</text>\n")
  }

  (parts, max(parts.size, tallies.size + 1) * line_height)
}

fn key_line(index: Int, fill: Str, edge: Str, label: Str) -> Html {
  y = index * line_height
  """
    <rect y="{y}" width="26" height="18" rx="3" fill="{fill}" stroke="{edge}"/>
    <text x="36" y="{y + 14}">{label}</text>

    """
}

// Sets the first line as a heading, over as many columns as fit. It also returns their height.
fn columns_of(lines: [Text], top: Int, width: Int) -> (Html, Int) {
  if lines.is_empty() { return ("", 0) }

  entries = lines[1..]
  column_width = width_of(entries) + margin
  rows = entries.size.ceil_div((width + margin) / column_width)
  var parts: List<Html> = ["<text x='0' y='{line_height}'>{lines[0]}</text>\n"]
  for i, entry in entries {
    (x, y) = (i / rows * column_width, (i % rows + 2) * line_height)
    parts.push("<text x='{x}' y='{y}'>{entry}</text>\n")
  }

  ("\n<g transform='translate({margin} {top})'>{parts}</g>", (rows + 1) * line_height)
}
