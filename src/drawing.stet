// Draws the laying plan as SVG: a heading, the patio on its grid, and a key to the sizes.
import markup
import ./plan { Plan }
import ./report { Tally }
import ./search { Design }
import ./site { Site, Slab, SlabSize, Square }

// Lengths in the picture are in pixels.
const scale = 40  // one grid square
const margin = 56
const line_height = 24
const letter_width = 8  // a generous average
const min_width = 640

// Smaller slabs take the first colors.
const stone_colors: List<Text> = [
  "#d9a383", "#ecd9b0", "#a9b8c0", "#e6e2d8", "#b9bf9c", "#c9b2bd", "#d4b779", "#9fbdb4",
]

const style: Html = """
  <style>
  text \{ font: 15px sans-serif; fill: #2e2a24 }
  .headline \{ font-size: 22px; font-weight: bold }
  .unfinished \{ fill: #b3160f }
  .ruler \{ font-size: 11px; fill: #77725f; text-anchor: middle }
  .number \{ font-weight: bold; text-anchor: middle }
  .size \{ font-size: 10px; fill: #5a5346; text-anchor: middle }
  .slab \{ stroke: #5a5346; stroke-width: 1 }
  .bare \{ fill: url(#hatch); shape-rendering: crispEdges }
  .missing \{ fill: none; stroke: #b3160f; stroke-width: 2; stroke-dasharray: 6 4 }
  .wanted \{ font-size: 12px; font-weight: bold; fill: #b3160f; text-anchor: middle; stroke: #fff; stroke-width: 5; paint-order: stroke }
  .mortar \{ fill: #7b7465; shape-rendering: crispEdges }
  </style>
  """

const patterns: Html = """
  <defs>
  <pattern id="lawn" width="{scale}" height="{scale}" patternUnits="userSpaceOnUse">
  <rect width="{scale}" height="{scale}" fill="#e9f0dc" stroke="#cfdcba"/></pattern>
  <pattern id="hatch" width="8" height="8" patternUnits="userSpaceOnUse" patternTransform="rotate(45)">
  <rect width="8" height="8" fill="#fff"/><rect width="3" height="8" fill="#ec8f88"/></pattern>
  </defs>
  """

pub fn svg(design: Design) -> Text {
  plan = design.plan
  tallies = report.tallies(plan)
  notes = [
    "No four-corner joints, and no seam longer than {plan.site.seam_limit.with_noun("square", "squares")}.",
  ] + report.advice(design)
  patio_top = margin + (notes.size + 1) * line_height + 16
  key_top = patio_top + plan.site.height() * scale + line_height
  text_width = notes.map(note => note.size * letter_width).max() else 0
  width = max(plan.site.width() * scale, max(text_width, min_width)) + 2 * margin
  height = key_top + (tallies.size + 1) * line_height + margin / 2

  picture: Html = """
    <svg xmlns="http://www.w3.org/2000/svg" width="{width}" height="{height}" viewBox="0 0 {width} {height}">
    <title>Patio laying plan</title>
    {style}
    {patterns}
    <rect width="{width}" height="{height}" fill="#fffefa"/>
    <g transform="translate({margin} {margin})">{heading(plan, notes)}</g>
    <g transform="translate({margin} {patio_top})">
    {rulers(plan.site)}{ground(plan.site)}{slabs(plan, tallies)}{bare_squares(plan)}
    {design.missing.map(slab => missing_slab(slab))}</g>
    <g transform="translate({margin} {key_top})">{key(plan, tallies)}</g>
    </svg>

    """
  picture.xml()
}

fn heading(plan: Plan, notes: [Text]) -> List<Html> {
  classes = if plan.is_complete() { "headline" } else { "headline unfinished" }
  var parts: List<Html> = ["<text class='{classes}' y='-4'>{report.headline(plan)}</text>\n"]
  for i, note in notes {
    parts.push("<text y='{(i + 1) * line_height}'>{note}</text>\n")
  }

  parts
}

fn rulers(site: Site) -> List<Html> {
  var parts = List<Html>()
  for x in 0..site.width() {
    parts.push("<text class='ruler' x='{x * scale + scale / 2}' y='-8'>{x + 1}</text>\n")
  }

  for y in 0..site.height() {
    parts.push("<text class='ruler' x='-16' y='{y * scale + scale / 2 + 4}'>{y + 1}</text>\n")
  }

  parts
}

fn ground(site: Site) -> List<Html> {
  var parts: List<Html> = [
    "<rect width='{site.width() * scale}' height='{site.height() * scale}' fill='url(#lawn)'/>\n",
  ]
  var drawn = Set<Square>()
  for y, row in site.rows {
    for x, kind in row {
      if kind is :tree_pit and not drawn.has(Square { x, y }) {
        parts.push(tree_pit(site, x, y, edit drawn))
      }
    }
  }

  parts
}

// Draws one tree, in the largest rectangle of pit that's found by going right and then down.
fn tree_pit(site: Site, x: Int, y: Int, edit drawn: Set<Square>) -> Html {
  var columns = 1, rows = 0
  while is_new_pit(site, drawn, x + columns, y) { columns += 1 }
  while List.filled_by(columns, i => x + i).all(at => is_new_pit(site, drawn, at, y + rows)) {
    for at in x..x + columns { _ = drawn.add(Square { x: at, y: y + rows }) }
    rows += 1
  }

  (width, height) = (columns * scale, rows * scale)
  radius = min(width, height) * 2 / 5
  """
    <g class="pit" transform="translate({x * scale} {y * scale})">
    <rect width="{width}" height="{height}" fill="#6b4f3a" shape-rendering="crispEdges"/>
    <circle cx="{width / 2}" cy="{height / 2}" r="{radius - 3}" fill="#6a994e" stroke="#6a994e" stroke-width="9" stroke-linecap="round" stroke-dasharray="0 8"/>
    <circle cx="{width / 2 - radius / 6}" cy="{height / 2 - radius / 6}" r="{radius / 2}" fill="#86b366"/></g>

    """
}

fn is_new_pit(site: Site, drawn: Set<Square>, x: Int, y: Int) -> Bool {
  site.ground(x, y) is :tree_pit and not drawn.has(Square { x, y })
}

fn color_of(size: SlabSize, tallies: [Tally]) -> Text {
  index = tallies.find_where(tally => tally.size == size) else panic("a slab comes from the stock")
  stone_colors[index % stone_colors.size]
}

fn slabs(plan: Plan, tallies: [Tally]) -> List<Html> {
  var parts = List<Html>()
  for i, slab in plan.slabs {
    parts.push(numbered_slab(slab, i + 1, color_of(slab.size(), tallies)))
  }

  parts
}

fn numbered_slab(slab: Slab, number: Int, color: Str) -> Html {
  (x, y) = (slab.x * scale, slab.y * scale)
  (width, height) = (slab.width * scale, slab.height * scale)
  (middle_x, middle_y) = (x + width / 2, y + height / 2)
  """
    <rect class="mortar" x="{x}" y="{y}" width="{width}" height="{height}"/>
    <rect class="slab" x="{x + 2}" y="{y + 2}" width="{width - 4}" height="{height - 4}" rx="3" fill="{color}"/>
    <text class="number" x="{middle_x}" y="{middle_y}">{number}</text>
    <text class="size" x="{middle_x}" y="{middle_y + 12}">{slab.size().text()}</text>

    """
}

fn bare_squares(plan: Plan) -> List<Html> {
  var parts = List<Html>()
  for square in plan.bare {
    (x, y) = (square.x * scale, square.y * scale)
    parts.push("<rect class='bare' x='{x}' y='{y}' width='{scale}' height='{scale}'/>\n")
  }

  parts
}

fn missing_slab(slab: Slab) -> Html {
  (x, y) = (slab.x * scale, slab.y * scale)
  (width, height) = (slab.width * scale, slab.height * scale)
  """
    <rect class="missing" x="{x + 3}" y="{y + 3}" width="{width - 6}" height="{height - 6}" rx="3"/>
    <text class="wanted" x="{x + width / 2}" y="{y + height / 2 + 4}">{slab.size().text()}</text>

    """
}

fn key(plan: Plan, tallies: [Tally]) -> List<Html> {
  var parts = List<Html>()
  for i, tally in tallies {
    label = "{tally.size}: lay {tally.laid} of {tally.stock}, leaving {tally.spare} spare"
    parts.push(key_line(i, color_of(tally.size, tallies), label))
  }

  if not plan.is_complete() {
    parts.push(key_line(tallies.size, "url(#hatch)", "unfinished"))
  }

  parts
}

fn key_line(index: Int, fill: Str, label: Str) -> Html {
  y = index * line_height
  """
    <rect y="{y}" width="26" height="18" rx="3" fill="{fill}" stroke="#5a5346"/>
    <text x="36" y="{y + 14}">{label}</text>

    """
}
