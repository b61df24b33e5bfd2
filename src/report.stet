// What the homeowner reads about a design.
import ./cutting_list
import ./design { Design }
import ./plan { Plan }
import ./rules
import ./site { Site, SlabSize }
import ./verdict { Verdict }

pub data Tally { size: SlabSize, stock: Int, laid: Int, spare: Int }

// One for each size, smallest first.
pub fn tallies(plan: Plan) -> List<Tally> {
  claim every size: SlabSize {
    result.count(tally => tally.size == size) == Int(plan.site.stock.has(size))
  }

  claim every tally in result {
    plan.site.stock.get(tally.size) is some(stock)
      and tally.stock == stock
      and tally.laid == rules.laid_count(plan.slabs, tally.size)
      and tally.spare == stock - tally.laid
      and tally.spare >= 0
  }

  plan.site.stock
    .map((size, stock) => {
      spare = plan.spares.get(size) else panic("every size in stock has a spare count")
      Tally { size, stock, laid: stock - spare, spare }
    })
    .sorted_by(tally => (tally.size.area(), tally.size.long))
}

pub fn headline(plan: Plan) -> Text {
  area = plan.site.area().with_noun("square", "squares")
  if plan.is_complete() {
    "Complete: {area} paved with {plan.slabs.size.with_noun("slab", "slabs")}"
  } else {
    "UNFINISHED: {plan.bare.size.with_commas()} of {area} left bare"
  }
}

// Why a design is unfinished, and what to do about it.
pub fn advice(design: Design) -> List<Text> {
  reason(design.verdict, design.plan.site) + shopping_list(design)
}

fn reason(verdict: Verdict, site: Site) -> List<Text> {
  remedies = if site.may_cut() {
    "longer seams, narrower cuts, or more sizes"
  } else {
    "longer seams, or more sizes"
  }

  match verdict {
    :complete => []
    :too_little_stock(area) => [
      "Your slabs can cover at most {area.with_noun("square", "squares")}.",
    ]
    :uneven_area(divisor) => {
      // The divisor leaves out any slab that's too large for the patio.
      has_exception = site.stock.any((size, count) => count > 0 and size.area() % divisor != 0)
      slab = if has_exception { "slab that fits" } else { "slab" }
      ["Every {slab} covers a multiple of {divisor} squares, and the patio doesn't."]
    }
    :out_of_step(step, stretch) => {
      place = "{stretch.line.name} {stretch.index + 1}"
      [
        "The slabs that fit go in steps of {step} squares, and {place} has a stretch of {stretch.length}.",
      ]
    }
    :impossible => ["No layout of these slabs keeps the rules. Try {remedies}."]
    :gave_up => ["The search gave up. Try another seed, {remedies}."]
  }
}

data Purchase { size: SlabSize, count: Int }

// The suggested slabs by size, smallest first.
fn purchases(design: Design) -> List<Purchase> {
  claim every size: SlabSize {
    result.count(purchase => purchase.size == size)
      == Int(rules.laid_count(design.suggested, size) > 0)
  }

  claim every purchase in result {
    purchase.count == rules.laid_count(design.suggested, purchase.size)
  }

  stocked = tallies(design.plan)
  var listed = List<Purchase>()
  for i, tally in stocked {
    invariant every size: SlabSize {
      listed.count(purchase => purchase.size == size)
        == if rules.laid_count(design.suggested, size) > 0 {
          stocked[..i].count(each => each.size == size)
        } else {
          0
        }
    }

    count = design.suggested.count(slab => slab.size() == tally.size)
    prove count == rules.laid_count(design.suggested, tally.size)
    if count > 0 { listed.push(Purchase { size: tally.size, count }) }
  }

  prove every size: SlabSize {
    if rules.laid_count(design.suggested, size) > 0 { design.plan.site.stock.has(size) }
  }

  listed
}

fn shopping_list(design: Design) -> List<Text> {
  if design.suggested.is_empty() { return [] }
  items = purchases(design).map(purchase => "{purchase.count} of {purchase.size}")
  ["More slabs would finish this plan: {items.join(", ")}."]
}

// The headline, any advice, the list of spare slabs, and any cutting list.
pub fn text(design: Design) -> Text {
  var lines = [headline(design.plan)] + advice(design)
  if design.plan.is_complete() and design.twins_after < design.twins_before {
    (before, after) = (design.twins_before.with_commas(), design.twins_after.with_commas())
    lines.push("Relaying cut touching pairs of one size from {before} to {after}.")
  }

  lines.push("")
  lines.append(spare_list(design.plan))
  cuts = cutting_list.lines(design.plan)
  if not cuts.is_empty() { lines.append([""] + cuts) }
  lines.join("\n") + "\n"
}

const min_column_widths = [5, 7, 7, 7]

fn spare_list(plan: Plan) -> List<Text> {
  var rows: List<List<Text>> = [["Size", "Stock", "Laid", "Spare"]]
  for tally in tallies(plan) {
    rows.push(["{tally.size}", "{tally.stock}", "{tally.laid}", "{tally.spare}"])
  }

  var widths = min_column_widths
  for row in rows {
    for column, entry in row { widths[column] = max(widths[column], entry.size) }
  }

  rows.map(row => lined_up(row, widths))
}

fn lined_up(row: [Text], widths: [Int]) -> Text {
  var line = row[0].pad_end(widths[0])
  for column in 1..row.size { line.add(" {row[column].pad_start(widths[column])}") }

  line
}
