// What the homeowner reads about a design.
import ./plan { Plan }
import ./search { Design }
import ./site { SlabSize }
import ./verdict { Verdict }

pub data Tally { size: SlabSize, stock: Int, laid: Int, spare: Int }

// One for each size, smallest first.
pub fn tallies(plan: Plan) -> List<Tally> {
  plan.site.stock
    .map((size, stock) => {
      spare = plan.spares.get(size) else panic("every size in stock has a spare count")
      Tally { size, stock, laid: stock - spare, spare }
    })
    .sorted_by(tally => (tally.size.area(), tally.size.long))
}

pub fn headline(plan: Plan) -> Text {
  area = plan.site.area().with_noun("square", "squares")
  if plan.is_complete() {
    "Complete: {area} paved with {plan.slabs.size.with_noun("slab", "slabs")}"
  } else {
    "UNFINISHED: {plan.bare.size.with_commas()} of {area} left bare"
  }
}

// Why a design is unfinished, and what to do about it.
pub fn advice(design: Design) -> List<Text> { reason(design.verdict) + shopping_list(design) }

fn reason(verdict: Verdict) -> List<Text> {
  match verdict {
    :complete => []
    :too_little_stock(area) => [
      "Your slabs can cover at most {area.with_noun("square", "squares")}.",
    ]
    :uneven_area(divisor) => [
      "Every slab covers a multiple of {divisor} squares, and the patio doesn't.",
    ]
    :impossible => ["No layout of these slabs keeps the rules. Try longer seams, or more sizes."]
    :gave_up => ["The search gave up. Try another seed, longer seams, or more sizes."]
  }
}

fn shopping_list(design: Design) -> List<Text> {
  if design.missing.is_empty() { return [] }
  items = tallies(design.plan).filter_map(tally => {
    count = design.missing.count(slab => slab.size() == tally.size)
    if count > 0 { "{count} of {tally.size}" } else { none }
  })

  ["More slabs would finish this plan: {items.join(", ")}."]
}

// The headline, any advice, and the list of spare slabs.
pub fn text(design: Design) -> Text {
  var lines = [headline(design.plan)] + advice(design)
  if design.plan.is_complete() and design.twins_after < design.twins_before {
    (before, after) = (design.twins_before.with_commas(), design.twins_after.with_commas())
    lines.push("Relaying cut touching pairs of one size from {before} to {after}.")
  }

  lines.push("")
  lines.push(row("Size", "Stock", "Laid", "Spare"))
  for tally in tallies(design.plan) {
    lines.push(row("{tally.size}", "{tally.stock}", "{tally.laid}", "{tally.spare}"))
  }

  lines.join("\n") + "\n"
}

fn row(size: Str, stock: Str, laid: Str, spare: Str) -> Text {
  "{size.pad_end(5)} {stock.pad_start(7)} {laid.pad_start(7)} {spare.pad_start(7)}"
}
