// The slabs that have to be sawn.
import ./cuts
import ./plan { Plan }
import ./rules
import ./site { Site, Slab, SlabSize }

// `cut_to` is the size of the smallest rectangle around the piece.
data Cut { number: Int, size: SlabSize, cut_to: SlabSize, is_notched: Bool, waste: Int }

spec fn is_true_of(cut: Cut, site: Site, slab: Slab) -> Bool {
  rules.is_size(slab, cut.size) and cut.waste == rules.waste(site, slab) and any box: Slab {
    rules.is_tight_around(site, slab, box)
      and rules.is_size(box, cut.cut_to)
      and cut.is_notched == not rules.is_whole(site, box)
  }
}

// There are no lines if no slab is cut.
pub fn lines(plan: Plan) -> List<Text> {
  listed = entries(plan)
  if listed.is_empty() { return [] }

  waste = total_waste(listed)
  squares = if waste == 1 { "1 square" } else { "{waste.text().with_commas()} squares" }
  ["Cut {listed.size.with_noun("slab", "slabs")}, wasting {squares}:"]
    + listed.map(cut => line(cut))
}

fn line(cut: Cut) -> Text {
  notch = if cut.is_notched { ", notched" } else { "" }
  "Slab {cut.number}: {cut.size} to {cut.cut_to}{notch}"
}

// Ten of the largest slabs would overflow an Int.
fn total_waste(listed: [Cut]) -> i128 {
  claim result == listed.sum(cut => cut.waste)

  var total: i128 = 0
  for cut in listed { total += cut.waste }
  total
}

fn entries(plan: Plan) -> List<Cut> {
  claim every i, slab in plan.slabs {
    rules.is_whole(plan.site, slab) or any cut in result { cut.number == i + 1 }
  }

  claim every cut in result {
    plan.slabs.get(cut.number - 1) is some(slab)
      and not rules.is_whole(plan.site, slab)
      and is_true_of(cut, plan.site, slab)
  }

  claim every i in 1..result.size { result[i - 1].number < result[i].number }

  var listed = List<Cut>()
  for i, slab in plan.slabs {
    if not cuts.is_whole(plan.site, slab) { listed.push(measure(plan.site, slab, i + 1)) }
  }

  listed
}

fn measure(site: Site, slab: Slab, number: Int) -> Cut {
  claim result.number == number and is_true_of(result, site, slab)

  box = cuts.bounds(site, slab) else panic("every slab in a plan has a piece")
  Cut {
    number,
    size: slab.size(),
    cut_to: box.size(),
    is_notched: not cuts.is_whole(site, box),
    waste: slab.width * slab.height - cuts.area(site, slab),
  }
}
