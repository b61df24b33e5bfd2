// What the homeowner is shown. A Design can only be made here, by checking what the search
// proposes, so nothing that's claimed of it rests on the search.
part proofs/design

import ./backtrack { Outcome }
import ./cuts
import ./layout { Layout, Proposal }
import ./plan { Plan }
import ./rules
import ./site { Line, Site, Slab }
import ./stand_ins
import ./verdict { Verdict, by_counting, by_measuring, has_true_figures, needs_cuts }

pub type Design {
  pub readonly plan: Plan,
  pub readonly verdict: Verdict,

  // Slabs that aren't in stock but would finish the plan, if any are known.
  pub readonly suggested: List<Slab>,

  // The pairs of slabs of one size that share a joint, before and after clusters were broken up.
  pub readonly twins_before: Int,
  pub readonly twins_after: Int,
}
  claim (@verdict is :complete) == rules.covers_patio(@plan.site, @plan.slabs)
  claim has_true_figures(@verdict, @plan.site)
  claim (@verdict is :too_little_stock(_))
    == (rules.stock_area(@plan.site) < rules.paving_area(@plan.site))
  claim if @verdict is :impossible | :gave_up {
    @plan.site.may_cut() or rules.is_all_in_step(@plan.site)
  }
  claim @suggested.is_empty() or is_worth_buying(@plan, @suggested)
  claim has_no_needless_purchase(@plan, @suggested)
  claim has_no_needless_cut(@plan)

// The suggested slabs finish the plan by the rules, and each is of a listed size that has run out.
spec fn is_worth_buying(plan: Plan, suggested: [Slab]) -> Bool {
  rules.is_well_laid(plan.site, plan.slabs + suggested)
    and rules.covers_patio(plan.site, plan.slabs + suggested)
    and every slab in suggested { plan.spares.get(slab.size()) == 0 }
}

// No spare would make the piece of a suggested slab, however it was turned or placed.
spec fn has_no_needless_purchase(plan: Plan, suggested: [Slab]) -> Bool {
  every slab in suggested, other: Slab {
    if rules.would_make_piece(plan.site, other, slab) {
      (plan.spares.get(other.size()) else 0) == 0
    }
  }
}

// No slab is cut to a plain rectangle of a size that's left spare.
spec fn has_no_needless_cut(plan: Plan) -> Bool {
  every slab in plan.slabs, box: Slab {
    if rules.is_cut_to_rectangle(plan.site, slab, box) { (plan.spares.get(box.size()) else 0) == 0 }
  }
}

pub fn Design.new(site: Site, proposal: Proposal) -> Design {
  claim identical(result.plan.site, site)

  Proposal { layout, outcome, twins_before, twins_after } = proposal
  Layout { laid, suggested, .. } = layout
  plan = checked(site, laid)
  if not suggested.is_empty() { check_suggested(plan, suggested) }
  check_purchases_are_needed(plan, suggested)
  check_cuts_are_needed(plan)

  area_reason = by_counting(site)
  verdict: Verdict = if plan.is_complete() {
    :complete
  } else {
    area_reason else by_measuring(site) else search_reason(site, outcome)
  }

  Design { plan, verdict, suggested, twins_before, twins_after }
}

// The figures for what the fixed slabs leave aren't the whole patio's, so they aren't given.
fn search_reason(site: Site, outcome: Outcome) -> Verdict {
  if outcome is :impossible or (not site.may_cut() and needs_cuts(site)) {
    :impossible
  } else {
    :gave_up
  }
}

fn checked(site: Site, slabs: [Slab]) -> Plan {
  plan.check(site, slabs) catch violation { panic("the search broke a rule: {violation}") }
}

// The homeowner may spend money on the suggested slabs, so the plan that they'd make is checked
// too.
fn check_suggested(plan: Plan, suggested: [Slab]) {
  claim is_worth_buying(plan, suggested)

  if not suggested.all(slab => plan.spares.get(slab.size()) == 0) {
    panic("a suggested slab is of a size that hasn't run out")
  }

  var stock = copy plan.site.stock
  for slab in suggested { stock[slab.size()] += 1 }
  restocked = Site { ..plan.site, stock }
  if not checked(restocked, plan.slabs + suggested).is_complete() {
    panic("the suggested slabs don't finish the plan")
  }

  proof laying_ignores_stock(plan.site, restocked, plan.slabs + suggested)
}

fn check_purchases_are_needed(plan: Plan, suggested: [Slab]) {
  claim has_no_needless_purchase(plan, suggested)

  for slab in suggested {
    for size, spare in plan.spares {
      if spare > 0 and stand_ins.find(plan.site, slab, size) is not none {
        panic("a spare would make a suggested slab's piece")
      }
    }
  }
}

fn check_cuts_are_needed(plan: Plan) {
  claim has_no_needless_cut(plan)

  for slab in plan.slabs {
    plain = cuts.plain_rectangle(plan.site, slab) else continue
    if plan.spares.get(plain.size()) is some(spare) and spare > 0 {
      panic("a slab was cut to a size that's spare")
    }
  }
}
