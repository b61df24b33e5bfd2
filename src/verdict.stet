// How a search ended, and the reasons for failure that counting or measuring alone can give.
import ./counting
import ./fixing
import ./rules
import ./site { Site, Slab, Stretch }
import ./stretches

pub type Verdict =
  | complete
  | too_little_stock(stock_area: Int)
  | uneven_area(divisor: Int)  // It divides the area of every slab that fits, but not the patio's.
  | out_of_step(step: Int, stretch: Stretch)
  | impossible  // Every layout was ruled out.
  | gave_up

// What the three reasons with figures tell the homeowner. Nothing is claimed here of the others.
pub spec fn has_true_figures(verdict: Verdict, site: Site) -> Bool {
  match verdict {
    :too_little_stock(area) => area == rules.stock_area(site)
      and area < rules.paving_area(site)
      and rules.can_cover_at_most(site, area)
      and rules.has_no_layout(site)
    :uneven_area(divisor) => site.narrowest_cut is none
      and divisor > 1
      and rules.divides_stock(divisor, site)
      and rules.paving_area(site) % divisor != 0
      and rules.has_no_layout(site)
    :out_of_step(step, stretch) => site.narrowest_cut is none
      and rules.is_step(step, site)
      and rules.is_first_out_of_step(site, step, stretch)
      and rules.has_no_layout(site)
    else => true
  }
}

// A reason why no search could succeed, if counting areas finds one.
pub fn by_counting(site: Site) -> Verdict? {
  claim result is none | some(:too_little_stock(_)) | some(:uneven_area(_))
  claim if result is some(verdict) { has_true_figures(verdict, site) }
  claim (result is some(:too_little_stock(_))) == (rules.stock_area(site) < rules.paving_area(site))

  area = site.area()
  usable_area = site.usable_area()
  if usable_area < area {
    proof counting.stock_limits_layouts(site)
    return :too_little_stock(usable_area)
  }

  if site.may_cut() { return none }
  divisor = common_divisor(site)
  if divisor > 1 and area % divisor != 0 {
    proof counting.divisor_rules_out_layouts(site, divisor)
    return :uneven_area(divisor)
  }

  none
}

// A reason why no search could succeed, if the length of a stretch gives one.
pub fn by_measuring(site: Site) -> Verdict? {
  claim result is none | some(:out_of_step(_, _))
  claim if result is some(verdict) { has_true_figures(verdict, site) }
  claim if result is none and not site.may_cut() { rules.is_all_in_step(site) }

  if site.may_cut() { return none }
  step = stretches.step_of(site)
  if step <= 1 { return none }
  stretch = try stretches.first_out_of_step(site, step)
  proof counting.stretch_rules_out_layouts(site, step, stretch)
  :out_of_step(step, stretch)
}

// Of the areas of the slabs that fit. It's 0 if there are none.
fn common_divisor(site: Site) -> Int {
  claim if result > 0 { rules.divides_stock(result, site) }

  var divisor = 0
  for size, count in site.stock {
    invariant divisor >= 0 and every seen, seen_count in site.stock {
      if not _rest.has(seen) and seen_count > 0 and site.has_room_for(seen) {
        divisor > 0 and seen.long * seen.short % divisor == 0
      }
    }

    if count > 0 and site.has_room_for(size) { divisor = divisor.gcd(size.area()) }
  }

  divisor
}

// Whether counting or measuring shows that whole slabs can't finish what the fixed ones leave.
pub fn needs_cuts(site: Site) -> Bool {
  uncut = fixing.remainder(site).without_cuts()
  by_counting(uncut) is not none or by_measuring(uncut) is not none
}

// Whether the patio has a sliver that no slab or piece is narrow enough for, or needs cuts and has
// no slab that's large enough to cut. On a large patio, a search would only give up on either.
pub fn is_ruled_out(site: Site) -> Bool {
  narrowest = site.narrowest_cut else panic("this search is for a site with a `cut` line")
  sizes = site.stock.keys().filter(size => site.stock[size] > 0)
  var least_width = narrowest
  for size in sizes { least_width = min(least_width, size.short) }

  can_cut = sizes.any(size => size.short >= narrowest and size.long > narrowest)
  stretches.has_shorter_than(site, least_width) or (not can_cut and needs_cuts(site))
}
