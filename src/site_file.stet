// Reads the file that describes a patio. README.md has the format.
import ./file_rules
import ./plan { Violation }
import ./rules
import ./site { Count, Ground, Length, Site, Slab, SlabSize, max_number }

pub table Problem | message: Str {
  unknown_line    | "expected `seam`, `slab`, `cut`, `lay` or `outline`"
  bad_seam        | "expected a limit from 1 to a billion, as in `seam 6`"
  second_seam     | "the seam limit was already given"
  bad_cut         | "expected a narrowest cut from 1 to a billion, as in `cut 4`"
  second_cut      | "the narrowest cut was already given"
  bad_slab        | "expected a size and a count, as in `slab 3x2 40`"
  bad_size        | "expected a size such as 3x2, with sides from 1 to a billion"
  bad_count       | "expected a count from 0 to a billion, over all pallets of this size"
  bad_lay         | "expected a size and a place, as in `lay 3x2 at 4,1`"
  bad_place       | "expected a column and a row such as 4,1, each from 1 to a billion"
  lay_off_paving  | "this slab would lie on a tree pit or outside the outline"
  lay_overlaps    | "this slab would overlap one that's already fixed"
  lay_over_stock  | "the `slab` lines leave no slab of this size to lay"
  lay_makes_cross | "this slab would share a corner with three that are already fixed"
  lay_makes_seam  | "this slab would make a seam longer than the limit"
  bad_ground      | "draw the outline with # for paving, T for a tree pit and . for outside"
  blank_row       | "a row of the outline is blank, so draw it with dots or remove it"
  no_seam         | "there's no seam limit, such as `seam 6`"
  no_slabs        | "there are no slabs, such as `slab 3x2 40`"
  no_paving       | "there's no `outline` with a # to pave"
}

// A problem with the file as a whole has no line.
pub data Invalid { problem: Problem, line: Int? = none }

pub Invalid is Shown {
  fn text(self) -> Text {
    if @line is some(line) { "line {line}: {@problem.message}" } else { "{@problem.message}" }
  }
}

// The lines that have been read so far.
type Draft {
  seam_limit: Length? = none,
  narrowest_cut: Length? = none,
  stock: Map<SlabSize, Count> = Map(),
  fixed: List<Slab> = [],
  lay_lines: List<Int> = [],  // the number of each fixed slab's line
  rows: List<List<Ground>> = [],
  is_in_outline: Bool = false,
}

pub fn parse(text: Str) -> Site {
  claim if succeeds {
    file_rules.describes(text.trim_prefix("\u{feff}").lines(), result)
  }

  claim if succeeds { rules.are_fixable(result, result.fixed) }

  lines = text.trim_prefix("\u{feff}").lines()
  var draft = Draft {}
  var first_blank: Int? = none  // the number of the first blank line below a row
  for index, line in lines {
    invariant draft.is_in_outline == file_rules.has_begun(lines, index)
    invariant file_rules.has_rows(lines, index, draft.rows)
    invariant every size: SlabSize {
      (draft.stock.get(size) else 0) == file_rules.total_listed(lines, index, size)
    }

    invariant if draft.seam_limit is some(limit) { file_rules.has_limit(lines, limit) }
    invariant file_rules.has_cut(lines, index, draft.narrowest_cut)
    invariant file_rules.has_fixed(lines, index, draft.fixed)
    invariant file_rules.drops_no_row(lines, index)
    invariant every above in 0..index {
      if file_rules.is_row(lines, above) { draft.rows.size > 0 }
    }

    invariant every above in 0..index, below in above..index {
      if first_blank is none and file_rules.is_row(lines, above) {
        file_rules.is_row(lines, below) or lines[below].starts_with("//")
      }
    }

    content = line.cut_text("//").0.trim_end()
    draft.read_line(content, index + 1) catch problem { fail Invalid { problem, line: index + 1 } }

    // Between two rows, a blank line could be a strip of lawn or just spacing, so don't guess.
    if first_blank is some(blank) {
      if not content.is_empty() { fail Invalid { problem: :blank_row, line: blank } }
    } else if content.is_empty() and draft.rows.size > 0 and not line.starts_with("//") {
      first_blank = index + 1
    }
  }

  lay_lines = copy draft.lay_lines
  site = draft.finish() catch problem { fail Invalid { problem } }
  check_lay_lines(site, lay_lines)
  site
}

// Blames the first line that can't be followed along with those above it.
fn check_lay_lines(site: Site, numbers: [Int]) {
  claim succeeds == rules.are_fixable(site, site.fixed)

  if site.fixed.is_empty() or fault_in(site, site.fixed) is none { return }

  // Another slab never mends a fault, so a binary search finds the first.
  counts = List.filled_by(site.fixed.size, i => i + 1)
  good = counts.partition_point(count => fault_in(site, site.fixed[..count]) is none)
  problem = fault_in(site, site.fixed[..good + 1]) else panic("the search stops at a fault")
  fail Invalid { problem, line: numbers[good] }
}

fn fault_in(site: Site, fixed: [Slab]) -> Problem? {
  plan.check_fixable(site, fixed) catch violation { return lay_problem(violation) }
  none
}

fn lay_problem(violation: Violation) -> Problem {
  match violation {
    :off_paving => :lay_off_paving
    :overlap => :lay_overlaps
    :over_stock => :lay_over_stock
    :four_corners => :lay_makes_cross
    :long_seam => :lay_makes_seam
    :bad_cut | :fixed_slab_moved => panic("only the search cuts or moves slabs")
  }
}

fn Draft.read_line(edit self, line: Str, number: Int) {
  claim if succeeds {
    @is_in_outline == (old @is_in_outline or file_rules.begins_outline(line.bytes))
  }

  claim if succeeds {
    if old @is_in_outline and line.size > 0 {
      @rows.last() is some(row)
        and file_rules.draws(line.bytes, row)
        and identical(@rows, old @rows + [row])
    } else {
      identical(@rows, old @rows)
    }
  }

  claim if succeeds {
    every size: SlabSize {
      (@stock.get(size) else 0)
        == ((old @stock).get(size) else 0)
          + if old @is_in_outline { 0 } else { file_rules.listed(line.bytes, size) }
    }
  }

  claim if succeeds and @seam_limit is some(limit) {
    old @seam_limit == limit or file_rules.sets_limit(line.bytes, limit)
  }

  claim if succeeds {
    if not old @is_in_outline and file_rules.is_about_cuts(line.bytes) {
      old @narrowest_cut is none
        and @narrowest_cut is some(narrowest)
        and file_rules.sets_cut(line.bytes, narrowest)
    } else {
      @narrowest_cut == old @narrowest_cut
    }
  }

  claim if succeeds {
    if not old @is_in_outline and file_rules.is_about_laying(line.bytes) {
      @fixed.last() is some(slab)
        and file_rules.lays(line.bytes, slab)
        and identical(@fixed, old @fixed + [slab])
    } else {
      identical(@fixed, old @fixed)
    }
  }

  if line.is_empty() { return }
  if @is_in_outline {
    @rows.push(parse_row(line))
    return
  }

  match line.words().list() {
    ["seam", limit] => {
      if @seam_limit is not none { fail Problem.second_seam }
      @seam_limit = parse_length(limit) else fail Problem.bad_seam
    }
    ["seam", ..] => fail Problem.bad_seam
    ["cut", narrowest] => {
      if @narrowest_cut is not none { fail Problem.second_cut }
      @narrowest_cut = parse_length(narrowest) else fail Problem.bad_cut
    }
    ["cut", ..] => fail Problem.bad_cut
    ["slab", size, count] => @add_pallet(size, count)
    ["slab", ..] => fail Problem.bad_slab
    ["lay", sides, "at", place] => {
      @fixed.push(parse_fixed(sides, place))
      @lay_lines.push(number)
    }
    ["lay", ..] => fail Problem.bad_lay
    ["outline"] => @is_in_outline = true
    else => fail Problem.unknown_line
  }
}

fn Draft.add_pallet(edit self, size_text: Str, count_text: Str) {
  size = parse_size(size_text) else fail Problem.bad_size
  count = parse_count(count_text) else fail Problem.bad_count
  edit total = @stock.get_or_insert(size, 0)
  total = Count.of(total + count) else fail Problem.bad_count
}

fn Draft.finish(take self) -> Site {
  seam_limit = @seam_limit else fail Problem.no_seam
  if @stock.is_empty() { fail Problem.no_slabs }
  if not @rows.any(row => row.has(:paving)) { fail Problem.no_paving }
  Site { rows: @rows, stock: @stock, seam_limit, narrowest_cut: @narrowest_cut, fixed: @fixed }
}

fn parse_length(text: Str) -> Length? { Length.of(try text.parse_digits(10)) }
fn parse_count(text: Str) -> Count? { Count.of(try text.parse_digits(10)) }

fn parse_size(text: Str) -> SlabSize? {
  claim if result is some(found) {
    every size: SlabSize { file_rules.spells_size(text.bytes, size) == (size == found) }
  }

  (width, height) = try parse_pair(text.cut('x'))
  SlabSize.of(width, height)
}

fn parse_pair(halves: (Str, Str?)) -> (Length, Length)? {
  (try parse_length(halves.0), try parse_length(try halves.1))
}

fn parse_fixed(sides: Str, place: Str) -> Slab {
  claim if succeeds { file_rules.spells_slab(sides.bytes, place.bytes, result) }

  (width, height) = parse_pair(sides.cut('x')) else fail Problem.bad_size
  (column, row) = parse_pair(place.cut(',')) else fail Problem.bad_place
  Slab { x: column - 1, y: row - 1, width, height }
}

fn parse_row(line: Str) -> List<Ground> {
  claim if succeeds { file_rules.draws(line.bytes, result) }

  var row = List<Ground>()
  for mark in line.bytes {
    row.push(match mark {
      '#' => :paving
      'T' => :tree_pit
      '.' | ' ' => :outside
      else => fail Problem.bad_ground
    })
  }

  row
}
