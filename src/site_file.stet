// Reads the file that describes a patio. README.md has the format.
import ./site { Count, Ground, Length, Site, SlabSize, max_number }

pub table Problem | message: Str {
  unknown_line    | "expected `seam`, `slab` or `outline`"
  bad_seam        | "expected a limit from 1 to a billion, as in `seam 6`"
  second_seam     | "the seam limit was already given"
  bad_slab        | "expected a size and a count, as in `slab 3x2 40`"
  bad_size        | "expected a size such as 3x2, with sides from 1 to a billion"
  bad_count       | "expected a count from 0 to a billion, over all pallets of this size"
  bad_ground      | "draw the outline with # for paving, T for a tree pit and . for outside"
  no_seam         | "there's no seam limit, such as `seam 6`"
  no_slabs        | "there are no slabs, such as `slab 3x2 40`"
  no_paving       | "there's no `outline` with a # to pave"
}

// A problem with the file as a whole has no line.
pub data Invalid { problem: Problem, line: Int? = none }

pub Invalid is Shown {
  fn text(self) -> Text {
    if @line is some(line) { "line {line}: {@problem.message}" } else { "{@problem.message}" }
  }
}

// The lines that have been read so far.
type Draft {
  seam_limit: Length? = none,
  stock: Map<SlabSize, Count> = Map(),
  rows: List<List<Ground>> = [],
  is_in_outline: Bool = false,
}

pub fn parse(text: Str) -> Site {
  var draft = Draft {}
  for index, line in text.trim_prefix("\u{feff}").lines() {
    content = line.cut_text("//").0.trim_end()
    draft.read_line(content) catch problem { fail Invalid { problem, line: index + 1 } }
  }

  draft.finish() catch problem { fail Invalid { problem } }
}

fn Draft.read_line(edit self, line: Str) {
  if line.is_empty() { return }
  if @is_in_outline {
    @rows.push(parse_row(line))
    return
  }

  match line.words().list() {
    ["seam", limit] => {
      if @seam_limit is not none { fail Problem.second_seam }
      @seam_limit = parse_length(limit) else fail Problem.bad_seam
    }
    ["seam", ..] => fail Problem.bad_seam
    ["slab", size, count] => @add_pallet(size, count)
    ["slab", ..] => fail Problem.bad_slab
    ["outline"] => @is_in_outline = true
    else => fail Problem.unknown_line
  }
}

fn Draft.add_pallet(edit self, size_text: Str, count_text: Str) {
  size = parse_size(size_text) else fail Problem.bad_size
  count = parse_count(count_text) else fail Problem.bad_count
  edit total = @stock.get_or_insert(size, 0)
  total = Count.of(total + count) else fail Problem.bad_count
}

fn Draft.finish(take self) -> Site {
  seam_limit = @seam_limit else fail Problem.no_seam
  if @stock.is_empty() { fail Problem.no_slabs }
  if not @rows.any(row => row.has(:paving)) { fail Problem.no_paving }
  Site { rows: @rows, stock: @stock, seam_limit }
}

fn parse_length(text: Str) -> Length? { Length.of(try text.parse_digits(10)) }
fn parse_count(text: Str) -> Count? { Count.of(try text.parse_digits(10)) }

fn parse_size(text: Str) -> SlabSize? {
  (width, height) = text.cut('x')
  SlabSize.of(try parse_length(width), try parse_length(try height))
}

fn parse_row(line: Str) -> List<Ground> {
  var row = List<Ground>()
  for mark in line.bytes {
    row.push(match mark {
      '#' => :paving
      'T' => :tree_pit
      '.' | ' ' => :outside
      else => fail Problem.bad_ground
    })
  }

  row
}
