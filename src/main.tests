// These tests run the real main on a simulated machine.
import server/scenarios { CommandResult, read_file, run_command, write_file }
import ./gardens { rectangle }

const courtyard: Str = embed "../examples/courtyard.txt"
const doorstep: Text = "seam 2\nslab 3x3 1\nslab 2x1 3\noutline\n##\n"
const one_slab: Text = "seam 2\nslab 2x1 1\noutline\n##\n"
const terrace = "seam 5\nslab 1x1 20\nslab 2x1 20\nslab 2x2 20\noutline\n{rectangle(7, 6)}"

fn with_tool(scene: fn()) {
  files = [("step.txt", doorstep), ("terrace.txt", terrace)]
  scenarios.run(main, autostart: false, files: files.map(x => (x.0, x.1.bytes)), scene)
}

fn saved_plan() -> Text { read_file("plan.svg") else panic("no plan was saved") }

// The saved plan has to have the report's headline.
fn expect_report(patio: Str, exit_code: u8, report_text: Str, options: Str = "") {
  with_tool(() => {
    write_file("patio.txt", patio)
    expect run_command("patio.txt plan.svg {options}")
      == CommandResult { exit_code, stdout: "{report_text}\n" }
    expect saved_plan().contains(report_text.lines()[0])
  })
}

fn expect_refusal(patio: Str, message: Str) {
  with_tool(() => {
    write_file("patio.txt", patio)
    expect run_command("patio.txt plan.svg")
      == CommandResult { exit_code: 2, stderr: "patio: patio.txt: {message}\n" }
  })
}

// Running the command

test "saves the plan and prints the spare list" with scenarios {
  expect_report(doorstep, 0, """
    Complete: 2 squares paved with 1 slab

    Size    Stock    Laid   Spare
    2x1         3       1       2
    3x3         1       0       1
    """)
}

// If the search is changed on purpose, change these figures and README.md's together.
test "the example prints what README.md shows" with scenarios {
  expect_report(courtyard, 0, """
    Complete: 243 squares paved with 84 slabs
    Relaying cut touching pairs of one size from 48 to 2.

    Size    Stock    Laid   Spare
    1x1        24      23       1
    2x1        36      27       9
    2x2        26      19       7
    3x2        20      15       5
    """)
}

test "--seed chooses the plan, and is 1 if it's left out" with scenarios {
  site = site_file.parse(terrace)
  with_tool(() => {
    var plans = Set<Text>()
    for (option, seed) in [
      ("", 1),
      ("--seed 1", 1),
      ("--seed 2", 2),
      ("--seed 0", 0),
      ("--seed -7", -7),
    ] {
      design = search.design(site, seed)
      expect run_command("terrace.txt plan.svg {option}")
        == CommandResult { stdout: report.text(design) }
      expect saved_plan() == drawing.svg(design)
      _ = plans.add(saved_plan())
    }

    expect plans.size == 4
  })
}

test "a file may have CR LF, comments, a size listed twice and a count of 0" with scenarios {
  stock = "slab 2x1 3\r\n\r\nslab 1x2 1 // turned\r\nslab 1x1 0"
  patio = "// by the shed\r\nseam 2\r\n{stock}\r\noutline\r\n###\r\n#T#\r\n###\r\n"
  expected = """
    Complete: 8 squares paved with 4 slabs

    Size    Stock    Laid   Spare
    1x1         0       0       0
    2x1         4       4       0
    """
  expect_report(patio, 0, expected, options: "--seed -7")
}

test "three slabs may meet at the corner of a tree pit" with scenarios {
  expect_report("seam 1\nslab 1x1 4\noutline\n##\n#T\n", 0, """
    Complete: 3 squares paved with 3 slabs

    Size    Stock    Laid   Spare
    1x1         4       3       1
    """)
}

test "a seed that isn't a number is refused, and the last plan is kept" with scenarios {
  with_tool(() => {
    write_file("plan.svg", "the last plan")
    result = run_command("step.txt plan.svg --seed two")
    expect result.exit_code == 2 and result.stderr.contains("--seed")
    expect saved_plan() == "the last plan"
  })
}

test "the plan never overwrites the patio file" with scenarios {
  with_tool(() => {
    write_file("patio.txt", one_slab)
    expect run_command("patio.txt ./patio.txt")
      == CommandResult { exit_code: 2, stderr: "patio: the plan would overwrite patio.txt\n" }
    expect read_file("patio.txt") == one_slab
  })
}

test "a plan that can't be saved exits with 3" with scenarios {
  with_tool(() => {
    write_file("patio.txt", one_slab)
    expect run_command("patio.txt absent/plan.svg") == CommandResult {
      exit_code: 3,
      stderr: "patio: the plan wasn't saved: absent/plan.svg: no such file or folder\n",
    }
  })
}

// Bad patio files

test "bad input is explained, and exits with 2" with scenarios {
  with_tool(() => {
    expect run_command("absent.txt plan.svg")
      == CommandResult { exit_code: 2, stderr: "patio: absent.txt: no such file or folder\n" }
  })

  expect_refusal(
    "seam 2\nslab 2by1 3\n",
    "line 2: expected a size such as 3x2, with sides from 1 to a billion",
  )
}

test "the message for an unknown line names every kind of line" with scenarios {
  expect_refusal("put 2x2\n", "line 1: expected `seam`, `slab`, `cut`, `lay` or `outline`")
}

test "two patios aren't joined across a row of spaces" with scenarios {
  expect_refusal(
    "seam 4\nslab 2x2 2\noutline\n####\n    \n####\n",
    "line 5: a row of the outline is blank, so draw it with dots or remove it",
  )
}

test "two patios aren't joined across an empty line" with scenarios {
  expect_refusal(
    "seam 4\nslab 2x2 4\noutline\n####\n####\n\n####\n####\n",
    "line 6: a row of the outline is blank, so draw it with dots or remove it",
  )
}

test "a second `cut` line is refused" with scenarios {
  expect_refusal(
    "seam 6\nslab 2x2 4\ncut 1\ncut 2\noutline\n###\n###\n",
    "line 4: the narrowest cut was already given",
  )
}

test "there's no column 0" with scenarios {
  expect_refusal(
    "seam 6\nslab 2x2 2\nlay 2x2 at 0,1\noutline\n####\n####\n",
    "line 3: expected a column and a row such as 4,1, each from 1 to a billion",
  )
}

test "a slab can't be fixed on a pit, even with a `cut` line" with scenarios {
  expect_refusal(
    "seam 6\nslab 2x2 4\ncut 1\nlay 2x2 at 1,1\nlay 2x2 at 3,1\noutline\n###T\n####\n",
    "line 5: this slab would lie on a tree pit or outside the outline",
  )
}

test "the fixed slab that makes four corners meet is refused" with scenarios {
  fixed = "lay 1x1 at 1,1\nlay 1x1 at 2,2\nlay 1x1 at 1,2\nlay 1x1 at 2,1"
  expect_refusal(
    "seam 6\nslab 1x1 6\n{fixed}\noutline\n###\n###\n",
    "line 6: this slab would share a corner with three that are already fixed",
  )
}

// Cutting slabs

test "nothing is cut if whole slabs finish the patio" with scenarios {
  rows = "####\n####\n"
  expect_report("seam 6\nslab 2x2 4\nslab 5x3 1\ncut 1\noutline\n{rows}", 0, """
    Complete: 8 squares paved with 2 slabs

    Size    Stock    Laid   Spare
    2x2         4       2       2
    5x3         1       0       1
    """)
}

test "two slabs share the cutting, so that neither is a sliver" with scenarios {
  rows = "######\n######\n######\n######\n"
  expect_report("seam 4\nslab 4x4 3\ncut 3\noutline\n{rows}", 0, """
    Complete: 24 squares paved with 2 slabs

    Size    Stock    Laid   Spare
    4x4         3       2       1

    Cut 2 slabs, wasting 8 squares:
    Slab 1: 4x4 to 4x3
    Slab 2: 4x4 to 4x3
    """)
}

test "a slab is notched around a pit" with scenarios {
  rows = "###TTT\n######\n######\n######\n####..\n####..\n"
  expect_report("seam 3\nslab 4x4 3\nslab 6x4 1\ncut 2\noutline\n{rows}", 0, """
    Complete: 29 squares paved with 2 slabs

    Size    Stock    Laid   Spare
    4x4         3       1       2
    6x4         1       1       0

    Cut 2 slabs, wasting 11 squares:
    Slab 1: 6x4 to 6x4, notched
    Slab 2: 4x4 to 3x2
    """)
}

test "a whole slab may be narrower than the narrowest cut" with scenarios {
  rows = "TTTT##\n######\n######\n######\n"
  expect_report("seam 6\nslab 4x2 1\nslab 4x4 1\ncut 3\noutline\n{rows}", 0, """
    Complete: 20 squares paved with 2 slabs

    Size    Stock    Laid   Spare
    4x2         1       1       0
    4x4         1       1       0

    Cut 1 slab, wasting 4 squares:
    Slab 2: 4x4 to 4x3
    """)
}

test "no slab is cut to a size that's spare" with scenarios {
  rows = "##...###\n##...###\n.....###\n"
  expect_report("seam 6\nslab 2x2 1\nslab 4x4 2\ncut 2\noutline\n{rows}", 0, """
    Complete: 13 squares paved with 2 slabs

    Size    Stock    Laid   Spare
    2x2         1       1       0
    4x4         2       1       1

    Cut 1 slab, wasting 7 squares:
    Slab 2: 4x4 to 3x3
    """)
}

// Fixing slabs

test "the rest is laid around a fixed slab" with scenarios {
  stock = "slab 2x1 1\nslab 2x2 2\nslab 3x2 1"
  expect_report("seam 6\n{stock}\nlay 3x2 at 2,1\noutline\n####\n####\n", 0, """
    Complete: 8 squares paved with 2 slabs

    Size    Stock    Laid   Spare
    2x1         1       1       0
    2x2         2       0       2
    3x2         1       1       0
    """)
}

test "a fixed slab's place is as on the rulers, which count the lawn too" with scenarios {
  rows = ".....\n.####\n.####\n"
  expect_report("seam 6\nslab 2x1 2\nslab 2x2 2\nlay 1x2 at 3,2\noutline\n{rows}", 0, """
    Complete: 8 squares paved with 3 slabs

    Size    Stock    Laid   Spare
    2x1         2       2       0
    2x2         2       1       1
    """)
}

test "every slab may be fixed" with scenarios {
  first = "lay 1x2 at 3,1\nlay 2x1 at 1,1 // the doorstep"
  stock = "slab 1x1 3\nslab 2x1 4\nslab 3x3 1"
  last = "lay 1x1 at 2,2\nlay 1x2 at 1,2\nlay 2x1 at 2,3"
  expect_report("{first}\nseam 4\n{stock}\n{last}\noutline\n###\n###\n###\n", 0, """
    Complete: 9 squares paved with 5 slabs

    Size    Stock    Laid   Spare
    1x1         3       1       2
    2x1         4       4       0
    3x3         1       0       1
    """)
}

test "a fixed slab stays whole, and is numbered among the cut ones" with scenarios {
  expect_report("seam 6\nslab 2x2 3\ncut 1\nlay 2x2 at 2,1\noutline\n####\n####\n", 0, """
    Complete: 8 squares paved with 3 slabs

    Size    Stock    Laid   Spare
    2x2         3       3       0

    Cut 2 slabs, wasting 4 squares:
    Slab 1: 2x2 to 2x1
    Slab 3: 2x2 to 2x1
    """)
}

test "small slabs are laid beside a large fixed one" with scenarios {
  stock = "slab 6x2 5\nslab 9x6 1"
  expect_report("seam 12\n{stock}\nlay 9x6 at 3,1\noutline\n{rectangle(13, 6)}", 0, """
    Complete: 78 squares paved with 3 slabs

    Size    Stock    Laid   Spare
    6x2         5       2       3
    9x6         1       1       0
    """)
}

// Why a plan is unfinished

test "an unfinished patio is reported, and exits with 1" with scenarios {
  expect_report("seam 2\nslab 2x1 3\noutline\n###\n", 1, """
    UNFINISHED: 1 of 3 squares left bare
    Every slab covers a multiple of 2 squares, and the patio doesn't.

    Size    Stock    Laid   Spare
    2x1         3       1       2
    """)
}

test "an uneven area is blamed only on the slabs that fit" with scenarios {
  expect_report("seam 6\nslab 2x1 2\nslab 5x5 1\noutline\n###\n", 1, """
    UNFINISHED: 1 of 3 squares left bare
    Every slab that fits covers a multiple of 2 squares, and the patio doesn't.

    Size    Stock    Laid   Spare
    2x1         2       1       1
    5x5         1       0       1
    """)
}

test "a patio of large slabs is half bare" with scenarios {
  expect_report("seam 180\nslab 60x60 1\noutline\n{rectangle(120, 60)}", 1, """
    UNFINISHED: 3,600 of 7,200 squares left bare
    Your slabs can cover at most 3,600 squares.
    More slabs would finish this plan: 1 of 60x60.

    Size    Stock    Laid   Spare
    60x60       1       1       0
    """)
}

test "what the slabs can cover includes the fixed ones" with scenarios {
  expect_report("seam 6\nslab 3x2 1\ncut 2\nlay 3x2 at 3,1\noutline\n#####\n#####\n", 1, """
    UNFINISHED: 4 of 10 squares left bare
    Your slabs can cover at most 6 squares.
    More slabs would finish this plan: 1 of 3x2.

    Size    Stock    Laid   Spare
    3x2         1       1       0
    """)
}

test "a patio that's narrower than the narrowest cut has no layout" with scenarios {
  rows = "####..###\n####..###\n####..###\n####..###\n"
  expect_report("seam 6\nslab 4x4 2\ncut 4\noutline\n{rows}", 1, """
    UNFINISHED: 12 of 28 squares left bare
    No layout of these slabs keeps the rules. Try longer seams, narrower cuts, or more sizes.

    Size    Stock    Laid   Spare
    4x4         2       1       1
    """)
}

test "there's no layout if none has the fixed slab, which is still laid" with scenarios {
  expect_report("seam 6\nslab 2x2 3\nlay 2x2 at 2,1\noutline\n####\n####\n", 1, """
    UNFINISHED: 4 of 8 squares left bare
    No layout of these slabs keeps the rules. Try longer seams, or more sizes.

    Size    Stock    Laid   Spare
    2x2         3       1       2
    """)
}

test "a fixed slab that nothing could lie beside is accepted, and has no layout" with scenarios {
  expect_report("seam 2\nslab 3x1 2\nlay 3x1 at 1,1\noutline\n###\n###\n", 1, """
    UNFINISHED: 3 of 6 squares left bare
    No layout of these slabs keeps the rules. Try longer seams, or more sizes.

    Size    Stock    Laid   Spare
    3x1         2       1       1
    """)
}

// Which slabs are suggested

test "a suggested slab may be cut, but isn't on the cutting list" with scenarios {
  rows = "###..###\n###..###\n###..###\n"
  expect_report("seam 6\nslab 4x4 1\ncut 3\noutline\n{rows}", 1, """
    UNFINISHED: 9 of 18 squares left bare
    Your slabs can cover at most 16 squares.
    More slabs would finish this plan: 1 of 4x4.

    Size    Stock    Laid   Spare
    4x4         1       1       0

    Cut 1 slab, wasting 7 squares:
    Slab 1: 4x4 to 3x3
    """)
}

test "a large size that's out of stock isn't asked for" with scenarios {
  expect_report("seam 12\nslab 2x2 4\nslab 9x6 0\noutline\n{rectangle(6, 2)}", 0, """
    Complete: 12 squares paved with 3 slabs

    Size    Stock    Laid   Spare
    2x2         4       3       1
    9x6         0       0       0
    """)
}

test "an odd slab stays spare, and the others are suggested" with scenarios {
  expect_report("seam 72\nslab 12x12 2\nslab 7x7 1\noutline\n{rectangle(36, 12)}", 1, """
    UNFINISHED: 144 of 432 squares left bare
    Your slabs can cover at most 337 squares.
    More slabs would finish this plan: 1 of 12x12.

    Size    Stock    Laid   Spare
    7x7         1       0       1
    12x12       2       2       0
    """)
}

const two_fixed = "cut 2\nlay 2x2 at 3,1\nlay 2x2 at 7,1\noutline"

test "a spare is cut for the piece at the edge, and the one between slabs is bought"
    with scenarios {
  expect_report("seam 7\nslab 2x2 2\nslab 3x3 1\n{two_fixed}\n{rectangle(8, 2)}", 1, """
    UNFINISHED: 4 of 16 squares left bare
    No layout of these slabs keeps the rules. Try longer seams, narrower cuts, or more sizes.
    More slabs would finish this plan: 1 of 2x2.

    Size    Stock    Laid   Spare
    2x2         2       2       0
    3x3         1       1       0

    Cut 1 slab, wasting 5 squares:
    Slab 1: 3x3 to 2x2
    """)
}

test "a spare is cut for each piece that it would make" with scenarios {
  expect_report("seam 7\nslab 2x2 2\nslab 3x3 2\n{two_fixed}\n{rectangle(10, 2)}", 1, """
    UNFINISHED: 4 of 20 squares left bare
    No layout of these slabs keeps the rules. Try longer seams, narrower cuts, or more sizes.
    More slabs would finish this plan: 1 of 2x2.

    Size    Stock    Laid   Spare
    2x2         2       2       0
    3x3         2       2       0

    Cut 2 slabs, wasting 10 squares:
    Slab 1: 3x3 to 2x2
    Slab 4: 3x3 to 2x2
    """)
}

test "a spare isn't cut to fit between two slabs" with scenarios {
  fixed = "cut 2\nlay 2x2 at 1,1\nlay 2x2 at 5,1\noutline"
  expect_report("seam 7\nslab 2x2 2\nslab 3x3 1\n{fixed}\n{rectangle(6, 2)}", 1, """
    UNFINISHED: 4 of 12 squares left bare
    No layout of these slabs keeps the rules. Try longer seams, narrower cuts, or more sizes.
    More slabs would finish this plan: 1 of 2x2.

    Size    Stock    Laid   Spare
    2x2         2       2       0
    3x3         1       0       1
    """)
}

test "a spare isn't cut without a `cut` line" with scenarios {
  expect_report("seam 7\nslab 2x2 1\nslab 3x3 1\noutline\n{rectangle(4, 2)}", 1, """
    UNFINISHED: 4 of 8 squares left bare
    Your slabs can cover at most 4 squares.
    More slabs would finish this plan: 1 of 2x2.

    Size    Stock    Laid   Spare
    2x2         1       1       0
    3x3         1       0       1
    """)
}
