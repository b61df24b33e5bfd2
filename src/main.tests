// These tests run the real main on a simulated machine.
import server/scenarios { CommandResult, read_file, run_command }

fn with_tool(scene: fn()) {
  files = [
    ("step.txt", "seam 2\nslab 3x3 1\nslab 2x1 3\noutline\n##\n"),
    ("odd.txt", "seam 2\nslab 2x1 3\noutline\n###\n"),
    ("typo.txt", "seam 2\nslab 2by1 3\n"),
  ]
  scenarios.run(main, autostart: false, files: files.map(x => (x.0, x.1.bytes)), scene)
}

fn saved_plan() -> Text { read_file("plan.svg") else panic("no plan was saved") }

test "saves the plan and prints the spare list" with scenarios {
  expected = """
    Complete: 2 squares paved with 1 slab

    Size    Stock    Laid   Spare
    2x1         3       1       2
    3x3         1       0       1

    """
  with_tool(() => {
    expect run_command("step.txt plan.svg") == CommandResult { stdout: expected }
    expect saved_plan().contains("Complete: 2 squares")
  })
}

test "an unfinished patio is reported, and exits with 1" with scenarios {
  with_tool(() => {
    result = run_command("odd.txt plan.svg")
    expect result.exit_code == 1
    expect result.stdout.starts_with("UNFINISHED: 1 of 3 squares left bare\nEvery slab covers")
    expect saved_plan().contains("UNFINISHED")
  })
}

test "bad input is explained, and exits with 2" with scenarios {
  with_tool(() => {
    expect run_command("absent.txt plan.svg")
      == CommandResult { exit_code: 2, stderr: "patio: absent.txt: no such file or folder\n" }
    expect run_command("typo.txt plan.svg") == CommandResult {
      exit_code: 2,
      stderr: "patio: typo.txt: line 2: expected a size such as 3x2, with sides from 1 to a billion\n",
    }
  })
}

test "the plan never overwrites the patio file" with scenarios {
  with_tool(() => {
    expect run_command("step.txt ./step.txt")
      == CommandResult { exit_code: 2, stderr: "patio: the plan would overwrite step.txt\n" }
  })
}

test "a plan that can't be saved exits with 3" with scenarios {
  with_tool(() => {
    expect run_command("step.txt absent/plan.svg") == CommandResult {
      exit_code: 3,
      stderr: "patio: the plan wasn't saved: absent/plan.svg: no such file or folder\n",
    }
  })
}
