// These tests run the real main on a simulated machine.
import server/scenarios { CommandResult, run_command }

fn with_tool(scene: fn()) {
  files = [("step.txt", "seam 2\nslab 2x1 3\noutline\n##\n"), ("typo.txt", "seam 2\nslab 2by1 3\n")]
  scenarios.run(main, autostart: false, files: files.map(x => (x.0, x.1.bytes)), scene)
}

test "reads a patio" with scenarios {
  with_tool(() => {
    expect run_command("step.txt") == CommandResult { stdout: "2 squares to pave\n" }
  })
}

test "bad input is explained, and exits with 2" with scenarios {
  with_tool(() => {
    expect run_command("absent.txt")
      == CommandResult { exit_code: 2, stderr: "patio: absent.txt: no such file or folder\n" }
    expect run_command("typo.txt") == CommandResult {
      exit_code: 2,
      stderr: "patio: typo.txt: line 2: expected a size such as 3x2, with sides from 1 to a billion\n",
    }
  })
}
