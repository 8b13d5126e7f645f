// These tests run the real main on a simulated machine.
import server/scenarios { CommandResult, run_command }

const archive =
  "sites low high\nrecord a low 100\nrecord b high 50\nlink a b\nlink b a\nlink low a\n"

fn with_tool(scene: fn()) {
  files = [("archive", archive), ("script", "at 100 unlink low a\n"), ("typo", "\nlink a c\n")]
  scenarios.run(main, autostart: false, files: files.map(x => (x.0, x.1.bytes)), scene)
}

test "reads several files, or standard input, as one scenario" with scenarios {
  expected = CommandResult { stdout: "2 sites, 2 records\n" }
  with_tool(() => {
    expect run_command("archive script") == expected
    expect run_command("- script", input: archive) == expected
  })
}

test "a mistake exits with 1, and a file or an option that can't be used with 2" with scenarios {
  with_tool(() => {
    expect run_command("archive typo")
      == CommandResult { exit_code: 1, stderr: "herd: typo:2: no earlier line declares c\n" }
    expect run_command("x")
      == CommandResult { exit_code: 2, stderr: "herd: \"x\": no such file or folder\n" }
    expect run_command("").exit_code == 2
  })
}
