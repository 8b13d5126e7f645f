// These tests run the real main on a simulated machine.
import server/scenarios { CommandResult, run_command }

const archive = """
  sites low high
  record a low 100
  record b high 50
  link a a
  link a b
  link low a

  """

fn with_tool(scene: fn()) {
  files = [("archive", archive), ("script", "at 100 unlink low a\n"), ("typo", "\nlink a c\n")]
  scenarios.run(main, autostart: false, files: files.map(x => (x.0, x.1.bytes)), scene)
}

test "reads several files, or standard input, as one scenario" with scenarios {
  expected = CommandResult {
    stdout: """
          110  loop [a] from 1 site disappears at low: shipped 0 of 100 bytes
          120  all quiet

      loops      1
      reclaimed  150 bytes in 2 records
      shipped    0 bytes in 0 moves
      overhead   19 bytes in 2 messages
      reads      0 served, 0 of them forwarded
      live       0 records

      """,
  }

  with_tool(() => {
    expect run_command("archive script") == expected
    expect run_command("- script", input: archive) == expected
  })
}

test "a mistake exits with 1, and a file or an option that can't be used with 2" with scenarios {
  with_tool(() => {
    expect run_command("archive typo")
      == CommandResult { exit_code: 1, stderr: "herd: typo:2: no earlier line declares c\n" }
    expect run_command("x")
      == CommandResult { exit_code: 2, stderr: "herd: \"x\": no such file or folder\n" }
    expect run_command("archive script script")
      == CommandResult { exit_code: 1, stderr: "herd: script:1: low has no link to a\n" }
    expect run_command(each("", "archive --period 0", "archive --horizon -1")).exit_code == 2
  })
}

test "the options set the timing, and ask for a trace" with scenarios {
  with_tool(() => {
    output = run_command("archive script --trace --period 7 --delay 100").stdout
    expect output.contains("105  low reclaims a\n") and output.contains("210  high reclaims b\n")
  })
}
