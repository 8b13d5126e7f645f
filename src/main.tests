// These tests run the real main on a simulated machine.
import server/scenarios { CommandResult, run_command }

const archive = """
  sites low high
  record a low 100
  record b high 50
  link a a
  link a b
  link low a

  """

fn with_tool(scene: fn()) {
  files = [("archive", archive), ("script", "at 100 unlink low a\n"), ("typo", "\nlink a c\n")]
  scenarios.run(main, autostart: false, files: files.map(x => (x.0, x.1.bytes)), scene)
}

test "reads several files, or standard input, as one scenario" with scenarios {
  expected = CommandResult {
    stdout: """
          110  loop [a] from 1 site disappears at low: shipped 0 of 100 bytes
          120  all quiet

      loops      1
      reclaimed  150 bytes in 2 records
      shipped    0 bytes in 0 moves
      overhead   19 bytes in 2 messages
      reads      0 served, 0 of them forwarded
      live       0 records

      """,
  }

  with_tool(() => {
    expect run_command("archive script") == expected
    expect run_command("- script", input: archive) == expected
  })
}

test "a mistake exits with 1, and a file or an option that can't be used with 2" with scenarios {
  with_tool(() => {
    expect run_command("archive typo")
      == CommandResult { exit_code: 1, stderr: "herd: typo:2: no earlier line declares c\n" }
    expect run_command("x")
      == CommandResult { exit_code: 2, stderr: "herd: \"x\": no such file or folder\n" }
    expect run_command("archive script script")
      == CommandResult { exit_code: 1, stderr: "herd: script:1: low has no link to a\n" }
    expect run_command(each("", "archive --period 0", "archive --horizon -1")).exit_code == 2
  })
}

test "the options set the timing, and ask for a trace" with scenarios {
  with_tool(() => {
    output = run_command("archive script --trace --period 7 --delay 100").stdout
    expect output.contains("105  low reclaims a\n") and output.contains("210  high reclaims b\n")
  })
}

// Expects a run to print just this. The scenario's lines are separated by semicolons.
fn expect_printed(options: Str, scenario: Str, take stdout: Text) {
  input = scenario.replace("; ", "\n")
  with_tool(() => {
    expect run_command("- {options}", input: input) == CommandResult { stdout }
  })
}

const pair = "sites a b c; record x a 1000; record y b 1; link x y; link y x"

test "a loop doesn't wait for an idle link, whether a line or --delay makes it slow"
    with scenarios {
  (options, line) = each(("", "delay b c 100000"), ("--delay 500", "delay a b 5"))
  expect_printed(
    options,
    "{pair}; {line}",
    """
          350  loop [x y] from 2 sites disappears at b: shipped 1,000 of 1,001 bytes
          350  all quiet

      loops      1
      reclaimed  1,001 bytes in 2 records
      shipped    1,000 bytes in 1 move
      overhead   504 bytes in 42 messages
      reads      0 served, 0 of them forwarded
      live       0 records

      """,
  )
}

test "a loop doesn't wait for a slow link that's busy with other records" with scenarios {
  expect_printed(
    "",
    "{pair}; record z c 7; link b z; read b z; delay b c 100000",
    """
          350  loop [x y] from 2 sites disappears at b: shipped 1,000 of 1,001 bytes
       100020  all quiet

      loops      1
      reclaimed  1,001 bytes in 2 records
      shipped    1,000 bytes in 1 move
      overhead   527 bytes in 44 messages
      reads      1 served, 0 of them forwarded
      live       1 record

      """,
  )
}

test "a loop doesn't wait for a slow link to a record that hangs off it" with scenarios {
  expect_printed(
    "",
    "{pair}; record scan c 5000; link y scan; delay b c 100000",
    """
          350  loop [x y] from 2 sites disappears at b: shipped 1,000 of 1,001 bytes
       100360  all quiet

      loops      1
      reclaimed  6,001 bytes in 3 records
      shipped    1,000 bytes in 1 move
      overhead   685 bytes in 59 messages
      reads      0 served, 0 of them forwarded
      live       0 records

      """,
  )
}

test "a loop does wait for a slow link of its own" with scenarios {
  expect_printed(
    "",
    "{pair}; delay a b 200; delay b c 100000",
    """
         6090  loop [x y] from 2 sites disappears at b: shipped 1,000 of 1,001 bytes
         6090  all quiet

      loops      1
      reclaimed  1,001 bytes in 2 records
      shipped    1,000 bytes in 1 move
      overhead   504 bytes in 42 messages
      reads      0 served, 0 of them forwarded
      live       0 records

      """,
  )
}

// With these options, x is on the wire from 3040 to 4040. The loop of p and q has no part in that.
const slow_move = "--horizon 0 --delay 1000"
const two_loops = """
  sites a b c; record x a 1000; record y c 1; link x y; link y x; link b x
  record p b 10; record q b 20; link p q; link q p; link b p
  """

test "a read from a moving record waits by itself" with scenarios {
  expect_printed(
    slow_move,
    "{two_loops}; at 3100 read x y; at 3200 unlink b p",
    """
         3210  loop [p q] from 1 site disappears at b: shipped 0 of 30 bytes
         7060  all quiet

      loops      1
      reclaimed  30 bytes in 2 records
      shipped    1,000 bytes in 1 move
      overhead   293 bytes in 18 messages
      reads      1 served, 0 of them forwarded
      live       2 records
      late       1 line, by up to 940 ticks

      """,
  )
}

test "a change to a moving record holds up the script, and the summary says so" with scenarios {
  script = "at 3100 unlink x y; at 3200 unlink b p; at 3200 read b x; at 4040 read b x"
  expect_printed(
    slow_move,
    "{two_loops}; {script}",
    """
         4050  loop [p q] from 1 site disappears at b: shipped 0 of 30 bytes
         7060  all quiet

      loops      1
      reclaimed  31 bytes in 3 records
      shipped    1,000 bytes in 1 move
      overhead   345 bytes in 22 messages
      reads      2 served, 2 of them forwarded
      live       1 record
      late       3 lines, by up to 940 ticks

      """,
  )
}

test "a waiting read is made before a later change to its link" with scenarios {
  expect_printed(
    "{slow_move} --trace",
    "{two_loops}; at 3100 read x y; at 3200 unlink x y",
    """
         3040  a ships x to c
         3100  the read x -> y waits for x to arrive
         3200  the script waits for x to arrive
         4040  c serves the read x -> y, after 0 crossings
         4060  c reclaims y
         6050  a drops its forwarding note for x
         7060  all quiet

      loops      0
      reclaimed  1 byte in 1 record
      shipped    1,000 bytes in 1 move
      overhead   293 bytes in 18 messages
      reads      1 served, 0 of them forwarded
      live       3 records
      late       2 lines, by up to 940 ticks

      """,
  )
}
