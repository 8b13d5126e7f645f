// These tests run the real main on a simulated machine.
import server/scenarios { CommandResult, run_command }
import ./scenario { parse }

const archive = """
  sites low high
  record a low 100
  record b high 50
  link a a
  link a b
  link low a

  """

fn with_tool(scene: fn()) {
  files = [("archive", archive), ("script", "at 100 unlink low a\n"), ("typo", "\nlink a c\n")]
  scenarios.run(main, autostart: false, files: files.map(x => (x.0, x.1.bytes)), scene)
}

// Expects a run to print just this. The scenario's lines are separated by semicolons.
fn expect_printed(options: Str, scenario: Str, take stdout: Text) {
  input = scenario.replace("; ", "\n")
  with_tool(() => {
    expect run_command("- {options}", input: input) == CommandResult { stdout }
  })
}

// Most scenarios have a loop of x and y, in which x moves from a to the site that y is at.
const loop_to_b = "record x a 1000; record y b 1; link x y; link y x"
const loop_to_c = "record x a 1000; record y c 1; link x y; link y x"

// Nobody holds these.
const on_two_sites = "sites a b; {loop_to_b}"
const on_three_sites = "sites a b c; {loop_to_b}"

// Users hold these, but with a horizon of 0 they're gathered all the same.
const live_to_c = "sites a b c; {loop_to_c}; link b y"
const live_to_b = "sites u a b c; {loop_to_b}; link u y"

// This puts x on a loop with a record at c too.
fn joined_by_z(time: Int) -> Text {
  "at {time} record z c 1; at {time} link x z; at {time} link z x"
}

// ---- Files, options and mistakes

test "reads several files, or standard input, as one scenario" with scenarios {
  expected = CommandResult {
    stdout: """
          110  loop [a] from 1 site disappears at low: shipped 0 of 100 bytes
          120  all quiet

      loops      1
      reclaimed  150 bytes in 2 records
      shipped    0 bytes in 0 moves
      overhead   19 bytes in 2 messages
      reads      0 served, 0 of them forwarded
      live       0 records

      """,
  }

  with_tool(() => {
    expect run_command("archive script") == expected
    expect run_command("- script", input: archive) == expected
  })
}

test "a mistake exits with 1, and a file or an option that can't be used with 2" with scenarios {
  with_tool(() => {
    expect run_command("archive typo")
      == CommandResult { exit_code: 1, stderr: "herd: typo:2: no earlier line declares c\n" }
    expect run_command("x")
      == CommandResult { exit_code: 2, stderr: "herd: \"x\": no such file or folder\n" }
    expect run_command("archive script script")
      == CommandResult { exit_code: 1, stderr: "herd: script:1: low has no link to a\n" }
    expect run_command(each("", "archive --period 0", "archive --horizon -1")).exit_code == 2
  })
}

test "a bad option is named, and nothing is printed" with scenarios {
  with_tool(() => {
    result = run_command("- --period 0", input: "sites a\n")
    expect result.exit_code == 2 and result.stdout == "" and result.stderr.contains("period")
  })
}

test "the options set the timing, and ask for a trace" with scenarios {
  with_tool(() => {
    output = run_command("archive script --trace --period 7 --delay 100").stdout
    expect output.contains("105  low reclaims a\n") and output.contains("210  high reclaims b\n")
  })
}

test "--carry takes any size that a record can have, and nothing else" with scenarios {
  with_tool(() => {
    top = Int.max_value()
    expect run_command("archive --carry {each(0, top)}").stdout.contains("\nsaved      0 bytes\n")
    bad = run_command("archive --carry {each("", "-1", "{i128(top) + 1}", "1.5", "1k", "all")}")
    expect bad.exit_code == 2 and bad.stdout == ""
  })
}

test "rewriting a record that's gone, or a site, is a mistake" with scenarios {
  (line, stdout, message) = each(
    (
      "at 300 rewrite x 5",
      "    230  loop [x y] from 2 sites disappears at b: shipped 1,000 of 1,001 bytes\n",
      "x was garbage, and is gone by time 300",
    ),
    ("rewrite a 5", "", "a is a site, and not a record"),
  )

  with_tool(() => {
    expect run_command("-", input: "{on_two_sites}; {line}".replace("; ", "\n"))
      == CommandResult { exit_code: 1, stdout, stderr: "herd: -:6: {message}\n" }
  })
}

// ---- Line ends

test "a script whose lines end in CR alone isn't lost in its first comment" with scenarios {
  files = [
    ("archive.txt", "sites a b\nrecord x a 100\nrecord y b 1\nlink x y\nlink y x\nlink a x\n"),
    ("script.txt", "# The users let go.\rat 100 unlink a x\r"),
  ]

  stdout = """
        330  loop [x y] from 2 sites disappears at b: shipped 100 of 101 bytes
        330  all quiet

    loops      1
    reclaimed  101 bytes in 2 records
    shipped    100 bytes in 1 move
    overhead   364 bytes in 28 messages
    reads      0 served, 0 of them forwarded
    live       0 records

    """
  scenarios.run(main, autostart: false, files: files.map(x => (x.0, x.1.bytes)), () => {
    expect run_command("archive.txt script.txt") == CommandResult { stdout }
  })
}

test "one input may mix LF, CR LF and CR" with scenarios {
  expect_printed(
    "",
    "sites a b # two\rrecord x a 100\r\nrecord y b 1\nlink x y\r\rlink y x\r",
    """
          230  loop [x y] from 2 sites disappears at b: shipped 100 of 101 bytes
          230  all quiet

      loops      1
      reclaimed  101 bytes in 2 records
      shipped    100 bytes in 1 move
      overhead   504 bytes in 42 messages
      reads      0 served, 0 of them forwarded
      live       0 records

      """,
  )
}

test "a lone CR counts toward a mistake's line number" with scenarios {
  with_tool(() => {
    expect run_command("-", input: "# A slip.\rsites a\r\n\rrecord x a 1\nlink a y\r")
      == CommandResult { exit_code: 1, stderr: "herd: -:5: no earlier line declares y\n" }
  })
}

type LineEnd = lf | cr_lf | cr
type Filler = blank | comment | record | commented_record

test "how the lines end changes nothing, even in a mistake" (lines: List<(Filler, LineEnd)>)
    with scenarios {
  var plain = "sites a\n", mixed = "sites a\n"
  for i, (filler, end) in lines {
    line = match filler {
      :blank => if mixed.ends_with("\r") and end is :lf { " " } else { "" }  // Or it makes a CR LF.
      :comment => "# record r{i} a 1"
      :record => "record r{i} a 1"
      :commented_record => "record r{i} a 1 # garbage"
    }

    plain.add("{line}\n")
    mixed.add(
      line + match end {
        :lf => "\n"
        :cr_lf => "\r\n"
        :cr => "\r"
      }
    )
  }

  last = each("", "link a nothing")
  expect parse(mixed + "# end") == parse(plain + "# end")
  with_tool(() => {
    expect run_command("- --trace", input: mixed + last)
      == run_command("- --trace", input: plain + last)
  })
}

// ---- When a loop goes

test "a loop doesn't wait for an idle link, whether a line or --delay makes it slow"
    with scenarios {
  (options, line) = each(("", "delay b c 100000"), ("--delay 500", "delay a b 5"))
  expect_printed(
    options,
    "{on_three_sites}; {line}",
    """
          350  loop [x y] from 2 sites disappears at b: shipped 1,000 of 1,001 bytes
          350  all quiet

      loops      1
      reclaimed  1,001 bytes in 2 records
      shipped    1,000 bytes in 1 move
      overhead   504 bytes in 42 messages
      reads      0 served, 0 of them forwarded
      live       0 records

      """,
  )
}

test "a loop doesn't wait for a slow link that's busy with other records" with scenarios {
  expect_printed(
    "",
    "{on_three_sites}; record z c 7; link b z; read b z; delay b c 100000",
    """
          350  loop [x y] from 2 sites disappears at b: shipped 1,000 of 1,001 bytes
       100020  all quiet

      loops      1
      reclaimed  1,001 bytes in 2 records
      shipped    1,000 bytes in 1 move
      overhead   527 bytes in 44 messages
      reads      1 served, 0 of them forwarded
      live       1 record

      """,
  )
}

test "a loop doesn't wait for a slow link to a record that hangs off it" with scenarios {
  expect_printed(
    "",
    "{on_three_sites}; record scan c 5000; link y scan; delay b c 100000",
    """
          350  loop [x y] from 2 sites disappears at b: shipped 1,000 of 1,001 bytes
       100360  all quiet

      loops      1
      reclaimed  6,001 bytes in 3 records
      shipped    1,000 bytes in 1 move
      overhead   685 bytes in 59 messages
      reads      0 served, 0 of them forwarded
      live       0 records

      """,
  )
}

test "a loop does wait for a slow link of its own" with scenarios {
  expect_printed(
    "",
    "{on_three_sites}; delay a b 200; delay b c 100000",
    """
         6090  loop [x y] from 2 sites disappears at b: shipped 1,000 of 1,001 bytes
         6090  all quiet

      loops      1
      reclaimed  1,001 bytes in 2 records
      shipped    1,000 bytes in 1 move
      overhead   504 bytes in 42 messages
      reads      0 served, 0 of them forwarded
      live       0 records

      """,
  )
}

test "a ring goes at its usual time after a record that nothing links to" with scenarios {
  expect_printed(
    "",
    """
      sites u a b c; record other u 1; record x c 100; record y a 100; record z b 100
      link x y; link y z; link z x
      """,
    """
          250  loop [x y z] from 3 sites disappears at c: shipped 200 of 300 bytes
          250  all quiet

      loops      1
      reclaimed  301 bytes in 4 records
      shipped    200 bytes in 2 moves
      overhead   908 bytes in 75 messages
      reads      0 served, 0 of them forwarded
      live       0 records

      """,
  )
}

test "a move is called off when its record's link round the loop is removed" with scenarios {
  expect_printed(
    "--trace",
    "{on_three_sites}; at 310 link c y; at 310 unlink x y",
    """
          330  all quiet

      loops      0
      reclaimed  0 bytes in 0 records
      shipped    0 bytes in 0 moves
      overhead   445 bytes in 38 messages
      reads      0 served, 0 of them forwarded
      live       2 records

      """,
  )
}

test "loops that share a record go as one, once both of the users' links are removed"
    with scenarios {
  expect_printed(
    "--period 7 --patience 2",
    """
      sites a b c d; record r0 a 1; record r1 b 10; record r2 c 100; record r3 a 1000
      record r4 b 1; record r5 c 10; record r6 a 100; record r7 b 1000
      link r0 r1; link r1 r2; link r2 r3; link r3 r4; link r4 r0
      link r0 r5; link r5 r6; link r6 r7; link r7 r0
      link a r0; link a r0; at 100 unlink a r0; at 1000 unlink a r0
      """,
    """
         1225  loop [r0 r1 r2 r3 r4 r5 and 2 more] from 3 sites disappears at c: shipped 2,112 of 2,222 bytes
         1225  all quiet

      loops      1
      reclaimed  2,222 bytes in 8 records
      shipped    2,112 bytes in 6 moves
      overhead   2,314 bytes in 178 messages
      reads      0 served, 0 of them forwarded
      live       0 records

      """,
  )
}

// ---- Live records

test "snapshots that replace each other leave their catalog alone" with scenarios {
  expect_printed(
    "",
    """
      sites a; record catalog a 1; record r0 a 1; link catalog r0; link r0 catalog
      record r1 a 1; link catalog r1; link r1 catalog
      record r2 a 1; link catalog r2; link r2 catalog
      at 0 record v0 a 1; at 0 link v0 catalog; at 0 link a v0
      at 10 record v1 a 1; at 10 link v1 catalog; at 10 link a v1; at 10 unlink a v0
      at 20 record v2 a 1; at 20 link v2 catalog; at 20 link a v2; at 20 unlink a v1
      """,
    """
           30  all quiet

      loops      0
      reclaimed  2 bytes in 2 records
      shipped    0 bytes in 0 moves
      overhead   0 bytes in 0 messages
      reads      0 served, 0 of them forwarded
      live       5 records

      """,
  )
}

test "opening records that share one target sends nothing more" with scenarios {
  expect_printed(
    "",
    """
      sites a b; record dict a 1; record r0 a 1; link r0 dict; link b r0
      record r1 a 1; link r1 dict; link b r1; record r2 a 1; link r2 dict; link b r2
      at 0 link a r0; at 10 link a r1; at 10 unlink a r0; at 20 link a r2; at 20 unlink a r1
      """,
    """
           30  all quiet

      loops      0
      reclaimed  0 bytes in 0 records
      shipped    0 bytes in 0 moves
      overhead   30 bytes in 3 messages
      reads      0 served, 0 of them forwarded
      live       4 records

      """,
  )
}

test "a growing list that's within the horizon ships nothing" with scenarios {
  var scenario = "sites s0 s1 s2"
  for i in 0..8 {
    at = "; at {100 * i}"
    scenario.add("{at} record r{i} s{i / 4 + i % 2} 1000{at} link s0 r{i}")
    if i > 0 {
      scenario.add("{at} link r{i} r{i - 1}{at} link r{i - 1} r{i}{at} unlink s0 r{i - 1}")
    }
  }

  expect_printed("", scenario, """
        770  all quiet

    loops      0
    reclaimed  0 bytes in 0 records
    shipped    0 bytes in 0 moves
    overhead   377 bytes in 38 messages
    reads      0 served, 0 of them forwarded
    live       8 records

    """)
}

// x moves to b, and then to c. At 2000 its loop grows onto d, so it has to ask.
const growing_loop = """
  sites u a b c d; {loop_to_b}; {joined_by_z(1000)}
  at 2000 record w d 1; at 2000 link x w; at 2000 link w x
  """

test "a record that has moved twice stays while a user is near" with scenarios {
  expect_printed(
    "--horizon 0 --trace",
    "{growing_loop}; link u x; at 9000 unlink u x",
    """
          170  a ships x to b
          190  a drops its forwarding note for x
         1170  b ships x to c
         1170  b ships y to c
         1180  b drops its forwarding note for y
         1190  b drops its forwarding note for x
        10990  c ships x to d
        10990  c ships y to d
        10990  c ships z to d
        11000  c drops its forwarding note for y
        11000  c drops its forwarding note for z
        11010  c drops its forwarding note for x
        11020  d reclaims x
        11020  d reclaims w
        11020  d reclaims z
        11020  d reclaims y
        11020  loop [x y z w] from 4 sites disappears at d: shipped 3,003 of 1,003 bytes
        11020  all quiet

      loops      1
      reclaimed  1,003 bytes in 4 records
      shipped    3,003 bytes in 6 moves
      overhead   1,256 bytes in 80 messages
      reads      0 served, 0 of them forwarded
      live       0 records

      """,
  )
}

test "a record that has moved twice moves again if its question gets no answer" with scenarios {
  expect_printed(
    "--horizon 0 --trace",
    "{growing_loop}; record way a 1; link u way; link way x",
    """
          170  a ships x to b
          190  a drops its forwarding note for x
         1190  b ships x to c
         1190  b ships y to c
         1200  b drops its forwarding note for y
         1210  b drops its forwarding note for x
         3990  c ships x to d
         3990  c ships y to d
         3990  c ships z to d
         4000  c drops its forwarding note for y
         4000  c drops its forwarding note for z
         4010  c drops its forwarding note for x
         4020  all quiet

      loops      0
      reclaimed  0 bytes in 0 records
      shipped    3,003 bytes in 6 moves
      overhead   1,164 bytes in 73 messages
      reads      0 served, 0 of them forwarded
      live       5 records

      """,
  )
}

// ---- Lines that wait for a record on the wire

// With these options, x is on the wire from 3040 to 4040. The loop of p and q has no part in that.
const slow_move = "--horizon 0 --delay 1000"
const two_loops = """
  sites a b c; {loop_to_c}; link b x
  record p b 10; record q b 20; link p q; link q p; link b p
  """

test "a read from a moving record waits by itself" with scenarios {
  expect_printed(
    slow_move,
    "{two_loops}; at 3100 read x y; at 3200 unlink b p",
    """
         3210  loop [p q] from 1 site disappears at b: shipped 0 of 30 bytes
         7060  all quiet

      loops      1
      reclaimed  30 bytes in 2 records
      shipped    1,000 bytes in 1 move
      overhead   293 bytes in 18 messages
      reads      1 served, 0 of them forwarded
      live       2 records
      late       1 line, by up to 940 ticks

      """,
  )
}

test "a change to a moving record holds up the script, and the summary says so" with scenarios {
  script = "at 3100 unlink x y; at 3200 unlink b p; at 3200 read b x; at 4040 read b x"
  expect_printed(
    slow_move,
    "{two_loops}; {script}",
    """
         4050  loop [p q] from 1 site disappears at b: shipped 0 of 30 bytes
         7060  all quiet

      loops      1
      reclaimed  31 bytes in 3 records
      shipped    1,000 bytes in 1 move
      overhead   345 bytes in 22 messages
      reads      2 served, 2 of them forwarded
      live       1 record
      late       3 lines, by up to 940 ticks

      """,
  )
}

test "a waiting read is made before a later change to its link" with scenarios {
  expect_printed(
    "{slow_move} --trace",
    "{two_loops}; at 3100 read x y; at 3200 unlink x y",
    """
         3040  a ships x to c
         3100  the read x -> y waits for x to arrive
         3200  the script waits for x to arrive
         4040  c serves the read x -> y, after 0 crossings
         4060  c reclaims y
         6050  a drops its forwarding note for x
         7060  all quiet

      loops      0
      reclaimed  1 byte in 1 record
      shipped    1,000 bytes in 1 move
      overhead   293 bytes in 18 messages
      reads      1 served, 0 of them forwarded
      live       3 records
      late       2 lines, by up to 940 ticks

      """,
  )
}

test "a rewrite waits for a record that's on the wire" with scenarios {
  expect_printed(
    "--trace",
    "{on_two_sites}; at 202 rewrite x 1",
    """
          200  a ships x to b
          202  the script waits for x to arrive
          205  b rewrites x as 1 byte
          220  a drops its forwarding note for x
          230  b reclaims x
          230  b reclaims y
          230  loop [x y] from 2 sites disappears at b: shipped 1,000 of 2 bytes
          230  all quiet

      loops      1
      reclaimed  2 bytes in 2 records
      shipped    1,000 bytes in 1 move
      overhead   504 bytes in 42 messages
      reads      0 served, 0 of them forwarded
      live       0 records
      late       1 line, by up to 3 ticks

      """,
  )
}

// ---- Leaving contents behind

test "a dead loop's contents are never shipped, and are dropped where they are" with scenarios {
  expect_printed("--carry 0 --trace", on_two_sites, """
        200  a ships x to b, without its contents
        220  a drops its forwarding note for x
        230  b reclaims x
        230  b reclaims y
        230  loop [x y] from 2 sites disappears at b: shipped 0 of 1,001 bytes
        235  a drops the contents of x
        235  all quiet

    loops      1
    reclaimed  1,001 bytes in 2 records
    shipped    0 bytes in 1 move
    saved      1,000 bytes
    fetched    0 bytes for 0 reads, after up to 0 ticks
    apart      0 bytes in 0 records
    overhead   513 bytes in 43 messages
    reads      0 served, 0 of them forwarded
    live       0 records

    """)
}

test "a record that's no larger than --carry moves whole" with scenarios {
  expect_printed(
    "--carry 100",
    """
      sites a b c; record x a 1000; record w a 100; record v b 101; record y c 5000; link x w
      link w v; link v y; link y x
      """,
    """
          250  loop [x w v y] from 3 sites disappears at c: shipped 100 of 6,201 bytes
          255  all quiet

      loops      1
      reclaimed  6,201 bytes in 4 records
      shipped    100 bytes in 3 moves
      saved      1,101 bytes
      fetched    0 bytes for 0 reads, after up to 0 ticks
      apart      0 bytes in 0 records
      overhead   996 bytes in 82 messages
      reads      0 served, 0 of them forwarded
      live       0 records

      """,
  )
}

test "reads that wait for contents share one request, and aren't late" with scenarios {
  expect_printed(
    "--carry 0 --horizon 0 --trace",
    "{live_to_c}; at 500 read y x; at 504 read y x; at 600 read y x",
    """
           50  a ships x to c, without its contents
           70  a drops its forwarding note for x
          500  the read y -> x waits at c for the contents
          504  the read y -> x waits at c for the contents
          505  a ships the contents of x to c
          510  c serves the read y -> x, after 0 crossings
          510  c serves the read y -> x, after 0 crossings
          600  c serves the read y -> x, after 0 crossings
          600  all quiet

      loops      0
      reclaimed  0 bytes in 0 records
      shipped    1,000 bytes in 1 move
      saved      0 bytes
      fetched    1,000 bytes for 2 reads, after up to 10 ticks
      apart      0 bytes in 0 records
      overhead   240 bytes in 15 messages
      reads      3 served, 0 of them forwarded
      live       2 records

      """,
  )
}

test "a read is served where it starts, if the contents are there" with scenarios {
  expect_printed(
    "--carry 0 --horizon 0 --trace",
    "{live_to_c}; at 500 link a x; at 600 read a x",
    """
           50  a ships x to c, without its contents
           70  a drops its forwarding note for x
          600  a serves the read a -> x, after 0 crossings
          600  all quiet

      loops      0
      reclaimed  0 bytes in 0 records
      shipped    0 bytes in 1 move
      saved      1,000 bytes
      fetched    0 bytes for 0 reads, after up to 0 ticks
      apart      1,000 bytes in 1 record
      overhead   252 bytes in 14 messages
      reads      1 served, 0 of them forwarded
      live       2 records

      """,
  )
}

test "a read is served at a forwarding note, if the contents are there" with scenarios {
  expect_printed(
    "--carry 0 --horizon 0 --trace",
    """
      sites tromso bergen oslo; record photo tromso 5000; record album oslo 200; link photo album
      link album photo; link bergen photo
      at 40 read bergen photo; at 47 read bergen photo; at 80 read bergen photo
      """,
    """
           45  tromso serves the read bergen -> photo, after 1 crossing
           50  tromso ships photo to oslo, without its contents
           52  tromso serves the read bergen -> photo, after 1 crossing
           70  tromso drops its forwarding note for photo
           85  the read bergen -> photo waits at oslo for the contents
           90  tromso ships the contents of photo to oslo
           95  oslo serves the read bergen -> photo, after 1 crossing
           95  all quiet

      loops      0
      reclaimed  0 bytes in 0 records
      shipped    5,000 bytes in 1 move
      saved      0 bytes
      fetched    5,000 bytes for 1 read, after up to 10 ticks
      apart      0 bytes in 0 records
      overhead   324 bytes in 22 messages
      reads      3 served, 0 of them forwarded
      live       2 records

      """,
  )
}

test "a read that waits for contents is served after its record is reclaimed" with scenarios {
  expect_printed(
    "--carry 0 --horizon 0 --trace",
    "{live_to_c}; delay a c 100; at 2000 read y x; at 2001 unlink b y",
    """
          340  a ships x to c, without its contents
          550  a drops its forwarding note for x
         2000  the read y -> x waits at c for the contents
         2020  c reclaims y
         2020  c reclaims x
         2020  loop [x y] from 2 sites disappears at c: shipped 0 of 1,001 bytes
         2100  a ships the contents of x to c
         2200  c serves the read y -> x, after 0 crossings
         2200  c drops the contents of x
         2200  all quiet

      loops      1
      reclaimed  1,001 bytes in 2 records
      shipped    1,000 bytes in 1 move
      saved      0 bytes
      fetched    1,000 bytes for 1 read, after up to 200 ticks
      apart      0 bytes in 0 records
      overhead   249 bytes in 16 messages
      reads      1 served, 0 of them forwarded
      live       0 records

      """,
  )
}

test "a request goes to the last site that made one, and waits for its reads" with scenarios {
  expect_printed(
    "--carry 1 --horizon 0 --trace",
    "{live_to_b}; delay a b 100; at 2000 read y x; {joined_by_z(2000)}; at 2150 read z x",
    """
         1220  a ships x to b, without its contents
         1430  a drops its forwarding note for x
         2000  the read y -> x waits at b for the contents
         2050  b ships x to c, without its contents
         2050  b ships y to c
         2070  b drops its forwarding note for x
         2070  b drops its forwarding note for y
         2100  a ships the contents of x to b
         2150  the read z -> x waits at c for the contents
         2200  b serves the read y -> x, after 0 crossings
         2200  b ships the contents of x to c
         2205  c serves the read z -> x, after 0 crossings
         2205  all quiet

      loops      0
      reclaimed  0 bytes in 0 records
      shipped    2,001 bytes in 3 moves
      saved      0 bytes
      fetched    2,000 bytes for 2 reads, after up to 200 ticks
      apart      0 bytes in 0 records
      overhead   604 bytes in 40 messages
      reads      2 served, 0 of them forwarded
      live       3 records

      """,
  )
}

test "contents go straight to the site that requests them" with scenarios {
  expect_printed(
    "--carry 1 --horizon 0 --trace",
    "{live_to_b}; delay a b 100; delay a c 40; {joined_by_z(2000)}; at 2150 read z x",
    """
         1220  a ships x to b, without its contents
         1430  a drops its forwarding note for x
         2050  b ships x to c, without its contents
         2050  b ships y to c
         2070  b drops its forwarding note for x
         2070  b drops its forwarding note for y
         2150  the read z -> x waits at c for the contents
         2190  a ships the contents of x to c
         2230  c serves the read z -> x, after 0 crossings
         2230  all quiet

      loops      0
      reclaimed  0 bytes in 0 records
      shipped    1,001 bytes in 3 moves
      saved      1,000 bytes
      fetched    1,000 bytes for 1 read, after up to 80 ticks
      apart      0 bytes in 0 records
      overhead   594 bytes in 38 messages
      reads      1 served, 0 of them forwarded
      live       3 records

      """,
  )
}

// ---- Rewrites

test "a record that's rewritten before it moves is shipped at its new size" with scenarios {
  expect_printed(
    "--trace",
    "{on_two_sites}; at 100 rewrite x 300",
    """
          100  a rewrites x as 300 bytes
          200  a ships x to b
          220  a drops its forwarding note for x
          230  b reclaims x
          230  b reclaims y
          230  loop [x y] from 2 sites disappears at b: shipped 300 of 301 bytes
          230  all quiet

      loops      1
      reclaimed  301 bytes in 2 records
      shipped    300 bytes in 1 move
      overhead   504 bytes in 42 messages
      reads      0 served, 0 of them forwarded
      live       0 records

      """,
  )
}

test "a rewrite doesn't alter the bytes that were shipped before it" with scenarios {
  expect_printed(
    "--trace",
    "{on_two_sites}; at 210 rewrite x 5000; at 210 rewrite y 0",
    """
          200  a ships x to b
          210  b rewrites x as 5,000 bytes
          210  b rewrites y as 0 bytes
          220  a drops its forwarding note for x
          230  b reclaims x
          230  b reclaims y
          230  loop [x y] from 2 sites disappears at b: shipped 1,000 of 5,000 bytes
          230  all quiet

      loops      1
      reclaimed  5,000 bytes in 2 records
      shipped    1,000 bytes in 1 move
      overhead   504 bytes in 42 messages
      reads      0 served, 0 of them forwarded
      live       0 records

      """,
  )
}

test "each move counts at the size that the record has then" with scenarios {
  expect_printed(
    "--horizon 0",
    """
      {live_to_b}; delay a b 100; {joined_by_z(2000)}; at 3000 unlink u y
      at 1500 rewrite x 40; at 2500 rewrite x 7
      """,
    """
         3020  loop [x y z] from 3 sites disappears at c: shipped 1,041 of 9 bytes
         3020  all quiet

      loops      1
      reclaimed  9 bytes in 3 records
      shipped    1,041 bytes in 3 moves
      overhead   585 bytes in 37 messages
      reads      0 served, 0 of them forwarded
      live       0 records

      """,
  )
}

test "--carry goes by the size that a record has when it moves" with scenarios {
  expect_printed(
    "--carry 100 --trace",
    """
      sites a b c; record x a 50; record w a 9000; record v b 101; record y c 5000; link x w
      link w v; link v y; link y x; rewrite x 1000; at 30 rewrite w 100
      """,
    """
            0  a rewrites x as 1,000 bytes
           30  a rewrites w as 100 bytes
          220  a ships x to c, without its contents
          220  a ships w to c
          220  b ships v to c, without its contents
          230  a drops its forwarding note for w
          240  a drops its forwarding note for x
          240  b drops its forwarding note for v
          250  c reclaims x
          250  c reclaims w
          250  c reclaims v
          250  c reclaims y
          250  loop [x w v y] from 3 sites disappears at c: shipped 100 of 6,201 bytes
          255  a drops the contents of x
          255  b drops the contents of v
          255  all quiet

      loops      1
      reclaimed  6,201 bytes in 4 records
      shipped    100 bytes in 3 moves
      saved      1,101 bytes
      fetched    0 bytes for 0 reads, after up to 0 ticks
      apart      0 bytes in 0 records
      overhead   996 bytes in 82 messages
      reads      0 served, 0 of them forwarded
      live       0 records

      """,
  )
}

test "a rewrite replaces contents that were fetched" with scenarios {
  expect_printed(
    "--carry 0 --horizon 0 --trace",
    "{live_to_c}; at 500 read y x; at 600 read y x; at 700 unlink b y; at 550 rewrite x 4000",
    """
           50  a ships x to c, without its contents
           70  a drops its forwarding note for x
          500  the read y -> x waits at c for the contents
          505  a ships the contents of x to c
          510  c serves the read y -> x, after 0 crossings
          550  c rewrites x as 4,000 bytes
          600  c serves the read y -> x, after 0 crossings
          720  c reclaims y
          720  c reclaims x
          720  loop [x y] from 2 sites disappears at c: shipped 1,000 of 4,001 bytes
          720  all quiet

      loops      1
      reclaimed  4,001 bytes in 2 records
      shipped    1,000 bytes in 1 move
      saved      0 bytes
      fetched    1,000 bytes for 1 read, after up to 10 ticks
      apart      0 bytes in 0 records
      overhead   249 bytes in 16 messages
      reads      2 served, 0 of them forwarded
      live       0 records

      """,
  )
}

test "a rewrite serves a read that waits where the record is" with scenarios {
  expect_printed(
    "--carry 0 --horizon 0 --trace",
    "{live_to_c}; at 500 read y x; at 502 rewrite x 7",
    """
           50  a ships x to c, without its contents
           70  a drops its forwarding note for x
          500  the read y -> x waits at c for the contents
          502  c rewrites x as 7 bytes
          502  c serves the read y -> x, after 0 crossings
          505  a ships the contents of x to c
          510  c drops the contents of x
          510  all quiet

      loops      0
      reclaimed  0 bytes in 0 records
      shipped    1,000 bytes in 1 move
      saved      0 bytes
      fetched    1,000 bytes for 1 read, after up to 2 ticks
      apart      0 bytes in 0 records
      overhead   240 bytes in 15 messages
      reads      1 served, 0 of them forwarded
      live       2 records

      """,
  )
}

test "a read that waits where the record was gets the old contents" with scenarios {
  expect_printed(
    "--carry 0 --horizon 0 --trace",
    """
      sites u a b c; record x a 1000; record y b 0; link x y; link y x; link u y
      at 900 delay a b 500; at 900 read y x
      at 1000 record z c 0; at 1000 link x z; at 1000 link z x
      at 1200 rewrite x 5; at 1300 read y x
      """,
    """
          170  a ships x to b, without its contents
          190  a drops its forwarding note for x
          900  the read y -> x waits at b for the contents
         1050  b ships x to c, without its contents
         1050  b ships y to c
         1070  b drops its forwarding note for x
         1070  b drops its forwarding note for y
         1200  c rewrites x as 5 bytes
         1300  c serves the read y -> x, after 0 crossings
         1400  a ships the contents of x to b
         1900  b serves the read y -> x, after 0 crossings
         1900  b drops the contents of x
         1900  all quiet

      loops      0
      reclaimed  0 bytes in 0 records
      shipped    1,000 bytes in 3 moves
      saved      1,000 bytes
      fetched    1,000 bytes for 1 read, after up to 1,000 ticks
      apart      0 bytes in 0 records
      overhead   594 bytes in 38 messages
      reads      2 served, 0 of them forwarded
      live       3 records

      """,
  )
}
