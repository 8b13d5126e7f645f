import ./scenario { parse }

// Records r0 to r7, of the given size, spread over the sites low and high.
fn archive(size: Int) -> Scenario {
  lines = List.filled_by(8, i => "record r{i} {if i % 2 == 0 { "low" } else { "high" }} {size}")
  parse("sites low high\n" + lines.join("\n"))
}

fn printed(edit report: Report, event: Event) -> Text {
  var out = ""
  report.add(120, event, edit out)
  out
}

test "a loop always has a line, and other events only in a trace" {
  input = archive(10)
  var quiet = Report(input, false), tracing = Report(input, true)
  expect printed(edit quiet, :reclaimed(2, 1)) == ""
  expect printed(edit tracing, :reclaimed(2, 1)) == "    120  high reclaims r2\n"
  expect printed(edit quiet, :loop_gone([0, 2], 0))
    == "    120  loop [r0 r2] from 1 site disappears at low: shipped 0 of 20 bytes\n"
}

test "a long loop is named by its first records" {
  input = archive(10)
  var report = Report(input, false)
  expect printed(edit report, :loop_gone([0, 1, 2, 3, 4, 5, 6, 7], 1))
    .contains("[r0 r1 r2 r3 r4 r5 and 2 more] from 2 sites")
}

test "totals of the largest sizes are exact" {
  input = archive(Int.max_value())
  var report = Report(input, false)
  for record in 0..2 { _ = printed(edit report, :reclaimed(RecordId(record), 0)) }
  expect report.summary(0, Traffic {}, Lateness {})
    .contains("18,446,744,073,709,551,614 bytes in 2 records")
}

test "a record's bytes count each time that it moves" {
  input = archive(1000)
  var report = Report(input, false)
  for record in [0, 0, 2] {
    _ = printed(edit report, :shipped(RecordId(record), 0, 1, :whole))
  }

  expect printed(edit report, :loop_gone([0, 1, 3], 1)).ends_with("shipped 2,000 of 3,000 bytes\n")
  expect report.summary(0, Traffic {}, Lateness {}).contains("shipped    3,000 bytes in 3 moves")
}

test "a read counts as forwarded if it crossed more than once" {
  input = archive(1)
  var report = Report(input, true)
  lines = List.filled_by(3, crossings => {
    printed(edit report, :served(Read { from: :users(0), record: 1, crossings: u32(crossings) }, 1))
  })

  expect lines[2] == "    120  high serves the read low -> r1, after 2 crossings\n"
  expect report.summary(0, Traffic {}, Lateness {}).contains("3 served, 1 of them forwarded")
}

test "the summary ends with the late lines, if there were any" {
  input = archive(1)
  report = Report(input, false)
  (lines, longest, ending) = each(
    (0, 0, "\nlive       8 records\n"),
    (1, 1, " records\nlate       1 line, by up to 1 tick\n"),
    (1200, 34_000, " records\nlate       1,200 lines, by up to 34,000 ticks\n"),
  )

  expect report.summary(0, Traffic {}, Lateness { lines, longest }).ends_with(ending)
}

test "a move without contents ships nothing until they set out" {
  input = archive(1000)
  var report = Report(input, false)
  for record in [0, 0, 2] {
    _ = printed(edit report, :shipped(RecordId(record), 0, 1, :bare(0)))
  }

  expect printed(edit report, :loop_gone([0, 1], 1)).ends_with("shipped 0 of 2,000 bytes\n")
  _ = printed(edit report, :contents_shipped(0, 0, 1))
  expect printed(edit report, :loop_gone([0, 1], 1)).ends_with("shipped 1,000 of 2,000 bytes\n")
  expect report.summary(0, Traffic {}, Lateness {}, [2, 4]).contains("""
    shipped    1,000 bytes in 3 moves
    saved      2,000 bytes
    fetched    1,000 bytes for 0 reads, after up to 0 ticks
    apart      2,000 bytes in 2 records
    overhead
    """)
}

test "the longest wait for contents is timed at each site apart" {
  input = archive(1)
  var report = Report(input, false), out = ""
  request = Read { from: :users(0), record: 1 }
  events: List<(Time, Event)> = [
    (0, :contents_awaited(request, 0)),
    (5, :contents_awaited(request, 1)),
    (8, :contents_awaited(request, 1)),
    (10, :served(request, 0)),
    (1205, :served(request, 1)),
    (1205, :served(request, 1)),
    (9000, :served(request, 1)),
  ]

  for (time, event) in events { report.add(time, event, edit out) }
  expect report.summary(0, Traffic {}, Lateness {}, [])
    .contains(" for 3 reads, after up to 1,200 ticks\n")
}

test "a rewrite has a line in a trace" {
  input = archive(10)
  var quiet = Report(input, false), tracing = Report(input, true)
  (size, amount) = each((0, "0 bytes"), (1, "1 byte"), (5000, "5,000 bytes"))
  expect printed(edit quiet, :rewritten(2, 1, size)) == ""
  expect printed(edit tracing, :rewritten(2, 1, size)) == "    120  high rewrites r2 as {amount}\n"
}

test "a move counts at the size that the record had then, and the rest at its last size" {
  input = archive(1000)
  var report = Report(input, false)
  events: List<Event> = [
    :shipped(0, 0, 1, :whole),
    :rewritten(0, 1, 9),
    :rewritten(0, 1, 40),
    :shipped(0, 1, 2, :whole),
    :rewritten(0, 2, 7),
    :reclaimed(0, 2),
    :rewritten(2, 0, 500),
    :shipped(2, 0, 1, :bare(0)),
  ]

  for event in events { _ = printed(edit report, event) }
  expect printed(edit report, :loop_gone([0, 1], 1)).ends_with("shipped 1,040 of 1,007 bytes\n")
  expect report.summary(0, Traffic {}, Lateness {}, [2]).contains("""
    reclaimed  7 bytes in 1 record
    shipped    1,040 bytes in 3 moves
    saved      500 bytes
    fetched    0 bytes for 0 reads, after up to 0 ticks
    apart      500 bytes in 1 record
    """)
}

test "contents that set out after a rewrite count at their own size" {
  input = archive(1000)
  var report = Report(input, false)
  events: List<Event> = [
    :shipped(0, 0, 1, :bare(0)),
    :rewritten(0, 1, 9),
    :rewritten(0, 1, 40),
    :shipped(0, 1, 2, :bare(1)),
    :rewritten(0, 2, 7),
  ]

  for event in events { _ = printed(edit report, event) }
  (from, size) = each((0, "1,000"), (1, "40"))
  _ = printed(edit report, :contents_shipped(0, SiteId(from), SiteId(from + 1)))
  expect report.summary(0, Traffic {}, Lateness {}, []).contains("fetched    {size} bytes")
}
