const preamble = "sites low high\nrecord a low 10\n"

fn complaint(line: Str) -> Text {
  _ = parse(preamble + line) catch mistake { return "{mistake.position.line}: {mistake.message}" }
  "accepted"
}

test "reads every kind of line" {
  scenario = parse("""
    # Comments and blank lines are skipped.

    sites low
    sites high  # This one outranks low.
    record a high 10
    link low a
    delay low high 7
    at 5 read low a
    at 6 unlink a a
    at 7 rewrite a 20
    """)
  (low, high, a) = (SiteId(0), SiteId(1), RecordId(0))
  expect scenario.sites == ["low", "high"]
  expect scenario.records == [Record { name: "a", home: high, size: 10 }]
  expect scenario.script.map(step => (step.time, step.change)) == [
    (0, :create(a)),
    (0, :link(:users(low), a)),
    (0, :delay(low, high, 7)),
    (5, :read(:users(low), a)),
    (6, :unlink(:record(a), a)),
    (7, :rewrite(a, 20)),
  ]
}

test "the script is sorted by time, and ties keep their order" {
  scenario = parse(preamble + "at 9 link low a\nat 3 link a a\nat 9 unlink low a\nlink high a")
  expect scenario.script.map(step => step.position.line) == [2, 6, 4, 3, 5]
}

test "a mistake names its line and its cause" {
  expect complaint("erase a")
    == "3: expected sites, record, link, unlink, read, rewrite, delay or at"
  expect complaint("link a") == "3: expected link FROM RECORD"
  expect complaint("rewrite a") == "3: expected rewrite RECORD BYTES"
  expect complaint("at 5") == "3: expected at TIME CHANGE"
  expect complaint("at 5 sites x") == "3: expected sites NAME..., with no time before it"
  expect complaint("record low low 1") == "3: the name low is already taken"
  expect complaint("sites a") == "3: the name a is already taken"
  expect complaint("sites \u{1b}[0m") == "3: a name can't have control characters"
  expect complaint("link a b") == "3: no earlier line declares b"
  expect complaint("link a low") == "3: low is a site, and not a record"
  expect complaint("rewrite low 1") == "3: low is a site, and not a record"
  expect complaint("record b a 1") == "3: a is a record, and not a site"
  expect complaint("delay low low 1") == "3: a delay is between two different sites"
}

test "a number has to be whole, and fit" {
  word = each("-1", "1.5", "ten", "9223372036854775808")
  line =
    each("record b low {word}", "rewrite a {word}", "delay low high {word}", "at {word} link a a")
  expect complaint(line) == "3: {word} isn't a whole number from 0 to 9223372036854775807"
}

test "a line has to be UTF-8" {
  var parser = Parser()
  expect parser.add_lines([0xff]) fails Mistake { message: "the line isn't UTF-8", .. }
}
