import sim
import tasks

// Six records at site 0, with these links between them.
fn census_of(links: [(RecordId, RecordId)]) -> Census {
  var census = Census(6)
  for record in 0..6 { census.settle(RecordId(record), 0) }
  for (from, to) in links { census.link(:record(from), to) }
  census
}

fn is_refused(census: Census, site: SiteId, records: [RecordId]) -> Bool {
  _ = tasks.isolated(() => {
    var trial = copy census
    trial.reclaim(site, records)
  }) catch _ {
    return true
  }

  false
}

test "loops that share a record are one, and a tail is no part of a loop" {
  var census = census_of([(0, 1), (1, 0), (1, 2), (2, 1), (2, 3), (3, 4), (4, 4), (4, 5)])
  expect census.reclaim(0, [4, 3, 2, 1, 0]) == [[0, 1, 2], [4]]
  expect census.whereabouts(3) == :reclaimed and census.whereabouts(5) == :resting(0)
}

test "garbage is what no user reaches, and two links need two unlinks" {
  var census = census_of([(0, 1), (2, 3), (3, 2)])
  for _ in 0..2 { census.link(:users(1), 0) }
  census.unlink(:users(1), 0)
  expect census.has_link(:users(1), 0) and census.count_garbage() == 4
  census.unlink(:users(1), 0)
  expect not census.has_link(:users(1), 0) and census.count_garbage() == 6
}

test "a collector that leaves a link dangling is caught" {
  sim.allow_panics(3)
  var census = census_of([(0, 1)])
  census.link(:users(1), 2)
  expect is_refused(census, 0, [1]) and is_refused(census, 0, [2]) and is_refused(census, 1, [0])
  expect not is_refused(census, 0, [0, 1])
}

test "contents go with their record, or else are stray until their own site drops them" {
  var census = census_of([])
  census.settle_contents(0, 0)
  census.settle_contents(1, 1)
  _ = census.reclaim(0, [0])
  expect census.contents(0) == :reclaimed and not census.has_stray_contents()
  _ = census.reclaim(0, [1])
  expect census.contents(1) == :resting(1) and census.has_stray_contents()
  census.drop_contents(1, 1)
  expect not census.has_stray_contents()
}

test "each set of old contents is followed by itself, and is stray until it's dropped" {
  var census = census_of([])
  census.settle_contents(0, 0)
  census.rewrite(0, 0)
  expect not census.has_stray_contents()

  // The first contents are still on their way to site 1 when the second leave it.
  census.ship_contents(0, 0, 1)
  for site in [1, 2] { census.rewrite(0, SiteId(site)) }
  census.ship_contents(0, 1, 2)
  expect not census.has_contents(0, 1)
  for site in each([1, 2], [2, 1]) {
    expect census.has_stray_contents()
    census.settle_contents(0, SiteId(site))
    expect census.has_contents(0, SiteId(site))
    census.drop_contents(0, SiteId(site))
  }

  expect census.contents(0) == :resting(2) and not census.has_stray_contents()
}
