fn far(epoch: u32, site: SiteId, hops: Hops) -> Label { :far(Probe { epoch, site, lot: 0 }, hops) }

// What site 5 sends on, with a horizon of 3.
fn sent(reaching: Label, previous: Label = :unheard) -> Label {
  Crossing { site: 5, lot: 0, previous }.next_label(reaching, 3)
}

test "near beats far, an answer beats its epoch's probes, and those go by rank and then hops" {
  ranked: List<Label> = [
    local,
    :near(9),
    far(1, 0, 7),
    :vouched(0, 3),
    :vouched(0, 8),
    far(0, 2, 1),
    far(0, 2, 4),
    far(0, 1, 0),
    :unheard,
  ]
  for i, label in ranked {
    for j, other in ranked { expect label.beats(other) == (i < j) }
  }
}

test "of two different labels, exactly one wins" (a: Label, b: Label) {
  expect Int(a.beats(b)) + Int(b.beats(a)) == Int(a != b)
}

test "the count rises to the horizon, and then a probe starts" {
  expect sent(local) == :near(1)
  expect sent(:near(2)) == :near(3)
  expect sent(:near(3)) == far(0, 5, 0)
  expect sent(:unheard) == far(0, 5, 0)
  expect sent(:near(1), previous: far(4, 9, 0)) == :near(2)
}

test "a site passes on a higher site's probe, and replaces a lower one's" {
  expect sent(far(2, 6, 10)) == far(2, 6, 11)
  expect sent(far(2, 4, 10)) == far(2, 5, 0)
}

test "a probe whose path was cut is overridden by a new epoch" {
  expect sent(far(2, 6, 10), previous: far(2, 6, 11)) == far(2, 6, 11)
  expect sent(far(2, 6, 14), previous: far(2, 6, 11)) == far(3, 5, 0)
  expect sent(far(2, 6, 14), previous: far(3, 5, 0)) == far(3, 5, 0)
}

test "a reference that's been asked only answers while it's at the horizon" {
  answer = Answer { epoch: 2, distance: 3 }
  asked = Crossing { site: 5, lot: 0, previous: far(2, 5, 0), answer }
  expect asked.next_label(:near(3), 3) == :vouched(2, 3)
  expect asked.next_label(:near(2), 3) == :near(3)
  expect asked.next_label(far(2, 6, 0), 3) == far(2, 6, 1)
}

test "an answer is passed on, until its path is cut" {
  expect sent(:vouched(2, 3), previous: far(2, 9, 0)) == :vouched(2, 4)
  expect sent(:vouched(2, 3), previous: far(3, 5, 0)) == far(3, 5, 0)
  expect sent(:vouched(2, 5), previous: :vouched(2, 4)) == far(3, 5, 0)
  expect sent(far(2, 9, 0), previous: :vouched(2, 4)) == far(3, 5, 0)
}
