// When each site next collects. A site only has a collection booked while it has work to do.
part of simulation

type Agenda {
  period: Period,
  booked: List<Time?>,  // By site.
  timers: Timers<SiteId> = Timers(),
}

fn Agenda.new(period: Period, site_count: Size) -> Agenda {
  Agenda { period, booked: List.filled(site_count, none) }
}

fn Agenda.next(edit self) -> (Time, SiteId)? { @timers.next(site => @booked[Int(site)]) }

// Books the first collection that's still to come, and isn't before the work is ready, unless the
// site has one as soon.
fn Agenda.book(edit self, site: SiteId, now: Time, ready: Time) {
  due = (max(now, ready - 1) / @period + 1) * @period
  if @booked[Int(site)] is some(planned) and planned <= due { return }
  @booked[Int(site)] = due
  @timers.set(due, site)
}

fn Agenda.cross_off(edit self, site: SiteId) { @booked[Int(site)] = none }
