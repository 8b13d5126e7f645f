// Watches what the sites do, to tell the census and to make the events that the report prints.
//
// Those that watch messages aren't methods of a simulation, since its counts disagree while a
// packet is half sent or half received.
part of simulation

pub type Event =
  | shipped(RecordId, SiteId, SiteId, Load)
  | contents_shipped(RecordId, SiteId, SiteId)
  | note_dropped(RecordId, SiteId)
  | served(Read, SiteId)
  | script_waits(RecordId)
  | read_waits(RecordId, RecordId)  // A read from the first record, which is on the wire.
  | contents_awaited(Read, SiteId)
  | contents_dropped(RecordId, SiteId)  // These didn't go with their record.
  | rewritten(RecordId, SiteId, Bytes)
  | reclaimed(RecordId, SiteId)
  | loop_gone(List<RecordId>, SiteId)

pub data Traffic { messages: Int = 0, overhead_bytes: Int = 0 }

fn Traffic.count(edit self, message: Message) {
  @messages += 1
  @overhead_bytes += message.overhead()
}

fn see_sent(message: Message, wire: WireId, edit census: Census, edit events: List<Event>) {
  WireId { from, to } = wire
  match message {
    :move(record, load, _) => {
      if load is :whole { census.ship_contents(record, from, to) }
      census.depart(record, from)
      events.push(:shipped(record, from, to, load))
    }
    :contents(record) => {
      census.ship_contents(record, from, to)
      events.push(:contents_shipped(record, from, to))
    }
    else => {}
  }
}

fn see_received(message: Message, site: SiteId, edit census: Census) {
  if message is :move(record, :whole, _) | :contents(record) {
    census.settle_contents(record, site)
  }

  if message is :move(record, _, _) { census.settle(record, site) }
}

fn Simulation.see_notice(edit self, site: SiteId, notice: Notice) {
  match notice {
    :served(request) => {
      if not @census.has_contents(request.record, site) { panic("a read finds its contents") }
      @events.push(:served(request, site))
    }
    :contents_awaited(request) => @events.push(:contents_awaited(request, site))
    :contents_dropped(record) => {
      @census.drop_contents(record, site)
      @events.push(:contents_dropped(record, site))
    }
  }
}

fn Simulation.see_sweep(edit self, site: SiteId, sweep: Sweep) {
  for record in sweep.dropped_notes { @events.push(:note_dropped(record, site)) }
  if sweep.reclaimed.is_empty() { return }
  for record in sweep.reclaimed { @events.push(:reclaimed(record, site)) }
  for members in take @census.reclaim(site, sweep.reclaimed) {
    @events.push(:loop_gone(members, site))
  }
}
