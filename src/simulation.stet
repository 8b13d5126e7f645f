// Runs the sites, the network and the script on one clock, until nothing is left to do.
part agenda, events, script, simulation_terms

import ./census { Census }
import ./depot { Bulk }
import ./ids { Lot, RecordId, SiteId, Source, Ticks, Time, WireId, earlier }
import ./label { Hops }
import ./message { Load, Message, Read, given_by, has_move, released_by }
import ./network { Network }
import ./scenario { Bytes, Change, Mistake, Scenario, Step }
import ./site { Beat, Notice, Restraint, Site, Sweep }
import ./timers { Timers }

pub type Period = Int where it >= 1

pub data Settings {
  period: Period = 10,   // Sites collect at multiples of this time, if anything has changed.
  delay: Ticks = 5,      // The delay of a link that the scenario doesn't mention.
  horizon: Hops = 16,    // A record is suspect if it's more crossings than this from every user.
  patience: Hops = 8,    // The crossings that a loop waits, in case a higher site is on it too.
  carry: Bytes? = none,  // A record that's larger than this moves without its contents.

  // No option sets this.
  restraint: Restraint = Restraint {},
}

fn Settings.bulk_of(self, size: Bytes) -> Bulk {
  if @carry is some(limit) and size > limit { :large } else { :small }
}

pub type Simulation {
  scenario: read Scenario,
  settings: Settings,
  sites: List<Site>,
  network: Network<List<Message>>,
  is_uniform: Bool,  // The script has no delay lines.
  lots: List<Lot>,
  census: Census,
  progress: Progress = Progress {},
  agenda: Agenda,
  pub readonly now: Time = 0,
  pub readonly events: List<Event> = [],  // What happened in the last call of `advance`.
  pub readonly traffic: Traffic = Traffic {},
  pub readonly lateness: Lateness = Lateness {},
}
  // The two ends of every reference agree on its count, once what's on the wire is added in.
  claim every reference: Reference { discrepancy(@sites, @network, reference) == 0 }

pub fn Simulation.new(scenario: Scenario, settings: Settings) -> Simulation {
  Simulation {
    scenario,
    settings,
    sites: List.filled_by(scenario.sites.size, rank => {
      is_highest = rank == scenario.sites.size - 1
      Site(
        SiteId(rank),
        settings.horizon,
        if is_highest { 0 } else { settings.patience },
        settings.restraint,
      )
    }),
    network: Network(settings.delay),
    is_uniform: not scenario.script.any(step => step.change is :delay(_, _, _)),
    lots: scenario.draw_lots(),
    census: Census(scenario.records.size),
    agenda: Agenda(settings.period, scenario.sites.size),
  }
}

// Does the next thing, or returns false if there's none. At any one time, sites collect first,
// then packets arrive, then the reads that waited for them are made, and then the script makes its
// changes. So nothing that happens now can join a collection that some other change has booked for
// now.
pub fn Simulation.advance(edit self) -> Bool {
  @events.clear()
  arrival = @network.next_arrival()
  change = @next_change()
  collection = @agenda.next()
  @now = earlier(arrival, earlier(change, collection?.0)) else {
    if @census.count_garbage() > 0 { panic("all garbage is reclaimed in the end") }
    if @census.has_stray_contents() { panic("contents that aren't needed go in the end") }
    return false
  }

  if collection is some((time, id)) and time == @now {
    @collect(id)
  } else if arrival == @now {
    @deliver()
  } else {
    @run_script()
  }

  true
}

// Returns the records that are away from their contents, or none if all records move whole.
pub fn Simulation.records_apart(self) -> List<RecordId>? {
  if @settings.carry is none { none } else { @census.records_apart() }
}

fn Simulation.site(self, id: SiteId) -> edit Site { @sites[Int(id)] }

fn Simulation.deliver(edit self) {
  packet = @network.take_next() else panic("a packet is due")
  for done, message in packet.contents {
    // The counts are only out by the messages that are left in the packet.
    invariant every reference: Reference {
      if reference.is_among(@sites) {
        discrepancy(@sites, @network, reference)
          == reference.count_in(packet.from, packet.to, packet.contents[done..])
      }
    }

    see_received(message, packet.to, edit @census)
    if message is :move(record, _, _) { @progress.see_arrival(record) }
    @sites[Int(packet.to)].receive(packet.from, message)
  }

  @follow_up(packet.to)
}

fn Simulation.collect(edit self, id: SiteId) {
  @agenda.cross_off(id)
  beat = Beat {
    now: @now,
    period: @settings.period,
    network: @network,
    lots: @lots,
    is_uniform: @is_uniform,
  }

  sweep = @sites[Int(id)].collect(beat)
  @see_sweep(id, sweep)
  @follow_up(id)
}

// This follows all that a site does.
fn Simulation.follow_up(edit self, id: SiteId) {
  for notice in @site(id).take_notices() { @see_notice(id, notice) }
  if @site(id).has_mail() { @send_mail(id) }
  if @site(id).next_work(@now) is some(ready) { @agenda.book(id, @now, ready) }
}

fn Simulation.send_mail(edit self, id: SiteId) {
  proved require Int(id) < @sites.size

  spec sender = @sites[Int(id)]
  mail = @site(id).take_outbox().into_list()
  spec all_mail = mail
  for done, (to, messages) in take mail {
    // The counts are only out by the mail that's left the outbox, and isn't on the wire yet.
    invariant every reference: Reference {
      if reference.is_among(@sites) {
        spec other = if id == reference.host { reference.holder } else { reference.host }
        discrepancy(@sites, @network, reference)
          == if any i in done..all_mail.size { all_mail[i].0 == other } {
            reference.count_in(id, other, sender.mail_to(other))
          } else {
            0
          }
      }
    }

    for message in messages {
      @traffic.count(message)
      see_sent(message, WireId { from: id, to }, edit @census, edit @events)
    }

    @network.send(@now, id, to, messages)
  }
}
