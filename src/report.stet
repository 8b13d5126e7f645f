// Turns a simulation's events into the text that the command prints.
import ./ids { RecordId, SiteId, Time }
import ./message { Read }
import ./scenario { Bytes, Scenario }
import ./simulation { Event, Lateness, Traffic }

const max_names = 6  // A longer loop is named by its first few records.

data Rewrite { site: SiteId, size: Bytes }

pub type Report {
  scenario: read Scenario,
  is_tracing: Bool,
  loop_count: Int = 0,
  read_count: Int = 0,
  // The reads that didn't find their record at the first site they tried.
  forwarded_count: Int = 0,
  reclaimed_count: Int = 0,
  reclaimed_bytes: i128 = 0,
  move_count: Int = 0,
  moved_bytes: i128 = 0,  // What the moves would have shipped, had they all been whole.
  shipped_bytes: Map<RecordId, i128> = Map(),  // Of each record's contents, as they set out.
  fetched_bytes: i128 = 0,
  waiter_count: Int = 0,  // The reads that waited for contents.
  longest_wait: Time = 0,
  waiting_since: Map<(RecordId, SiteId), Time> = Map(),  // Of the first read that waits there.
  rewrites: Map<RecordId, List<Rewrite>> = Map(),        // Oldest first, and so in order of rank.
}

pub fn Report.new(scenario: Scenario, is_tracing: Bool) -> Report {
  Report { scenario, is_tracing }
}

// Counts the event, and adds its line to `out` if it has one.
pub fn Report.add(edit self, time: Time, event: Event, edit out: Text) {
  // Only a shipment alters the counts of bytes shipped, so a rewrite never does.
  claim event is :shipped(_, _, _, _) | :contents_shipped(_, _, _)
    or (identical(@shipped_bytes, old @shipped_bytes) and @fetched_bytes == old @fetched_bytes)

  match event {
    :reclaimed(record, _) => {
      @reclaimed_count += 1
      @reclaimed_bytes += @last_size(record)
    }
    :loop_gone(_, _) => @loop_count += 1
    :rewritten(record, site, size) =>
      @rewrites.get_or_insert(record, []).push(Rewrite { site, size })
    :shipped(record, _, _, load) => {
      size = @last_size(record)
      @move_count += 1
      @moved_bytes += size
      if load is :whole { @shipped_bytes.get_or_insert(record, 0) += size }
    }
    :contents_shipped(record, from, _) => {
      size = @size_left_at(record, from)
      @shipped_bytes.get_or_insert(record, 0) += size
      @fetched_bytes += size
    }
    :contents_awaited(request, site) => {
      @waiter_count += 1
      _ = @waiting_since.get_or_insert((request.record, site), time)
    }
    :served(request, site) => {
      @read_count += 1
      if request.crossings > 1 { @forwarded_count += 1 }
      if @waiting_since.swap_remove((request.record, site)) is some(since) {
        @longest_wait = max(@longest_wait, time - since)
      }
    }
    :note_dropped(_, _) | :script_waits(_) | :read_waits(_, _) | :contents_dropped(_, _) => {}
  }

  if @is_tracing or event is :loop_gone(_, _) {
    out.add("{time.text().pad_start(7)}  {@describe(event)}\n")
  }
}

fn Report.last_size(self, record: RecordId) -> Bytes {
  @rewrites.get(record)?.last()?.size else @scenario.record(record).size
}

// A site ships the contents that the record had when it left, even if it's been rewritten since.
// Records only move upward, so those later rewrites are the ones at higher sites.
fn Report.size_left_at(self, record: RecordId, site: SiteId) -> Bytes {
  if @rewrites.get(record) is some(rewrites) {
    made = rewrites.partition_point(rewrite => rewrite.site <= site)
    if made > 0 { return rewrites[made - 1].size }
  }

  @scenario.record(record).size
}

fn Report.describe(self, event: Event) -> Text {
  match event {
    :shipped(record, from, to, :whole) => "{@site(from)} ships {@name(record)} to {@site(to)}"
    :shipped(record, from, to, :bare(_)) =>
      "{@site(from)} ships {@name(record)} to {@site(to)}, without its contents"
    :contents_shipped(record, from, to) =>
      "{@site(from)} ships the contents of {@name(record)} to {@site(to)}"
    :contents_dropped(record, site) => "{@site(site)} drops the contents of {@name(record)}"
    :note_dropped(record, site) => "{@site(site)} drops its forwarding note for {@name(record)}"
    :served(request, site) => {
      crossings = count(request.crossings, "crossing")
      "{@site(site)} serves the read {@link(request)}, after {crossings}"
    }
    :contents_awaited(request, site) =>
      "the read {@link(request)} waits at {@site(site)} for the contents"
    :script_waits(record) => "the script waits for {@name(record)} to arrive"
    :read_waits(from, to) =>
      "the read {@name(from)} -> {@name(to)} waits for {@name(from)} to arrive"
    :rewritten(record, site, size) => "{@site(site)} rewrites {@name(record)} as {bytes(size)}"
    :reclaimed(record, site) => "{@site(site)} reclaims {@name(record)}"
    :loop_gone(members, site) => @describe_loop(members, site)
  }
}

fn Report.describe_loop(self, members: [RecordId], site: SiteId) -> Text {
  var names = members.first_items(max_names).map(record => @name(record)).join(" ")
  if members.size > max_names {
    names.add(" and {(members.size - max_names).with_commas()} more")
  }

  var homes = members.map(record => @scenario.record(record).home).sorted()
  homes.dedup()
  sites = homes.size.with_noun("site", "sites")
  size = members.sum(record => i128(@last_size(record)))
  shipped = members.sum(record => @shipped_bytes.get(record) else 0).text().with_commas()
  "loop [{names}] from {sites} disappears at {@site(site)}: shipped {shipped} of {bytes(size)}"
}

fn Report.site(self, site: SiteId) -> Str { @scenario.site_name(site) }
fn Report.name(self, record: RecordId) -> Str { @scenario.record(record).name }

fn Report.link(self, request: Read) -> Text {
  "{@scenario.source_name(request.from)} -> {@name(request.record)}"
}

// `apart` is the live records that ended away from their contents, or none without --carry.
pub fn Report.summary(
  self,
  time: Time,
  traffic: Traffic,
  lateness: Lateness,
  apart: [RecordId]? = none,
) -> Text {
  shipped = @shipped_bytes.values().sum()
  left = @scenario.records.size - @reclaimed_count
  var totals = """
    {time.text().pad_start(7)}  all quiet

    loops      {@loop_count.with_commas()}
    reclaimed  {bytes(@reclaimed_bytes)} in {count(@reclaimed_count, "record")}
    shipped    {bytes(shipped)} in {count(@move_count, "move")}

    """
  if apart is some(records) { totals.add(@carry_totals(shipped, records)) }
  totals += """
    overhead   {bytes(traffic.overhead_bytes)} in {count(traffic.messages, "message")}
    reads      {@read_count.with_commas()} served, {@forwarded_count.with_commas()} of them forwarded
    live       {count(left, "record")}

    """
  if lateness.lines == 0 { return totals }
  "{totals}late       {count(lateness.lines, "line")}, by up to {count(lateness.longest, "tick")}\n"
}

fn Report.carry_totals(self, shipped: i128, apart: [RecordId]) -> Text {
  waits = "{count(@waiter_count, "read")}, after up to {count(@longest_wait, "tick")}"
  apart_bytes = apart.sum(record => i128(@last_size(record)))
  """
    saved      {bytes(@moved_bytes - shipped)}
    fetched    {bytes(@fetched_bytes)} for {waits}
    apart      {bytes(apart_bytes)} in {count(apart.size, "record")}

    """
}

fn bytes(amount: i128) -> Text { count(amount, "byte") }

fn count(amount: i128, noun: Str) -> Text {
  "{amount.text().with_commas()} {noun}{if amount == 1 { "" } else { "s" }}"
}
