// Turns a simulation's events into the text that the command prints.
import ./ids { RecordId, SiteId, Time }
import ./scenario { Scenario }
import ./simulation { Event, Traffic }

const max_names = 6  // A longer loop is named by its first few records.

pub type Report {
  scenario: read Scenario,
  is_tracing: Bool,
  loop_count: Int = 0,
  reclaimed_count: Int = 0,
  reclaimed_bytes: i128 = 0,
}

pub fn Report.new(scenario: Scenario, is_tracing: Bool) -> Report {
  Report { scenario, is_tracing }
}

// Counts the event, and adds its line to `out` if it has one.
pub fn Report.add(edit self, time: Time, event: Event, edit out: Text) {
  match event {
    :reclaimed(record, _) => {
      @reclaimed_count += 1
      @reclaimed_bytes += @scenario.record(record).size
    }
    :loop_gone(_, _) => @loop_count += 1
  }

  if @is_tracing or event is :loop_gone(_, _) {
    out.add("{time.text().pad_start(7)}  {@describe(event)}\n")
  }
}

fn Report.describe(self, event: Event) -> Text {
  match event {
    :reclaimed(record, site) => "{@scenario.site_name(site)} reclaims {@name(record)}"
    :loop_gone(members, site) => @describe_loop(members, site)
  }
}

fn Report.describe_loop(self, members: [RecordId], site: SiteId) -> Text {
  var names = members.first_items(max_names).map(record => @name(record)).join(" ")
  if members.size > max_names {
    names.add(" and {(members.size - max_names).with_commas()} more")
  }

  var homes = members.map(record => @scenario.record(record).home).sorted()
  homes.dedup()
  sites = homes.size.with_noun("site", "sites")
  "loop [{names}] from {sites} disappears at {@scenario.site_name(site)}"
}

fn Report.name(self, record: RecordId) -> Str { @scenario.record(record).name }

pub fn Report.summary(self, time: Time, traffic: Traffic) -> Text {
  left = @scenario.records.size - @reclaimed_count
  """
    {time.text().pad_start(7)}  all quiet

    loops      {@loop_count.with_commas()}
    reclaimed  {bytes(@reclaimed_bytes)} in {count(@reclaimed_count, "record")}
    overhead   {bytes(traffic.overhead_bytes)} in {count(traffic.messages, "message")}
    live       {count(left, "record")}

    """
}

fn bytes(amount: i128) -> Text { count(amount, "byte") }

fn count(amount: i128, noun: Str) -> Text {
  "{amount.text().with_commas()} {noun}{if amount == 1 { "" } else { "s" }}"
}
