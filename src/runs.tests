// Plays whole runs for the tests, and collects what happens in them.
import ./ids { SiteId, Time }
import ./report { Report }
import ./scenario { Mistake, Scenario, parse }
import ./simulation { Event, Settings, Simulation, view_of }

pub fn scenario_of(lines: [Text]) -> Scenario { parse(lines.join("\n")) }

// Runs the scenario to its end, and shows the simulation to `watch` after each step.
pub fn play(input: Scenario, settings: Settings, watch: fn(Simulation)) -> ignorable Simulation {
  var run = Simulation(input, settings)
  while run.advance() { watch(run) }
  run
}

// Returns the scenario without the steps that name a record or a link that's gone by their time.
pub fn playable(take input: Scenario, settings: Settings) -> Scenario {
  while first_mistake(input, settings) is some(mistake) {
    expect mistake.message.contains("is gone") or mistake.message.contains("has no link")
    input.script.retain(step => step.position != mistake.position)
  }

  input
}

fn first_mistake(input: Scenario, settings: Settings) -> Mistake? {
  _ = play(input, settings, _ => {}) catch mistake { return mistake }
  none
}

// Returns each event with its time.
pub fn timeline(input: Scenario, settings: Settings) -> List<(Time, Event)> {
  var events = List<(Time, Event)>()
  play(input, settings, run => for event in run.events { events.push((run.now, event)) })
  events
}

// All that the command prints with --trace, and the links that were crossed, in either direction.
pub data Printout { text: Text = "", crossed: Set<(SiteId, SiteId)> = Set() }

pub fn printout(input: Scenario, settings: Settings) -> Printout {
  var report = Report(input, true), result = Printout {}
  end = play(input, settings, run => {
    for event in run.events { report.add(run.now, event, edit result.text) }
    for packet in view_of(run).packets {
      result.crossed.extend([(packet.from, packet.to), (packet.to, packet.from)])
    }
  })

  result.text.add(report.summary(end.now, end.traffic, end.lateness))
  result
}

// Returns the time at which each line but the reads is made, by its line number.
pub fn change_times(input: Scenario, settings: Settings) -> List<(Size, Time)> {
  var times = List<(Size, Time)>(), steps_seen = 0
  play(
    input,
    settings,
    run => for step in input.script[steps_seen..view_of(run).steps_done] {
      if step.change is not :read(_, _) { times.push((step.position.line, run.now)) }
      steps_seen += 1
    },
  )

  times
}
