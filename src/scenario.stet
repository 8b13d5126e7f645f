// Reads the input: the sites, their records, the link delays and the script of changes.
import xxh
import ./ids { Lot, RecordId, SiteId, Source, Ticks }

pub type Bytes = Int where it >= 0
pub data Record { name: Text, home: SiteId, size: Bytes }  // It has that size at first.

pub type Change =
  | create(RecordId)
  | link(Source, RecordId)
  | unlink(Source, RecordId)
  | read(Source, RecordId)
  | rewrite(RecordId, Bytes)
  | delay(SiteId, SiteId, Ticks)

// A line of the input. `file` counts the input files from 0.
pub data Position { file: Size, line: Size }
pub data Step { time: Ticks, change: Change, position: Position }

// The script is in order of time. The archive's first state is the steps at time 0.
pub data Scenario { sites: List<Text> = [], records: List<Record> = [], script: List<Step> = [] }

// Something that's wrong with a line of the input.
pub data Mistake { position: Position, message: Text }

pub fn Scenario.site_name(self, site: SiteId) -> Str { @sites[Int(site)] }
pub fn Scenario.record(self, record: RecordId) -> read Record { @records[Int(record)] }

pub fn Scenario.source_name(self, source: Source) -> Str {
  match source {
    :users(site) => @site_name(site)
    :record(record) => @record(record).name
  }
}

// Returns each record's lot. The draw goes by their names, so that no record has a say in the order
// of two others. If it went by plain ids, then in a loop that's numbered in order, each probe would
// get past all the weaker ones, and the messages would be quadratic.
pub fn Scenario.draw_lots(self) -> List<Lot> {
  var draw = List.filled_by(@records.size, index => (xxh.xxh32(@records[index].name), index))
  draw.sort_by_int(((hash, _)) => Int(hash))
  var lots = List.filled(@records.size, Lot(0))
  for place, (_, index) in draw { lots[index] = Lot(place) }
  lots
}

pub type Parser {
  scenario: Scenario = Scenario {},
  names: Map<Text, Source> = Map(),  // Sites and records share one set of names.
  position: Position = Position { file: 0, line: 0 },
}

pub fn Parser.new() -> Parser { Parser {} }

pub fn Parser.start_file(edit self, file: Size) { @position = Position { file, line: 0 } }

// Takes the file's next piece, up to an LF or a CR LF. A lone CR ends a line too.
pub fn Parser.add_lines(edit self, piece: [u8]) {
  for line in piece.split('\r') {
    @position.line += 1
    @add_line(line)
  }
}

fn Parser.add_line(edit self, line: [u8]) {
  text = line.utf8() else fail @mistake("the line isn't UTF-8")
  (code, _) = text.cut('#')
  words = code.words().list()
  match words {
    [] => {}
    ["sites", _, ..] => for name in words[1..] { @add_site(name) }
    ["at", time, _, ..] => @add_change(@number(time), words[2..])
    else => @add_change(0, words)
  }
}

// Steps that have the same time stay in the order of their lines.
pub fn Parser.finish(take self) -> Scenario {
  var scenario = take @scenario
  scenario.script.sort_by_int(step => step.time)
  scenario
}

pub fn parse(text: Str) -> Scenario {
  var parser = Parser()
  for piece in text.lines() { parser.add_lines(piece) }
  parser.finish()
}

fn Parser.add_site(edit self, name: Str) {
  @declare(name, :users(SiteId(@scenario.sites.size)))
  @scenario.sites.push(name)
}

fn Parser.add_change(edit self, time: Ticks, words: [Str]) {
  change: Change = match words {
    ["record", name, site, size] => :create(@add_record(name, @site(site), @number(size)))
    ["link", from, to] => :link(@source(from), @record(to))
    ["unlink", from, to] => :unlink(@source(from), @record(to))
    ["read", from, to] => :read(@source(from), @record(to))
    ["rewrite", name, size] => :rewrite(@record(name), @number(size))
    ["delay", one, other, ticks] => {
      if one == other { fail @mistake("a delay is between two different sites") }
      :delay(@site(one), @site(other), @number(ticks))
    }
    else => fail @mistake("expected {usage(words[0])}")
  }

  @scenario.script.push(Step { time, change, position: @position })
}

table usage(keyword: Str) -> Str {
  "sites"   => "sites NAME..., with no time before it"
  "record"  => "record NAME SITE BYTES"
  "link"    => "link FROM RECORD"
  "unlink"  => "unlink FROM RECORD"
  "read"    => "read FROM RECORD"
  "rewrite" => "rewrite RECORD BYTES"
  "delay"   => "delay SITE SITE TICKS"
  "at"      => "at TIME CHANGE"
  else      => "sites, record, link, unlink, read, rewrite, delay or at"
}

fn Parser.add_record(edit self, name: Str, home: SiteId, size: Bytes) -> RecordId {
  id = RecordId(@scenario.records.size)
  @declare(name, :record(id))
  @scenario.records.push(Record { name, home, size })
  id
}

fn Parser.declare(edit self, name: Str, meaning: Source) {
  // Names are printed in the report.
  if name.chars.any(c => c.is_unsafe_to_print()) {
    fail @mistake("a name can't have control characters")
  }

  if @names.has(name) { fail @mistake("the name {name} is already taken") }
  @names[name] = meaning
}

fn Parser.source(self, name: Str) -> Source {
  @names.get(name) else fail @mistake("no earlier line declares {name}")
}

fn Parser.site(self, name: Str) -> SiteId {
  :users(site) = @source(name) else fail @mistake("{name} is a record, and not a site")
  site
}

fn Parser.record(self, name: Str) -> RecordId {
  :record(record) = @source(name) else fail @mistake("{name} is a site, and not a record")
  record
}

fn Parser.number(self, word: Str) -> Ticks {
  if word.to_int() is some(number) and number >= 0 { return number }
  fail @mistake("{word} isn't a whole number from 0 to {Int.max_value()}")
}

fn Parser.mistake(self, take message: Text) -> Mistake { Mistake { position: @position, message } }
