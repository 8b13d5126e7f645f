// Labels are how a site tells, without seeing the other heaps, which records are worth moving.
//
// Each reference to another site carries a label, and a record takes the strongest one that reaches
// it. Near the users, a label counts the crossings from site to site. Around a dead loop that count
// rises until it passes the horizon. From there on each reference carries a probe, and only the
// strongest probe gets all the way round. It comes from the loop's highest site, which then knows
// that there is a loop, and that it's the place to gather it.
//
// Labels only choose what moves. A stale one can waste bytes, but can't lose a record.
import ./ids { Lot, SiteId }

pub type Hops = u32

// A later epoch overrides all that's left of an earlier one beyond the horizon.
pub type Epoch = u32

// A probe starts from the reference that `site` holds to the record with this lot.
pub data Probe { epoch: Epoch, site: SiteId, lot: Lot }

pub type Label =
  | near(Hops)            // A user is this many crossings away.
  | far(Probe, Hops)      // No user is within the horizon. The probe has made this many crossings.
  | vouched(Epoch, Hops)  // It has answered a question (inquiry.stet), this many crossings back.
  | unheard               // The reference is new, and its holder hasn't labeled it yet.

// The label of a record that its own site's users reach.
pub const local: Label = :near(0)

pub fn Label.probe(self) -> Probe? {
  if self is :far(probe, _) { probe } else { none }
}

pub fn Label.epoch(self) -> Epoch {
  match self {
    :far(probe, _) => probe.epoch
    :vouched(epoch, _) => epoch
    :near(_) | :unheard => 0
  }
}

pub fn Label.beats(self, other: Label) -> Bool {
  // Nothing hides that a site's own users reach a record.
  claim if other == local { not result }
  claim if self == local and other != local { result }

  match (self, other) {
    (:near(hops), :near(other_hops)) => hops < other_hops
    (:near(_), _) => true
    (:far(probe, hops), :far(other_probe, other_hops)) => if probe == other_probe {
      hops < other_hops
    } else {
      probe.beats(other_probe)
    }
    (:vouched(epoch, hops), :vouched(other_epoch, other_hops)) =>
      (epoch, other_hops) > (other_epoch, hops)
    (:vouched(epoch, _), :far(probe, _)) => epoch >= probe.epoch
    (:far(probe, _), :vouched(epoch, _)) => probe.epoch > epoch
    (:far(_, _) | :vouched(_, _), :unheard) => true
    else => false
  }
}

fn Probe.beats(self, other: Probe) -> Bool {
  (@epoch, @site, other.lot) > (other.epoch, other.site, @lot)
}

// What a reference vouches with once it's been asked (inquiry.stet): the question's epoch, and how
// far the reference was from the users then. The label's count of crossings starts from that
// distance.
pub data Answer { epoch: Epoch, distance: Hops }

// One site's reference to a record that's elsewhere, the label that it last gave it, and what it
// vouches with while it's at the horizon, if it's been asked.
pub data Crossing { site: SiteId, lot: Lot, previous: Label, answer: Answer? = none }

// Returns the label to send along a reference, given the strongest one that reaches it.
pub fn Crossing.next_label(self, reaching: Label, horizon: Hops) -> Label {
  // A record looks near exactly if its referrer is inside the horizon, and it never looks local.
  claim (result is :near(_)) == (reaching is :near(hops) and hops < horizon)
  claim result != local and result != :unheard

  // A dead loop can't vouch for itself: an answer starts at the horizon, and weakens as it goes.
  claim if result is :vouched(_, _) {
    reaching is :near(_) | :vouched(_, _) and reaching.beats(result)
  }

  // Probes only get stronger, so one whose source has gone can't circle forever.
  claim if @previous is not :near(_) { not @previous.beats(result) }

  if reaching is :near(hops) and hops < horizon { return :near(hops + 1) }

  epoch = max(reaching.epoch(), @previous.epoch())
  own = @own_probe(epoch)
  passed_on: Label = match reaching {
    :far(probe, hops) => :far(probe, hops + 1)
    :vouched(vouched_in, hops) => :vouched(vouched_in, hops + 1)
    :near(_) => if @answer is some(answer) { :vouched(answer.epoch, answer.distance) } else { own }
    :unheard => own
  }

  label = if passed_on.beats(own) { passed_on } else { own }

  // A weaker label means that the path from the old probe's source was cut. That probe may still
  // be keeping itself alive in a loop downstream, so a new epoch overrides it.
  if @previous is not :near(_) and @previous.beats(label) { @own_probe(epoch + 1) } else { label }
}

fn Crossing.own_probe(self, epoch: Epoch) -> Label {
  :far(Probe { epoch, site: @site, lot: @lot }, 0)
}
