// The followers who are waiting for a ticket. Each is either ready, or set aside until they wake.
import ./clock { OpenHours }
import ./ledger { Ledger, Status }
import ./protocol { Follower }

// A position in line: the follower's number, less a head start if they're owed a place. It's a
// single number because the line is long and busy, and a wider item slows every campaign.
pub type Turn { rank: Rank }
type Rank = Int where -head_start <= it < head_start
const head_start = (1 << 56) + 1  // More than any follower's number.

fn turn_of(ledger: Ledger, follower: Follower) -> Turn {
  Turn { rank: if ledger.owed_a_place.has(follower) { follower - head_start } else { follower } }
}

pub fn Turn.follower(self) -> Follower {
  if @rank < 0 { @rank + head_start } else { @rank }
}

fn is_ahead(a: Turn, b: Turn) -> Bool { a.rank < b.rank }

pub data Sleeper { wakes: Moment, follower: Follower }

fn wakes_before(a: Sleeper, b: Sleeper) -> Bool { a.wakes < b.wakes }

pub type Line { pub readonly ready: Heap<Turn>, pub readonly sleepers: Heap<Sleeper> = Heap() }
  claim is_heap(@ready.items(), is_ahead) and is_heap(@sleepers.items(), wakes_before)

// Each waiting follower is either ready or asleep, once, and nobody else is.
pub spec fn Line.matches(self, ledger: Ledger) -> Bool {
  every follower: Follower {
    @ready.items().count(turn => turn.follower() == follower)
        + @sleepers.items().count(sleeper => sleeper.follower == follower)
      == if ledger.statuses.get(follower) == Status.waiting { 1 } else { 0 }
  }
}

// Just those who are owed a place have the head start.
pub spec fn Line.is_ranked_by(self, ledger: Ledger) -> Bool {
  every turn in @ready.items() { turn == turn_of(ledger, turn.follower()) }
}

// Nobody who is ready should go before this follower. Those who are owed a place go first, and
// otherwise the order is the lists'.
pub spec fn Line.is_all_behind(self, follower: Follower, owed_a_place: Set<Follower>) -> Bool {
  every turn in @ready.items() {
    if owed_a_place.has(follower) == owed_a_place.has(turn.follower()) {
      follower <= turn.follower()
    } else {
      owed_a_place.has(follower)
    }
  }
}

// Everyone starts out ready.
pub fn Line.new(ledger: Ledger) -> Line {
  everyone = List.filled_by(ledger.statuses.size, follower => turn_of(ledger, Follower(follower)))
  Line { ready: Heap.of(everyone, is_ahead) }
}

pub fn Line.first(self) -> Follower? { @ready.peek()?.follower() }

pub proof fn the_first_is_ahead_of_all(line: Line, ledger: Ledger) {
  require line.is_ranked_by(ledger)

  claim if line.first() is some(follower) { line.is_all_behind(follower, ledger.owed_a_place) }
}

pub fn Line.take_first(edit self) -> Follower? {
  claim every turn in @ready.items() { (old @ready).items().has(turn) }

  @ready.pop(is_ahead)?.follower()
}

// If there's no room for the first in line, there's none for anyone behind them.
pub fn Line.first_has_room(self, ledger: Ledger) -> Bool {
  @first() is some(follower) and ledger.has_room_for(follower)
}

// Each follower who was given up on has no chance from `now` on. Without a deadline, that's because
// they never had one.
pub spec fn rightly_missed(
  ledger: Ledger,
  hours: [OpenHours],
  ends_at: Moment?,
  now: Moment,
) -> Bool {
  opaque

  every follower, status in ledger.statuses {
    if status is :missed {
      follower < hours.size
        and hours[follower].has_no_chance(ends_at, now)
        and (ends_at is not none or not hours[follower].is_ever_open())
    }
  }
}

// Gives up on the first in line if they have no chance left, and returns whether it did.
pub fn Line.drop_first_if_missed(
  edit self,
  edit ledger: Ledger,
  hours: [OpenHours],
  ends_at: Moment?,
  now: Moment,
) -> Bool {
  proved require @matches(ledger)

  claim result
    == ((old self).first() is some(first) and hours[first].next_chance(ends_at, now) is none)
  claim @matches(ledger) and ledger.only_gave_up(old ledger)
  claim if rightly_missed(old ledger, hours, ends_at, now) {
    rightly_missed(ledger, hours, ends_at, now)
  }

  follower = @first() else return false
  if hours[follower].next_chance(ends_at, now) is not none { return false }
  ledger.give_up(follower)
  _ = @take_first()
  true
}

pub fn Line.set_aside(edit self, follower: Follower, wakes: Moment) {
  @sleepers.push(Sleeper { wakes, follower }, wakes_before)
}

pub fn Line.first_waking(self) -> Moment? { @sleepers.peek()?.wakes }

pub fn Line.wake_sleepers(edit self, ledger: Ledger, now: Moment) {
  claim every sleeper in @sleepers.items() { sleeper.wakes > now }

  while @sleepers.peek() is some(sleeper) and sleeper.wakes <= now {
    @ready.push(turn_of(ledger, sleeper.follower), is_ahead)
    @sleepers.pop(wakes_before)
  }
}
