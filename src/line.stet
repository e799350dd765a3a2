// The followers who are waiting for a ticket. Each is either ready, or set aside until they wake.
import ./ledger { Ledger, Status }
import ./protocol { Follower }

// A position in line: the follower's number, less a head start if they're owed a place. It's a
// single number because the line is long and busy, and a wider item slows every campaign.
pub type Turn { rank: Rank }
type Rank = Int where -head_start <= it < head_start
const head_start = (1 << 56) + 1  // More than any follower's number.

fn turn_of(ledger: Ledger, follower: Follower) -> Turn {
  Turn { rank: if ledger.owed_a_place.has(follower) { follower - head_start } else { follower } }
}

pub fn Turn.follower(self) -> Follower {
  if @rank < 0 { @rank + head_start } else { @rank }
}

fn is_ahead(a: Turn, b: Turn) -> Bool { a.rank < b.rank }

pub data Sleeper { wakes: Moment, follower: Follower }

fn wakes_before(a: Sleeper, b: Sleeper) -> Bool { a.wakes < b.wakes }

pub type Line { pub readonly ready: Heap<Turn>, pub readonly sleepers: Heap<Sleeper> = Heap() }
  claim is_heap(@ready.items(), is_ahead) and is_heap(@sleepers.items(), wakes_before)

// Each waiting follower is either ready or asleep, once, and nobody else is.
pub spec fn Line.matches(self, ledger: Ledger) -> Bool {
  every follower: Follower {
    @ready.items().count(turn => turn.follower() == follower)
        + @sleepers.items().count(sleeper => sleeper.follower == follower)
      == if ledger.statuses.get(follower) == Status.waiting { 1 } else { 0 }
  }
}

// Just those who are owed a place have the head start.
pub spec fn Line.is_ranked_by(self, ledger: Ledger) -> Bool {
  every turn in @ready.items() { turn == turn_of(ledger, turn.follower()) }
}

// Everyone starts out ready.
pub fn Line.new(ledger: Ledger) -> Line {
  everyone = List.filled_by(ledger.statuses.size, follower => turn_of(ledger, Follower(follower)))
  Line { ready: Heap.of(everyone, is_ahead) }
}

pub fn Line.first(self) -> Follower? { @ready.peek()?.follower() }

pub fn Line.take_first(edit self) -> Follower? { @ready.pop(is_ahead)?.follower() }

// If there's no room for the first in line, there's none for anyone behind them.
pub fn Line.first_has_room(self, ledger: Ledger) -> Bool {
  @first() is some(follower) and ledger.has_room_for(follower)
}

pub fn Line.set_aside(edit self, follower: Follower, wakes: Moment) {
  @sleepers.push(Sleeper { wakes, follower }, wakes_before)
}

pub fn Line.first_waking(self) -> Moment? { @sleepers.peek()?.wakes }

pub fn Line.wake_sleepers(edit self, ledger: Ledger, now: Moment) {
  claim every sleeper in @sleepers.items() { sleeper.wakes > now }

  while @sleepers.peek() is some(sleeper) and sleeper.wakes <= now {
    @ready.push(turn_of(ledger, sleeper.follower), is_ahead)
    @sleepers.pop(wakes_before)
  }
}
