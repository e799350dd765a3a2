// The coordinator's record of where each follower stands, and of who holds each unit of the cap.
import ./protocol { Follower, Ticket }

// Someone is `missed` once they have no open moment left.
pub type Status = waiting | held(Ticket) | delivered | opted_out | missed

// What can become of a held ticket.
pub table Ending | status: Status {
  delivered      | :delivered
  opted_out      | :opted_out
  unused         | :waiting
}

pub type Ledger {
  pub readonly cap: Size,
  pub readonly statuses: List<Status>,
  pub readonly waiting: Size,
  pub readonly held: Size = 0,
  pub readonly delivered: Size = 0,
  // The reserved, less any who opted out before the start.
  pub readonly owed_a_place: Set<Follower>,
  pub readonly kept: Set<Follower>,  // Those of them who are waiting, and so have a place kept.
  issued: ProofOnly<SpecSet<Ticket>> = proof_only(SpecSet<Ticket>()),
}
  // Deliveries, the shares that are out and the kept places never add up to more than the cap.
  claim @delivered + @held + @kept.size <= @cap
  claim every follower: Follower {
    @kept.has(follower)
      == (@owed_a_place.has(follower) and @statuses.get(follower) == Status.waiting)
  }
  claim @waiting == @statuses.count(status => status is :waiting)
  claim @held == @statuses.count(status => status is :held(_))
  claim @delivered == @statuses.count(status => status is :delivered)
  claim every follower, status in @statuses {
    if status is :held(ticket) { ticket.follower == follower }
  }

pub spec fn Ledger.has_issued(self, ticket: Ticket) -> Bool { @issued.has(ticket) }

// If this ticket were accepted, the cap would already allow for it.
pub spec fn Ledger.covers(self, ticket: Ticket) -> Bool {
  @holds(ticket) or @statuses.get(ticket.follower) == Status.delivered
}

// All that changed is that some held tickets ended, as `endings` says.
pub spec fn Ledger.only_settled(self, before: Ledger, endings: fn(Ticket) -> Ending?) -> Bool {
  @cap == before.cap
    and @statuses.size == before.statuses.size
    and identical(@issued, before.issued)
    and every follower, status in @statuses {
      status == before.statuses[follower]
        or (before.statuses[follower] is :held(ticket) and endings(ticket)?.status == status)
    }
}

// All that changed is that some waiting followers got tickets, or were given up on.
pub spec fn Ledger.only_lent(self, before: Ledger) -> Bool {
  @cap == before.cap
    and @statuses.size == before.statuses.size
    and every follower, status in @statuses {
      status == before.statuses[follower]
        or (before.statuses[follower] is :waiting and status is :held(_) | :missed)
    }
    and every ticket: Ticket {
      if before.has_issued(ticket) {
        @has_issued(ticket)
      } else {
        not @has_issued(ticket) or @holds(ticket)
      }
    }
}

// All that changed is that some waiting followers were given up on.
pub spec fn Ledger.only_gave_up(self, before: Ledger) -> Bool {
  @cap == before.cap
    and @held == before.held
    and @delivered == before.delivered
    and @statuses.size == before.statuses.size
    and identical(@issued, before.issued)
    and every follower, status in @statuses {
      status == before.statuses[follower]
        or (before.statuses[follower] is :waiting and status is :missed)
    }
}

// The ledger only acts on news: `endings` has each ticket that it was told of, and how it ended.
pub spec fn Ledger.follows(self, before: Ledger, endings: fn(Ticket) -> Ending?) -> Bool {
  @cap == before.cap
    and @statuses.size == before.statuses.size
    and every ticket: Ticket {
      (if before.has_issued(ticket) { @has_issued(ticket) })
        and (if @has_issued(ticket) and not before.has_issued(ticket) { @covers(ticket) })
        and (if before.covers(ticket) and not @covers(ticket) {
          endings(ticket) is some(:unused | :opted_out)
        })
    }
    and every follower, status in @statuses {
      if status is :delivered | :opted_out and status != before.statuses[follower] {
        before.statuses[follower] is :held(ticket)
          and ticket.follower == follower
          and endings(ticket)?.status == status
      }
    }
}

pub fn Ledger.new(followers: Size, cap: Size, owed_a_place: Set<Follower> = Set()) -> Ledger {
  require owed_a_place.size <= cap, owed_a_place.all(follower => follower < followers)

  Ledger {
    cap,
    statuses: List.filled(followers, Status.waiting),
    waiting: followers,
    owed_a_place,
    kept: owed_a_place,
  }
}

// The cap has a place that isn't kept for anyone.
pub fn Ledger.has_room(self) -> Bool { @delivered + @held + @kept.size < @cap }

pub fn Ledger.has_room_for(self, follower: Follower) -> Bool { @has_room() or @kept.has(follower) }

pub fn Ledger.holds(self, ticket: Ticket) -> Bool {
  @statuses.get(ticket.follower) == Status.held(ticket)
}

// Takes one unit of the cap for this ticket: the follower's own place, if one is kept for them.
pub fn Ledger.lend(edit self, ticket: Ticket) {
  // The first lets the body skip its own guards. The second makes every caller prove the condition.
  require @has_room_for(ticket.follower), @statuses.get(ticket.follower) == Status.waiting
  proved require @has_room_for(ticket.follower), @statuses.get(ticket.follower) == Status.waiting

  @statuses[ticket.follower] = :held(ticket)
  @kept.swap_remove(ticket.follower)
  @waiting -= 1
  @held += 1
  @issued = proof_only(@issued.with_key(ticket))
}

// Returns false and changes nothing if the ticket isn't held, as when the news is a stale copy.
pub fn Ledger.settle(edit self, ticket: Ticket, ending: Ending) -> Bool {
  if not @holds(ticket) { return false }
  @statuses[ticket.follower] = ending.status
  @held -= 1
  match ending {
    :delivered => @delivered += 1
    :unused => {
      @waiting += 1
      if @owed_a_place.has(ticket.follower) { @kept.add(ticket.follower) }
    }
    :opted_out => {}
  }

  true
}

pub fn Ledger.give_up(edit self, follower: Follower) {
  proved require @statuses.get(follower) == Status.waiting

  @statuses[follower] = :missed
  @kept.swap_remove(follower)
  @waiting -= 1
}

// The deliveries have used up the cap.
pub fn Ledger.is_full(self) -> Bool { @delivered == @cap }

pub fn Ledger.is_finished(self) -> Bool { @held == 0 and (@waiting == 0 or @is_full()) }

// Where a follower stood when the campaign finished. The account decides their outcome.
pub fn Ledger.last_status(self, follower: Follower) -> Status {
  require @is_finished(), follower < @statuses.size

  claim result is not :held(_)

  // Someone is only left waiting if the cap is full, and they weren't owed a place under it.
  claim if result is :waiting { @delivered == @cap and not @owed_a_place.has(follower) }
  claim never panics

  @statuses[follower]
}
