// What the coordinator is waiting to hear about, and what it will do if it doesn't. A lease is a
// portion that's out with a worker.
import ./ledger { Ledger }
import ./protocol { Grant, PortionId, Ticket, WorkerId }

pub type Chore = expire(WorkerId, PortionId) | check(Ticket) | recheck(Ticket) | watch_clock
data Reminder { due: Moment, chore: Chore }

fn is_due_before(a: Reminder, b: Reminder) -> Bool { a.due < b.due }

pub type Watchlist {
  pub readonly leases: Map<WorkerId, Grant> = Map(),
  reminders: Heap<Reminder> = Heap(),
}
  claim is_heap(@reminders.items(), is_due_before)

pub spec fn Watchlist.has_chore(self, chore: Chore) -> Bool {
  any reminder in @reminders.items() { reminder.chore == chore }
}

pub spec fn Watchlist.is_leased(self, ticket: Ticket) -> Bool {
  @leases.get(ticket.worker) is some(grant)
    and any recipient in grant.recipients { grant.ticket(recipient.follower) == ticket }
}

pub fn Watchlist.new() -> Watchlist { Watchlist {} }

pub fn Watchlist.remind(edit self, due: Moment, chore: Chore) {
  claim @has_chore(chore) and every other: Chore {
    if (old self).has_chore(other) { @has_chore(other) }
  }

  @reminders.push(Reminder { due, chore }, is_due_before)
}

// When the next chore is due.
pub fn Watchlist.due(self) -> Moment? { @reminders.peek()?.due }

pub fn Watchlist.take_chore(edit self) -> Chore? {
  claim every other: Chore {
    if (old self).has_chore(other) and result != other { @has_chore(other) }
  }

  @reminders.pop(is_due_before)?.chore
}

pub fn Watchlist.begin_lease(edit self, take grant: Grant, expires_at: Moment) {
  worker = grant.worker
  @remind(expires_at, :expire(worker, grant.portion))
  @leases[worker] = grant
}

// Whatever is still held of this portion may have been sent, so it keeps its share until an inbox
// says.
pub fn Watchlist.end_lease(
  edit self,
  ledger: Ledger,
  worker: WorkerId,
  portion: PortionId,
  now: Moment,
) {
  claim every other: WorkerId {
    @leases.get(other)
      == if other == worker and (old @leases).get(worker)?.portion == portion {
        none
      } else {
        (old @leases).get(other)
      }
  }

  claim every chore: Chore {
    if (old self).has_chore(chore) { @has_chore(chore) }
  }

  claim every ticket: Ticket {
    if ledger.holds(ticket) and (old self).is_leased(ticket) {
      @is_leased(ticket) or @has_chore(:check(ticket))
    }
  }

  if @leases.get(worker)?.portion != portion { return }
  grant = @leases.swap_remove(worker) else return
  for at, recipient in grant.recipients {
    invariant every done in grant.recipients[..at] {
      if ledger.holds(grant.ticket(done.follower)) {
        @has_chore(:check(grant.ticket(done.follower)))
      }
    }

    ticket = grant.ticket(recipient.follower)
    if ledger.holds(ticket) { @remind(now, :check(ticket)) }
  }
}
