// Why the nodes' own rules add up to a safe whole. Nothing here runs.
//
// A ticket is safe if the ledger covers it, or its inbox will never accept it, or its worker will
// never offer it. Every ticket starts out covered, and the ledger only lets go of one on news of
// the other two. All news stays true for good, so it doesn't matter how late it comes, or how
// often.
import ./coordinator { is_backed }
import ./inbox { Inbox, Mailbox }
import ./ledger { Ledger }
import ./protocol { Follower, Message, Progress, Ticket, Verdict }
import ./worker { Worker }

// All the nodes at one instant, as none of them can see it.
pub spec data World { ledger: Ledger, workers: List<Worker>, inboxes: List<Inbox> }

pub spec fn World.mailbox(self, follower: Follower) -> Mailbox? {
  if @inboxes.size == 0 { return none }
  @inboxes[follower % @inboxes.size].mailboxes.get(follower)
}

pub spec fn World.has_received(self, follower: Follower) -> Bool {
  @mailbox(follower) is some(mailbox) and mailbox.delivery is not none
}

pub spec fn World.has_opted_out(self, follower: Follower) -> Bool {
  @mailbox(follower) is some(mailbox) and mailbox.has_opted_out
}

pub spec fn World.has_declined(self, follower: Follower) -> Bool {
  @mailbox(follower) is some(mailbox) and mailbox.has_opted_out and mailbox.delivery is none
}

// Its inbox hasn't accepted it, and never will.
pub spec fn World.is_void(self, ticket: Ticket) -> Bool {
  @mailbox(ticket.follower) is some(mailbox)
    and mailbox.verdict(ticket) is not none
    and mailbox.delivery?.ticket != ticket
}

pub spec fn World.was_offered(self, ticket: Ticket) -> Bool {
  ticket.worker < @workers.size and @workers[ticket.worker].has_offered(ticket)
}

pub spec fn World.was_withdrawn(self, ticket: Ticket) -> Bool {
  ticket.worker < @workers.size and @workers[ticket.worker].has_withdrawn(ticket)
}

pub spec fn World.bears_out(self, ticket: Ticket, verdict: Verdict) -> Bool {
  match verdict {
    :delivered => @has_received(ticket.follower)
    :opted_out => @has_declined(ticket.follower)
    :too_late | :asleep | :off_hours | :canceled => @is_void(ticket)
  }
}

pub spec fn World.confirms(self, ticket: Ticket, progress: Progress?) -> Bool {
  match progress {
    some(:unsent | :set_aside) => @was_withdrawn(ticket)
    some(:answered(verdict)) => @bears_out(ticket, verdict)
    some(:uncertain) | none => true
  }
}

pub spec fn World.is_true(self, message: Message) -> Bool {
  match message {
    :report(report) => every ticket: Ticket { @confirms(ticket, report.progress_of(ticket)) }
    :grant(grant) => is_backed(grant, @ledger)
    :offer(ticket) => @was_offered(ticket)
    :receipt(ticket, verdict) | :finding(ticket, verdict) => @bears_out(ticket, verdict)
    :dismiss(_) => @ledger.is_finished()
    :rest(_, _) | :check(_) => true
  }
}

pub spec fn World.tickets_are_safe(self) -> Bool {
  every ticket: Ticket {
    if @ledger.has_issued(ticket) {
      @ledger.covers(ticket) or @is_void(ticket) or @was_withdrawn(ticket)
    }
  }
}

pub spec fn World.workers_are_honest(self) -> Bool {
  every id, worker in @workers {
    worker.id == id and every ticket: Ticket {
      (if worker.has_offered(ticket) { @ledger.has_issued(ticket) })
        and (if worker.progress_of(ticket) is some(progress) {
          @ledger.has_issued(ticket)
            and (if progress is :answered(verdict) { @bears_out(ticket, verdict) })
        })
    }
  }
}

pub spec fn World.deliveries_were_offered(self) -> Bool {
  every follower: Follower {
    if @mailbox(follower)?.delivery is some(delivery) {
      delivery.ticket.follower == follower and @was_offered(delivery.ticket)
    }
  }
}

pub spec fn World.ledger_is_true(self) -> Bool {
  every follower, status in @ledger.statuses {
    (if status is :delivered { @has_received(follower) })
      and (if status is :opted_out { @has_declined(follower) })
  }
}

// Each delivery since `before` carries this time. If that's none, there has been no delivery.
pub spec fn World.only_delivered_at(self, before: World, time: Moment?) -> Bool {
  every follower: Follower {
    if @mailbox(follower)?.delivery is some(delivery) {
      before.has_received(follower) or delivery.at == time
    }
  }
}

// Each node has only changed in the ways that its own rules allow.
pub spec fn World.follows(self, before: World) -> Bool {
  @ledger.cap == before.ledger.cap
    and @ledger.statuses.size == before.ledger.statuses.size
    and @workers.size == before.workers.size
    and every ticket: Ticket {
      if before.ledger.has_issued(ticket) { @ledger.has_issued(ticket) }
    }
    and every id, worker in @workers { worker.follows(before.workers[id]) }
    and every follower: Follower {
      if before.mailbox(follower) is some(earlier) {
        @mailbox(follower) is some(mailbox) and mailbox.follows(earlier)
      } else {
        @mailbox(follower) is none
      }
    }
}
