// All the nodes, and the messages between them. This has no clock and makes no choices. Whoever
// drives it says what happens next, and may deliver a message late, many times or never.
import ./clock { OpenHours }
import ./coordinator { Coordinator, PortionSize }
import ./inbox { Delivery, Inbox }
import ./protocol { Follower, Message, WorkerId }
import ./safety { World }
import ./worker { Worker }

pub type MessageId = Size
pub type NodeCount = Size where it >= 1
pub type Node = coordinator | worker(WorkerId) | inbox(Size)
pub data Layout { workers: NodeCount, inboxes: NodeCount, portion_size: PortionSize }

pub type Cluster {
  pub readonly coordinator: Coordinator,
  pub readonly workers: List<Worker>,
  pub readonly inboxes: List<Inbox>,
  pub readonly in_flight: Map<MessageId, Message> = Map(),
  pub readonly messages_sent: Size = 0,
}
  claim @inboxes.size > 0
  claim every inbox in @inboxes { inbox.ends_at == @coordinator.ends_at }
  claim @world().tickets_are_safe()
  claim @world().workers_are_honest()
  claim @world().deliveries_were_offered()
  claim @world().ledger_is_true()
  // No worker stops before the campaign has finished.
  claim every worker in @workers {
    if worker.is_dismissed() { @coordinator.ledger.is_finished() }
  }
  claim every _, message in @in_flight { @world().is_true(message) }
  claim every method { @world().follows((old self).world()) }
  claim every method { identical(@coordinator.hours, old @coordinator.hours) }
  claim every method {
    identical(@coordinator.ledger.owed_a_place, old @coordinator.ledger.owed_a_place)
  }
  claim every method { @coordinator.ends_at == old @coordinator.ends_at }
  claim every method {
    if (old @coordinator).ledger.is_finished() {
      identical(@coordinator.ledger, old @coordinator.ledger)
    }
  }
  claim every method except [opt_out] {
    every follower: Follower {
      @world().has_opted_out(follower) == (old self).world().has_opted_out(follower)
    }
  }

pub spec fn Cluster.world(self) -> World {
  World { ledger: @coordinator.ledger, workers: @workers, inboxes: @inboxes }
}

// `hours` has an item for each follower.
pub fn Cluster.new(
  hours: [OpenHours],
  cap: Size,
  layout: Layout,
  now: Moment,
  ends_at: Moment? = none,
  owed_a_place: Set<Follower> = Set(),
) -> Cluster {
  claim result.coordinator.ledger.cap == cap
    and result.coordinator.ledger.statuses.size == hours.size
    and result.coordinator.hours == hours
    and result.coordinator.ends_at == ends_at
    and identical(result.coordinator.ledger.owed_a_place, owed_a_place)
  claim result.coordinator.gave_up_rightly(now)
  claim every follower, own in hours {
    result.world().mailbox(follower) is some(mailbox) and mailbox.hours == own
  }

  claim every follower: Follower {
    not result.world().has_opted_out(follower) and not result.world().has_received(follower)
  }

  var inboxes = List.filled(layout.inboxes, Inbox(ends_at))
  for follower, own in hours {
    inboxes[follower % layout.inboxes].add_mailbox(follower, own)
  }

  Cluster {
    coordinator: Coordinator(hours, cap, layout.portion_size, now, ends_at, owed_a_place),
    workers: List.filled_by(layout.workers, id => Worker(id, now)),
    inboxes,
  }
}

// The inbox node that keeps this follower's mailbox.
pub fn Cluster.home(self, follower: Follower) -> Size { follower % @inboxes.size }

pub fn Cluster.delivery(self, follower: Follower) -> Delivery? {
  claim result == @world().mailbox(follower)?.delivery

  @inboxes[@home(follower)].mailboxes[follower].delivery
}

// Returns a message's sender and receiver.
pub fn Cluster.route(self, message: Message) -> (Node, Node) {
  match message {
    :report(report) => (:worker(report.worker), :coordinator)
    :grant(grant) => (:coordinator, :worker(grant.worker))
    :rest(worker, _) | :dismiss(worker) => (:coordinator, :worker(worker))
    :offer(ticket) => (:worker(ticket.worker), :inbox(@home(ticket.follower)))
    :receipt(ticket, _) => (:inbox(@home(ticket.follower)), :worker(ticket.worker))
    :check(ticket) => (:coordinator, :inbox(@home(ticket.follower)))
    :finding(ticket, _) => (:inbox(@home(ticket.follower)), :coordinator)
  }
}

fn Cluster.send(edit self, take message: Message) -> MessageId {
  proved require @world().is_true(message)

  id = @messages_sent
  @in_flight[id] = message
  @messages_sent += 1
  id
}

// This and the next two return the message that the node sent, if any.
pub fn Cluster.step_worker(edit self, worker: WorkerId, now: Moment) -> MessageId? {
  message = try @workers[worker].step(now)
  @send(message)
}

pub fn Cluster.step_coordinator(edit self, now: Moment) -> MessageId? {
  claim if (old @coordinator).gave_up_rightly(now) { @coordinator.gave_up_rightly(now) }

  ticket = try @coordinator.step(now)
  @send(:check(ticket))
}

// Hands a copy of a message to its receiver. It stays in flight until it's discarded.
pub fn Cluster.deliver(edit self, id: MessageId, now: Moment) -> MessageId? {
  // A delivery carries the time at which it really happened.
  claim every follower: Follower {
    if @world().mailbox(follower)?.delivery is some(delivery) {
      (old self).world().has_received(follower) or delivery.at == now
    }
  }

  // It changes no worker but its receiver, and the coordinator only if that's the receiver.
  spec receiver = (old self).route((old @in_flight)[id]).1
  claim receiver == :coordinator or identical(@coordinator, old @coordinator)
  claim every number, worker in @workers {
    receiver == :worker(number) or identical(worker, (old @workers)[number])
  }

  claim if (old @coordinator).gave_up_rightly(now) { @coordinator.gave_up_rightly(now) }

  match @in_flight[id] {
    :report(report) => {
      reply = @coordinator.on_report(report, now)
      return @send(reply)
    }
    :offer(ticket) => {
      verdict = @inboxes[@home(ticket.follower)].offer(ticket, now)
      return @send(:receipt(ticket, verdict))
    }
    :check(ticket) => {
      verdict = @inboxes[@home(ticket.follower)].check(ticket)
      return @send(:finding(ticket, verdict))
    }
    :finding(ticket, verdict) => @coordinator.on_finding(ticket, verdict, now)
    :grant(grant) => @workers[grant.worker].on_grant(grant, now)
    :receipt(ticket, verdict) => @workers[ticket.worker].on_receipt(ticket, verdict)
    :rest(worker, until) => @workers[worker].on_rest(until)
    :dismiss(worker) => @workers[worker].on_dismiss()
  }

  none
}

pub fn Cluster.discard(edit self, id: MessageId) { @in_flight.swap_remove(id) }

pub fn Cluster.crash(edit self, worker: WorkerId, back_at: Moment) {
  @workers[worker].crash(back_at)
}

pub fn Cluster.opt_out(edit self, follower: Follower) {
  claim @world().mailbox(follower) is some(mailbox) and mailbox.has_opted_out
  claim every other: Follower {
    @world().mailbox(other)?.delivery == (old self).world().mailbox(other)?.delivery
      and (other == follower
        or @world().has_opted_out(other) == (old self).world().has_opted_out(other))
  }

  @inboxes[@home(follower)].opt_out(follower)
}
