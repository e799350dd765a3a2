// Runs a campaign on a cluster in simulated time. The same seed always gives the same run.
import random
import ./agenda { Agenda, Event }
import ./campaign { Campaign, Person }
import ./cluster { Cluster, Layout, MessageId, Node }
import ./coordinator { a_lost_chance_stays_lost }
import ./network { Faults, Network, roll, time_between }
import ./protocol { Follower, Message, WorkerId, send_time }

const slow_send_time = 20 * send_time

// The computer that a worker runs on.
data Machine {
  alarm: Moment? = none,
  pace: Duration = send_time,
  crashes_by: Moment? = none,  // It crashes then, or sooner if its worker is about to report.
  free_at: Moment,
  up_at: Moment,
}

pub type Happening =
  | received(Message)
  | lost(Message)
  | slowed(WorkerId)
  | crashed(WorkerId)
  | opted_out(Follower)

pub data Mishaps { lost: Size = 0, duplicates: Size = 0, slowdowns: Size = 0, crashes: Size = 0 }

pub type Simulation {
  pub readonly cluster: Cluster,
  pub readonly now: Moment,
  pub readonly finished_at: Moment? = none,
  pub readonly mishaps: Mishaps = Mishaps {},
  faults: Faults,
  network: Network,
  rng: random.Rng,
  machines: List<Machine>,
  coordinator_alarm: Moment? = none,
  agenda: Agenda,
  pub readonly campaign: ProofOnly<Campaign>,
}
  claim @machines.size == @cluster.workers.size > 0
  claim is_set_up_for(@cluster, @campaign)
  claim every method { identical(@campaign, old @campaign) }
  claim @campaign.starts_at <= (@finished_at else @now) <= @now
  // An opt-out is recorded no sooner than the campaign says, and nothing arrives from then on.
  claim every follower: Follower {
    if @cluster.world().has_opted_out(follower) { @campaign.opts_out_by(follower, @now) }
  }
  claim every follower: Follower {
    if @cluster.world().mailbox(follower)?.delivery is some(delivery) {
      not @campaign.opts_out_by(follower, delivery.at)
    }
  }
  claim every at: Moment, event: Event {
    if @agenda.has(at, event) {
      at >= @now and (if event is :opt_out(follower) { @campaign.opts_out_by(follower, at) })
    }
  }
  // Whoever was given up on has no chance left, and had none left when the campaign ended.
  claim @cluster.coordinator.gave_up_rightly(@now)
  claim if @finished_at is some(end) { @cluster.coordinator.gave_up_rightly(end) }
  claim if @finished_at is some(end) {
    @cluster.coordinator.ledger.is_finished()
      and every follower, status in @cluster.coordinator.ledger.statuses {
        if status is :opted_out { @campaign.opts_out_by(follower, end) }
      }
  }

spec fn Simulation.has_recorded_opt_outs(self) -> Bool {
  every follower: Follower {
    if @campaign.opts_out_by(follower, @now) { @cluster.world().has_opted_out(follower) }
  }
}

// The run is counting on this event.
spec fn Simulation.awaits(self, at: Moment, event: Event) -> Bool {
  match event {
    :opt_out(follower) =>
      @campaign.person(follower)?.opts_out_at == at and not @cluster.world().has_opted_out(follower)
    :worker_alarm(worker) => @machines.get(worker)?.alarm == at
    :coordinator_alarm => @coordinator_alarm == at
    :arrival(_, _) | :slowdown(_) | :crash(_) => false
  }
}

spec fn Simulation.lacks(self, at: Moment, event: Event) -> Bool {
  @awaits(at, event) and not @agenda.has(at, event)
}

// Each node that has something left to do has an alarm.
spec fn Simulation.alarms_are_set(self) -> Bool {
  (if @cluster.coordinator.due() is not none { @coordinator_alarm is not none })
    and every id, worker in @cluster.workers {
      worker.is_dismissed() or @machines.get(id)?.alarm is not none
    }
}

// This holds between events. It isn't one of the type's claims, as it lapses while one is handled.
pub spec fn Simulation.is_on_track(self) -> Bool {
  @alarms_are_set() and every at: Moment, event: Event { not @lacks(at, event) }
}

// The nodes have the campaign's own cap and deadline, each follower's own hours, and owe a place to
// the reserved who hadn't opted out by the start.
spec fn is_set_up_for(cluster: Cluster, campaign: Campaign) -> Bool {
  cluster.coordinator.ledger.cap == campaign.cap
    and every follower: Follower {
      cluster.coordinator.ledger.owed_a_place.has(follower)
        == (campaign.reserved.has(follower)
          and not campaign.opts_out_by(follower, campaign.starts_at))
    }
    and cluster.coordinator.ends_at == campaign.ends_at
    and cluster.coordinator.ledger.statuses.size == campaign.audience.size
    and cluster.coordinator.hours.size == campaign.audience.size
    and every follower: Follower {
      if campaign.person(follower) is some(person) {
        cluster.world().mailbox(follower) is some(mailbox)
          and mailbox.hours == campaign.hours_of(person)
          and cluster.coordinator.hours[follower] == campaign.hours_of(person)
      }
    }
}

pub spec fn Simulation.has_finished(self, campaign: Campaign) -> Bool {
  identical(@campaign, campaign) and @finished_at is not none
}

fn opt_outs(people: [Person]) -> Agenda {
  claim every at: Moment, event: Event {
    result.has(at, event)
      == (event is :opt_out(follower) and people.get(follower)?.opts_out_at == at)
  }

  var agenda = Agenda()
  for follower, person in people {
    invariant every at: Moment, event: Event {
      agenda.has(at, event)
        == (event is :opt_out(done) and done < follower and people[done].opts_out_at == at)
    }

    if person.opts_out_at is some(time) { agenda.add(time, :opt_out(follower)) }
  }

  agenda
}

pub fn Simulation.new(campaign: Campaign, layout: Layout, faults: Faults, seed: u64) -> Simulation {
  proved require campaign.starts_before_opt_outs()

  claim identical(result.campaign, campaign) and result.is_on_track()

  now = campaign.starts_at
  people = campaign.audience.values()
  var rng = random.new(seed)
  var simulation = Simulation {
    cluster: Cluster(
      people.map(person => campaign.hours_of(person)),
      campaign.cap,
      layout,
      now,
      campaign.ends_at,
      campaign.owed_a_place(),
    ),
    now,
    faults,
    network: Network(faults, rng.next()),
    rng,
    machines: List.filled(layout.workers, Machine { free_at: now, up_at: now }),
    agenda: opt_outs(people),
    campaign: proof_only(campaign),
  }

  simulation.set_coordinator_alarm()
  for worker in 0..layout.workers {
    invariant every at: Moment, event: Event { not simulation.lacks(at, event) }

    simulation.set_worker_alarm(worker)
  }

  simulation
}

// An alarm that has been replaced stays on the agenda, and is ignored when its time comes.
fn Simulation.set_worker_alarm(edit self, worker: WorkerId) {
  due = @cluster.workers[worker].due() else return
  at = max(max(due, @now), @machines[worker].free_at)
  if @machines[worker].alarm is some(alarm) and alarm <= at { return }
  @machines[worker].alarm = at
  @agenda.add(at, :worker_alarm(worker))
}

fn Simulation.set_coordinator_alarm(edit self) {
  at = max(@cluster.coordinator.due() else return, @now)
  if @coordinator_alarm is some(alarm) and alarm <= at { return }
  @coordinator_alarm = at
  @agenda.add(at, :coordinator_alarm)
}

fn Simulation.launch(edit self, sent: MessageId?) {
  id = sent else return
  (time, copy_time) = @network.plan_trip()
  @agenda.add(@now + time, :arrival(id, is_last_copy: copy_time is none))
  if copy_time is some(later) {
    @agenda.add(@now + later, :arrival(id, is_last_copy: true))
    @mishaps.duplicates += 1
  }
}

fn Simulation.ring_worker(edit self, worker: WorkerId) -> Happening? {
  if @machines[worker].alarm != @now { return none }
  if @machines[worker].crashes_by is not none and not @cluster.workers[worker].can_continue(@now) {
    return @crash(worker)
  }

  @machines[worker].alarm = none
  sent = @cluster.step_worker(worker, @now)
  if sent is not none { @machines[worker].free_at = @now + @machines[worker].pace }
  @launch(sent)
  @set_worker_alarm(worker)
  none
}

fn Simulation.ring_coordinator(edit self) {
  if @coordinator_alarm != @now { return }
  @coordinator_alarm = none
  @launch(@cluster.step_coordinator(@now))
  @set_coordinator_alarm()
}

// Decides what goes wrong in the portion that a worker has just taken.
fn Simulation.plan_portion(edit self, worker: WorkerId, recipients: Size) {
  @machines[worker].pace = send_time
  if roll(edit @rng, @faults.slowdowns) { @agenda.add(@now, :slowdown(worker)) }
  if roll(edit @rng, @faults.crashes) {
    at = @now + time_between(edit @rng, 0s, send_time * recipients)
    @machines[worker].crashes_by = at
    @agenda.add(at, :crash(worker))
  }
}

fn Simulation.is_down(self, node: Node) -> Bool {
  node is :worker(worker) and @now < @machines[worker].up_at
}

fn Simulation.arrive(edit self, id: MessageId) -> Happening {
  proved require @has_recorded_opt_outs(), @is_on_track()

  claim @is_on_track()
  claim @cluster.world().only_delivered_at((old @cluster).world(), @now)

  message = copy @cluster.in_flight[id]
  (from, to) = @cluster.route(message)
  if @network.drops(from, to, @now) or @is_down(to) {
    @mishaps.lost += 1
    return :lost(message)
  }

  match to {
    :inbox(_) => @launch(@cluster.deliver(id, @now))
    :coordinator => {
      @launch(@cluster.deliver(id, @now))
      @set_coordinator_alarm()
    }
    :worker(worker) => {
      portion = @cluster.workers[worker].portion
      @launch(@cluster.deliver(id, @now))
      if message is :grant(grant) and @cluster.workers[worker].portion != portion {
        @plan_portion(worker, grant.recipients.size)
      }

      @set_worker_alarm(worker)
    }
  }

  :received(message)
}

fn Simulation.crash(edit self, worker: WorkerId) -> Happening {
  up_at = @now + time_between(edit @rng, 1s, 30s)
  @machines[worker] = Machine { free_at: up_at, up_at }
  @cluster.crash(worker, back_at: up_at)
  @set_worker_alarm(worker)
  @mishaps.crashes += 1
  :crashed(worker)
}

fn Simulation.handle(edit self, event: Event) -> Happening? {
  proved require @alarms_are_set()
  proved require every at: Moment, other: Event {
    if @lacks(at, other) { at == @now and other == event }
  }

  proved require if event is :opt_out(follower) {
    @campaign.opts_out_by(follower, @now)
  } else {
    @has_recorded_opt_outs()
  }

  claim @is_on_track()

  match event {
    :arrival(id, is_last_copy) => {
      happening = @arrive(id)
      if is_last_copy { @cluster.discard(id) }
      return happening
    }
    :worker_alarm(worker) => return @ring_worker(worker)
    :coordinator_alarm => @ring_coordinator()
    :slowdown(worker) => {
      @machines[worker].pace = slow_send_time
      @mishaps.slowdowns += 1
      return :slowed(worker)
    }
    :crash(worker) => if @machines[worker].crashes_by == @now { return @crash(worker) }
    :opt_out(follower) => {
      @cluster.opt_out(follower)
      return :opted_out(follower)
    }
  }

  none
}

// Runs until something happens. Returns none once every node has stopped and the network is empty,
// so stray messages get their chance to do harm after the campaign has finished.
pub fn Simulation.next(edit self) -> Happening? {
  proved require @is_on_track()

  claim @is_on_track()

  // A delivery carries the time on the simulation's clock, and the campaign's end is set only once.
  claim @cluster.world().only_delivered_at((old @cluster).world(), @now)
  claim if old @finished_at is not none { @finished_at == old @finished_at }

  // A run never ends without an account.
  claim if result is none { @finished_at is not none }

  loop {
    invariant @is_on_track()
    invariant @cluster.world().only_delivered_at((old @cluster).world(), none)

    if @finished_at is none and @cluster.coordinator.ledger.is_finished() { @finished_at = @now }
    prove every follower: Follower {
      if @campaign.person(follower)?.opts_out_at is some(time) {
        @cluster.world().has_opted_out(follower) or @agenda.has(time, :opt_out(follower))
      }
    }

    prove if @machines[0].alarm is some(time) { @agenda.has(time, :worker_alarm(0)) }
    appointment = try @agenda.take_next()
    proof a_lost_chance_stays_lost(@cluster.coordinator, @now, appointment.at)
    @now = appointment.at
    if @handle(appointment.event) is some(happening) { return happening }
  }
}
