import random
import ./helpers { any_time, at, noon, quiet }

const one_at_a_time = Layout { workers: 2, inboxes: 2, portion_size: 1 }

// Delivers a message that has to exist, and returns the reply.
fn Cluster.pass_on(edit self, id: MessageId?, now: Moment) -> MessageId? {
  @deliver(id else panic("a message was sent"), now)
}

// The worker reports, and gets its reply.
fn Cluster.ask(edit self, worker: WorkerId, now: Moment) {
  report = @step_worker(worker, now)
  reply = @pass_on(report, now)
  _ = @pass_on(reply, now)
}

// Lets a lease run out, and completes the check that follows.
fn Cluster.expire_and_check(edit self, now: Moment) {
  expect @step_coordinator(now) is none
  question = @step_coordinator(now)
  finding = @pass_on(question, now)
  _ = @pass_on(finding, now)
}

test "a crashed worker's offer can't spend a share that has moved to someone else" {
  var cluster = Cluster([quiet("12:01-13:00"), any_time], 1, one_at_a_time, noon)
  cluster.ask(0, noon)
  stray_offer = cluster.step_worker(0, noon)
  cluster.crash(0, back_at: noon + 24h)
  later = noon + 1m
  cluster.expire_and_check(later)

  cluster.ask(1, later)
  offer = cluster.step_worker(1, later)
  _ = cluster.pass_on(offer, later)
  _ = cluster.pass_on(stray_offer, at("14:00"))
  expect cluster.delivery(0) is none and cluster.delivery(1) is not none
}

test "a delivery whose receipt was lost is found, and uses up its share" {
  var cluster = Cluster([any_time, any_time], 1, one_at_a_time, noon)
  cluster.ask(0, noon)
  offer = cluster.step_worker(0, noon)
  _ = cluster.pass_on(offer, noon)
  cluster.expire_and_check(noon + 1m)
  ledger = cluster.coordinator.ledger
  expect ledger.is_finished() and ledger.is_full()
  expect ledger.last_status(0) == :delivered and ledger.last_status(1) == :waiting
}

test "a campaign finishes even if a worker with a portion never comes back" {
  var cluster = Cluster([any_time, any_time], 2, one_at_a_time, noon)
  cluster.ask(1, noon)
  cluster.run_calmly(noon, 10s)
  expect cluster.coordinator.ledger.is_finished()
  expect cluster.delivery(0) is not none and cluster.delivery(1) is not none
}

// Only worker 0 is left, but from now on every message arrives at once.
fn Cluster.run_calmly(edit self, start: Moment, length: Duration) {
  for tick in 0..length / 100ms {
    now = start + 100ms * tick
    var sent = @step_worker(0, now)
    while sent is some(id) { sent = @deliver(id, now) }
    sent = @step_coordinator(now)
    while sent is some(id) { sent = @deliver(id, now) }
  }
}

// Any message that was ever sent may arrive at any time, while three workers act and crash.
test "the rules hold on a network that replays old messages" (seed: u32, cap_choice: u8) {
  cap = Int(cap_choice) % 6
  var rng = random.new(seed), now = noon
  hours = [quiet("12:00-12:01"), any_time, quiet("12:01-12:02"), any_time, any_time, any_time]
  var cluster = Cluster(hours, cap, Layout { workers: 3, inboxes: 2, portion_size: 2 }, now)
  var arrivals = Map<Follower, Moment>(), opted_out = Set<Follower>()
  for _ in 0..1000 {
    now += 1ms * rng.below(400)
    sent = cluster.messages_sent
    match rng.below(100) {
      0 => {
        follower = 3 + rng.below(2)
        cluster.opt_out(follower)
        if not arrivals.has(follower) { opted_out.add(follower) }
      }
      1..=4 => cluster.crash(rng.below(3), now)
      5..=14 => _ = cluster.step_coordinator(now)
      15..=44 => _ = cluster.step_worker(rng.below(3), now)
      45..=64 => if sent > 0 { _ = cluster.deliver(rng.below(sent), now) }
      else => if sent > 0 { _ = cluster.deliver(sent - 1 - rng.below(min(sent, 3)), now) }
    }

    ledger = cluster.coordinator.ledger
    for follower, status in ledger.statuses {
      if cluster.delivery(follower) is some(delivery) {
        expect delivery.at == arrivals.get_or_insert(follower, now)
        expect not opted_out.has(follower) and status is :held(_) | :delivered
      } else {
        expect status != :delivered and not arrivals.has(follower)
      }
    }

    expect arrivals.size <= cap
  }

  if arrivals.get(0) is some(arrival) { expect arrival >= at("12:01") }
  if arrivals.get(2) is some(arrival) { expect not at("12:01") <= arrival < at("12:02") }

  // Whatever state that has left, one worker can finish the campaign.
  cluster.run_calmly(now, 30s)
  expect cluster.coordinator.ledger.is_finished() and cluster.workers[0].due() is none
}

test "an offer that was sent in time is refused if it arrives at the deadline" {
  var cluster = Cluster([any_time], 1, one_at_a_time, noon, ends_at: at("12:01"))
  cluster.ask(0, noon)
  offer = cluster.step_worker(0, noon)
  _ = cluster.pass_on(offer, at("12:01"))
  cluster.run_calmly(at("12:01"), 1s)
  ledger = cluster.coordinator.ledger
  expect cluster.delivery(0) is none and ledger.last_status(0) == :missed and not ledger.is_full()
}
