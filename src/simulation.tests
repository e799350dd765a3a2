import ./account { outcome_of }
import ./clock { DailyHours }
import ./helpers { SparePlaces, at, hours }

const start = at("20:59") + 59s

// A portion has to be this large for a slow worker to run out of time.
const small = Layout { workers: 3, inboxes: 2, portion_size: 20 }

const storm = Faults {
  loss: 20,
  duplicates: 20,
  delays: 20,
  outages: 20,
  slowdowns: 30,
  crashes: 30,
}

// These quiet hours begin or end while the campaign is busy. The minutes are counted from midnight.
table Habit    | quiet: Str?   | from: Int | to: Int {
  sleepless    | none          | 0         | 0
  early_night  | "21:00-08:00" | 1260      | 480
  evening_nap  | "20:00-21:00" | 1200      | 1260
  short_nap    | "21:00-21:01" | 1260      | 1261
  seldom_awake | "09:01-09:00" | 541       | 540
}

data Subject { habit: Habit, opts_out_after: u8?, has_consented: Bool = false }

// Sending hours, counted in the same way. Some leave a habit one open minute, or none.
table Shift | sending: Str? | from: Int | minutes: Int {
  all_day   | none          | 0         | 1440
  daytime   | "08:00-21:00" | 480       | 780
  overnight | "21:00-08:01" | 1260      | 661
  brief     | "21:00-21:01" | 1260      | 1
}

table Cutoff        | minutes_after_nine: Int? {
  endless           | none
  at_once           | 0
  soon              | 1
  morning           | 660
  just_past_morning | 661
  next_week         | 10_080
}

data Terms { shift: Shift = :all_day, cutoff: Cutoff = :endless }

fn Terms.ends_at(self) -> Moment? { at("21:00") + 1m * (try @cutoff.minutes_after_nine) }

fn Subject.opts_out_at(self) -> Moment? { start + 100ms * Int(try @opts_out_after) }

fn Subject.is_asleep(self, now: Moment) -> Bool {
  var minute = @habit.from
  while minute != @habit.to {
    if minute == now.seconds() / 60 % 1440 { return true }
    minute = (minute + 1) % 1440
  }

  false
}

fn Terms.allows(self, subject: Subject, now: Moment) -> Bool {
  minute = now.seconds() / 60
  if @cutoff.minutes_after_nine is some(minutes) and minute >= 1260 + minutes { return false }
  habit = subject.habit
  (minute - habit.from).floor_mod(1440) >= (habit.to - habit.from).floor_mod(1440)
    and (subject.has_consented or (minute - @shift.from).floor_mod(1440) < @shift.minutes)
}

fn Terms.leaves_a_chance(self, subject: Subject, now: Moment) -> Bool {
  for minutes in 0..1440 {
    if @allows(subject, now + 1m * minutes) { return true }
  }

  false
}

fn Terms.could_still_reach(self, subject: Subject, now: Moment) -> Bool {
  if subject.opts_out_at() is some(time) and time <= now { return false }
  @leaves_a_chance(subject, now)
}

fn campaign_of(subjects: [Subject], cap: Size, terms: Terms = Terms {}) -> Campaign {
  var audience = Map<Text, Person>()
  for number, subject in subjects {
    quiet: DailyHours? = subject.habit.quiet.map(text => hours(text))
    audience["{number}"] = Person {
      quiet,
      has_consented: subject.has_consented,
      opts_out_at: subject.opts_out_at(),
    }
  }

  Campaign {
    starts_at: start,
    cap,
    audience,
    listings: subjects.size,
    sending_hours: terms.shift.sending.map(text => hours(text)),
    ends_at: terms.ends_at(),
  }
}

// Runs to the end, and judges by what the inboxes hold.
fn run_and_audit(
  subjects: [Subject],
  cap: Size,
  layout: Layout,
  faults: Faults,
  seed: u64,
  terms: Terms = Terms {},
  reserved: Set<Follower> = Set(),
) -> Simulation {
  campaign = Campaign { ..campaign_of(subjects, cap, terms), reserved }
  var simulation = Simulation(campaign, layout, faults, seed)
  var arrivals = Map<Follower, Moment>()
  var portions = 0, held = 0, last_held_at = start
  while simulation.next() is some(happening) {
    coordinator = simulation.cluster.coordinator
    if coordinator.last_portion > portions and terms.ends_at() is some(end) {
      expect simulation.now < end
    }

    if held > 0 { last_held_at = simulation.now }
    portions = coordinator.last_portion
    held = coordinator.ledger.held

    :received(:offer(ticket)) = happening else continue
    delivery = simulation.cluster.delivery(ticket.follower) else continue
    expect delivery.at == arrivals.get_or_insert(ticket.follower, simulation.now)
    owed = reserved.count(
      each => not arrivals.has(each) and terms.could_still_reach(subjects[each], simulation.now)
    )
    expect arrivals.size + owed <= cap
  }

  finished_at = simulation.finished_at else panic("the campaign never finished")
  expect simulation.cluster.in_flight.is_empty()
  var was_waiting_in_hope = false
  for follower, subject in subjects {
    outcome = outcome_of(campaign, simulation, follower)
    if outcome == :over_cap { expect arrivals.size == cap and not reserved.has(follower) }
    if outcome == :out_of_time { expect arrivals.size < cap or reserved.has(follower) }
    match simulation.cluster.coordinator.ledger.last_status(follower) {
      :delivered => {
        arrival = arrivals[follower]
        expect arrival <= finished_at and not subject.is_asleep(arrival)
        expect terms.allows(subject, arrival)
        if subject.opts_out_at() is some(time) { expect arrival < time }
      }
      :opted_out => {
        expect not arrivals.has(follower)
        expect subject.opts_out_at() is some(time) and time <= finished_at
      }
      else => {
        expect not arrivals.has(follower)
        is_owed_a_place = reserved.has(follower) and subject.opts_out_after != 0
        if arrivals.size == cap and not is_owed_a_place { continue }
        expect not terms.leaves_a_chance(subject, finished_at)
        if arrivals.size < cap and terms.allows(subject, finished_at - 1us) {
          was_waiting_in_hope = true
        }
      }
    }
  }

  // It ends as the last share comes back, or else as the last chance passes.
  expect finished_at == last_held_at or was_waiting_in_hope
  simulation
}

fn run_calmly(campaign: Campaign) -> Simulation {
  var simulation = Simulation(campaign, small, Faults {}, seed: 1)
  while simulation.next() is not none {}
  simulation
}

fn crowd(size: Size) -> List<Subject> {
  List.filled_by(size, number => Subject {
    habit: Habit.all[number % Habit.all.size],
    opts_out_after: if number % 7 == 0 { u8(number % 256) } else { none },
    has_consented: number % 3 == 0,
  })
}

type Few = Int where 1 <= it <= 4
type Several = Int where 1 <= it <= 30

test "any campaign finishes and keeps the rules, in calm or storm" (
  subjects: List<Subject>,
  cap: u8,
  sizes: (Few, Few, Several),
  is_stormy: Bool,
  seed: u64,
) {
  layout = Layout { workers: sizes.0, inboxes: sizes.1, portion_size: sizes.2 }
  _ = run_and_audit(subjects, cap, layout, if is_stormy { storm } else { Faults {} }, seed)
}

test "a crowd in a storm keeps the rules, with a tight cap or a loose one" {
  cap = each(180, 255, 300)
  runs = List.filled_by(20, seed => run_and_audit(crowd(300), cap, small, storm, u64(seed)))

  // Each path is a matter of chance, but the storms would show little if they seldom took it.
  expect runs.count(run => run.cluster.coordinator.tally.set_aside > 0) >= 10
  expect runs.count(run => run.cluster.coordinator.tally.handed_off > 0) >= 10
  expect runs.count(run => run.cluster.coordinator.tally.uncertain > 0) >= 10
  expect runs.count(run => run.mishaps.crashes > 0) >= 10
}

test "a campaign finishes with any one fault at its worst" {
  faults = each(
    Faults { loss: 90 },
    Faults { duplicates: 90 },
    Faults { delays: 90 },
    Faults { outages: 90 },
    Faults { slowdowns: 90 },
    Faults { crashes: 90 },
  )
  _ = run_and_audit(crowd(30), 22, small, faults, seed: 1)
}

test "with no faults, nothing is uncertain or handed off, and the workers share the load" {
  awake = List.filled(600, Subject { habit: :sleepless, opts_out_after: none })
  simulation = run_and_audit(awake, 600, Layout { ..small, portion_size: 100 }, Faults {}, seed: 1)
  tally = simulation.cluster.coordinator.tally
  expect tally.uncertain == 0 and tally.handed_off == 0

  // One worker would take six seconds.
  expect simulation.finished_at is some(time) and time < start + 2.5s
}

test "an opt-out stops an offer that arrives at the same moment, but not one that came just before" {
  var campaign = campaign_of([Subject { habit: :sleepless, opts_out_after: none }], cap: 1)
  arrival = (run_calmly(campaign).cluster.delivery(0) else panic("nothing stops it")).at

  campaign.audience["0"].opts_out_at = arrival
  expect run_calmly(campaign).cluster.delivery(0) is none
  campaign.audience["0"].opts_out_at = arrival + 1us
  expect run_calmly(campaign).cluster.delivery(0)?.at == arrival
}

test "workers crash even in portions where everyone is asleep" {
  sleepers = List.filled(2000, Subject { habit: :seldom_awake, opts_out_after: none })
  var simulation = Simulation(campaign_of(sleepers, 2000), small, Faults { crashes: 90 }, seed: 1)

  // A hundred portions go out before anyone wakes.
  while simulation.cluster.coordinator.last_portion <= 100 { expect simulation.next() is not none }
  expect 80 <= simulation.mishaps.crashes < 100
}

// Allows six standard deviations, and four more mishaps for the long tail of a rare one. Luck alone
// all but never goes beyond that.
fn is_near_rate(count: Int, tries: Int, chance: network.Percent) -> Bool {
  if chance == 0 { return count == 0 }
  rate = F64(chance) / 100.0
  expected = rate * F64(tries)
  (F64(count) - expected).abs() <= 6.0 * (expected * (1.0 - rate)).sqrt() + 4.0
}

test "workers slow down and crash as often as was asked, whoever is in their portions" (
  kinds: (Subject, Subject),
  portion_size: Several,
  slowdowns: network.Percent,
  crashes: network.Percent,
  seed: u64,
) {
  subjects =
    List.filled_by(100 * portion_size, number => if number % 3 == 0 { kinds.0 } else { kinds.1 })
  campaign = campaign_of(subjects, subjects.size)
  var simulation =
    Simulation(campaign, Layout { ..small, portion_size }, Faults { slowdowns, crashes }, seed)
  while simulation.next() is not none {}

  portions = simulation.cluster.coordinator.last_portion
  expect is_near_rate(simulation.mishaps.slowdowns, portions, slowdowns)
  expect is_near_rate(simulation.mishaps.crashes, portions, crashes)
}

test "any campaign keeps to its sending hours and its deadline, and ends on time" (
  subjects: List<Subject>,
  cap: u8,
  terms: Terms,
  sizes: (Few, Few, Several),
  is_stormy: Bool,
  seed: u64,
) {
  layout = Layout { workers: sizes.0, inboxes: sizes.1, portion_size: sizes.2 }
  _ = run_and_audit(subjects, cap, layout, if is_stormy { storm } else { Faults {} }, seed, terms)
}

test "a crowd in a storm keeps to each kind of sending hours and deadline" {
  terms = Terms { shift: each(Shift.all), cutoff: each(Cutoff.all) }
  for seed in 0..3 {
    _ = run_and_audit(crowd(300), 255, small, storm, u64(seed), terms)
  }
}

test "any campaign keeps a place for each reserved person whom it could still reach" (
  people: List<(Subject, Bool)>,
  spare_places: SparePlaces,
  terms: Terms,
  sizes: (Few, Few, Several),
  is_stormy: Bool,
  seed: u64,
) {
  var reserved = Set<Follower>()
  for follower, (_, is_reserved) in people {
    if is_reserved { reserved.add(follower) }
  }

  subjects = people.map(((subject, _)) => subject)
  layout = Layout { workers: sizes.0, inboxes: sizes.1, portion_size: sizes.2 }
  faults = if is_stormy { storm } else { Faults {} }
  _ = run_and_audit(subjects, reserved.size + spare_places, layout, faults, seed, terms, reserved)
}

test "a crowd in a storm can't take the places of those who are listed last" {
  terms = Terms { shift: each(Shift.all), cutoff: each(Cutoff.all) }
  reserved = Set.of(List.filled_by(15, number => Follower(85 + number)))
  _ = run_and_audit(crowd(100), each(15, 30), small, storm, 1, terms, reserved)
}

test "reserving people who opted out before the start costs nobody a delivery, or any time" (
  people: List<(Subject, Bool)>,
  habits_of_gone: [Habit; 2],
  terms: Terms,
  is_stormy: Bool,
  seed: u64,
) {
  var subjects = habits_of_gone.map(habit => Subject { habit, opts_out_after: 0 })
  var willing = Set<Follower>()
  for (subject, is_reserved) in people {
    if is_reserved and subject.opts_out_after != 0 { willing.add(subjects.size) }
    subjects.push(subject)
  }

  reserved = willing.union(Set.of([0, 1]))
  faults = if is_stormy { storm } else { Faults {} }
  with_them = run_and_audit(subjects, reserved.size, small, faults, seed, terms, reserved)
  without = run_and_audit(subjects, reserved.size, small, faults, seed, terms, willing)
  for follower in 0..subjects.size {
    expect with_them.cluster.delivery(follower)?.at == without.cluster.delivery(follower)?.at
  }
}
