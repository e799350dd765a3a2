import ./audit { Cutoff, Habit, Plan, Shift, Subject, Terms, run_and_audit, start }
import ./helpers { SparePlaces }

// A portion has to be this large for a slow worker to run out of time.
const small = Layout { workers: 3, inboxes: 2, portion_size: 20 }

const storm = Faults {
  loss: 20,
  duplicates: 20,
  delays: 20,
  outages: 20,
  slowdowns: 30,
  crashes: 30,
}

fn run_calmly(campaign: Campaign) -> Simulation {
  var simulation = Simulation(campaign, small, Faults {}, seed: 1)
  while simulation.next() is not none {}
  simulation
}

fn crowd(size: Size) -> List<Subject> {
  List.filled_by(size, number => Subject {
    habit: Habit.all[number % Habit.all.size],
    opts_out_after: if number % 7 == 0 { u8(number % 256) } else { none },
    has_consented: number % 3 == 0,
  })
}

type Few = Int where 1 <= it <= 4
type Several = Int where 1 <= it <= 30

// How a generated campaign is run.
data Setup { workers: Few, inboxes: Few, portion_size: Several, is_stormy: Bool, seed: u64 }

fn Setup.audit(self, plan: Plan) {
  layout = Layout { workers: @workers, inboxes: @inboxes, portion_size: @portion_size }
  _ = run_and_audit(plan, layout, if @is_stormy { storm } else { Faults {} }, @seed)
}

test "any campaign finishes and keeps the rules, in calm or storm" (
  subjects: List<Subject>,
  cap: u8,
  setup: Setup,
) {
  setup.audit(Plan { subjects, cap })
}

test "any campaign keeps to its sending hours and its deadline, and ends on time" (
  subjects: List<Subject>,
  cap: u8,
  terms: Terms,
  setup: Setup,
) {
  setup.audit(Plan { subjects, cap, terms })
}

test "any campaign keeps a place for each reserved person whom it could still reach" (
  people: List<(Subject, Bool)>,
  spare_places: SparePlaces,
  terms: Terms,
  setup: Setup,
) {
  var reserved = Set<Follower>()
  for follower, (_, is_reserved) in people {
    if is_reserved { reserved.add(follower) }
  }

  subjects = people.map(((subject, _)) => subject)
  setup.audit(Plan { subjects, cap: reserved.size + spare_places, terms, reserved })
}

test "reserving people who opted out before the start costs nobody a delivery, or any time" (
  people: List<(Subject, Bool)>,
  habits_of_gone: [Habit; 2],
  terms: Terms,
  is_stormy: Bool,
  seed: u64,
) {
  var subjects = habits_of_gone.map(habit => Subject { habit, opts_out_after: 0 })
  var willing = Set<Follower>()
  for (subject, is_reserved) in people {
    if is_reserved and subject.opts_out_after != 0 { willing.add(subjects.size) }
    subjects.push(subject)
  }

  reserved = willing.union(Set.of([0, 1]))
  faults = if is_stormy { storm } else { Faults {} }
  plan = Plan { subjects, cap: reserved.size, terms, reserved }
  with_them = run_and_audit(plan, small, faults, seed)
  without = run_and_audit(Plan { ..plan, reserved: willing }, small, faults, seed)
  for follower in 0..subjects.size {
    expect with_them.cluster.delivery(follower)?.at == without.cluster.delivery(follower)?.at
  }
}

test "a crowd in a storm keeps the rules, with a tight cap or a loose one" {
  plan = Plan { subjects: crowd(300), cap: each(180, 255, 300) }
  runs = List.filled_by(20, seed => run_and_audit(plan, small, storm, u64(seed)))

  // Each path is a matter of chance, but the storms would show little if they seldom took it.
  expect runs.count(run => run.cluster.coordinator.tally.set_aside > 0) >= 10
  expect runs.count(run => run.cluster.coordinator.tally.handed_off > 0) >= 10
  expect runs.count(run => run.cluster.coordinator.tally.uncertain > 0) >= 10
  expect runs.count(run => run.mishaps.crashes > 0) >= 10
}

test "a crowd in a storm keeps to each kind of sending hours and deadline" {
  terms = Terms { shift: each(Shift.all), cutoff: each(Cutoff.all) }
  for seed in 0..3 {
    _ = run_and_audit(Plan { subjects: crowd(300), cap: 255, terms }, small, storm, u64(seed))
  }
}

test "a crowd in a storm can't take the places of those who are listed last" {
  terms = Terms { shift: each(Shift.all), cutoff: each(Cutoff.all) }
  reserved = Set.of(List.filled_by(15, number => Follower(85 + number)))
  plan = Plan { subjects: crowd(100), cap: each(15, 30), terms, reserved }
  _ = run_and_audit(plan, small, storm, seed: 1)
}

test "a campaign finishes with any one fault at its worst" {
  faults = each(
    Faults { loss: 90 },
    Faults { duplicates: 90 },
    Faults { delays: 90 },
    Faults { outages: 90 },
    Faults { slowdowns: 90 },
    Faults { crashes: 90 },
  )
  _ = run_and_audit(Plan { subjects: crowd(30), cap: 22 }, small, faults, seed: 1)
}

test "with no faults, nothing is uncertain or handed off, and the workers share the load" {
  awake = List.filled(600, Subject { habit: :sleepless, opts_out_after: none })
  plan = Plan { subjects: awake, cap: 600 }
  simulation = run_and_audit(plan, Layout { ..small, portion_size: 100 }, Faults {}, seed: 1)
  tally = simulation.cluster.coordinator.tally
  expect tally.uncertain == 0 and tally.handed_off == 0

  // One worker would take six seconds.
  expect simulation.finished_at is some(time) and time < start + 2.5s
}

test "an opt-out stops an offer that arrives at the same moment, but not one that came just before" {
  awake = Subject { habit: :sleepless, opts_out_after: none }
  var campaign = Plan { subjects: [awake], cap: 1 }.campaign()
  arrival = (run_calmly(campaign).cluster.delivery(0) else panic("nothing stops it")).at

  campaign.audience["0"].opts_out_at = arrival
  expect run_calmly(campaign).cluster.delivery(0) is none
  campaign.audience["0"].opts_out_at = arrival + 1us
  expect run_calmly(campaign).cluster.delivery(0)?.at == arrival
}

test "workers crash even in portions where everyone is asleep" {
  sleepers = List.filled(2000, Subject { habit: :seldom_awake, opts_out_after: none })
  campaign = Plan { subjects: sleepers, cap: 2000 }.campaign()
  var simulation = Simulation(campaign, small, Faults { crashes: 90 }, seed: 1)

  // A hundred portions go out before anyone wakes.
  while simulation.cluster.coordinator.last_portion <= 100 { expect simulation.next() is not none }
  expect 80 <= simulation.mishaps.crashes < 100
}

// Allows six standard deviations, and four more mishaps for the long tail of a rare one. Luck alone
// all but never goes beyond that.
fn is_near_rate(count: Int, tries: Int, chance: network.Percent) -> Bool {
  if chance == 0 { return count == 0 }
  rate = F64(chance) / 100.0
  expected = rate * F64(tries)
  (F64(count) - expected).abs() <= 6.0 * (expected * (1.0 - rate)).sqrt() + 4.0
}

test "workers slow down and crash as often as was asked, whoever is in their portions" (
  kinds: (Subject, Subject),
  portion_size: Several,
  slowdowns: network.Percent,
  crashes: network.Percent,
  seed: u64,
) {
  subjects =
    List.filled_by(100 * portion_size, number => if number % 3 == 0 { kinds.0 } else { kinds.1 })
  campaign = Plan { subjects, cap: subjects.size }.campaign()
  var simulation =
    Simulation(campaign, Layout { ..small, portion_size }, Faults { slowdowns, crashes }, seed)
  while simulation.next() is not none {}

  portions = simulation.cluster.coordinator.last_portion
  expect is_near_rate(simulation.mishaps.slowdowns, portions, slowdowns)
  expect is_near_rate(simulation.mishaps.crashes, portions, crashes)
}
