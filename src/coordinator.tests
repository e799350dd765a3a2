import ./helpers { any_time, at, no_time, noon, quiet, sending, ticket }

// There are five followers, in portions of two. Follower 1 sleeps until 13:00.
fn five_followers(cap: Size) -> Coordinator {
  Coordinator(
    [any_time, quiet("11:00-13:00"), any_time, any_time, any_time],
    cap,
    portion_size: 2,
    now: noon,
  )
}

fn Coordinator.hear(
  edit self,
  worker: WorkerId,
  portion: PortionId = 0,
  progress: List<(Follower, Progress)> = [],
  now: Moment = noon,
) -> Message {
  @on_report(Report { worker, portion, progress: Map.of_pairs(progress) }, now)
}

fn granted(reply: Message) -> List<Follower> {
  if reply is :grant(grant) { grant.recipients.map(recipient => recipient.follower) } else { [] }
}

fn Coordinator.checks(edit self, now: Moment) -> List<Follower> {
  var followers = List<Follower>()
  while @due() is some(due) and due <= now {
    if @step(now) is some(checked) { followers.push(checked.follower) }
  }

  followers.sorted()
}

test "portions go out in list order until the cap is all lent" {
  var coordinator = five_followers(cap: 3)
  expect granted(coordinator.hear(0)) == [0, 1]
  expect granted(coordinator.hear(1)) == [2]
  expect coordinator.hear(2) == :rest(2, noon + poll_time)
}

test "a lost grant is sent again" {
  var coordinator = five_followers(cap: 5)
  first = coordinator.hear(0)
  expect coordinator.hear(0) == first and coordinator.ledger.held == 2
}

test "a slow worker steps aside, and its leftovers go to the next one" {
  var coordinator = five_followers(cap: 5)
  _ = coordinator.hear(0)
  expect coordinator.hear(0, 1, [(0, :unsent), (1, :set_aside)]) == :rest(0, noon + step_aside_time)
  expect granted(coordinator.hear(1)) == [0, 2]
}

test "workers rest until the last sleeper wakes, and are then dismissed" {
  var coordinator = Coordinator([quiet("11:00-13:00")], cap: 1, portion_size: 2, now: noon)
  _ = coordinator.hear(0)
  expect coordinator.hear(0, 1, [(0, :set_aside)]) == :rest(0, at("13:00"))
  expect granted(coordinator.hear(0, 1, now: at("13:00"))) == [0]
  expect coordinator.hear(0, 2, [(0, :answered(:delivered))], at("13:00")) == :dismiss(0)
}

test "a silent worker's tickets hold their share until the inboxes answer" {
  var coordinator = five_followers(cap: 2)
  _ = coordinator.hear(0)
  expect coordinator.checks(noon + 1s) == []
  later = noon + 1m
  expect coordinator.checks(later) == [0, 1]
  expect coordinator.hear(1, now: later) == :rest(1, later + poll_time)

  coordinator.on_finding(ticket(1, 0), :canceled, later)
  expect coordinator.checks(later + retry_time) == [1]
  expect granted(coordinator.hear(1, now: later)) == [0]
}

test "a worker that comes back from a crash has its tickets checked at once" {
  var coordinator = five_followers(cap: 5)
  _ = coordinator.hear(0)
  expect granted(coordinator.hear(0, 1)) == [2, 3]
  expect coordinator.checks(noon) == [0, 1]
}

test "a report that comes after its lease ran out leaves the worker's next lease alone" {
  var coordinator = five_followers(cap: 5)
  _ = coordinator.hear(0)
  later = noon + 1m
  expect coordinator.checks(later) == [0, 1]
  second = coordinator.hear(0, now: later)
  expect granted(second) == [2, 3]

  expect coordinator.hear(0, 1, [(0, :answered(:delivered)), (1, :uncertain)], later) == second
  expect coordinator.checks(later + retry_time) == [1]
  expect coordinator.checks(later + 1m) == [1, 2, 3]
  expect coordinator.tally == Tally { uncertain: 4 }
}

test "a repeated report is only counted once" {
  var coordinator =
    Coordinator([any_time, quiet("11:00-13:00"), any_time], cap: 3, portion_size: 3, now: noon)
  _ = coordinator.hear(0)
  for _ in 0..2 {
    _ = coordinator.hear(0, 1, [(0, :unsent), (1, :set_aside), (2, :uncertain)])
  }

  expect coordinator.checks(noon) == [2]
  expect coordinator.tally == Tally { set_aside: 1, handed_off: 1, uncertain: 1 }
}

test "a sleeper who has woken goes ahead of those who were listed later" {
  var coordinator = five_followers(cap: 5)
  _ = coordinator.hear(0)
  _ = coordinator.hear(0, 1, [(0, :unsent), (1, :set_aside)])
  (now, expected) = each((at("13:00") - 1us, [0, 2]), (at("13:00"), [0, 1]))
  expect granted(coordinator.hear(1, now: now)) == expected
}

// The clock only moves on a wait, so news often comes between a lease's end and its first check.
type Move = report(u8, Progress) | ask(u8) | finding(u8, Verdict) | step | wait(seconds: u8)

test "the tally counts each ticket that was checked, once, and no others" (moves: List<Move>) {
  var coordinator = five_followers(cap: 5), now = noon, checked = Set<Ticket>()
  var grants = List<Grant>()
  if coordinator.hear(0) is :grant(grant) { grants.push(grant) }
  for move in moves {
    var reply: Message? = none
    match move {
      :report(choice, progress) => {
        grant = grants[choice % grants.size]
        news = grant.recipients.map(recipient => (recipient.follower, progress))
        reply = coordinator.hear(grant.worker, grant.portion, news, now)
      }
      :ask(choice) => reply = coordinator.hear(choice % 2, now: now)
      :finding(choice, verdict) => {
        grant = grants[choice % grants.size]
        coordinator.on_finding(grant.ticket(grant.recipients[0].follower), verdict, now)
      }
      :step => if coordinator.step(now) is some(asked) { checked.add(asked) }
      :wait(seconds) => now += 1s * seconds
    }

    if reply is some(:grant(grant)) { grants.push(grant) }
    expect coordinator.tally.uncertain == checked.size
  }
}

test "someone shut out by the sending hours comes back when they begin" {
  var coordinator = Coordinator([sending("18:00-02:00")], cap: 1, portion_size: 2, now: noon)
  expect granted(coordinator.hear(0)) == [0]
  expect coordinator.hear(0, 1, [(0, :set_aside)]) == :rest(0, at("18:00"))
  expect granted(coordinator.hear(0, 1, now: at("18:00"))) == [0]
}

test "someone with no open moment takes no share, and isn't waited for" {
  hours = [no_time, any_time, no_time, any_time, no_time]
  var coordinator = Coordinator(hours, cap: 5, portion_size: 2, now: noon)
  expect granted(coordinator.hear(0)) == [1, 3]
  _ = coordinator.hear(0, 1, [(1, :answered(:delivered)), (3, :uncertain)])
  coordinator.on_finding(ticket(1, 3), :delivered, noon)
  expect coordinator.ledger.is_finished()
  expect Coordinator([no_time], cap: 1, portion_size: 2, now: noon).ledger.is_finished()
}

test "a sleeper is only waited for if they wake before the deadline" {
  (ends_at, is_waited_for) = each((at("13:00"), false), (at("13:01"), true))
  coordinator = Coordinator([quiet("11:00-13:00")], 1, 2, noon, ends_at)
  expect coordinator.ledger.is_finished() != is_waited_for
}

test "no portion is granted from the deadline on, but uncertain sends are still resolved" {
  ends_at = at("12:01")
  var coordinator = Coordinator([any_time, any_time, any_time], 3, 1, noon, ends_at)
  expect granted(coordinator.hear(0, now: ends_at - 1us)) == [0]
  expect coordinator.hear(1, now: ends_at) == :rest(1, ends_at + poll_time)
  expect coordinator.checks(at("23:00")) == [0] and not coordinator.ledger.is_finished()

  coordinator.on_finding(ticket(1, 0), :delivered, at("23:00"))
  expect coordinator.ledger.last_status(0) == :delivered
  expect coordinator.ledger.last_status(each(1, 2)) == :missed and not coordinator.ledger.is_full()
}

test "a campaign ends as the last chance passes, even if no worker is heard from" {
  var coordinator = Coordinator([sending("08:00-12:02")], 1, 2, noon + 5s, ends_at: at("18:00"))
  expect coordinator.checks(at("12:02") - 1us) == [] and not coordinator.ledger.is_finished()
  expect coordinator.checks(at("12:02")) == [] and coordinator.ledger.is_finished()
  expect coordinator.due() is none
}

test "those who are reserved are first in line, in list order among themselves" {
  var coordinator =
    Coordinator(List.filled(6, any_time), 5, 2, noon, owed_a_place: Set.of([5, 2, 4]))
  expect granted(coordinator.hear(0)) == [2, 4]
  expect granted(coordinator.hear(1)) == [5, 0]

  // They're still first when they come back as leftovers.
  _ = coordinator.hear(1, 2, [(5, :unsent), (0, :unsent)])
  expect granted(coordinator.hear(2)) == [5, 0]
  expect granted(coordinator.hear(3)) == [1]
}

// The cap's one place is reserved for follower 1, who has been set aside until 13:00.
fn keeping_a_place() -> Coordinator {
  var coordinator = Coordinator(
    [any_time, sending("13:00-14:00")],
    1,
    2,
    noon,
    at("18:00"),
    owed_a_place: Set.of([1]),
  )
  expect granted(coordinator.hear(0)) == [1]
  expect coordinator.hear(0, 1, [(1, :set_aside)]) == :rest(0, at("13:00"))
  coordinator
}

test "a reserved sleeper gets their place on waking, and it moves on if they have opted out" {
  var coordinator = keeping_a_place()
  expect granted(coordinator.hear(0, 1, now: at("13:00"))) == [1]
  expect granted(coordinator.hear(0, 2, [(1, :answered(:opted_out))], at("13:00"))) == [0]
}

test "a reserved place moves on just as its owner's last chance passes" {
  var coordinator = keeping_a_place()
  (now, expected) = each((at("14:00") - 1us, [1]), (at("14:00"), [0]))
  expect granted(coordinator.hear(0, 1, now: now)) == expected
}

test "a reserved place is kept through a crash, and the check that follows" {
  var coordinator =
    Coordinator([any_time, quiet("12:01-13:00")], 1, 2, noon, owed_a_place: Set.of([1]))
  expect granted(coordinator.hear(0)) == [1]
  later = noon + 1m
  expect coordinator.checks(later) == [1]
  coordinator.on_finding(ticket(1, 1), :canceled, later)
  expect coordinator.hear(1, now: later) == :rest(1, at("13:00"))
}

test "no place is kept for someone who has no open moment before the deadline" {
  hours = [any_time, any_time, each(no_time, quiet("11:00-13:00"))]
  var coordinator = Coordinator(hours, 2, 2, noon, at("13:00"), owed_a_place: Set.of([1, 2]))
  expect granted(coordinator.hear(0)) == [1, 0]
}
