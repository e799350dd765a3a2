import ./helpers { any_time, noon, quiet, sending, ticket }

// Follower 1 is asleep at noon.
fn grant(portion: PortionId) -> Grant {
  recipients: List<Recipient> = [
    Recipient { follower: 0, hours: any_time },
    Recipient { follower: 1, hours: quiet("11:00-13:00") },
    Recipient { follower: 2, hours: quiet("21:00-08:00") },
  ]
  Grant { worker: 0, portion, recipients, time_allowed: 2s }
}

fn busy_worker() -> Worker {
  var worker = Worker(0, noon)
  worker.on_grant(grant(1), noon)
  worker
}

fn report(portion: PortionId, progress: [Progress]) -> Message {
  var by_follower = Map<Follower, Progress>()
  for follower, each in progress { by_follower[follower] = each }
  :report(Report { worker: 0, portion, progress: by_follower })
}

test "a worker sets sleepers aside, and reports as soon as the rest are answered" {
  var worker = busy_worker()
  expect worker.step(noon) == :offer(ticket(1, 0))
  expect worker.step(noon) is none
  expect worker.step(noon) == :offer(ticket(1, 2))
  worker.on_receipt(ticket(1, 2), :opted_out)
  worker.on_receipt(ticket(1, 0), :delivered)
  expect worker.step(noon) == report(1, [:answered(:delivered), :set_aside, :answered(:opted_out)])
}

test "an unanswered offer is repeated" {
  var worker = busy_worker()
  for _ in 0..3 { _ = worker.step(noon) }
  expect worker.due() == noon + retry_time and worker.step(noon + 1ms) is none
  expect worker.step(noon + retry_time) == :offer(ticket(1, 0))
}

test "a slow worker hands off its leftovers, and never sends them" {
  var worker = busy_worker()
  expect worker.step(noon) == :offer(ticket(1, 0))
  expect worker.step(noon + 2s) == report(1, [:uncertain, :unsent, :unsent])
  worker.on_grant(grant(1), noon + 3s)
  expect worker.step(noon + 3s) == report(1, [:uncertain, :unsent, :unsent])
}

test "after a crash, a worker vouches for nothing and refuses a copy of its old grant" {
  var worker = busy_worker()
  expect worker.step(noon) == :offer(ticket(1, 0))
  worker.crash(back_at: noon + 5s)
  worker.on_grant(grant(1), noon + 5s)
  expect worker.step(noon + 5s) == report(1, [])
}

test "a receipt from an earlier portion says nothing of this one" {
  var worker = Worker(0, noon)
  worker.on_grant(grant(2), noon)
  expect worker.step(noon) == :offer(ticket(2, 0))
  worker.on_receipt(ticket(1, 0), :canceled)
  expect worker.step(noon + 2s) == report(2, [:uncertain, :unsent, :unsent])
}

test "an idle worker keeps asking until it's told to rest or to stop" {
  var worker = Worker(0, noon)
  expect worker.step(noon) == report(0, []) and worker.due() == noon + retry_time
  worker.on_rest(noon + 1h)
  expect worker.step(noon + 59m) is none and worker.step(noon + 1h) == report(0, [])
  worker.on_dismiss()
  expect worker.due() is none
}

test "someone whom the sending hours shut out is set aside like any sleeper" {
  var worker = Worker(0, noon)
  recipient = Recipient { follower: 0, hours: sending("13:00-21:00") }
  worker.on_grant(Grant { ..grant(1), recipients: [recipient] }, noon)
  expect worker.step(noon) is none and worker.step(noon) == report(1, [:set_aside])
}

test "a worker stops at the campaign's deadline, and hands back the rest" {
  var worker = Worker(0, noon)
  worker.on_grant(Grant { ..grant(1), ends_at: noon + 1s }, noon)
  expect worker.step(noon + 1s - 1us) == :offer(ticket(1, 0))
  expect worker.step(noon + 1s) == report(1, [:uncertain, :unsent, :unsent])

  worker.on_grant(Grant { ..grant(2), ends_at: noon + 1s }, noon + 2s)
  expect worker.step(noon + 2s) == report(2, [:unsent, :unsent, :unsent])
}
