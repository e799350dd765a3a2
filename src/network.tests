import ./helpers { noon }

test "with no faults, a message arrives once and soon" (seed: u64) {
  var network = Network(Faults {}, seed)
  (time, copy_time) = network.plan_trip()
  expect 2ms <= time <= 40ms and copy_time is none
  expect not network.drops(:coordinator, :inbox(0), noon)
}

test "each fault happens about as often as was asked" {
  var network = Network(Faults { loss: 10, duplicates: 20, delays: 30 }, seed: 1)
  var lost = 0, repeated = 0, late = 0
  for _ in 0..10_000 {
    (time, copy_time) = network.plan_trip()
    if network.drops(:worker(0), :inbox(0), noon) { lost += 1 }
    if copy_time is not none { repeated += 1 }
    if time > 40ms { late += 1 }
  }

  expect 900 < lost < 1100 and 1850 < repeated < 2150 and 2800 < late < 3200
}

test "an outage cuts one node off both ways for its whole stretch" {
  var network = Network(Faults { outages: 50 }, seed: 1), alone = 0
  for stretch in 0..1000 {
    start = noon + 10s * stretch
    is_down = network.drops(:worker(0), :inbox(0), start)
    expect network.drops(:inbox(0), :worker(1), start + 9.9s) == is_down
    if is_down and not network.drops(:worker(0), :inbox(1), start) { alone += 1 }
  }

  expect 200 < alone < 300
}
