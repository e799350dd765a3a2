// Makes up a campaign of any size. It starts just before most quiet hours do, so that people fall
// asleep while it runs.
import random
import ./clock { DailyHours, Minute, TimeOfDay }
import ./form { Form, Name }
import ./network { roll }

const given_names: List<Text> = ["민준", "서연", "지우", "도윤", "하윤", "시우", "유나", "은우"]

fn on_the_hour(hour: Int) -> TimeOfDay { TimeOfDay { minute: Minute(hour * 60) } }

fn made_up_quiet_hours(edit rng: random.Rng) -> DailyHours {
  // A few people work nights.
  (from, to) = if roll(edit rng, 5) { (9, 16) } else { (rng.between(20, 22), rng.between(6, 8)) }
  DailyHours { from: on_the_hour(from), to: on_the_hour(to) }
}

pub fn make(followers: Size, cap: Size, seed: u64) -> Form {
  var rng = random.new(seed)
  var regulars = List<Name>(), coupon_club = List<Name>(), newcomers = List<Name>()
  var quiet_hours = Map<Text, DailyHours>(), opt_outs = Map<Text, Size>()
  for number in 1..=followers {
    name: Name = "{given_names[rng.below(given_names.size)]}{number}"
    if roll(edit rng, 70) { regulars.push(name) } else { newcomers.push(name) }
    if roll(edit rng, 40) { coupon_club.push(name) }
    if roll(edit rng, 60) { quiet_hours[name] = made_up_quiet_hours(edit rng) }
    if roll(edit rng, 5) {
      opt_outs[name] = if roll(edit rng, 50) { 0 } else { rng.below(600) }
    }
  }

  Form {
    starts_at: TimeOfDay { minute: 20 * 60 + 59 },
    cap,
    lists: Map.of_pairs([
      ("regulars", regulars),
      ("coupon_club", coupon_club),
      ("newcomers", newcomers),
    ]),
    quiet_hours,
    opt_outs,
  }
}
