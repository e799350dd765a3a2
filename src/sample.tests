import json
import ./form { read_campaign, to_campaign }

test "a sample reads back, with as many followers as were asked for" (followers: u8, seed: u64) {
  campaign = read_campaign(json.encode(make(followers, 5, seed)))
  expect campaign.audience.size == followers and campaign.cap == 5
}

test "a sample has overlaps, quiet hours and opt-outs" {
  form = make(200, 100, seed: 1)
  expect to_campaign(form).listings > 200 and form.quiet_hours.size > 0 and form.opt_outs.size > 0
}
