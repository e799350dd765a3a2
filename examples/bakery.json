{
  "starts_at": "20:59",
  "cap": 6,
  "lists": {
    "regulars": ["minjun", "seoyeon", "jiwoo", "doyun"],
    "coupon_club": ["jiwoo", "hayoon", "minjun", "siwoo"],
    "newcomers": ["siwoo", "yuna", "eunwoo"]
  },
  "quiet_hours": {
    "seoyeon": "20:00-07:00",
    "doyun": "20:30-09:00",
    "hayoon": "21:00-08:00"
  },
  "opt_outs": {"jiwoo": 0, "yuna": 10}
}
