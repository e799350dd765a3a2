#!/bin/sh
# Runs a small campaign through the built program, $PROGRAM. It starts in an empty folder.
set -eu

cat > campaign.json <<'END'
{
  "starts_at": "22:00",
  "cap": 2,
  "lists": {"vip": ["민준", "서연"], "all": ["서연", "지우", "민준", "도윤"]},
  "quiet_hours": {"서연": "21:00-08:00", "도윤": "21:00-09:00"},
  "opt_outs": {"지우": 0}
}
END
printf '민준\tdelivered\n서연\tdelivered\n지우\topted out\n도윤\tover the cap\n' > expected

"$PROGRAM" run campaign.json --followers --loss 30 --crashes 50 > out
head -n 4 out | cut -f 1,2 | diff expected -

code=0
echo '{' | "$PROGRAM" run - 2> err || code=$?
test "$code" = 1
grep -q 'invalid campaign' err
