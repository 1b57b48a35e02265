#!/bin/sh
# Runs the built program, $PROGRAM, on the made-up home, whose true bends are known.
set -eu

make_home="$(dirname "$0")/../examples/home.py"

# Checks that the report's bends are each within $1 degrees of the truth.
expect_true_bends() {
  awk -v within="$1" '
    BEGIN { split("15.5 21.0 14.0 22.5", truth) }
    / starts / { off = $4 - truth[++count]; if (off > within || -off > within) wrong = 1 }
    END { exit wrong || count != 4 }
  ' report || { cat report; exit 1; }
}

# The README's example.
python3 "$make_home" > home.csv
"$PROGRAM" home.csv --change 2025-07-01 --svg home.svg > report
expect_true_bends 0.5
grep -q '^In the same weather, the home used .* less' report

# The chart is well-formed, and has a marker for each of the 730 days that the note doesn't count.
python3 - <<'END'
import re
import xml.etree.ElementTree as tree

chart = tree.parse("home.svg").getroot()
excluded = int(re.search(r"Excluded (\d+) days", "".join(chart.itertext()))[1])
markers = [shape for shape in chart if shape.get("class", "").startswith("day ")]
assert excluded > 0 and len(markers) + excluded == 730, (len(markers), excluded)
END

# The same rows give the same report backward, and through a pipe.
{ head -n 1 home.csv; tail -n +2 home.csv | sort -r; } |
  "$PROGRAM" /dev/stdin --change 2025-07-01 | diff report -

# The table can't replace the chart through a link, even before the chart exists.
ln -s new.svg link.csv
status=0
"$PROGRAM" home.csv --change 2025-07-01 --svg new.svg --days link.csv 2> error || status=$?
test "$status" = 2
test ! -e new.svg
grep -q -e "--days names the chart's file" error

# The table goes through a pipe while the chart is saved.
"$PROGRAM" home.csv --change 2025-07-01 --svg new.svg --days /dev/fd/3 3>&1 > report | cat > days.csv
test "$(wc -l < days.csv)" -eq 731
cmp home.svg new.svg

# A century of hours.
python3 "$make_home" 18250 > century.csv
"$PROGRAM" century.csv --change 2025-07-01 --svg century.svg > report
expect_true_bends 0.15

# The same century, with 5,000 weekends skipped.
weekends=$(python3 -c '
from datetime import date, timedelta
for week in range(5000):
    saturday = date(1976, 1, 3) + timedelta(weeks=week)
    print(f"--skip {saturday}..{saturday + timedelta(1)}")
')
"$PROGRAM" century.csv --change 2025-07-01 --svg century.svg --days days.csv $weekends > report
expect_true_bends 0.15
grep -q '^Skipped 10,000 days ' report
test "$(grep -c ',skipped,' days.csv)" -eq 10000
test "$(grep -c ',used,' days.csv)" -eq "$(grep -c "class='day " century.svg)"
test "$(wc -l < days.csv)" -eq 36501

# The total counts After's days in the shared weather, and the chart has the same one.
total=$(sed -n 's/^  since the change: //p' report)
test "$(echo "${total#* over }" | tr -d ,)" = "$(grep -c ',after,used,.*,yes,[a-z]*$' days.csv) days"
grep -q -F "a day. Since the change: $total.<" century.svg
