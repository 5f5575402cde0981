#!/bin/sh
# Runs each command of the built program, $PROGRAM, on a million testers.
set -eu

awk 'BEGIN {
  print "id,status"
  for (n = 0; n < 1000000; n++) print "tester-" n "," (n % 1000 ? "existing" : "protected")
}' > testers
cat > plan <<'END'
{
  "stages": ["pilot", "wide", "final"],
  "trials": [
    {"name": "dark-mode", "old_percent": 20, "percents": [20, 50, 90]},
    {"name": "tabs", "old_percent": 10, "percents": [10, 60, 100]},
    {"name": "sidebar", "old_percent": 0, "percents": [5, 40, 0]}
  ],
  "exclusive": [
    {"name": "layout", "trials": [{"name": "tabs", "weight": 60}, {"name": "sidebar", "weight": 40}]}
  ]
}
END
sed 's/10, 60, 100/10, 50, 100/' plan > live
for command in compare changes members exceptions; do
  "$PROGRAM" "$command" plan testers --out "$command"
  "$PROGRAM" "$command" plan testers --in-use live --at wide --out checked
  cmp "$command" checked
done

# The old 20% was nearly 60%. Every new group is within 0.3 points of its plan.
awk '$1 == "dark-mode" && $2 == "(old)" && $4 + 0 > 50 { found = 1 } END { exit !found }' compare
test "$(awk 'NF == 8 && $3 ~ /%/ && ($3 - $4) ^ 2 < 0.09' compare | wc -l)" -eq 9

# Each column of the comparison adds up to the number of rows in its list.
total() { awk -v column="$1" 'NF == 8 && $3 ~ /%/ { sum += $column } END { print sum }' compare; }
test "$(total 5)" -eq "$(grep -c ,tester- members)"
test "$(total 6)" -eq "$(grep -c ',joins$' changes)"
test "$(total 7)" -eq "$(grep -c ',leaves$' changes)"
test "$(total 8)" -eq "$(grep -c ,tester- exceptions)"

# After the move from the old module, people only leave the trial that was lowered.
test "$(grep ',leaves$' changes | grep -vc -e '^pilot,' -e '^final,sidebar,')" -eq 0

# Nobody has both of the exclusive trials at one stage.
test -z "$(grep -E ',(tabs|sidebar),' members | cut -d, -f1,3 | LC_ALL=C sort | uniq -d)"

# Dark-mode's carry is near the share that has it today, and that of tabs is far below.
sed -e 's/\[20, 50, 90\]/[20, 60, 90], "carry": 60/' -e 's/\[10, 60, 100\]/&, "carry": 10/' \
  plan > carried
cp carried live
for command in compare changes members exceptions; do
  "$PROGRAM" "$command" carried testers --in-use live --at wide --out "$command"
done
test "$(total 5)" -eq "$(grep -c ,tester- members)"
test "$(total 8)" -eq "$(grep -c ,tester- exceptions)"
test -z "$(grep -E ',(tabs|sidebar),' members | cut -d, -f1,3 | LC_ALL=C sort | uniq -d)"

# At its carry, each trial has just today's testers. Dark-mode stays within a point of its plan.
figure() { awk -v trial="$1" -v stage="$2" "\$1 == trial && \$2 == stage { print \$$3 }" compare; }
test "$(grep -c -e '^pilot,tabs,' -e '^pilot,dark-mode,.*,joins$' changes)" -eq 0
test "$(figure dark-mode wide 5)" -eq "$(figure dark-mode '(old)' 5)"
test "$(awk 'NF == 8 && $1 == "dark-mode" && ($3 - $4) ^ 2 < 1' compare | wc -l)" -eq 3

# One tester in ten is staff, and the exclusive trials take turns.
sed 's/7,existing$/7,staff/' testers > with-staff
sed -e 's/10, 60, 100/10, 0, 100/' -e 's/5, 40, 0/0, 40, 0/' carried > turns
cp turns live
for command in compare changes members exceptions; do
  "$PROGRAM" "$command" turns with-staff --in-use live --at wide --out "$command"
done
test "$(head -n 1 compare)" = 'testers: 0 new, 899000 existing, 1000 protected, 100000 staff'
test "$(total 5)" -eq "$(grep -c ,tester- members)"
test "$(total 8)" -eq "$(grep -c ,tester- exceptions)"

# Staff have the six that are above 0%, and everyone else has what they would without staff.
test "$(grep -c '7$' members)" -eq 600000
"$PROGRAM" members turns testers | grep -v '7$' > others
grep -v '7$' members | cmp - others

# However many conflicts there are, a refusal names each one, in order.
sed 's/,existing$/,protected/' testers > all-protected
sed -E 's/"old_percent": [0-9]+/"old_percent": 100/' plan > all-had-both
exit_code=0
"$PROGRAM" exceptions all-had-both all-protected > out 2> refusal || exit_code=$?
test "$exit_code" -eq 1
test ! -s out
awk -F, '
  NR > 1 {
    print "betagroups: " $1 " is protected, and has both tabs and sidebar today," \
      " which the plan makes exclusive"
  }
  END { print "betagroups: the plan is refused" }
' testers | cmp - refusal
