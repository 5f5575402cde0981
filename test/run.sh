#!/bin/sh
# Tests the output and exit codes of the built program, $PROGRAM. It runs in an empty folder.
set -eu

# Runs a command, saves what it prints in the files out and err, and checks its exit code.
expect_exit() {
  expected_code=$1
  shift
  code=0
  "$@" > out 2> err || code=$?
  if [ "$code" != "$expected_code" ]; then
    echo "$*: expected exit code $expected_code, but got $code: $(cat err)"
    exit 1
  fi
}

expect_text() {
  grep -qF -- "$2" "$1" || { echo "expected '$2' in $1, but got: $(cat "$1")"; exit 1; }
}

echo '{"stages": ["pilot"], "trials": [{"name": "dark-mode", "old_percent": 20, "percents": [20]}]}' > plan
printf 'id,status\nann,existing\nbob,existing\n' > testers
printf 'stage,trial,tester\npilot,dark-mode,bob\n' > expected
expect_exit 0 "$PROGRAM" members plan testers
diff expected out

printf 'id,status\nann,protected\n' > testers
printf 'stage,trial,tester,exception\npilot,dark-mode,ann,include\n' > expected
expect_exit 0 "$PROGRAM" exceptions plan testers --out saved
diff expected saved

# An input isn't overwritten under another name.
ln -s testers soft-link
ln plan hard-link
for link in soft-link hard-link; do
  expect_exit 2 "$PROGRAM" exceptions plan testers --out "$link"
  expect_text err '--out names one of the inputs'
done

cp plan live
ln -s live live-link
expect_exit 2 "$PROGRAM" exceptions plan testers --in-use live --at pilot --out live-link
expect_text err '--out names one of the inputs'

# A plan isn't checked against itself under another name.
ln -s plan plan-link
ln -s . here
for name in "$PWD/plan" plan-link hard-link here/plan /dev/stdin; do
  expect_exit 2 "$PROGRAM" members plan testers --in-use "$name" --at pilot < plan
  expect_text err '--in-use names the plan itself: edit a copy'
  expect_exit 2 "$PROGRAM" members "$name" testers --in-use plan --at pilot < plan
  expect_text err '--in-use names the plan itself: edit a copy'
done

# The plan in use may come from a pipe.
cat plan | expect_exit 0 "$PROGRAM" exceptions plan testers --in-use /dev/stdin --at pilot
diff expected out

expect_exit 2 "$PROGRAM" members plan
expect_text err TESTERS

expect_exit 2 "$PROGRAM" members plan missing
expect_text err 'no such file or folder'

expect_exit 0 "$PROGRAM" --help
expect_text out usage

# The example in README.md is accepted, and is refused once Dev is protected or staff.
example="$(dirname "$0")/../example"
expect_exit 0 "$PROGRAM" compare "$example/plan.json" "$example/testers.csv"
sed 's/^dev,existing/dev,protected/' "$example/testers.csv" > testers
expect_exit 1 "$PROGRAM" compare "$example/plan.json" testers
expect_text err 'dev is protected, and has both tabs and sidebar today'
sed 's/^dev,existing/dev,staff/' "$example/testers.csv" > testers
expect_exit 1 "$PROGRAM" compare "$example/plan.json" testers
expect_text err 'dev is staff, and would have both tabs and sidebar at the stage pilot'

# README.md's example of an edit is refused.
sed -E 's/"weight": [0-9]+/"weight": 50/g' "$example/plan.json" > edited
expect_exit 1 "$PROGRAM" compare edited "$example/testers.csv" --in-use "$example/plan.json" --at pilot
expect_text err 'at the stage pilot, the edit reshuffles sidebar'

# README.md's table for choosing a carry has the figures that compare gives.
awk 'BEGIN { print "id,status"; for (n = 0; n < 5000; n++) print "tester-" n ",existing" }' > testers
for carry in 20 60 80; do
  printf '{"stages": ["a", "b", "c"], "trials": [%s, "carry": %s}]}' \
    '{"name": "dark-mode", "old_percent": 20, "percents": [20, 60, 80]' "$carry" > plan
  expect_exit 0 "$PROGRAM" compare plan testers
  row=$(awk '
    NF == 8 && $1 == "dark-mode" { sizes = sizes " | " $4; if ($2 == "a") left = $7 }
    END { print "| " $2 + 0 " | " $3 sizes " | " left " |" }
  ' out)
  tr -d , < "$(dirname "$0")/../README.md" > readme
  expect_text readme "$row"
done

# So does its example of a carry that floods another trial.
cat > plan <<'END'
{
  "stages": ["pilot"],
  "trials": [
    {"name": "tabs", "old_percent": 10, "percents": [0], "carry": 90},
    {"name": "sidebar", "old_percent": 0, "percents": [10]}
  ],
  "exclusive": [
    {"name": "layout", "trials": [{"name": "tabs", "weight": 90}, {"name": "sidebar", "weight": 10}]}
  ]
}
END
expect_exit 0 "$PROGRAM" compare plan testers
flooded=$(grep '^sidebar  pilot .* 2248 ' out)
expect_text readme "$flooded"
expect_text readme "$(tail -n 1 out)"
sed 's/"carry": 90/"carry": 55/' plan > mended
expect_exit 0 "$PROGRAM" compare mended testers
share=$(awk '$1 == "sidebar" && $2 == "pilot" { print $4 }' out)
expect_text readme "With a carry of 55 this pilot reaches $share."
