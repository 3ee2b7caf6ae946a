#!/bin/sh
# Tests the output and exit codes of the built program, $PROGRAM. It runs in an empty folder.
set -eu

# Runs a command, saves what it prints in the files out and err, and checks its exit code.
expect_exit() {
  expected_code=$1
  shift
  code=0
  "$@" > out 2> err || code=$?
  if [ "$code" != "$expected_code" ]; then
    echo "$*: expected exit code $expected_code, but got $code: $(cat err)"
    exit 1
  fi
}

expect_text() {
  grep -qF -- "$2" "$1" || { echo "expected '$2' in $1, but got: $(cat "$1")"; exit 1; }
}

demo=$(dirname "$0")/../demo

expect_exit 1 "$PROGRAM" "$demo/company.json" "$demo/contract.json" --on 2027-01-06
expect_text out 'Ivan + Lee'

# Without --on, the day is the machine's own. An approval from that day counts, wherever that is.
for zone in EAST-14 WEST+12; do
  export TZ=$zone
  cat > contract.json <<END
{"category": "goods", "department": "Sales", "requester": "Rae", "costs": {"first_term": 30000},
 "approvals": [{"signer": "Dora", "day": "$(date +%F)"}, {"signer": "Fay", "day": "9999-01-01"}]}
END
  expect_exit 0 "$PROGRAM" "$demo/company.json" contract.json
  expect_text out "Fay on 9999-01-01: that day hasn't come yet"
done

expect_exit 2 "$PROGRAM" missing contract.json
expect_text err 'no such file or folder'

# An authorized contract whose report is lost doesn't exit with 0.
if [ -w /dev/full ]; then
  expect_exit 3 sh -c '"$@" > /dev/full' sh "$PROGRAM" "$demo/company.json" contract.json
  expect_text err 'the report was lost'
fi

expect_exit 0 "$PROGRAM" --help
expect_text out usage
