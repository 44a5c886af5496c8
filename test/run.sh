#!/bin/sh
# Tests the output and exit codes of the built program, $PROGRAM. It runs in an empty folder.
set -eu

# Runs a command, saves what it prints in the files out and err, and checks its exit code.
expect_exit() {
  expected_code=$1
  shift
  code=0
  "$@" > out 2> err || code=$?
  if [ "$code" != "$expected_code" ]; then
    echo "$*: expected exit code $expected_code, but got $code: $(cat err)"
    exit 1
  fi
}

expect_text() {
  grep -qF -- "$2" "$1" || { echo "expected '$2' in $1, but got: $(cat "$1")"; exit 1; }
}

cat > record.json <<'END'
{
  "volume_limit": {"pages": 4},
  "cover": {"pages": 1, "bytes": 100},
  "index": {"lists": "volume", "entries_per_page": 2, "bytes_per_page": 50},
  "documents": [{"title": "Brief", "sealed": false, "page_bytes": [5, 5, 5], "break_after": [2]}]
}
END
expect_exit 0 "$PROGRAM" record.json
expect_text out '#1 Brief (page 3 of 3)'

sed 's/"break_after": \[2\]/"break_after": []/' record.json | expect_exit 1 "$PROGRAM" -
expect_text err "#1 Brief doesn't fit in a volume"
test ! -s out

expect_exit 2 "$PROGRAM" missing
expect_text err 'no such file or folder'

expect_exit 0 "$PROGRAM" --help
expect_text out usage

to_full_disk() { "$@" > /dev/full; }

for option in --help -h; do
  expect_exit 3 to_full_disk "$PROGRAM" "$option"
  expect_text err "couldn't write"
done
