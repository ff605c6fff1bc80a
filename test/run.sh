#!/bin/sh
# Tests the output and exit codes of the built program, $PROGRAM. It runs in an empty folder.
set -eu

# Runs a command, saves what it prints in the files out and err, and checks its exit code.
expect_exit() {
  expected_code=$1
  shift
  code=0
  "$@" > out 2> err || code=$?
  if [ "$code" != "$expected_code" ]; then
    echo "$*: expected exit code $expected_code, but got $code: $(cat err)"
    exit 1
  fi
}

expect_text() {
  grep -qF -- "$2" "$1" || { echo "expected '$2' in $1, but got: $(cat "$1")"; exit 1; }
}

printf 'name,thickness,width\n2x4,1.5,3.5\n' > lumber.csv
expect_exit 2 "$PROGRAM" cut missing lumber.csv
expect_text err 'no such file or folder'

expect_exit 0 "$PROGRAM" sample deck.model
expect_exit 0 "$PROGRAM" cut deck.model lumber.csv
expect_text out '66 solids: 2 pieces in 2 groups, 64 unrecognized'
expect_exit 0 "$PROGRAM" show deck.model
expect_text out '66  A'

# Labeling a model through a link keeps the link, and the model's permissions.
expect_exit 0 "$PROGRAM" sample private.model
chmod 640 private.model
ln -s private.model link.model
expect_exit 0 "$PROGRAM" cut link.model lumber.csv
cmp private.model deck.model
ls -l link.model private.model > listing
expect_text listing 'link.model -> private.model'
expect_text listing '-rw-r-----'

head -c 1000 deck.model > short.model
expect_exit 2 "$PROGRAM" cut short.model lumber.csv
expect_text err 'cut short'

expect_exit 0 "$PROGRAM" --help
expect_text out usage
