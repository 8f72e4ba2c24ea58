#!/bin/sh
# Tests the output and exit codes of the built program, $PROGRAM. It runs in an empty folder.
set -eu

# Runs a command, saves what it prints in the files out and err, and checks its exit code.
expect_exit() {
  expected_code=$1
  shift
  code=0
  "$@" > out 2> err || code=$?
  if [ "$code" != "$expected_code" ]; then
    echo "$*: expected exit code $expected_code, but got $code: $(cat err)"
    exit 1
  fi
}

expect_text() {
  grep -qF -- "$2" "$1" || { echo "expected '$2' in $1, but got: $(cat "$1")"; exit 1; }
}

cat > lime.glaze <<'END'
[oxides]
CaO = 56 flux
SiO2 = 60 non-flux
[ingredient Whiting]
basis = fired
loss = 44
CaO = 100
[ingredient Silica]
basis = raw
loss = 0
SiO2 = 100
[base]
Whiting = 100
Silica = 150
END

cat > expected <<'END'
Unity formula, in moles
  CaO   1.000  flux
  SiO2  2.500
END

expect_exit 0 "$PROGRAM" lime.glaze
diff expected out

# A full disk mustn't pass for a formula that was written.
if [ -c /dev/full ]; then
  expect_exit 3 sh -c '"$PROGRAM" lime.glaze > /dev/full'
  expect_text err 'the output is incomplete'
fi

echo 'Flint = 5' >> lime.glaze
expect_exit 1 "$PROGRAM" < lime.glaze
expect_text err 'unknown ingredient "Flint"'

expect_exit 2 "$PROGRAM" missing
expect_text err 'no such file or folder'

expect_exit 0 "$PROGRAM" --help
expect_text out usage
