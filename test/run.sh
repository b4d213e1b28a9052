#!/bin/sh
# Tests the output and exit codes of the built program, $PROGRAM. It runs in an empty folder.
set -eu

# Runs a command, saves what it prints in the files out and err, and checks its exit code.
expect_exit() {
  expected_code=$1
  shift
  code=0
  "$@" > out 2> err || code=$?
  if [ "$code" != "$expected_code" ]; then
    echo "$*: expected exit code $expected_code, but got $code: $(cat err)"
    exit 1
  fi
}

expect_text() {
  grep -qF -- "$2" "$1" || { echo "expected '$2' in $1, but got: $(cat "$1")"; exit 1; }
}

cat > birds.csv <<'END'
name,sex,looks,father,mother
Bima,male,ordinary,,
Sari,female,ordinary,,
Putih,male,pale,Bima,Sari
Ayu,female,ordinary,Bima,Sari
END

expect_exit 0 "$PROGRAM" birds.csv --color recessive
expect_text out '66.67%  2/3'

expect_exit 1 "$PROGRAM" birds.csv --color sex-linked
expect_text out 'no odds for the family of Bima, Sari, Putih, Ayu.'

expect_exit 2 "$PROGRAM" missing --color recessive
expect_text err 'no such file or folder'

if [ -w /dev/full ]; then
  expect_exit 3 sh -c '"$PROGRAM" birds.csv --color recessive > /dev/full'
fi

expect_exit 0 "$PROGRAM" --help
expect_text out usage
