# What the scripts in this folder share. It has no #! line, so it isn't run as a test.

# Runs a command, saves what it prints in the files out and err, and checks its exit code.
expect_exit() {
  expected_code=$1
  shift
  code=0
  "$@" > out 2> err || code=$?
  if [ "$code" != "$expected_code" ]; then
    # A command may have thousands of moves, and give a million warnings.
    printf '%.200s: ' "$*"
    echo "expected exit code $expected_code, but got $code: $(head err)"
    exit 1
  fi
}

# Checks that the file $1 has the text $2.
expect_text() {
  grep -qF -- "$2" "$1" || { echo "expected '$2' in $1, but got: $(cat "$1")"; exit 1; }
}

# Runs a command that should be refused: it exits with 2, and prints nothing on standard output.
expect_refusal() {
  expect_exit 2 "$@"
  [ ! -s out ] || { echo "a refusal printed this: $(head out)"; exit 1; }
}
