# The scripts source this. It has no #! line, so that it isn't run as one of them.

# Runs the shell line $3, and ends the script unless that exits with the code $1. Its standard error
# goes to the file "err", which has to match the pattern $2, unless that's empty.
expect_exit() {
  exit_code=0
  eval "$3" 2> err || exit_code=$?
  if [ "$exit_code" != "$1" ] || { [ -n "$2" ] && ! grep -q -- "$2" err; }; then
    echo "$3: expected exit code $1 and '$2', but got $exit_code: $(cat err)" >&2
    exit 1
  fi
}
