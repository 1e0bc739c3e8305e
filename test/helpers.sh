# What the shell scripts share. They run the built program, $PROGRAM, on a real disk.
#
# Each function named check_… stands alone. It starts in a folder of its own, which has an empty
# signs/ and the forecasts `calm` and `storm`. To run one by hand after `stet build`, name it:
#
#     test/full_disk.sh check_safe_table_stays_up
set -eu

PROGRAM=$(realpath "${PROGRAM:-$(dirname "$0")/../tmp/main}")

# The walkers' files for the forecasts' two days.
first=signs/2999-03-01-walkers.txt
second=signs/2999-03-02-walkers.txt
first_notice=signs/.2999-03-01-walkers.notice
second_notice=signs/.2999-03-02-walkers.notice

# Prints a forecast in which the tide is low from 10:00 to 13:00 on two days, with the surges $1 and
# $2 from noon. Walkers may set out until 11:59 with a surge of 0, and until 10:59 with one of 0.5.
forecast() {
  printf 'walkers minutes 60 limit 1.5\nvehicles minutes 15 limit 2\n'
  for day in 2999-03-01 2999-03-02; do
    for hour in 10 11 12 13; do echo "tide ${day}T$hour:00Z 1"; done
    echo "surge ${day}T12:00Z ${day}T13:00Z $1"
    shift
  done
  echo end
}

expect_text() {
  grep -qF -- "$2" "$1" || { echo "expected '$2' in $1, but got: $(cat "$1")"; exit 1; }
}

# Updates the folder $2, or signs/, from the forecast $1. The report goes to the file `report`.
update() { timeout 60 "$PROGRAM" "$1" "${2:-signs}" > report; }

# The same, while the kernel refuses every write to a file. The report gets there by a pipe, and
# ends with the exit code unless that's 0.
update_without_room() { (ulimit -f 0; "$PROGRAM" "$1" signs || echo "exit $?") | cat > report; }

hold_lock() { exec 9< signs; flock 9; }

release_lock() { exec 9<&-; }

# Makes the pipe `stalled`, which is full and isn't being read.
stall_pipe() {
  mkfifo stalled
  exec 8<> stalled
  dd if=/dev/zero of=stalled bs=4096 count=1000 oflag=nonblock 2> /dev/null || true
}

close_pipe() { exec 8<&-; }

# Starts a command that doesn't inherit the lock or the pipe, since it would keep them open.
in_background() { (release_lock; close_pipe; "$@") & }

# Runs the checks that are named, or else all of the script's. One that fails leaves its folder.
run_checks() {
  [ $# -gt 0 ] || set -- $(grep -o '^check_[a-z0-9_]*' "$0")
  for check in "$@"; do
    echo "$check"
    folder=$(mktemp -d "$PWD/$check.XXXXXX")
    (
      cd "$folder"
      mkdir signs
      forecast 0 0.5 > calm
      forecast 0.5 0 > storm
      "$check"
    )
    rm -r "$folder"
  done
}
