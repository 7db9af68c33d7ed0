#!/bin/sh
# Checks the README's figures for memory, on a built program with a million flows. Start it in the
# package's folder. It's run by hand, since it needs GNU time and its numbers depend on the machine.
set -eu

stet build bench/churn.stet -o tmp/churn

# Fails if a flow takes more than this many bytes, with the arguments that follow. A byte for each
# flow is 1 MB, and the rest of the program may have 2 MB.
check() {
  limit=$(($1 + 2))
  shift
  env time -f %M -o tmp/churn.kib tmp/churn "$@"
  used=$(($(cat tmp/churn.kib) * 1024 / 1000000))
  echo "most memory used: $used MB, of $limit MB allowed"
  [ "$used" -le "$limit" ]
}

check 135
check $((135 + 170)) peaks
