#!/bin/sh
# Checks that programs which import the package can be released. Run it from the package's folder.
#
# A release proves the package's claims again for that program, and without proofs/found/, which
# `stet add` doesn't copy. So a proof can pass here and fail there. Each takes a few minutes.

set -eu
package=$PWD
work=$(mktemp -d)
trap 'rm -rf "$work"' EXIT

# Releases the program on standard input as a new user would, and leaves the shell in its project.
release() {
  export STET_CACHE="$work/$1.cache"
  stet new "$work/$1/app" tool
  cd "$work/$1/app"
  stet add "$package" team/nearby
  rm -rf src/* test/*
  cat > src/main.stet
  stet check --fix
  git init --quiet
  git add --all
  git -c user.name=test -c user.email=test@example.com commit --quiet --message "Use nearby"
  rm -rf "$STET_CACHE"
  stet release
}

# Prints the block that's $2 after README.md's example number $1: 0 for its code, 1 for its output.
readme_block() {
  awk -v example="$1" -v offset="$2" '
    /^```stet/ && ++examples == example { wanted = blocks + 1 + offset }
    /^```/ { is_open = !is_open; blocks += is_open; next }
    is_open && blocks == wanted
  ' "$package/README.md"
}

# A release proves only what its program relies on, so this one makes every call.
release every_call <<'END'
import team/nearby { Level, Scheduler, Task }

fn main() {
  var scheduler = Scheduler.new([Level { name: "anywhere", delay: 1s }])
  scheduler.add_place("m1")
  scheduler.add_worker("ann", "m1")
  scheduler.add_class("query", [0s])
  scheduler.set_delays("query", [1ms])
  scheduler.submit("scan", [Task { prefers: ["m1"] }])
  scheduler.move_job("scan", "query")
  for each in scheduler.assign(Clock.monotonic()).assignments { scheduler.retry(each) }
  scheduler.move_worker("ann", "m2")
  _ = scheduler.assign(Clock.monotonic())
  for each in scheduler.cancel("scan") { scheduler.finish(each) }
  _ = scheduler.remove_worker("ann")

  if scheduler.status("scan") is not none { panic("the job is over") }
  for class in scheduler.list_classes() {
    report = scheduler.class_report(class.name) else panic("every class has a report")
    Console.print("{report.tasks_at(0)} at home\n{report}")
  }
}
END
out/main

# This covers the claims that no call relies on.
stet prove deps

for example in 1 2; do
  readme_block $example 0 > "$work/main.stet"
  release "example$example" < "$work/main.stet"
  out/main > "$work/printed"
  readme_block $example 1 | diff - "$work/printed"
done

echo "Every program was released."
