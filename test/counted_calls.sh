#!/bin/sh
# Counts the calls that an importer's operation really gets from a Window. A stored function can't
# keep a count, so this one traces each call, and awk adds them up.
set -e
package=$PWD
project=$(mktemp -d)
trap 'rm -rf "$project"' EXIT
cd "$project"
cp "$package/package.stet" .
mkdir src
cat > src/main.stet <<'STET'
import local/steady { Window }

type Step = push | pop | slide

fn larger(older: Int, newer: Int) -> Int {
  trace("@operation")
  max(older, newer)
}

fn main() {
  for capacity in [1, 2, 3, 9, 200] {
    trace("@new")
    var window = Window<Int>.new(capacity, 0, larger)
    for step in [Step.push, :slide, :slide, :pop, :slide, :pop] {
      // The last push and the last pop of a run are refused.
      for value in 0..=capacity {
        trace("@{step.name}")
        match step {
          :push => window.push(value) catch _ {}
          :pop => window.pop() catch _ {}
          :slide => window.slide(value)
        }

        trace("@total")
        _ = window.total()
      }
    }
  }
}
STET
stet add "$package" local/steady
stet run src/main.stet 2> trace.txt || { tail trace.txt; exit 1; }

# Each limit is reached too, so a trace that showed no calls would fail.
sed -n 's/.*@\([a-z]*\)"*$/\1/p' trace.txt | awk '
  $1 != "operation" { step = $1; calls = 0; next }
  ++calls > most[step] { most[step] = calls }
  END {
    found = sprintf("new %d, push %d, pop %d, slide %d, total %d",
      most["new"], most["push"], most["pop"], most["slide"], most["total"])
    print "The most calls of the operation: " found
    exit found != "new 0, push 3, pop 1, slide 3, total 1"
  }'
