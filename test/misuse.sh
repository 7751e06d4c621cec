#!/bin/sh
# A test that swapped or copied its tracker would get other answers or lose its reads, so neither
# may compile. The misuses are in a .tests file, where the compiler allows the most.
set -eu
mkdir -p tmp/misuse
trap 'rm -r tmp/misuse' EXIT

# Checks a test that has the trackers of two runs, `outer` and `inner`, and does $1 with them.
check() {
  cat > tmp/misuse/nested.tests <<END
import optiontrace { Option, Outcome, Space, explore, share }

test "nested runs" {
  report = explore(Space([Option.switch("a")]), test: (edit outer) => {
    _ = explore(Space([Option.switch("a")]), test: (edit inner) => {
      $1
      Outcome.passed
    })

    Outcome.passed
  })

  expect report.always_passes()
}
END
  stet check tmp/misuse/nested.tests > tmp/misuse/output 2>&1
}

refused() {
  if check "$2" || ! grep -q "error: $1" tmp/misuse/output; then
    echo "this should be refused with \"$1\": $2"
    cat tmp/misuse/output
    exit 1
  fi
}

check 'share(edit inner, _ => { _ = outer.get("a") })' || { cat tmp/misuse/output; exit 1; }
refused borrow-escapes 'swap(edit outer, edit inner)'
refused "unmet-trait.*can't be copied" 'var other = copy inner; _ = other.get("a")'
refused "unmet-trait.*can't be copied" 'share(edit inner, (edit lent) => { _ = copy lent })'
