#!/bin/sh
# Releases and runs each of README.md's examples in a program of its own, as a user would.
set -eu

package=$PWD
work=$(mktemp -d)
trap 'rm -rf "$work"' EXIT

# Takes the example's number. What it should print comes on standard input.
try_example() {
  cat >"$work/expected"
  stet new "$work/$1" tool empty >/dev/null
  cd "$work/$1"
  stet add "$package" acme/columnmatch >/dev/null
  rm -f src/main.tests
  awk -v n="$1" '/^```/ { fences++; next } fences == 2 * n - 1' "$package/README.md" >src/main.stet
  stet release

  # A user shouldn't have to wait for the package's proofs, or depend on their being found again.
  grep -q 'not proved here, because they all belong to packages' out/main.report
  out/main | diff "$work/expected" -
}

try_example 1 <<'END'
["last_name"]
["email"]
email: Home E-mail or Work E-mail?
ann@example.com
END

try_example 2 <<'END'
["email", "amount"]
["email"]
Amount (GBP): heading_absent
email: bo@example.com
amount: 12.00
email <- Work E-mail
amount <- Amount (EUR)
END
