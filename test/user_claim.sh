#!/bin/sh
# Releases a program with a claim of its own about a match. Stet then proves parts of this package
# again without our files, which can fail even though `stet prove` passes here.
set -eu

package=$PWD
work=$(mktemp -d)
trap 'rm -rf "$work"' EXIT

stet new "$work/user" tool empty >/dev/null
cd "$work/user"
stet add "$package" acme/columnmatch >/dev/null
rm -f src/main.tests
cat >src/main.stet <<'END'
import acme/columnmatch { Field, match_columns }

fn email_column(fields: [Field], headings: [Text]) -> Int? {
  claim if succeeds and result is some(column) { 0 <= column < headings.size }

  match_columns(fields, headings, []).column_for("email")
}

fn main() {
  Console.print("{email_column([Field { name: "email" }], ["Email"]) else -1}")
}
END

stet release
[ "$(out/main)" = 0 ]
