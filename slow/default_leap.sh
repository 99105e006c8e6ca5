#!/bin/sh
# Checks that `stet prove` refuses a default that lets an item move the clock more than 30 days.
# It tries each such edit on a copy of the package, which takes a few minutes. Run it from the
# project's top. It exits with 1 if an edit gets through.
set -eu

copy=$(mktemp -d)
trap 'rm -rf "$copy"' EXIT
cp -R ./*.stet core proofs "$copy"

prove_copy() { (cd "$copy" && stet prove) >"$copy/report.txt" 2>&1; }

# Otherwise a refusal below would show nothing.
prove_copy || { cat "$copy/report.txt"; exit 1; }

status=0

# Replaces $1 with $2 in stories.stet, and expects a refusal whose report has $3 in it.
expect_refusal() {
  sed "s/$1/$2/" stories.stet >"$copy/stories.stet"
  if cmp -s stories.stet "$copy/stories.stet"; then
    echo "FAILED: stories.stet doesn't have \`$1\`"
    status=1
  elif prove_copy; then
    echo "FAILED: the proofs pass with \`$2\`"
    status=1
  elif grep -qF "$3" "$copy/report.txt"; then
    echo "ok: the proofs fail with \`$2\`"
  else
    cat "$copy/report.txt"
    echo "FAILED: the proofs fail with \`$2\`, but not at \`$3\`"
    status=1
  fi
}

expect_refusal 'max_leap: Period? = 720h' 'max_leap: Period? = none' '<= 30 * 24h'
expect_refusal 'max_leap: Period? = 720h' 'max_leap: Period? = 721h' '<= 30 * 24h'
expect_refusal 'Options = Options {}' 'Options = Options { max_leap: none }' \
  'Stream.new().options.max_leap'
exit $status
