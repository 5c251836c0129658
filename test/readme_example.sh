#!/bin/bash
# Runs README.md's example against the built server, and compares what it prints with what's shown.
set -eu
if ! command -v curl > /dev/null || ! command -v jq > /dev/null; then
  echo "skipped, since the example needs curl and jq" >&2
  exit 0
fi

readme="$(dirname "$0")/../README.md"
block() { sed -n "/^\`\`\`$1\$/,/^\`\`\`\$/p" "$readme" | sed '1d;$d'; }

SMTP=log ADMIN_EMAIL=admin@example.com ADMIN_PASSWORD=a-long-password "$PROGRAM" > server.log 2>&1 &
trap 'kill $!; wait' EXIT
curl -fs --retry 30 --retry-delay 1 --retry-connrefused "$URL/healthz" > /dev/null

block bash | sed "s|http://127.0.0.1:8080|$URL|" > example.sh
TMPDIR=$PWD timeout 60 bash example.sh > printed.txt
test -s printed.txt
block text | diff - printed.txt
