#!/bin/sh
# Runs README.md's examples on the built program, and compares the replies that it shows.
set -e
readme=$(dirname "$0")/../README.md
block() { sed -n "/^\`\`\`$1\$/,/^\`\`\`\$/p" "$readme" | grep -v '^```'; }

export ADMIN_TOKEN="a token that only this test uses"
"$PROGRAM" &
server=$!
trap 'kill $server; wait $server || true' EXIT
curl -fsS --retry 60 --retry-delay 1 --retry-connrefused "$URL/healthz" > /dev/null

block sh | sh -e > replies
block json > expected
tail -n 5 replies | diff expected -
