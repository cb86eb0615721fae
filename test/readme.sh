#!/bin/sh
# Runs README.md's examples, from starting the server on, and compares the replies that it shows.
set -e
readme=$(dirname "$0")/../README.md
block() { sed -n "/^\`\`\`$1\$/,/^\`\`\`\$/p" "$readme" | grep -v '^```'; }

# The built program stands in for `stet run`, and listens at $URL.
stet() { exec "$PROGRAM"; }
block sh | sed "s|http://127.0.0.1:8080|$URL|" > examples

trap 'kill $server; wait $server || true' EXIT
. ./examples > replies
block json > expected
tail -n 5 replies | diff expected -
