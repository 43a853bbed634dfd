#!/bin/sh
# Adds the library to a new project, as a user would, and runs the demo there.
set -eu

library="$(cd "$(dirname "$0")/.." && pwd)"
project="$(mktemp -d)"
trap 'rm -rf "$project"' EXIT
cd "$project"

stet new . tool empty > /dev/null
stet add "$library" port/slots
sed 's|^import slots|import port/slots|' "$library/examples/two_tides.stet" > src/main.stet
stet run > printed

diff - printed <<'END'
Iron Heron sails. Redrock is owed 0.000, Mulga is owed 0.400.
Sea Curlew sails. Redrock is owed 0.600, Mulga is owed 0.000.
END
