#!/bin/sh
# Adds the library to a new project, as a user would, and makes the calls that README.md offers.
set -eu

library="$(cd "$(dirname "$0")/.." && pwd)"
project="$(mktemp -d)"
trap 'rm -rf "$project"' EXIT
cd "$project"

stet new . tool empty > /dev/null
stet add "$library" port/slots
sed 's|^import slots|import port/slots|' "$library/examples/two_tides.stet" > src/main.stet
stet run > printed

diff - printed <<'END'
Iron Heron sails. Redrock is owed 0.000, Mulga is owed 0.400.
Sea Curlew sails. Redrock is owed 0.600, Mulga is owed 0.000.
END

# Tries one ship at a load of our choice, as README.md says to.
cp "$library/examples/morning.json" src/
cat > src/main.stet <<'END'
import json
import port/slots { Conditions, DraftTable, Request, Ship, Tonnes }

const example: [u8] = embed "morning.json"

fn print_windows(conditions: Conditions, ship: Ship, cargo: Tonnes) {
  windows = DraftTable(conditions).windows(ship, cargo)
  spans = windows.map(window => "{window.opens} to {window.closes}")
  Console.print("{ship.name} at {cargo} t: [{spans.join(", ")}]")
}

fn main() {
  request = json.decode_strict<Request>(example)
  tern = request.ships.first_where(ship => ship.name == "Pacific Tern") else panic("she's in it")
  print_windows(request.conditions, tern, 175_000)
  print_windows(request.conditions, tern, 165_999)
}
END
stet run > printed

diff - printed <<'END'
Pacific Tern at 175000 t: [2027-01-09T07:35+08:00 to 2027-01-09T09:21+08:00]
Pacific Tern at 165999 t: []
END
