#!/bin/sh
# Takes over half an hour, so the gate doesn't run it. Run it after changing the physics or a bag.
set -e
cd "$(dirname "$0")/.."
stet build slow/long_pars.stet -o tmp/long_pars
tmp/long_pars
