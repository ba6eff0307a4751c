#!/bin/sh
# Takes some minutes, so the gate doesn't run it. Run it after changing the physics or a bag.
set -e
cd "$(dirname "$0")/.."
stet build slow/plans.stet -o tmp/plans
tmp/plans
