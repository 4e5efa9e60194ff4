#!/bin/sh
# Checks that tools/choose_seeds still prints seeds.txt. It's too slow for the gate.
set -e
cd "$(dirname "$0")/.."
stet build tools/choose_seeds/main.stet -o tmp/choose_seeds
tmp/choose_seeds | cmp - site/src/quizzes/seeds.txt
echo "The seeds are the same."
