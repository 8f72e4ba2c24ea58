#!/bin/sh
# Uses the library from a project of its own, as README.md says to. It runs in an empty folder.
set -eu
glaze=$(cd "$(dirname "$0")/.." && pwd)

stet new caller tool empty
cd caller
stet add "$glaze/src" studio/glaze

sed 's|/src/glaze|studio/glaze|; s|/src/|studio/glaze/|' "$glaze/examples/lime.stet" > src/main.stet
stet run src/main.stet > out
echo 'CaO 1.00, SiO2 2.50' | diff - out
