#!/bin/sh
# Adds this package to a new project, and proves a program there that writes to its blocks. That
# asks more of the package's proofs than its own `stet prove` does.
set -eu

package=$(cd "$(dirname "$0")/.." && pwd)
app=$(mktemp -d)
trap 'rm -rf "$app"' EXIT

stet new "$app" tool empty
cd "$app"
stet add "$package" local/heapshift
sed 's|^import heapshift|import local/heapshift|' "$package/proofs/owner.stet" > src/main.stet
stet prove
stet prove deps
