#!/bin/sh
# Runs README.md's examples, and checks that they print what it shows.
set -eu

package=$(pwd)
work=$(mktemp -d)
trap 'rm -rf "$work"' EXIT

# Prints what's inside README.md's blocks of this kind, up to the given count of them.
blocks() {
  awk -v opening="\`\`\`$1" -v count="$2" '
    /^```/ { inside = $0 == opening && ++seen <= count; next }
    inside' "$package/README.md"
}

# The demo's commands are run with their tmp/ moved out of the project.
blocks console 99 > "$work/session"
sed -n "s|tmp/|$work/|g; s/^\\$ //p" "$work/session" > "$work/commands"
[ -s "$work/commands" ] || { echo "README.md has no commands"; exit 1; }
sh "$work/commands" > "$work/printed" 2>&1 || true  # A finding makes the demo exit with 1.
grep -v '^\$ ' "$work/session" | diff - "$work/printed"

cd "$work"
stet new app tool empty > /dev/null
cd app
stet add "$package" local/bittracker > /dev/null
blocks stet 1 > src/main.stet
stet run src/main.stet > ../printed
{ blocks text 1; echo; } | diff - ../printed
