#!/bin/sh
# Releases programs that import the package, each in a new project and with an empty cache.
# It takes minutes, so the gate doesn't run it. Run it from the project's top.
set -eu

package=$(pwd)
work=$(mktemp -d)
trap 'rm -rf "$work"' EXIT

# Takes a name and the program's source file, and reads what the released program should print.
check() (
  export STET_CACHE="$work/$1.cache"
  cat > "$work/$1.wanted"
  cd "$work"
  stet new "$1" tool > /dev/null
  cd "$1"
  rm src/rules.stet src/main.tests test/run.sh
  stet add "$package" local/bittracker
  cp "$2" src/main.stet
  stet check --fix
  stet release
  out/main | diff "$work/$1.wanted" -
)

# Prints README.md's first block of this kind.
block() { sed -n "/^\`\`\`$1\$/,/^\`\`\`\$/{/^\`\`\`\$/q;/^\`\`\`/!p}" README.md; }

block stet > "$work/readme.stet"
{ block text; echo; } | check readme "$work/readme.stet"
