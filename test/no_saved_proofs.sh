#!/bin/sh
# An importer's release proves the package's claims again, and `stet add` doesn't give it
# proofs/found/. So a proof that's slow enough to be saved there may fail for an importer, though it
# passes here. Give such a proof more steps, until `stet prove --thorough` no longer saves it.
set -eu

# Only committed files count, since a cache can bring back the search of an older version.
git rev-parse 2> /dev/null || { echo "this isn't a checkout" > "$SKIP_FILE"; exit 0; }
saved=$(git ls-files proofs/found)
[ -z "$saved" ] || { printf 'these proofs need a long search:\n%s\n' "$saved"; exit 1; }
