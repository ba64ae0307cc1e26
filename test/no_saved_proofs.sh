#!/bin/sh
# An importer's release proves the package's claims again, and `stet add` doesn't give it
# proofs/found/. So a proof that's slow enough to be saved there may fail for an importer, though it
# passes here. Give such a proof more steps, until `stet prove --thorough` no longer saves it.
set -eu

saved=$(ls proofs/found 2> /dev/null || true)
[ -z "$saved" ] || { printf 'these proofs need a long search:\n%s\n' "$saved"; exit 1; }
