# The scripts that run the demo start with this. It builds ./demo in a new folder, and goes there.
# It has no #! line, so it isn't run as a test itself.

work=$(mktemp -d)
trap 'rm -rf "$work"' EXIT
stet build demo/main.stet -o "$work/demo" --quiet
cd "$work"

# Takes a file's name and its text, in which a " / " separates lines.
save() { printf '%s\n' "$2" | sed 's| / |\n|g' > "$1"; }
