# The scripts that edit the client read this first. It moves to a copy of the project, which is
# removed when they end.
set -eu
project=$(cd "$(dirname "$0")/.." && pwd)
work=$(mktemp -d)
trap 'rm -rf "$work"' EXIT
cd "$work"
cp -R "$project/src" "$project/test_support" "$project/package.stet" .

fail() { echo "$mistake: $1" >&2; exit 1; }

# Takes the mistake's name, and a sed command that makes it. Any earlier edit is undone.
edit_client() {
  mistake=$1
  sed "$2" "$project/src/client.stet" > src/client.stet
  if cmp -s "$project/src/client.stet" src/client.stet; then fail "the edit no longer applies"; fi
}

# Builds a program with the edited client, so that src/main.stet becomes ./main.
build() {
  stet build "$1" --dev -o "$(basename "$1" .stet)" > build.log 2>&1 || fail "$(cat build.log)"
}
