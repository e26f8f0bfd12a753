#!/bin/sh
set -e
# A caller's pool is only changed by Pool's methods on `edit self`, since the claims about every
# call cover nothing else. A `claim never uses` can't rule out a write to a field, so this also
# reads the package's public signatures, as the compiler lists them.

. test/helpers/signatures.sh

package=$PWD
scratch=$(mktemp -d)
trap 'rm -rf "$scratch"' EXIT

# Prints each other public function in this folder that edits anything, or returns a pool.
list_uncovered() {
  list_signatures > "$scratch/signatures"
  sed -E 's/(fn Pool\.[a-z0-9_]+\()edit self/\1self/; /^pub fn Pool\.new\(\) -> Pool$/d' \
    "$scratch/signatures" | grep -wE 'edit|->.*Pool' || test $? = 1
}

uncovered=$(list_uncovered)
if [ -n "$uncovered" ]; then
  echo "the claims about every call don't cover these, so make each a method on \`edit self\`:"
  echo "$uncovered"
  exit 1
fi

# The rest shows that such edits are caught. Each could black out an on-air destination.
mkdir -p "$scratch/package/proofs"
cd "$scratch/package"

# Adds the function $1 to the file $2, or else to tielines.stet, in place of the last one added.
add_function() {
  cp "$package"/*.stet .
  cp "$package"/proofs/*.stet proofs
  printf '\n%s\n' "$1" >> "${2:-tielines.stet}"
}

expect_listed() {
  add_function "$@"
  stet check
  list_uncovered | grep clear_tie
}

add_function 'pub fn clear_tie(edit pool: Pool, tie: TieId) {
  pool.disconnect(copy pool.destinations_fed_by(tie))
}'
if stet check > "$scratch/refusal" 2>&1; then
  echo "clear_tie got past the claims"
  exit 1
fi
grep "other-route.*clear_tie > Pool.disconnect" "$scratch/refusal"

expect_listed 'pub fn clear_tie(edit pool: Pool, tie: TieId) {
  for fed in pool.first_ties.remove_owner(tie) { _ = pool.pictures.remove_member(fed) }
}'

expect_listed 'pub fn clear_tie(edit pool: Pool, tie: TieId) fails Refusal {
  for fed in copy pool.destinations_fed_by(tie) { pool.release(fed) }
}'

expect_listed 'pub fn Pool.clear_ties_of(edit self, edit other: Pool) { other = copy self }'

expect_listed 'pub fn Pool.clear_ties(take self) -> Pool {
  Pool { ..self, pictures: Groups.new(), first_ties: Groups.new() }
}'

for part in links.stet proofs/record.stet; do
  expect_listed 'pub fn clear_ties(edit pool: Pool) { pool = Pool.new() }' $part
done
