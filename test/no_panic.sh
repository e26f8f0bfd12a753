#!/bin/sh
set -e
# Plant software that says `must not panic` and `must terminate` can call all of the package, and
# still be released. The package's own `must` lines don't show that, since its guards may rest on
# claims that aren't used for an importer.

. test/helpers/signatures.sh
signatures=$(list_signatures)

package=$PWD
app=$(mktemp -d)
trap 'rm -rf "$app"' EXIT
cd "$app"
mkdir src

cat > src/main.stet <<END
must not panic
must terminate

import idmap { Id }
import plant/tielines { Pool }

// The prover can assume nothing of these ids.
fn any_id<T>() -> Id<T> { Id.from_number<T>(u64(Random.below(4))) }

fn call_everything(edit pool: Pool) {
  _ = pool.add_frame("Studio")
  _ = pool.add_source("CAM 4", any_id())
  _ = pool.add_destination("MON 1", any_id())
  _ = pool.add_tie("TIE 1", from: any_id(), to: any_id())
  pool.set_on_air(any_id(), true)
  pool.set_in_service(any_id(), Random.below(2) == 0)
  pool.record(any_id(), any_id(), [])
  pool.record(any_id(), any_id(), [any_id()])
  pool.record(any_id(), any_id(), [any_id(), any_id()])
  for leg in pool.route(any_id(), any_id()) { _ = leg.tie() }
  _ = pool.seize(any_id(), any_id())
  _ = pool.seize(any_id(), any_id(), any_id())
  _ = pool.seize(any_id(), any_id(), any_id(), any_id())
  pool.release(any_id())

  _ = pool.source_at(any_id())
  _ = pool.ties_feeding(any_id())
  _ = pool.is_on_air(any_id())
  _ = pool.source_on(any_id())
  _ = pool.destinations_fed_by(any_id())
  _ = pool.is_free(any_id())
  _ = pool.is_in_service(any_id())
  _ = pool.ties_for(any_id(), any_id())
}

fn main() {
  var pool = Pool.new()
  for _ in 0..100 {
    call_everything(edit pool) catch refusal { Console.print("{refusal}") }
  }
}
END

# A public function that's added later has to be called above too.
names=$(echo "$signatures" | sed -nE 's/^pub (restricted |inline )*fn ([A-Za-z]+\.)?([a-z0-9_]+).*/\3/p')
test -n "$names"
for name in $names; do
  if ! grep -q "\.$name(" src/main.stet; then
    echo "the program doesn't call $name"
    exit 1
  fi
done

cp "$package/package.stet" .
stet add "$package" plant/tielines
stet release
