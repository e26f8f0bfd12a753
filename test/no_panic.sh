#!/bin/sh
set -e
# Plant software that says `must not panic` can call the package, and still be released. That takes
# more than the package's own `must` line, which lets a guard rest on proofs that a caller's doesn't.

package=$PWD
app=$(mktemp -d)
trap 'rm -rf "$app"' EXIT
cd "$app"
mkdir src

cat > src/main.stet <<END
must not panic

import plant/tielines { Pool }

fn main() {
  var pool = Pool.new()
  studio = pool.add_frame("Studio")
  control = pool.add_frame("Control")
  _ = pool.add_tie("TIE 1", from: studio, to: control)
  _ = pool.route(pool.add_source("CAM 4", studio), pool.add_destination("MON 1", control))
}
END

cp "$package/package.stet" .
stet add "$package" plant/tielines
stet release
