#!/bin/sh
set -e
# The override is marked. A caller's `uses` list has to name it, and another package needs a grant
# for it. An ordinary request needs neither.

package=$PWD
app=$(mktemp -d)
trap 'rm -rf "$app"' EXIT
cd "$app"
mkdir src panel

cat > src/main.stet <<END
import panel
import plant/tielines { Pool }

fn main() {
  var pool = Pool.new()
  studio = pool.add_frame("Studio")
  panel.press(edit pool, pool.add_source("CAM 4", studio), pool.add_destination("MON 1", studio))
}
END

# Writes a panel that calls the method $1, says that it uses $2, and has the grant $3, if any.
write_panel() {
  cat > panel/panel.stet <<END
pub module

import plant/tielines { DestinationId, Pool, Refusal, SourceId }

pub fn press(edit pool: Pool, source: SourceId, destination: DestinationId) fails Refusal uses $2 {
  _ = pool.$1(source, destination)
}
END
  printf '%s\nfolder panel restricted\n%s\n' "$manifest" "${3:+  $3}" > package.stet
}

expect_error() {
  if stet check > refusal 2>&1; then
    echo "the override got past with no $1 error"
    exit 1
  fi
  grep "panel/panel.stet.*$1.*Pool.seize" refusal
}

cp "$package/package.stet" .
stet add "$package" plant/tielines
manifest=$(cat package.stet)
grant="may use tielines.Pool.seize"

write_panel route nothing
stet check

write_panel seize nothing "$grant"
expect_error missing-uses

write_panel seize Pool.seize
expect_error package-not-granted

write_panel seize Pool.seize "$grant"
stet check
