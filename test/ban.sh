#!/bin/sh
set -e
# Plant software that bans the override can still route, and doesn't build if it seizes a tie.

package=$PWD
app=$(mktemp -d)
trap 'rm -rf "$app"' EXIT
cd "$app"
mkdir src

# Writes a program that makes one request by the method $1, and whose limits have the line $2.
write_program() {
  cat > src/main.stet <<END
import plant/tielines { Pool }

fn main() {
  var pool = Pool.new()
  studio = pool.add_frame("Studio")
  control = pool.add_frame("Control")
  tie = pool.add_tie("TIE 1", from: studio, to: control)
  _ = pool.$1(pool.add_source("CAM 4", studio), pool.add_destination("MON 1", control))
  Console.print(if pool.is_free(tie) { "free" } else { "in use" })
}
END
  printf '%s\n\nlimits src/main.stet\n  %s\n' "$manifest" "$2" > package.stet
}

expect_it_runs() {
  stet build --dev -o program
  test "$(./program)" = "in use"
}

cp "$package/package.stet" .
stet add "$package" plant/tielines
manifest=$(cat package.stet)

write_program seize "may run nothing"
expect_it_runs

for ban in "nobody may use plant/tielines.Pool.seize" "nobody may use other opt-outs"; do
  write_program route "$ban"
  expect_it_runs

  write_program seize "$ban"
  if stet build --dev -o program > refusal 2>&1; then
    echo "the override got past '$ban'"
    exit 1
  fi
  grep "src/main.stet.*over-limits.*Pool.seize" refusal
done
