#!/bin/sh
set -e
# Plant software that bans the override can still route, and doesn't build if it seizes a tie.
# Software that keeps the override to one module can seize there, and nowhere else.

package=$PWD
app=$(mktemp -d)
trap 'rm -rf "$app"' EXIT
cd "$app"
mkdir src

# Writes a program whose main runs the code $1, and whose limits have the line $2.
write_program() {
  cat > src/main.stet <<END
import plant/tielines { Pool }
$(test -f src/emergency.stet && echo "import ./emergency")

fn main() {
  var pool = Pool.new()
  studio = pool.add_frame("Studio")
  control = pool.add_frame("Control")
  tie = pool.add_tie("TIE 1", from: studio, to: control)
  camera = pool.add_source("CAM 4", studio)
  monitor = pool.add_destination("MON 1", control)
  $1
  Console.print(if pool.is_free(tie) { "free" } else { "in use" })
}
END
  printf '%s\n\nlimits src/main.stet\n  %s\n' "$manifest" "$2" > package.stet
}

expect_main_is_refused() {
  if stet build --dev -o program > refusal 2>&1; then
    echo "the override got past '$ban'"
    exit 1
  fi
  grep "src/main.stet.*over-limits.*Pool.seize" refusal
}

expect_it_runs() {
  stet build --dev -o program
  test "$(./program)" = "in use"
}

cp "$package/package.stet" .
stet add "$package" plant/tielines
manifest=$(cat package.stet)

route="_ = pool.route(camera, monitor)"
seize="_ = pool.seize(camera, monitor)"

write_program "$seize" "may run nothing"
expect_it_runs

for ban in "nobody may use plant/tielines.Pool.seize" "nobody may use other opt-outs"; do
  write_program "$route" "$ban"
  expect_it_runs

  write_program "$seize" "$ban"
  expect_main_is_refused
done

cat > src/emergency.stet <<END
import plant/tielines { DestinationId, Pool, SourceId }

pub fn take_over(edit pool: Pool, source: SourceId, destination: DestinationId) {
  _ = pool.seize(source, destination)
}
END

ban="only src/emergency may use plant/tielines.Pool.seize"
take_over="emergency.take_over(edit pool, camera, monitor)"

write_program "$route; $take_over" "$ban"
expect_it_runs

write_program "$seize; $take_over" "$ban"
expect_main_is_refused
