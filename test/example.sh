#!/bin/sh
set -e
# README.md's first example runs as it's shown, and prints what README.md says that it does.

package=$PWD
app=$(mktemp -d)
trap 'rm -rf "$app"' EXIT
cd "$app"
mkdir src

# Prints README.md's first block in the language $1.
first_block() {
  awk -v start="\`\`\`$1" 'inside && /^```/ { exit } inside { print } $0 == start { inside = 1 }' \
    "$package/README.md"
}

first_block stet > src/main.stet
first_block text > expected
test -s expected

cp "$package/package.stet" .
stet add "$package" plant/tielines
stet run > printed
diff expected printed
