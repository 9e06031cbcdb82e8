#!/bin/sh
# Runs README.md's example in a new project, as a user would, and compares all that it prints or logs
# with what README.md shows.
set -eu

package=$PWD
project=$(mktemp -d)
trap 'rm -rf "$project"' EXIT

# Prints README.md's first block of this language.
block() {
  awk -v fence="\`\`\`$1" 'inside && /^```/ { exit } inside; $0 == fence { inside = 1 }' "$package/README.md"
}

cd "$project"
stet new . tool empty
stet add "$package" plant/regulator
block stet > src/main.stet
stet build src/main.stet --dev -o example
./example > printed 2>&1
block text | diff - printed
