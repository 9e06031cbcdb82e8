#!/bin/sh
# Runs README.md's example, and compares all that it prints or logs with what README.md shows. It
# imports the package from here, since `stet add` would spend a minute on the proofs.
set -eu

# Prints README.md's first block of this language.
block() {
  awk -v fence="\`\`\`$1" 'inside && /^```/ { exit } inside; $0 == fence { inside = 1 }' README.md
}

mkdir -p tmp/readme
trap 'rm -rf tmp/readme' EXIT
block stet | sed 's|^import plant/regulator|import regulator|' > tmp/readme/main.stet
stet build tmp/readme/main.stet --dev -o tmp/readme/example
tmp/readme/example > tmp/readme/printed 2>&1
block text | diff - tmp/readme/printed
