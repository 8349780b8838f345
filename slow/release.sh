#!/bin/sh
# Releases README.md's first example as a program that imports the package, and runs it.
#
# Such a program proves the package's claims again, without proofs/found/, so it can lose a proof
# that passes here. That takes minutes, so run this by hand after any change to src/.
set -eu

package=$(cd "$(dirname "$0")/.." && pwd)
scratch=$(mktemp -d)
trap 'rm -rf "$scratch"' EXIT

# Prints README.md's first block of code in this language.
first_block() {
  awk -v fence="\`\`\`$1" 'inside && /^```/ { exit } inside; $0 == fence { inside = 1 }' \
    "$package/README.md"
}

cd "$scratch"
stet new app tool
cd app
stet add "$package" local/nested
rm -r src/main.tests src/rules.stet test
first_block stet > src/main.stet
stet release

first_block text > ../expected
out/main > ../printed
diff ../expected ../printed
echo "The example was released, and prints what README.md shows."
