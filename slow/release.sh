#!/bin/sh
# Releases programs that import the package, as README.md says to add it, and runs them.
#
# Such a program proves the package's claims again, without proofs/found/, so it can miss a proof
# that's found here. That takes minutes, so run this by hand after any change to src/.
set -eu

package=$(cd "$(dirname "$0")/.." && pwd)
scratch=$(mktemp -d)
trap 'rm -rf "$scratch"' EXIT
cd "$scratch"

# Releases the source on standard input as the whole of a new program, in the folder $1.
release() (
  stet new "$1" tool < /dev/null
  cd "$1"
  rm -r src/main.tests src/rules.stet test
  cat > src/main.stet
  stet add "$package" local/nested
  stet fmt
  stet release
)

# Prints README.md's first block of code in the language $1.
first_block() {
  awk -v fence="\`\`\`$1" 'inside && /^```/ { exit } inside; $0 == fence { inside = 1 }' \
    "$package/README.md"
}

first_block stet | release example
first_block text > expected
example/out/main > printed
diff expected printed

# A release only proves the claims that its program depends on, and the demo calls more.
sed 's|^import nested|import local/nested|' "$package/demo/main.stet" | release demo
stet run "$package/demo/main.stet" > expected
demo/out/main > printed
diff expected printed

echo "Both programs were released, and print what they should."
