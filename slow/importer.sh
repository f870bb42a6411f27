#!/bin/sh
# Runs and releases README.md's examples as a user would: in a new project, with an empty cache.
# Then it has that project ask for every other proof that a user can.
#
# A user's release proves this package's claims again, and `stet add` doesn't copy proofs/found/. So
# a proof that only just passes here can stop every program that imports the package.
set -eu

package=$(cd "$(dirname "$0")/.." && pwd)
scratch=$(mktemp -d)
trap 'rm -rf "$scratch"' EXIT
export STET_CACHE="$scratch/cache"

# Prints the block of README.md that has this language and this number.
block() {
  awk -v fence="\`\`\`$1" -v wanted="$2" \
    '/^```$/ { inside = 0 } inside; $0 == fence { inside = (++seen == wanted) }' "$package/README.md"
}

# Releases src/main.stet, and expects it to print what README.md shows.
release() {
  stet release
  out/main | diff "$scratch/shown.txt" -
}

mkdir "$scratch/user"
cd "$scratch/user"
block sh 1 | sed 's|PATH/TO/drain|"$package"|' | package="$package" sh -eu

for example in 1 2; do
  block text $example > "$scratch/shown.txt"
  block stet $example > src/main.stet
  stet run | diff "$scratch/shown.txt" -
  release

  # These lines reach the package's guards and loops.
  { printf 'must only panic explicitly\nmust terminate\n\n'; block stet $example; } > src/main.stet
  release
done

# The last example only saves as JSON, and a release only looks at the calls that it makes.
sed 's/_json(/_bytes(/' src/main.stet > in_bytes.stet
mv in_bytes.stet src/main.stet
release

# This reaches all of the package's claims.
stet prove deps
