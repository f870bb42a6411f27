#!/bin/sh
# Releases README.md's examples as a user would: in a new project, with an empty cache. Then it has
# that project ask for every other proof that a user can.
#
# A user's release proves this package's claims again, and `stet add` doesn't copy proofs/found/. So
# a proof that only just passes here can stop every program that imports the package.
set -eu

package=$(cd "$(dirname "$0")/.." && pwd)
scratch=$(mktemp -d)
trap 'rm -rf "$scratch"' EXIT
export STET_CACHE="$scratch/cache"

# Prints README.md's example with this number.
example() {
  awk -v wanted="$1" '/^```$/ { inside = 0 } inside; /^```stet$/ { inside = (++seen == wanted) }' \
    "$package/README.md"
}

cd "$scratch"
stet new user tool empty
cd user
stet add "$package" text/drain
example 1 > src/main.stet
stet release

out/main > printed.txt
diff - printed.txt <<'END'
CARD PAYMENT TO <*> <*>
ALDI, 7.15
CARD PAYMENT TO ALDI   7.15
3
ATM WITHDRAWAL <*>
2 CARD PAYMENT TO <*> <*>
1 ATM WITHDRAWAL <*>
1 PAID IN <*>
END

# These lines reach the package's guards and loops, and `prove deps` reaches all of its claims.
printf 'must only panic explicitly\nmust terminate\n\n' | cat - src/main.stet > strict.stet
mv strict.stet src/main.stet
stet release

# The example only saves as JSON, and a release only looks at the calls that it makes.
sed 's/_json(/_bytes(/' src/main.stet > in_bytes.stet
mv in_bytes.stet src/main.stet
stet release
out/main | diff printed.txt -
stet prove deps

example 2 > src/main.stet
stet release
out/main > printed.txt
diff - printed.txt <<'END'
2 <*> link is up
1 <*> link is down
END
