#!/bin/sh
# Releases README.md's example as a user would: in a new project, with an empty cache.
#
# A user's release proves this package's claims again, and `stet add` doesn't copy proofs/found/. So
# a proof that only just passes here can stop every program that imports the package.
set -eu

package=$(cd "$(dirname "$0")/.." && pwd)
scratch=$(mktemp -d)
trap 'rm -rf "$scratch"' EXIT
export STET_CACHE="$scratch/cache"

cd "$scratch"
stet new user tool empty
cd user
stet add "$package" text/drain
sed -n '/^```stet$/,/^```$/p' "$package/README.md" | grep -v '^```' > src/main.stet
stet release

out/main > printed.txt
diff - printed.txt <<'END'
CARD PAYMENT TO <*> <*>
ALDI, 7.15
CARD PAYMENT TO ALDI   7.15
2 CARD PAYMENT TO <*> <*>
1 ATM WITHDRAWAL <*>
END
