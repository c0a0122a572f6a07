#!/bin/sh
# A program that says `must terminate` can import the package, and be released.
set -eu

package=$PWD
folder=$(mktemp -d)
trap 'rm -rf "$folder"' EXIT
cd "$folder"

stet new user tool empty
cd user
stet add "$package" local/forbidden
rm -f src/main.tests
cat > src/main.stet <<'END'
must terminate

import local/forbidden { Rule }

fn main() {
  numbers = [1, 1, 2]
  Console.print("{Rule.over(numbers).same(n => n).count()}")
}
END

stet release
test "$(out/main)" = 2
