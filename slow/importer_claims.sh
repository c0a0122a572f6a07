#!/bin/sh
# A program can prove claims of its own from the package's. It then proves the package's too, without
# the saved proofs, which takes minutes. Run this from the project's top after changing a proof.
set -eu

package=$PWD
folder=$(mktemp -d)
trap 'rm -rf "$folder"' EXIT
cd "$folder"

stet new user tool empty
cd user
stet add "$package" local/forbidden
cat > src/main.stet <<'END'
import local/forbidden { Rule }

fn repeats(numbers: [Int]) -> List<Int> {
  claim every a in 0..numbers.size {
    every b in 0..a { numbers[a] != numbers[b] or result.has(a) or result.has(b) }
  }

  rules = [Rule.over(numbers).same(n => n)]
  prove every a in 0..numbers.size {
    every b in 0..a { numbers[a] != numbers[b] or forbidden.in_conflict(rules, a, b) }
  }

  forbidden.suspects(rules)
}

fn main() { Console.print("{repeats([1, 2, 1])}") }
END

rm -f src/main.tests
stet prove --thorough
