# A script sources this from the project's top. It creates a program that imports the package, and
# moves into its folder, which is removed when the script ends.
#
# `package` is then the project's folder, and `added` is what `stet add` printed.
set -eu

package=$PWD
folder=$(mktemp -d)
trap 'rm -rf "$folder"' EXIT
cd "$folder"

stet new user tool empty
cd user
rm -f src/main.tests
added=$(stet add "$package" local/forbidden 2>&1) || {
  echo "$added" >&2
  exit 1
}
