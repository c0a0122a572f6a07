#!/bin/sh
# The README's commands work from an empty folder, and its examples print what it says.
. test/helpers/new_importer.sh

# Prints a section's code block in some language.
readme_block() {
  sed -n '/^## '"$1"'$/,/^## /p' "$package/README.md" |
    sed -n '/^```'"$2"'$/,/^```$/p' | sed '/^```/d'
}

check_example() {
  readme_block "$1" stet > src/main.stet
  stet prove
  printed=$(stet run)
  test "$printed" = "$(readme_block "$1" text)"
}

check_example 'Trusted records, and reasons'
check_example 'Doubted records'

mkdir ../empty
cd ../empty
eval "$(readme_block 'Getting started' sh | sed 's|PATH/TO/THIS/FOLDER|"$package"|')"
check_example 'Getting started'
