#!/bin/sh
# Uses the package as another project does, since code can compile here and not for an importer.
. test/setup.sh

# Prints one of README.md's fenced blocks, by its language and its number.
fenced() {
  awk -v start="\`\`\`$1" -v wanted="$2" '
    $0 == "```" { inside = 0 }
    inside { print }
    $0 == start { inside = (++seen == wanted) }
  ' "$package/README.md"
}

# Each example has to pass a release, and print what README.md shows after it.
for example in 1 2 3; do
  fenced stet $example > src/main.stet
  stet release -o out/example
  out/example > printed
  fenced text $example | diff - printed
done

# Generic code is only compiled for the types that are used, and tests/ uses every type of field.
mkdir tests
for file in "$package"/tests/*; do
  sed 's|^import steplimits|import ops/steplimits|' "$file" > "tests/${file##*/}"
done

stet test
