#!/bin/sh
# Uses the package as another project does, since code can compile here and not for an importer.
. test/setup.sh

# README.md's first example is its only indented block. It has to pass a release, and do what its
# comments say.
sed -n 's/^    //p' "$package/README.md" > src/main.stet
words=$(sed -n 's|^const words = .*  // ||p' src/main.stet)
cat > src/main.tests <<END
test "the words are those in README.md's comment" { expect words == $words }
END

stet release -o out/example
out/example > printed
printf '%s\n' 'true' 'needs coolant < 81.5' | diff - printed

# Its other examples are fenced, and so is what each prints.
fenced() {
  awk -v start="\`\`\`$1" -v wanted="$2" '
    $0 == "```" { inside = 0 }
    inside { print }
    $0 == start { inside = (++seen == wanted) }
  ' "$package/README.md"
}

rm src/main.tests
for example in 1 2; do
  fenced stet $example > src/main.stet
  stet release -o out/report
  out/report > printed
  fenced text $example | diff - printed
done

# Generic code is only compiled for the types that are used, and tests/ uses every type of field.
mkdir tests
for file in "$package"/tests/*; do
  sed 's|^import steplimits|import ops/steplimits|' "$file" > "tests/${file##*/}"
done

stet test
