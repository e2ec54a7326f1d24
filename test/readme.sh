#!/bin/sh
# Follows README.md as a new user would: adds the package to an empty program, runs the examples
# there, and builds the demo.
set -eu

package=$PWD
work=$(mktemp -d)
trap 'rm -rf "$work"' EXIT

# Prints the README's nth block of code.
block() {
  awk -v wanted="$1" '/^```/ { fences++; next } fences == 2 * wanted - 1' "$package/README.md"
}

if [ "$(grep -c '^```' README.md)" -ne 14 ]; then
  echo "README.md should have four examples and three outputs. Have this script run any new one." >&2
  exit 1
fi

stet new "$work/app" tool empty
cd "$work/app"
stet add "$package" music/choir

# The first three examples are whole programs, and the block after each is what it prints.
for example in 1 3 5; do
  block "$example" > src/main.stet
  block $((example + 1)) > "$work/expected"
  stet run > "$work/printed"
  diff "$work/expected" "$work/printed"
done

# The fourth uses the first one's chords and limits, so it goes at the end of that main. Both triads
# can be pure, so its weights have to give the same plan.
{
  block 1 | sed '$d'
  block 7 | sed 's/^/  /'
  echo '  Console.print("{tunings == choir.plan([c_major, a_minor], limits, choir.standard_weight)}")'
  echo '}'
} > src/main.stet
{ block 2; echo true; } > "$work/expected"
stet run > "$work/printed"
diff "$work/expected" "$work/printed"

cd "$package"
stet build demo/main.stet -o "$work/demo"
"$work/demo" | grep -F 'bass and soprano: fifth, 2.71 narrow'
