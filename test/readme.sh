#!/bin/sh
# Does what README.md tells a user to do, and compares what's printed with what it shows.
. test/setup.sh

start_importer tool empty

# Each example is a block of Stet, and its output is in the comments after its prints.
examples=$(grep -c '^```stet' "$package/README.md") || fail "README.md has no examples"
for example in $(seq "$examples"); do
  awk -v wanted="$example" '/^```/ { inside = (/^```stet/ && ++seen == wanted); next } inside' \
    "$package/README.md" > src/main.stet
  shown=$(sed -n 's|.*Console\.print(.*)  // ||p' src/main.stet)
  [ -n "$shown" ] || fail "example $example shows no output"

  stet build src/main.stet -o tmp/example
  printed=$(tmp/example)
  [ "$printed" = "$shown" ] || fail "example $example shows '$shown', but prints '$printed'"
done

# The refusal that it shows is the first flaw in the demo's.
cd "$package"
shown=$(sed -n '/a refusal prints like this:$/{n;n;s/^    //p;}' README.md)
stet build demo/main.stet -o "$work/demo"
printed=$("$work/demo" | sed -n 's/^Refused: \([^;]*\);.*/\1/p')
[ -n "$shown" ] || fail "README.md shows no refusal"
[ "$printed" = "$shown" ] || fail "the refusal shows '$shown', but prints '$printed'"
