#!/bin/sh
# Checks that a wrapper can pass on each public type, in each language that Stet can build for, and
# that an importer is offered nothing but the calls in README.md and the laws.
. test/setup.sh

start_importer package empty --name meter

# The names come from the package itself, so one that's added later is covered too.
stet doc hvac/saturation --quiet | sed -n 's/^| pub //p' > "$work/offered"
types=$(sed -En 's/^(type|data) (\w+).*/\2/p' "$work/offered" | sort -u)
echo "$types" | grep -qx Answer || fail "the package's types weren't found"

# A table or a blend has private fields, so a wrapper keeps it in a handle of its own.
printf 'pub module\n\nimport hvac/saturation\n' > meter.stet
for type in $(echo "$types" | grep -vx -e Table -e Blend); do
  name=$(echo "$type" | tr A-Z a-z)
  printf '\nexport fn pass_%s(take value: saturation.%s) -> saturation.%s { value }\n' \
    "$name" "$type" "$type" >> meter.stet
done

for language in c js wasm python rust swift kotlin; do
  stet build meter.stet --lib "$language" -o "dist/$language"
done

modules=$(cd "$package" && grep -lx 'pub module' ./*.stet)
[ "$modules" = ./saturation.stet ] || fail "importers can reach more than one module: $modules"

others=$(grep -Ev '^(type|data|proof fn) |^fn \w+\.' "$work/offered" || true)
[ -z "$others" ] || fail "importers are offered inner workings: $others"

for method in $(sed -En 's/^fn \w+\.(\w+).*/\1/p' "$work/offered" | grep -vx new); do
  grep -q "\`$method[(\`]" "$package/README.md" || fail "README.md doesn't give \`$method\`"
done
