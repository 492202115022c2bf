#!/bin/sh
# Proves a program that makes each public law's claims its own, with the law as its only step. The
# laws are read from the package, so one that's added later is covered too.
# It takes over a minute. Run it in the package's folder after you change a proof.
. test/setup.sh

start_importer tool empty

# An importer can't name the package's private terms, and spells them out like this.
cat > src/main.stet <<'END'
import hvac/saturation { Blend, Curve, Table }

fn main() {}

spec fn fraction_of(low: F32, high: F32, x: F32) -> F32 { (x - low) / (high - low) }

spec fn is_halfway(low: F64, middle: F64, high: F64) -> Bool {
  (middle - (low + high) / 2.0).abs() <= 1e-7 * (low.abs() + high.abs()) + 1e-13
}
END

python3 - "$package" >> src/main.stet <<'END'
import pathlib
import re
import sys

for file in sorted(pathlib.Path(sys.argv[1]).glob("*laws.stet")):
    laws = re.findall(r"^pub proof fn (\w+)\((.*?)\) \{\n(.*?)\n\}$", file.read_text(), re.S | re.M)
    for name, parameters, body in laws:
        clauses = [text for text in body.split("\n\n") if re.match(r"  (require|spec|claim) ", text)]
        arguments = ", ".join(re.findall(r"(\w+):", parameters))
        print(f"\npub proof fn {name}({parameters}) {{")
        print("\n\n".join(clauses).replace("exact.is_halfway", "is_halfway"))
        print(f"\n  saturation.{name}({arguments})\n}}")
END

offered=$(stet doc hvac/saturation -v | sed -n 's/^| - Lemmas: //p' | tr -d ' ' | tr , '\n' | sort)
cited=$(sed -En 's/^  saturation\.(\w+).*/\1/p' src/main.stet | sort)
if [ "$offered" != "$cited" ]; then
  echo "the laws that are cited aren't those that the package offers" >&2
  exit 1
fi

stet prove
