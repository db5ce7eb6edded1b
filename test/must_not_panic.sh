#!/bin/sh
# A program that says `must not panic` has to be able to ship the calls that are proved not to. That
# line would cover all of this project's modules, so only a real importer can try it.
set -eu

package=$PWD
work=$(mktemp -d)
trap 'rm -rf "$work"' EXIT
stet new "$work/importer" tool empty
cd "$work/importer"
stet add "$package" local/zeckendorf

cat > src/main.stet <<'END'
import local/zeckendorf { Number }

must not panic

fn main() {
  Console.print(Number.from_u64(100).add(Number.from_u64(33)).digits())
}
END

stet prove
