#!/bin/sh
# Deep inputs have to give the same answers natively, in JavaScript and in Wasm, whose stack is the
# smallest. An optimized build has other frames than a development one, so Wasm is built both ways.
set -eu

if ! command -v node > /dev/null; then
  echo "node isn't installed" > "$SKIP_FILE"
  exit 0
fi

program=test/deep.stet
out=$(mktemp -d)
trap 'rm -rf "$out"' EXIT

stet run "$program" > "$out/native"
stet run --js "$program" > "$out/js"
stet run --wasm "$program" > "$out/wasm"
stet build "$program" --target wasm32-wasip1 -o "$out/deep.wasm"

# With fast API calls, node 22 itself can crash while a WASI program's memory grows.
node --no-turbo-fast-api-calls --no-warnings test/support/wasi.mjs "$out/deep.wasm" > "$out/optimized"

for build in js wasm optimized; do
  diff "$out/native" "$out/$build"
done
