#!/bin/sh
# A stored hash has to be right on any machine. JavaScript has no 64-bit multiplication of its own,
# and Wasm has 32-bit addresses and its own vectors, so known.stet runs as both.
set -eu

if ! command -v node > /dev/null; then
  echo "it needs node" > "$SKIP_FILE"
  exit 0
fi

folder=$(mktemp -d)
trap 'rm -rf "$folder"' EXIT

stet build test/known.stet --js "$folder"
node "$folder/known.js"

stet build test/known.stet --target wasm32-wasip1 -o "$folder/known.wasm"
node --no-warnings -e '
  const wasi = new (require("node:wasi").WASI)({ version: "preview1", returnOnExit: true })
  const code = new WebAssembly.Module(require("node:fs").readFileSync(process.argv[1]))
  process.exitCode = wasi.start(new WebAssembly.Instance(code, wasi.getImportObject()))
' "$folder/known.wasm"
