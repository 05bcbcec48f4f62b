#!/bin/sh
# Checks that each whole program in README.md prints just what the text block after it says.
set -eu

mkdir -p tmp
work=$(mktemp -d tmp/readme_XXXXXX)
trap 'rm -rf "$work"' EXIT

# In a subfolder, `import mlfq` sees what a user's `import local/mlfq` does.
awk -v work="$work" '
  /^```/ {
    if (fence == "```stet" && block ~ /fn main\(/) { printf "%s", block > (work "/example" ++count ".stet") }
    if (fence == "```text") { printf "%s", block > (work "/example" count ".expected") }
    fence = $0
    block = ""
    next
  }
  { sub(/^import local\//, "import "); block = block $0 "\n" }
' README.md

for program in "$work"/*.stet; do
  stet run "$program" > "$work/printed"
  diff -u "${program%.stet}.expected" "$work/printed"
done
