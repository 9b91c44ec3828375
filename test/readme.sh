#!/bin/sh
# Each example in README.md runs as it's shown, in a new program that adds this package, and prints
# the text below it.
set -eu

package=$PWD
user=$(mktemp -d)
trap 'rm -rf "$user"' EXIT
cd "$user"
stet new . tool empty
stet add "$package" local/remap

awk '
  /^```stet$/ { file = "example" ++count ".stet"; next }
  /^```text$/ { file = "example" count ".txt"; next }
  /^```$/ { file = "" }
  file { print > file }' "$package/README.md"

for example in example*.stet; do
  mv "$example" src/main.stet
  stet run src/main.stet > printed
  diff "${example%.stet}.txt" printed
done
