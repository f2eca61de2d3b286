#!/bin/sh
# Runs each program in README.md, and checks that it prints the text that follows it there.

set -eu
package=$PWD
program=$(mktemp -d)
trap 'rm -rf "$program"' EXIT
cd "$program"

stet new . tool empty
stet add "$package" plants/lsystem
mkdir -p tmp/readme
awk '
  /^```stet$/ { count += 1; file = "tmp/readme/" count ".stet"; next }
  /^```text$/ { file = "tmp/readme/" count ".txt"; next }
  /^```$/ { file = ""; next }
  file { print > file }
' "$package/README.md"

for example in tmp/readme/*.stet; do
  cp "$example" src/main.stet
  stet run src/main.stet > tmp/printed.txt
  diff "${example%.stet}.txt" tmp/printed.txt
done
