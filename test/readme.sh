#!/bin/sh
# Runs README.md's examples in a project that adds this package, as a user would. The first has to
# print what the page shows.
set -eu
work=$(mktemp -d)
trap 'rm -rf "$work"' EXIT
mkdir -p "$work/package" "$work/host/src"
cp -R contracts.stet package.stet src "$work/package"
cp package.stet "$work/host"

awk -v host="$work/host" '
  /^```stet/ { file = host "/src/" (count++ ? "example_" count ".tests" : "main.stet"); next }
  /^```text/ { file = host "/expected"; next }
  /^```/ { file = ""; next }
  file { print > file }
' README.md

cd "$work/host"

# It exits with 3 to say that the grant is still to be written. The first example doesn't need it.
stet add ../package me/contracts || test $? = 3
stet run > printed
diff expected printed
echo '  may use tasks' >> package.stet
stet test
