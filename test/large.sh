#!/bin/sh
# Runs each benchmark at its full size, where it takes a few seconds, and compares its counts with
# those in bench/. If each claim or notice led to a look through every grant, it would take many
# minutes.
set -eu
folder=$(mktemp -d)
trap 'rm -rf "$folder"' EXIT
for name in main short_jobs; do
  stet build "bench/$name.stet" -o "$folder/$name"
  timeout 40 "$folder/$name" 100000 > "$folder/printed"
  sed 's/, [0-9]* ms$//' "$folder/printed" | diff "bench/$name.counts" -
done
