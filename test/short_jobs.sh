#!/bin/sh
# Runs firm notices and obeyed ones with 100,000 grants, which takes a second or two. If each of them
# led to a look through all the others, it would take many minutes.
set -eu
folder=$(mktemp -d)
trap 'rm -rf "$folder"' EXIT
stet build bench/short_jobs.stet -o "$folder/bench"
timeout 40 "$folder/bench" 100000 > "$folder/printed"
sed 's/, [0-9]* ms$//' "$folder/printed" > "$folder/counts"
diff - "$folder/counts" <<'END'
among outsiders, at 0: 50000 events
among outsiders, at 5: 0 events
among outsiders, at 15: 50001 events
among outsiders, at 20: 50000 events
among outsiders, at 30: 50001 events
among outsiders, at 35: 50000 events
among outsiders, at 45: 50001 events
among outsiders, at 50: 0 events
among outsiders, at 60: 50001 events
among outsiders, at 65: 50001 events
among siblings, at 0: 50000 events
among siblings, at 5: 0 events
among siblings, at 15: 50001 events
among siblings, at 20: 50000 events
among siblings, at 30: 50001 events
among siblings, at 35: 50000 events
among siblings, at 45: 50001 events
among siblings, at 50: 0 events
among siblings, at 60: 50001 events
among siblings, at 65: 50001 events
every grant gets notice: 100000 events
they all obey: 100000 events
END
