#!/bin/sh
# Follows a plan for many long names, and checks the room that the copies take on the real disk.
set -eu

mkdir -p ana/Python me
for number in $(seq 1000); do
  printf '%100s' '' > "ana/Python/$(printf '%0200d' "$number")"
done
(cd ana && ls -lAR && echo END) > ana.txt

# This is a cluster for each file and one for their folder, with nothing for the names.
cluster=$(stat -f -c %S me)
free=$((1001 * cluster))
code=0
"$PROGRAM" plan ana.txt --want Python --free "$free" --cluster "$cluster" --out lists > summary || code=$?

grep -v '^#' lists/ana.txt | cut -f 2 > wanted
mkdir me/Python
(cd ana && cp $(cat ../wanted) ../me/Python)
used=$(du -s -B 1 me/Python | cut -f 1)
echo "The copies took $used bytes of $free."
[ "$used" -le "$free" ]
[ "$code" -eq 1 ]
