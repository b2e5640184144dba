#!/bin/sh
# Follows a list of 100,000 rows, nearly all in one folder, and kills a run in a large file.
set -eu

# All but every hundredth file is mine already, under a name in another case.
mkdir -p ana/Cursos/Python me/python
seq -f 'ana/Cursos/Python/%.0f.mp4' 100000 | xargs touch
seq -f 'me/python/%.0f.MP4' 100000 | grep -v '00\.MP4' | xargs touch
(cd ana && ls -lAR && echo END) > ana.txt
"$PROGRAM" plan ana.txt --want Python --free 1GB --cluster 1 --out lists > /dev/null

"$PROGRAM" copy lists/ana.txt --from ana --to me > printed
[ "$(grep -c '^copied: Python/.*00\.mp4$' printed)" -eq 1000 ]
[ "$(tail -n 1 printed)" = "1,000 copied, 99,000 already yours, 0 not copied" ]
[ "$(ls -A me)" = python ]
[ "$(ls -A me/python | wc -l)" -eq 100000 ]

# The second name is as long as a name can be.
large=$(printf '%0255d' 0)
mkdir ana/Video
echo small > ana/Video/0
yes 'Lección 1' | head -c 300000000 > "ana/Video/$large"
(cd ana && ls -lAR && echo END) > ana.txt
"$PROGRAM" plan ana.txt --want Video --free 1GB --out video > /dev/null

# The first line comes through the pipe while the large file is still being copied.
mkfifo lines
"$PROGRAM" copy video/ana.txt --from ana --to me > lines &
run=$!
{
  read -r line
  for _ in $(seq 1000); do
    [ "$(ls -A me/Video | wc -l)" -eq 1 ] || break
  done
  kill -KILL "$run" || true
} < lines
wait "$run" || true
[ "$line" = "copied: Video/0" ]
[ ! -e "me/Video/$large" ] || cmp "ana/Video/$large" "me/Video/$large"

"$PROGRAM" copy video/ana.txt --from ana --to me > /dev/null
diff -r ana/Video me/Video
