#!/bin/sh
# Runs each command on a club of 40 drives, which list 400,000 files between them.
set -eu

# Of 1,000 courses, each member has the 100 whose numbers end as theirs does. So ten drives are needed.
awk 'BEGIN {
  for (member = 0; member < 40; member++) {
    file = "member" member ".txt"
    printf " Directorio de E:\\\r\n\r\n               0 archivos              0 bytes\r\n\r\n" > file
    for (course = member % 10; course < 1000; course += 10) {
      printf " Directorio de E:\\Cursos\\Curso %d\r\n\r\n", course > file
      for (lesson = 0; lesson < 100; lesson++) {
        printf "15/03/2024  14:30         1.000.000 Lección %d de %d.mp4\r\n", lesson, course > file
      }
      printf "             100 archivos    100.000.000 bytes\r\n\r\n" > file
    }
    printf "     Total de archivos en la lista:\r\n" > file
    printf "           10000 archivos 10.000.000.000 bytes\r\n" > file
    printf "               0 dirs  1.024 bytes libres\r\n" > file
    close(file)
  }
}'

"$PROGRAM" check member*.txt > /dev/null
[ "$("$PROGRAM" catalog member*.txt | grep -c '^Lección')" -eq 100000 ]
[ "$("$PROGRAM" catalog member*.txt --search 'leccion 7 de 999' | grep -c '^  member')" -eq 4 ]

"$PROGRAM" plan member*.txt --want Cursos --free 100GB --cluster 1 --out all > summary
grep -q '^Borrow 10 drives' summary
[ "$(cat all/* | grep -vc '^#')" -eq 100000 ]

code=0
"$PROGRAM" plan member*.txt --want Cursos --free 50GB --cluster 1 --out half > summary || code=$?
[ "$code" -eq 1 ]
[ "$(cat half/* | grep -vc '^#')" -eq 50000 ]

# The same 100,000 files, on a Linux drive and with names that FAT can't hold.
awk 'BEGIN {
  print ".:\ntotal 0"
  for (course = 0; course < 1000; course++) {
    printf "\n./Cursos: todos/Curso %d: ¿qué es?:\ntotal 0\n", course
    for (lesson = 0; lesson < 100; lesson++) {
      printf "-rw-r--r-- 1 a a 1000000 Mar 15 14:30 Lección %d: ¿y ahora?.mp4\n", lesson
    }
  }
  print "END"
}' > linux.txt

"$PROGRAM" plan linux.txt --want 'Cursos: todos' --free 100GB --cluster 1 --out changed > summary
[ "$(grep -v '^#' changed/linux.txt | cut -f3 | grep -vc '[:?]')" -eq 100000 ]

sed 's/: /_ /g; s/?/_/g' linux.txt > mine.txt
"$PROGRAM" plan linux.txt --have mine.txt --want 'Cursos: todos' --free 100GB > summary
grep -q '100,000 already yours, 0 to copy' summary

# 100,000 twins in one folder. Half are pairs, and half all have one name once it's changed for FAT.
awk 'BEGIN {
  print ".:\ntotal 0\n\n./P:\ntotal 0"
  entry = "-rw-r--r-- 1 a a 1000 Mar 15 14:30 "
  for (pair = 0; pair < 25000; pair++) print entry "a" pair "\n" entry "A" pair
  for (twin = 0; twin < 50000; twin++) {
    name = ""
    for (place = 0; place < 7; place++) name = name substr(":*?<>|", 1 + int(twin / 6 ^ place) % 6, 1)
    print entry name
  }
  print "END"
}' > twins.txt

"$PROGRAM" plan twins.txt --want P --free 100GB --out numbered > summary
[ "$(grep -c ' (twin [0-9]*)$' numbered/twins.txt)" -eq 100000 ]

cp twins.txt mine.txt
"$PROGRAM" plan twins.txt --have mine.txt --want P --free 100GB > summary
grep -q '100,000 already yours, 0 to copy' summary
