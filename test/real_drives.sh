#!/bin/sh
# Lists real folders with the real ls, follows the plan, and checks what ends up on the drive.
set -eu

fill() {
  mkdir -p "$(dirname "$1")"
  head -c "$2" /dev/zero > "$1"
}

list() {
  member=$1
  shift
  (cd "$member" && ls "$@" && echo END) > "$member.txt"
}

fill "ana/cursos/Python básico/01  año 2024.mp4" 123456
fill "ana/cursos/Python básico/guía.pdf" 2000
fill "ana/cursos/Python básico/ejemplos/.oculto:" 0
fill "beto/python básico/guía.pdf" 2001
fill "beto/python básico/ejemplos/total 5" 5
fill "carla/Python básico/guía.pdf" 2000
fill "me/Python básico/guía.pdf" 1999
mkdir "ana/vacía" ana/lost+found
ln -s cursos ana/atajo
fill "beto/GIMP/pinceles.zip" 30
fill "me/GIMP" 31
ln -s guía.pdf "me/Python básico/01  año 2024.mp4"

list ana -lAR -I lost+found
list beto -laRn --time-style=long-iso
list carla -ARog --full-time
list me -lAR
"$PROGRAM" check ana.txt beto.txt carla.txt me.txt

plan() { "$PROGRAM" plan ./*.txt --have me.txt --want "Python básico" --want GIMP --free 2MB "$@"; }
plan --out lists
[ "$(ls lists | tr '\n' ' ')" = "ana.txt beto.txt " ]

tab=$(printf '\t')
for member in ana beto; do
  grep -v '^#' "lists/$member.txt" | while IFS=$tab read -r bytes from to; do
    [ "$(wc -c < "$member/$from")" -eq "$bytes" ]
    [ ! -e "me/$to" ]
    mkdir -p "$(dirname "me/$to")"
    cp "$member/$from" "me/$to"
  done
done

list me -lAR
plan > summary
diff - summary <<END
Borrow no drives.

Python básico: 6 already yours, 0 to copy
GIMP: 1 already yours, 0 to copy
END

list ana -lARh
if "$PROGRAM" check ana.txt > summary; then exit 1; fi
grep -q 'rounded size' summary

# This is how ls prints to a terminal. Only GIMP has no quotes in its path or its names.
list beto -lAR --quoting-style=shell-escape
"$PROGRAM" catalog beto.txt > summary 2> warning
grep -q 'quoted name' warning
diff - summary <<END
pinceles.zip, 30 bytes
  beto: ./GIMP/pinceles.zip
END
