.:
total 8
drwxr-xr-x 3 beto beto 4096 dic 12  2023 cursos
drwxr-xr-x 2 beto beto 4096 ene  9 18:05 gimp

./cursos:
total 4
drwxr-xr-x 2 beto beto 4096 ago 21  2023 Python básico

./cursos/Python básico:
total 119.240
-rw-r--r-- 1 beto beto 48.211.003 ago 21  2023 01 Introducción.mp4
-rw-r--r-- 1 beto beto 72.904.318 ago 21  2023 03 Funciones.mp4
-rw-r--r-- 1 beto beto    980.112 abr  2  2022 guía.pdf

./gimp:
total 311.040
-rw-r--r-- 1 beto beto 318.504.112 ene  9 18:05 gimp-setup.exe
FIN
