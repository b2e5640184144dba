.:
total 4
drwxr-xr-x 2 me me 4096 Mar 15 14:30 Python básico

./Python básico:
total 47084
-rw-r--r-- 1 me me 48211003 Mar 15 14:30 01 Introducción.mp4
END
