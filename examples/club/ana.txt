 El volumen de la unidad E es ANA
 El n£mero de serie del volumen es: 5C1A-90F2

 Directorio de E:\

15/03/2024  02:30 p. m.    <DIR>          Software libre
15/03/2024  02:30 p. m.    <DIR>          Tutoriales
15/03/2024  02:30 p. m.               312 l‚eme.txt
               1 archivos            312 bytes

 Directorio de E:\Software libre

15/03/2024  02:30 p. m.    <DIR>          .
15/03/2024  02:30 p. m.    <DIR>          ..
15/03/2024  02:30 p. m.    <DIR>          GIMP
               0 archivos              0 bytes

 Directorio de E:\Software libre\GIMP

15/03/2024  02:30 p. m.    <DIR>          .
15/03/2024  02:30 p. m.    <DIR>          ..
15/03/2024  02:30 p. m.       318.504.112 gimp-setup.exe
               1 archivos    318.504.112 bytes

 Directorio de E:\Tutoriales

15/03/2024  02:30 p. m.    <DIR>          .
15/03/2024  02:30 p. m.    <DIR>          ..
15/03/2024  02:30 p. m.    <DIR>          Python b sico
               0 archivos              0 bytes

 Directorio de E:\Tutoriales\Python b sico

15/03/2024  02:30 p. m.    <DIR>          .
15/03/2024  02:30 p. m.    <DIR>          ..
15/03/2024  02:30 p. m.        48.211.003 01 Introducci¢n.mp4
15/03/2024  02:30 p. m.        61.870.450 02 Variables.mp4
15/03/2024  02:30 p. m.         1.204.551 gu¡a.pdf
               3 archivos    111.286.004 bytes

     Total de archivos en la lista:
               5 archivos    429.790.428 bytes
              12 dirs  12.884.901.888 bytes libres
