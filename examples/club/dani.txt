 Volume in drive F is DANI
 Volume Serial Number is 77B0-1E4D

 Directory of F:\

03/15/2024  02:30 PM    <DIR>          Blender
03/15/2024  02:30 PM    <DIR>          Python b sico
               0 File(s)              0 bytes

 Directory of F:\Blender

03/15/2024  02:30 PM    <DIR>          .
03/15/2024  02:30 PM    <DIR>          ..
03/15/2024  02:30 PM       402,653,184 blender-4.1.zip
03/15/2024  02:30 PM        95,000,120 donut part 1.mp4
               2 File(s)    497,653,304 bytes

 Directory of F:\Python b sico

03/15/2024  02:30 PM    <DIR>          .
03/15/2024  02:30 PM    <DIR>          ..
03/15/2024  02:30 PM        48,211,003 01 Introducci¢n.mp4
03/15/2024  02:30 PM        61,870,450 02 Vari