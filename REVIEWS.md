# Reviews

## 2027-01-08, of ea40f85

Tried on the built program, on Linux. The `ls` listings were real. Those of `dir`, PowerShell and a Mac
were written by script or by hand. No FAT drive, Windows or Mac was at hand.

- 4,000 random clubs in three dialects, with nested wanted folders, trash, tagged names and names that
  FAT can't hold. Each was planned, copied and planned again. No file was lost, missed or fetched again.
- Large input: two listings of a million files (12 s), 100,000 sizes of one name (0.5 s), 1,000 nested
  folders (9 s), and 200 lenders (2 s).
- `copy` killed in a 600 MB file, run twice at once, with the lender's file edited meanwhile, through
  links, from a pipe, and with its list cut at 300 places. No fault.
- Odd names, encodings and `--free` values, and the gaps that README.md and NOTES.md name.

### Bugs, worst first

**1. Badly encoded names in an `ls` listing garble the good ones, and it's still called complete.**
Unpacking an old Windows archive on Linux can leave such names. In bash:

    mkdir -p ana/Python me/Viejo
    printf 12345 > ana/Python/guía.pdf
    touch me/Viejo/$'a\xf1o.txt' me/Viejo/$'canci\xf3n.mp3'
    list() { (cd $1; ls -lAR -I lost+found && echo END) > $1.txt; }
    list ana; list me
    drives plan ana.txt --have me.txt --want Python --free 1GB --out lists
    drives copy lists/ana.txt --from ana --to me
    list me
    drives plan ana.txt --have me.txt --want Python --free 1GB

- Right answer: `guía.pdf` isn't fetched again (rule 13). Either it's already mine, or my listing is
  incomplete, since NOTES.md counts a name with undecodable bytes as an unreadable line. With just one
  of the two bad names, the program does call it incomplete.
- It did: `Borrow 1 drive` and `1 to copy`, with no warning. `check` says `Windows-1252` and `complete`.
  `catalog` has my file as `guÃ­a.pdf`, and says that `guía.pdf` is `absent from me`.
- It hurts on a lender's drive too. Give Ana `Python básico/a.mp4`, and three CP850 names in `Viejo`, such
  as `$'a\xa4o.txt'`. `--want "Python básico"` says `no files listed` and `absent from ana`, though she has
  it. With `Python/guía.pdf` and two such names, her list asks for `./Python/gu├¡a.pdf`, which is `missing`.

**2. A whole `dir` listing is called incomplete if a folder's name starts with a space,** and then its
owner can't plan at all. With a folder ` Python` at the top, the listing has these lines:

    03/15/2024  02:30 PM    <DIR>           Python
     Directory of E:\ Python

- Right answer: `complete`. The folder's contents are there, the totals add up, and NOTES.md allows
  spaces at either end of a name.
- It did: `the contents of E:\Python are missing`. As `--have`, it gives exit code 2 and `make it again`,
  which can't help. Following a plan can cause this: a lender's `P/ 01 Intro/a.mp4` is copied under that
  name, and my next `dir` listing is refused. So it is after copying a file whose name starts with two
  spaces, with `line 14 can't be read`.

**3. A plan can give a copy a name that's too long for the disk.** Ana and I each have a file in `P` that's
named with 246 letters and `.mp4`. Hers has 5,000 bytes and mine has 100. Downloaded videos can have such
long names.

- Right answer: a `to` that can be made, or else a warning. Both sizes are to be fetched, and ext4, FAT and
  exFAT all stop at 255.
- It did: the plan adds ` (5000 bytes)`, which makes 263, and exits with 0. `copy` says `failed`, and blames
  its `.part` file with `the path or the operation is invalid`. The next plan sends me to Ana for it again.

### Gaps that could hurt, for the owner to decide

Each was tried. README.md or NOTES.md names all but the last two.

- **Different files of one size can count as one, with no warning.** Of a single lender's `a<b.txt` and
  `a>b.txt`, or `Makefile` and `makefile`, one is fetched, and the next plan calls the folder complete.
  So it is with `Icons/a.png` and `Icons (folder)/a.png`, whose folders are merged.
- **A listing that wasn't made at the top gives a list that can't be followed with `--from` at the top.**
  Its files count, so I'm sent for the drive. After `ls -lAR /media/ana`, each row is `missing`. After
  `ls -lAR ../ana`, `copy` refuses the plan's own list with `line 3 can't be read`.
- **Some listings with holes are complete, and call files absent:** `ls` with a line lost, without hidden
  files, with `?` for letters, or run inside one folder. The row for `gu??a.pdf` now goes to `gu__a.pdf`.
  `copy` replaced nothing of mine when my listing had such a hole.
- **A name that really has quotes at both ends stops plans.** `'Hola' y 'adios'` is copied from a Windows
  lender, and then my `ls` listing is refused, with advice to save it with `>`. A lender's folder `"Curso"`
  keeps the files beside it out of the plan, with a warning.
- **Copies from a lender's `.Trash.` land in my `.Trash`,** and the next plan fetches them again.
- **An English listing in Windows-1252 can be read as CP850,** and is still complete. `¡Hola!.pdf` becomes
  `íHola!.pdf`, and `Tema 1 – Intro.pdf` becomes `Tema 1 û Intro.pdf`.
- **A PowerShell listing of only the top folder, with `END`, is complete.** So without `-Recurse`, every file
  in a folder is called absent.
- **An `ls` heading with no `total` line after it makes a listing incomplete.** I believe that older Macs
  print an empty folder that way, but couldn't check. If so, their owners can't use `--have`.

## 2027-01-08, second review, of 47150ab

The code is as in the review above, so this one looked elsewhere and doesn't repeat its findings. Again
the `ls` listings were real, those of Windows were written by script, and no FAT drive was at hand.

- A real tree of 43,022 files was planned, copied and planned again, with no row failed or fetched twice.
  A 4.4 GB file was copied exactly, after a first try that hit a limit on file size and left no scrap.
- 20,000 clubs of randomly damaged listings, with extreme sizes, `--free` and `--cluster`. No crash, and
  `copy` refused none of the lists that their plans wrote.
- 1,500 choices of lenders, against trying every set. Each was the fewest.
- 100 lenders with overlapping files, 2,000 wanted folders, 100,000 folders of one name, and a 240 MB
  PowerShell listing. Each took under 3 s.
- 24 options of `ls`, greetings, accents in `--search`, odd member names and `--out` paths, one drive's
  top inside the other's, and names with Unicode spaces or a final CR, such as a Mac's `Icon\r`. That
  last isn't called unreadable, as NOTES.md says it would be, but it's copied as `Icon`, with no harm.

### Bugs, worst first

**1. A plain `dir /s /a` with `·` in some names is read in the wrong encoding, and is still complete.**
Save this as `beto.txt` in UTF-8, and run `iconv -f UTF-8 -t CP850 beto.txt > ana.txt`:

     El volumen de la unidad E es ANA
     El número de serie del volumen es: 5C1A-90F2

     Directorio de E:\

    15/03/2024  14:30    <DIR>          Python básico
                   0 archivos              0 bytes

     Directorio de E:\Python básico

    15/03/2024  14:30                 5 guía.pdf
    15/03/2024  14:30                 6 Tema 1 · Listas.mp4
    15/03/2024  14:30                 7 Tema 2 · Bucles.mp4
                   3 archivos             18 bytes

         Total de archivos en la lista:
                   3 archivos             18 bytes
                   1 dirs       1.000.000 bytes libres

Then run `drives plan ana.txt --want "Python básico" --free 1GB`.

- Right answer: borrow Ana's drive for 3 files. README.md says that a plain `dir /s /a` works unless the
  code page lacks a character, and CP850 has all of these. With `-` for `·`, it's read as CP850.
- It did: `no files listed` and `absent from ana`, with no warning. `check` says `Windows-1252` and
  `complete`. The names become `gu¡a.pdf` and `Tema 1 ú Listas.mp4`.
- With `beto.txt --have ana.txt`, it fetches all three, which I already have. If the lender's folder is
  just `Python`, the plan is made, and `copy` says `missing` for each row.
- In an English listing, a single `m³.xls` beside `Python básico/guía.pdf` does the same. The first
  review's gap went the other way, and needed a listing that had been saved again in Windows-1252.

**2. Some text before a listing isn't ignored, and spoils a good listing.** Take the one above, in CP850
and with `-` for `·`, and put one line before it.

- Right answer: the same as without that line. NOTES.md says "Text before a listing, such as a greeting,
  is ignored."
- With `Aquí está mi listado.` in Windows-1252, as an editor that takes the file for ANSI would save it,
  it did as in bug 1: `complete`, and `Python básico` is `absent`, with no warning.
- With the title `Directorio de mi memoria USB`, the listing is incomplete, so `--have` refuses it.
  Before a whole `ls` listing, that title gives `dir, Spanish`, 0 files and `it was cut short`, and none
  of that lender's files can be planned. So does `Directory of Ana's drive`, as `dir, English`.

**3. Files in a `lost+found` inside a wanted folder are fetched again after they've been copied.** It's
rare, but a backup of a Linux disk can have them. Ana has `P/lost+found/a`, and lists her drive with
`ls -lAR && echo END`. I plan with `--want P`, follow the list, and list my drive with README.md's Linux
command.

- Right answer: the next plan doesn't fetch it again (rule 13).
- It did: `copied: P/lost+found/a`, and then `Borrow 1 drive` again, with no warning.

### Gaps that could hurt, for the owner to decide

Each was tried. README.md or NOTES.md names the rule behind each of the first six.

- **Copied software may not run, though its folder is called complete.** `App/lib/x.so -> x.so.1` and an
  empty folder were left behind, and `App/run` lost its permission to run. Neither command mentions it.
- **A listing that's saved with `>>` after an older one keeps the older one's files.** It's complete, and
  a file that I've deleted since is `already yours`, so it's never fetched.
- **One name with a backslash, anywhere on my Linux drive, stops every plan.** That's so even in the trash,
  as in `.Trash-1000/a\b`. I'm told `line 7 can't be read` and `make it again`, which can't help.
- **An unfinished copy counts as a file of the collection.** After a killed `copy`, my new listing has its
  `.drives-….part`. My plan counts it as `1 already yours`, and another member's plan borrows my drive for
  those 208 MB. Ctrl-C leaves one too.
- **A folder inside one of the same name doesn't match by itself.** Unpacking an archive often gives
  `Python/Python/a.mp4`. If I have that, Ana's `Python/a.mp4` is still fetched, and a lender who has both
  is asked for both.
- **Naming the folder another way fetches it again.** After I follow `--want Python`, a plan with
  `--want Cursos/Python` fetches the same file from the same place. So does `--want Cursos --want Python`.
- **A lender can be asked for a path through a junction, which `copy` won't follow.** With `E:\Acceso` as a
  junction to `E:\Cursos`, and the files listed under both, the list has `E:\Acceso\Python\a.mp4`. That's
  `missing`, though `E:\Cursos\Python\a.mp4` is there. I believe that `dir /s` lists both, but couldn't check.
- **An `ls` that counts in blocks is complete, with wrong sizes.** With `BLOCK_SIZE=1024` set, README.md's
  command shows a 5 MB file as 4883, and it's planned into `--free 1MB`. `copy` then says `changed`.
