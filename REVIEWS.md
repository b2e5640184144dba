# Reviews

## 2027-01-08, of ea40f85

Tried on the built program, on Linux. The `ls` listings were real. Those of `dir`, PowerShell and a Mac
were written by script or by hand. No FAT drive, Windows or Mac was at hand.

- 4,000 random clubs in three dialects, with nested wanted folders, trash, tagged names and names that
  FAT can't hold. Each was planned, copied and planned again. No file was lost, missed or fetched again.
- Large input: two listings of a million files (12 s), 100,000 sizes of one name (0.5 s), 1,000 nested
  folders (9 s), and 200 lenders (2 s).
- `copy` killed in a 600 MB file, run twice at once, with the lender's file edited meanwhile, through
  links, from a pipe, and with its list cut at 300 places. No fault.
- Odd names, encodings and `--free` values, and the gaps that README.md and NOTES.md name.

### Bugs, worst first

**1. Badly encoded names in an `ls` listing garble the good ones, and it's still called complete.**
Unpacking an old Windows archive on Linux can leave such names. In bash:

    mkdir -p ana/Python me/Viejo
    printf 12345 > ana/Python/guía.pdf
    touch me/Viejo/$'a\xf1o.txt' me/Viejo/$'canci\xf3n.mp3'
    list() { (cd $1; ls -lAR -I lost+found && echo END) > $1.txt; }
    list ana; list me
    drives plan ana.txt --have me.txt --want Python --free 1GB --out lists
    drives copy lists/ana.txt --from ana --to me
    list me
    drives plan ana.txt --have me.txt --want Python --free 1GB

- Right answer: `guía.pdf` isn't fetched again (rule 13). Either it's already mine, or my listing is
  incomplete, since NOTES.md counts a name with undecodable bytes as an unreadable line. With just one
  of the two bad names, the program does call it incomplete.
- It did: `Borrow 1 drive` and `1 to copy`, with no warning. `check` says `Windows-1252` and `complete`.
  `catalog` has my file as `guÃ­a.pdf`, and says that `guía.pdf` is `absent from me`.
- It hurts on a lender's drive too. Give Ana `Python básico/a.mp4`, and three CP850 names in `Viejo`, such
  as `$'a\xa4o.txt'`. `--want "Python básico"` says `no files listed` and `absent from ana`, though she has
  it. With `Python/guía.pdf` and two such names, her list asks for `./Python/gu├¡a.pdf`, which is `missing`.

**2. A whole `dir` listing is called incomplete if a folder's name starts with a space,** and then its
owner can't plan at all. With a folder ` Python` at the top, the listing has these lines:

    03/15/2024  02:30 PM    <DIR>           Python
     Directory of E:\ Python

- Right answer: `complete`. The folder's contents are there, the totals add up, and NOTES.md allows
  spaces at either end of a name.
- It did: `the contents of E:\Python are missing`. As `--have`, it gives exit code 2 and `make it again`,
  which can't help. Following a plan can cause this: a lender's `P/ 01 Intro/a.mp4` is copied under that
  name, and my next `dir` listing is refused. So it is after copying a file whose name starts with two
  spaces, with `line 14 can't be read`.

**3. A plan can give a copy a name that's too long for the disk.** Ana and I each have a file in `P` that's
named with 246 letters and `.mp4`. Hers has 5,000 bytes and mine has 100. Downloaded videos can have such
long names.

- Right answer: a `to` that can be made, or else a warning. Both sizes are to be fetched, and ext4, FAT and
  exFAT all stop at 255.
- It did: the plan adds ` (5000 bytes)`, which makes 263, and exits with 0. `copy` says `failed`, and blames
  its `.part` file with `the path or the operation is invalid`. The next plan sends me to Ana for it again.

### Gaps that could hurt, for the owner to decide

Each was tried. README.md or NOTES.md names all but the last two.

- **Different files of one size can count as one, with no warning.** Of a single lender's `a<b.txt` and
  `a>b.txt`, or `Makefile` and `makefile`, one is fetched, and the next plan calls the folder complete.
  So it is with `Icons/a.png` and `Icons (folder)/a.png`, whose folders are merged.
- **A listing that wasn't made at the top gives a list that can't be followed with `--from` at the top.**
  Its files count, so I'm sent for the drive. After `ls -lAR /media/ana`, each row is `missing`. After
  `ls -lAR ../ana`, `copy` refuses the plan's own list with `line 3 can't be read`.
- **Some listings with holes are complete, and call files absent:** `ls` with a line lost, without hidden
  files, with `?` for letters, or run inside one folder. The row for `gu??a.pdf` now goes to `gu__a.pdf`.
  `copy` replaced nothing of mine when my listing had such a hole.
- **A name that really has quotes at both ends stops plans.** `'Hola' y 'adios'` is copied from a Windows
  lender, and then my `ls` listing is refused, with advice to save it with `>`. A lender's folder `"Curso"`
  keeps the files beside it out of the plan, with a warning.
- **Copies from a lender's `.Trash.` land in my `.Trash`,** and the next plan fetches them again.
- **An English listing in Windows-1252 can be read as CP850,** and is still complete. `¡Hola!.pdf` becomes
  `íHola!.pdf`, and `Tema 1 – Intro.pdf` becomes `Tema 1 û Intro.pdf`.
- **A PowerShell listing of only the top folder, with `END`, is complete.** So without `-Recurse`, every file
  in a folder is called absent.
- **An `ls` heading with no `total` line after it makes a listing incomplete.** I believe that older Macs
  print an empty folder that way, but couldn't check. If so, their owners can't use `--have`.
