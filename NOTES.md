# Notes

## Rules that must always hold
1. Files with the same name but different byte sizes are never treated as copies.
2. A plan never exceeds my free space, counting the room that names take.
3. A listing that was cut short, or that shows that it starts below the top of a drive, never counts as
   proof that a file is absent.
4. A lender is only asked for files that are in their listing, by the name and size that it gives.
5. Every wanted file that I lack is on exactly one copy list, or I'm told that there's no room for it.
6. A plan never sends one file on top of another. Copying never replaces, changes or removes a file that
   either of us had, and writes only below `--to`.
7. I'm never sent to borrow a drive that the plan could do without.
8. A file in the trash, or an unfinished copy, is never fetched, and never stands in for one that I want.
9. However a run ends, each copy that's under its name has exactly the lender's bytes, at the size that
   the list gives.
10. A plan never gives a new file or folder a name with any of `: * ? " < > |` in it.
11. Once a file has been copied and my listing shows it, the next plan for the same wanted folders doesn't
    fetch it again.
12. `copy` accepts every list that a plan writes.

## Other rules
Listings
- A member is named by their listing's file name, less its extension. Two with one name are refused.
- A listing is also incomplete if a size is rounded (`ls -h`), a `dir` total is wrong, or a subfolder's
  contents are missing from `dir` or `ls`. Folders inside system folders may be missing. Apart from the
  trash's, system folders' names have to be in the case that README.md gives.
- A file in no known dialect is an incomplete listing with no files.
- An `ls` listing with no first heading, as on a Mac, is only complete if its next heading names a
  subfolder of the first folder. If that names another folder, the first one's files are left out.
- If no size in an `ls` listing has four digits in one word, spaces may be grouping them. A line whose
  size could then begin in the owner's or the group's column, as in `ana 100 234`, can't be read.
- Only blank lines may follow the closing line, unless they're followed by another whole listing.
- Text before a listing, such as a greeting, is skipped, unless it looks like part of one. Its bytes
  still count if the encoding has to be guessed.
- A `dir` listing's own serial number is the one just before a heading, with only blank lines between.
  In `ls`, the names in headings show UTF-8 too, but a greeting, an owner or a link's target doesn't.
- If the encoding has to be guessed, a listing that's as good Spanish in CP850 as in Windows-1252 is read
  as CP850, which `dir` writes.
- A name of only dots and spaces, or with a `?` in `dir` or PowerShell, counts as an unreadable line.
- In a listing whose every entry could have the short names of `dir /x` before it, a file that seems to
  start with spaces is an unreadable line.
- A line that's no part of the dialect may be the rest of a wrapped one, so the file or folder that's
  named just before it is left out.
- A quoted name of a folder or a link counts as a file's does, but a link's quoted target doesn't. The
  subfolders of a folder whose files are left out for quotes aren't reported as missing.

Wanted folders
- In `--search` and `--want`, a slash and a backslash are the same.
- All folders that match a `--want` are merged. A file in two wanted folders is fetched once, into the
  outer one.
- The path that a listing was made of counts too, so `--want Media` matches all of `/media/usb`. A Windows
  drive's letter doesn't, so `--want E_` only finds a folder `E_` or `E:`.

Twins
- Twins are below the very same wanted folder, so `P/x` and `p/x` are copies for `--want P`. If one wanted
  folder is inside another, a file is numbered once, among all its twins in the outer one.
- If a twin's new name is that of another file of its size, those two are twins in their turn, as in
  `a (twin 1) (twin 2)`. A path that's listed twice is one file.
- Files that only have ` (twin N)` in their names, as my copies do, don't stand for a lone file.
- If my twins and a lender's have the same numbered names at two sizes, theirs get their size in the name.

Where copies go
- Copies keep clear of the files, links and folders in my listing, under their changed names too. So if I
  have `a:b` at another size, the copy is `a_b (5 bytes)`. Even the wanted folder may get ` (folder)`.
- A copy goes into a folder of mine with rule 10's characters only if my listing has it at that very path.
  It does so even if the lender has the changed name. If I have both, the lender's spelling decides.
- A new folder gets ` (folder)` if its name compares equal to a trash folder's, whatever disk I have. If I
  already have a `.Trash.` there, as a Linux drive may, it's used, unless the real `.Trash` is beside it.
- An unfinished copy is named `.drives-`, 32 hex digits, `-`, 16 more and `.part`, in any case. A copy that
  would get such a name, as one with a dot after it could, gets its size in its name.

Plans
- In `--free`, a GB is 10⁹ bytes and a GiB is 2³⁰. With a unit, a point or a comma starts a fraction.
- The summary names the first ten files of each folder that there's no room for, and counts the rest.
- Any path with `..` in it is shortened in a list, in every dialect. If a listing's paths start in
  different places, such as `/` and `..`, no folder is known to hold it, and only the `/` or `..` is dropped.
- My `--have` listing is never treated as a lender's.

Following a list
- A heading, a size or a name that `plan` would never write, such as `1 files`, `007` or a name with a
  control character, makes its line unreadable. So does a blank line.
- A missing last line break is reported first, then the first unreadable line, and then wrong totals.
- Each name on a path is chosen by itself. If `Python` and `python` both exist, only one is looked into.
- A row whose `to` is a file in my trash, or an unfinished copy, is `in the way`, whatever its size.
- A `from` is in the trash, or an unfinished copy, if it is as the list spells it, or as the drive does.
- A link, a pipe or a device is `in the way` on my drive, and `missing` on the lender's.
- Each folder is listed once in a run. A name that another program adds later is only seen if it's
  spelled exactly as in the list.
- A copy gets the permissions of any new file. A failed copy may leave its new folders.
- A run only removes its list's unfinished copies from the folders that its rows lead to.
- If such a copy can't be removed, or what an earlier run left can't be synced, that's said on standard
  error and doesn't change the row's outcome.
- A second run with the same `--to` waits for the first, if the disk has locks.
- A `--from` or `--to` that can't be opened is refused. A run stops with exit code 2 if it can't print.
