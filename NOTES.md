# Notes

## Open questions about the spec
- **What shows that an `ls` or PowerShell listing wasn't cut short?** Neither prints a closing line, so
  a cut between two lines leaves no trace. We ask for a last line `END` or `FIN`. Without one, the
  listing's files count, but it never shows that a file is absent.
- **Which of two sizes of a file is the wanted one?** A listing can't tell, so a plan fetches both,
  under different names.
- **What if not everything fits?** Whole folders go first, in the order that they were asked for. The
  room that's left is filled with files of the others.
- **What if the borrower's own listing is incomplete?** It can't show what's missing, so no plan is
  made. That drive is at hand, and can be listed again.

## Rules that must always hold
1. Files with the same name but different byte sizes are never treated as copies.
2. A plan never exceeds my free space.
3. A listing that was cut short never counts as proof that a file is absent.
4. A lender is only asked for files that are in their listing, by the name and size that it gives.
5. Every wanted file that I lack is on exactly one copy list, or I'm told that there's no room for it.
6. Following a plan never puts one file on top of another.
7. I'm never sent to borrow a drive that the plan could do without.
