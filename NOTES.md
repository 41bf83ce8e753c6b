# Notes

## Open questions
- SPEC.md names no file formats. The program reads the usual ones, Opticon (.opt) for pages and
  Concordance (.dat) for documents. Does the firm receive others, or files of several pages each?
- SPEC.md doesn't say where the span, the withheld pages and the replacements are declared. They're
  read from a CSV file that the firm fills in from the cover letters and the privilege log.
- A page that's declared withheld and is also on disk is disputed, since the program can't tell a
  placeholder sheet from a privileged page that was sent by mistake. Should placeholders be declarable?
- A family that lacks only withheld pages isn't listed as incomplete, since that gap is explained.
  Does the firm want those listed too?

## Rules that must always hold
1. Every number in the declared span is counted exactly once: present, withheld, missing or disputed.
2. A later page supersedes an earlier one only when it's declared a replacement.
3. An index path that leads outside the delivery is never opened.
4. No page is called present unless its image is really on disk, and none that we hold is called
   missing or withheld.
5. The ranges that we send back name exactly the numbers at fault, in as few ranges as possible.
6. Checking a delivery never changes it.
