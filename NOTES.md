# Notes

## Open questions
None.

## Rules that must always hold
Where the program falls short of a rule, here or below, the rule stands, and a link says where README.md
describes the shortfall.

1. Every number in the declared span is counted exactly once: present, withheld, missing or disputed.
2. A later page supersedes an earlier one only when it's declared a replacement.
3. An index path that leads outside the delivery is never opened, and checking a delivery never changes it.
4. No page is called present unless its image is really on disk, and none that we hold is called
   missing or withheld. That includes each page that a file stands for. A declared slip sheet isn't the
   page, but any other file for that page may be. See the [known limits] on files that have another
   extension, are too long or can't be counted.
5. A file of several pages makes a page present only if it's listed, whole, and has exactly as many pages
   as its document. It never makes more pages present than it has. A TIFF of any length that has lost any
   of its tags' values makes none present.
6. A delivery gets the same ledger whether its documents come as whole files of the right length, or
   as an image for each page. See the [known limits] on a .dat at the top of the delivery.
7. A page that a slipsheet row names is never counted as present or missing, and the row changes the status
   of no page outside its range.
8. A delivery with a native file or text named for a page of a withheld or slipsheet row never exits with 0.
   See the [ways to exit with 0] for the files that aren't taken for those.
9. A replacement never drops a family tie just because its index lacks the column, and never hides a faulty
   family cell that it doesn't correct. See the [ways to exit with 0] on a replacement that joins two documents.
10. The ranges that we send back name exactly the numbers at fault, in the fewest ranges for each
    wording of a fault, with a line for each family.
11. No file may stall the check or exhaust its memory, whatever its name. See [time and memory] on records
    that all overlap.

## Other rules

### Stamps, volumes and paths
- A stamp is a prefix and a number of up to 18 digits. ASCII case and leading zeros don't matter, and
  a suffix, as in ACME0001.002, makes another series.
- A page or a slip sheet belongs to the volume that has its file, whichever index lists it.
- Volumes that go by name have VOL2 before VOL10, and digits before letters. The declarations may spell a
  volume's name in any ASCII case.
- An index path is tried from the index's folder, and then from each one above it. ASCII case is
  ignored if that leaves one file. A drive letter, a share, a URL or a leading `/` is outside, but a
  leading `\` isn't. A path that finds no file is outside if it would leave the delivery from its
  volume's top, and none of the tries lands in a volume.
- No symbolic link in the delivery is followed, even one that stays inside. Mounts and hard links there
  count as part of it.
- Native files and text are never strays or indexes. Elsewhere, files that begin with `._`, and those without
  the extension of an image, a PDF or an index, are ignored unless a row lists them.

### A page's status
- A page is missing if its file is absent, empty, cut short, without pixels or no image, or if its path
  leads outside the delivery or through a symbolic link. Anything may follow an image's end. But a PDF
  that's cut short is disputed, even if it had one page.
- A page is disputed if its file is unindexed, unreadable, named for another page, or shared with
  another page (even by a hard link). A file of several pages is shared if two documents list it.
- A page is disputed too if its file can't be checked: one without an image's extension, a BigTIFF, a
  GIF, a BMP, a JPEG 2000, or a TIFF without a proper list of its strips. A file that ends in .gif, .bmp or
  .jp2, in any case, goes by its name and isn't opened. Like a .tif, it's an unindexed image if no row lists
  it, or if it's named for a page and listed only for another.
- Two listings of a page dispute it, even if one file is absent or is a slip sheet. If both lead to the same
  file, that's reported, but they count as one.
- A declared replacement may be a copy of the original, or a hard link to it. If it hasn't arrived whole, the
  original doesn't stand in for it, and the page is disputed. So is a page that's declared both withheld and
  replaced.

### Withheld pages and slip sheets
- A withheld page's dispute names the earliest volume with a file that isn't a sound, declared sheet.
  Failing that it names the declared replacement, or else the earliest volume with a sheet.
- A declared sheet may be a page in a file of the right length. Its row may count 1 page if all of its
  record's pages are declared withheld, by either kind of row. That count is allowed even if the sheet is
  damaged, or is absent and its row is in the declared volume.
- A withheld page's native file or text is reported even if the page is outside the span, or a row lists
  the file. If its name fits two withheld pages, as ACME.001.002 may, both are reported.

### Files of several pages
- A document's length comes from its record even if that's superseded. If several of its volume's
  records begin at the file's stamp, the longest counts. Of two rows for one page and file, the larger count
  stands. A row's page count of 0 is taken as blank, but see the [known limits].
- A later row of a document is one for a page within that length, whose path leads to the same file.
  A hard link is another file for this, so the two are shared.
- A page that two files stand for is an overlap. A row is a page's own in its index's volume, and in its
  file's. Each page in a file of the right length has an image of its own, even if it's unindexed.
- A file in a folder that can't be read stands for its document, as any unreadable file does. So does a
  TIFF of several images whose first has no proper list of its strips.
- A file of the wrong length, or one that can't be counted, gets the words for that even if it's also
  misnamed or shared. The lengths are written with commas, as in 1,200.
- A TIFF's transparency masks aren't pages, and one with only thumbnails or masks can't be counted.
- A TIFF that breaks off before its first directory ends is one missing page. So is a TIFF of just one page, if
  that page comes first and is damaged, or a value of any image's tag runs past the file's end. Any other
  damaged TIFF can't be counted, such as one that leads on to an image that's been cut off, or has a thumbnail
  that has lost only its pixels. A tag of an unknown type is passed over.
- A file that doesn't begin as another image does is judged as if it began at its `%PDF-`. So it can't be
  counted if its offsets include the bytes before that. If all of `%PDF-` isn't in its first 1,024 bytes,
  `%PDF` alone will do at its very start.
- A PDF can't be counted if its tree has a page twice, or a wrong count at any level, or if another
  revision begins after its last end marker. Text there that starts with a number is taken for one.

### Records and families
- A later document record supersedes an earlier one if its volume is declared to replace any of that
  document's pages, and records all of them. A record of only the replaced pages leaves them in their
  old document. But if it puts a page in the family that the old record doesn't, both records stand,
  as an overlap.
- There are three kinds of tie: the family's range, the parent and the attachments. A replacing record
  keeps each kind for which its index has no column, from the latest record that it supersedes, that
  began at the same page, and that had or kept that kind. That carries on through later replacements,
  and may give false alarms when a sender regroups documents. A column that's there but blank clears its tie.
  Either end of the family's range counts as a column for it.
- A faulty family cell, such as half a range, is reported with its own record's pages and volume. A column for
  the parent doesn't correct the attachments, nor the reverse.
- Families whose stated ranges overlap are reported as one, and so are those that share a document,
  as when an attachment has attachments of its own.
- An incomplete family is named by its first and last pages, and then by just the pages at fault. One that
  lacks only withheld pages isn't incomplete, but see the [known limits].

### Reading the indexes and the declarations
- If either end of a record's stamps comes from a PROD heading, PRODBEGATTACH and PRODENDATTACH each
  outrank the other headings for their end of the family's range.
- A bad line in an index is reported and skipped, but a bad header or broken quoting ends the reading
  of a document index, and the report says so. A bad line in the declarations stops the check.
- Blank rows are skipped. Lines may end in LF or CR LF, or except in CSV, a bare CR. See the [known limits]
  on both.
- The text may be in UTF-8, UTF-16 with a byte-order mark, or Latin-1. In a file with no mark, just the bytes
  that aren't UTF-8 are read as Latin-1. See the [known limits] on folders that are named in Latin-1.
- An index that changes while it's being read is unreadable.

[known limits]: README.md#known-limits
[ways to exit with 0]: README.md#how-a-bad-delivery-can-still-exit-with-0
[time and memory]: README.md#time-and-memory
