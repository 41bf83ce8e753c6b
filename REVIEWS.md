# Reviews

## 2027-01-08, of commit 3d3d636

**Tried,** on the built program: about 80 deliveries made by hand, with slip sheets against PDFs, families,
replacements, links and pipes; chains of replacements; a volume inside another; odd index text; and a span
of 18 digits. Also 32 real JPEGs and PNGs, whole and cut; two PDFs and a TIFF cut at each byte; 60,000
mutated images; 6,000 mutated sets of indexes and declarations; 300,000 records in 400 replacing volumes
(3 s); and very large files. Nothing panicked, no cut file passed, and I found no bug in the slipsheet rule.

**Not tried:** unreadable files, since I ran as root; files that change during a check; and PDFs or TIFFs
from real writers, since I had none. Mine came from the helpers in test/counting.py.

### Bugs, worst first

**1. A spare comma in a page index hides a listed file, even a withheld page's.** AB001 and AB002 are in
order. The span is AB001 to AB003, and AB003 is declared withheld and has no record. But V1/AB003.001 is on
disk, a whole TIFF, and V1's .opt has this row, with one cell after its page count:

    AB003,V1,AB003.001,Y,,,1,

- Right: "AB003: declared withheld, but V1 has a file for it", and exit 1, as without the last comma.
  NOTES.md says that cells after the page count are skipped, and rule 4 that no page we hold is called
  withheld or missing.
- Got: AB003 is withheld, "Every stamped page is accounted for", and exit 0.
- With no withheld row, AB003 is missing: "listed, but its file isn't there". A listed .docx is lost too.
  A listed .gif is called both absent and unindexed. A .png is read rightly.

**2. A whole PDF with a few bytes before its header is called missing.** V1 records AB001 to AB003, and
lists a good PDF of three pages as `AB001,V1,AB001.pdf,Y,,,3`. Put CR LF, or a UTF-8 byte-order mark, before
its `%PDF`. Download and mail scripts do that, and PDF 2.0 allows it.
- Right: three pages present, or at least disputed as a file that can't be counted, which even a PDF that's
  cut short gets. By rule 4, no page that we hold is called missing or withheld.
- Got: "AB001: listed with a file that isn't a page image" and "AB002 - AB003 (2 pages): not delivered, and
  not declared withheld". If those two are declared withheld, the ledger says that they are, and nothing
  says that we hold them.

**3. One file can fill the memory, or stall the check.** Add one of these to a delivery of two good pages.

| The file | Got |
|-|-|
| V1/MEDIA/AVSEQ01.DAT, 2 GB of random bytes, as a video would be | 5 GB of memory, and 15 s |
| V1/MEDIA/disk.dat, 4 GB of zeros, as a failed copy leaves (`truncate -s 4G`) | 16 GB of memory, and 13 s |
| A hostile JPEG of 500 MB: FF D8, and then FF FE 00 02 over and over | 57 s, growing with its size |

- Right: the same report, with little time and memory. By rule 11, no file may stall the check or exhaust
  its memory. All that's said of each .dat is that its first line is no header.
- I stopped short of running out of memory. At this rate 6 GB of zeros would, on a machine with 24 GB.

**4. A blank line before a Concordance header loses the whole index.** Put CR LF at the start of a good .dat
that's quoted with þ.
- Right: exit 0, as for a CSV .dat with the same blank line. NOTES.md says that blank rows are skipped.
- Got: "line 2: the header needs columns such as BEGBATES and ENDBATES, so the rest wasn't read". Each page
  is a stray "in no document record", and no family is checked.

**5. A page count of 0 is reported as a fault.** V1 records AB001 to AB003 and has all three images. Its
first row is `AB001,V1,AB001.png,Y,,,0`.
- Right: exit 0, as with a blank count. NOTES.md says that a row's page count of 0 is taken as blank.
- Got: "AB001: the two indexes of V1 disagree on the page count", and exit 1. A PDF gets the same.

**6. A spreadsheet's blank row in a page index is reported as a fault.** Add `,,,,,,` to a good .opt.
- Right: exit 0. NOTES.md says that blank rows are skipped, and the other two files skip such a row.
- Got: `V1/a.opt, line 4: "" isn't a stamped number`, and exit 1.

### For the owner to decide

Each follows README.md or NOTES.md, but could hurt. I saw each happen. **These exit with 0:**

1. **Should a withheld page's native file or text be reported wherever it is?** With AB003 withheld, none
   of these in V1 is mentioned: AB003.txt beside the images, NATIVE_FILES/AB003.msg, TEXT001/AB003.txt,
   NATIVES/AB003/memo.docx, NATIVES/AB003(1).msg, and the image AB003.jfif. Rule 8 sounds wider than that.
2. **Should a native file be reported if a later page of its document is withheld?** AB001 to AB003 is one
   document, and AB003 is withheld. NATIVES/AB001.msg may well hold that page.
3. **Should a tie last when a replacement joins two documents?** V1 records AB001 and AB002, and AB002 has
   an attachment, AB009, that was never sent and is outside the span. V2 replaces both as one document, with
   no family columns, and the incomplete family is no longer reported. Rule 7 says that a tie is never
   dropped for lack of a column. You accepted false alarms from regrouping, but this is a false pass.
   A replacement whose ATTACHIDS is there but blank hides such an attachment too, as you asked.
4. **Should a file that's been left as zeros pass?** A TIFF with a good directory and only zeros for pixels
   is present. So is a PDF with zeros where its latest revision should be.

**These exit with 1, but mislead:**

5. **Pages that we probably hold are called withheld.** AB001.pdf has six pages, its record says three, and
   AB004 to AB006 are withheld. The ledger calls those withheld if they have a record, or if the PDF can't
   be counted. Only AB001 to AB003 are disputed.
6. **A good slip sheet is still a finding** if it has a TEXT file, if its row counts 1 page for a longer
   record, or if it's sent to claw a page back. These are open questions in NOTES.md. The first two are the
   usual way to send sheets, so there will still be lines to strike out by hand.
7. **A .dat at the top of the delivery gives no lengths.** If it records AB001 to AB003, and the row has no
   count, a good V1/AB001.pdf is "a file of 3 pages, for a document of 1". Three single images pass.
8. **A folder that's named in Latin-1 on disk never matches its index,** even one with the very same bytes.
   Each page in Société is called both absent and unindexed.
9. **Records that all overlap take memory by their square.** If 3,000 PDFs' records all end at the volume's
   last page, that takes 1.1 GB, as README.md says. A larger volume with that mistake would break rule 11.

### What's called proved

The claims let two files for one page in one volume count as one. In a scratch copy I had `trace_pages` drop
an unindexed whole image if its volume also lists a sound one. Its six claims were still proved, and the 218
tests of a plain `stet test` passed. That copy called a page withheld though a second file lay beside its
slip sheet. The program itself gets this right, but the case needs a claim or a fixed test.

Nor does a claim say that a missing or disputed page becomes a finding, and so stops the exit with 0.

## 2027-01-08, a second review, of commit 3146c8a

The code is as it was for the review above, so its six bugs are still open. These are others.

**Tried,** on the built program, where that review didn't look:
- Real writers: 45 TIFFs from libtiff, each cut at every one of its last 1,800 bytes; four PDFs from cairo;
  and seven manuals of up to 397 pages. Every whole file was counted rightly.
- Failing opens, reads and listings, injected with strace; files removed, cut, or swapped for a pipe or a
  link during a check; few file handles; a path of 6,000 bytes; and arguments that are links or pipes.
  I found no bug there.
- About 60 deliveries made by hand, mostly of headings, CSV, and bad cells that meet a replacement.
- 100,000 families, spans or series, and 30,000 volumes. Each took under a second.

**Not tried:** files from Acrobat, Word or a scanner; a linearized PDF from a real writer; a network disk.

### Bugs, worst first

**1. A TIFF that's cut short, and can't be shown, is present.** This is a whole TIFF of one red pixel, in
base64. Remove its last byte, and deliver it as AB001.tif, with a row and a record.

    SUkqAAwAAAD/AAAACAAAAQMAAQAAAAEAAAABAQMAAQAAAAEAAAACAQMAAwAAAHIAAAADAQMAAQAAAAEA
    AAAGAQMAAQAAAAIAAAARAQQAAQAAAAgAAAAVAQMAAQAAAAMAAAAXAQQAAQAAAAMAAAAAAAAACAAIAAgA

- Right: missing, "listed with an image that's cut short", and exit 1, as NOTES.md says. libtiff can't open
  it. The damage isn't in its pixels, so README.md doesn't excuse it.
- Got: present, "Every stamped page is accounted for", and exit 0.
- libtiff's own files pass too. One with JPEG compression passes without up to 289 to 311 of its last bytes,
  and then can't be decoded. So does a color LZW one of a single strip, without up to 22. One with a palette
  passes without any of its 1,536 bytes of colors. A file of three pages, cut so, makes all three present.

**2. A replacement makes a faulty family cell vanish, and the attachments with it.** V1 has AB001 to AB003
as one document, which is the whole span. AB009 and AB010 were never sent. Each of these gave "Every stamped
page is accounted for", and exit 0.

| V1's record | V2 replaces | V2's record |
|-|-|-|
| ATTACHIDS is `AB009-AB010` | AB001 to AB003 | the same pages, with no family columns |
| no family | AB002 | AB002 alone, and ATTACHIDS is `AB009-AB010` |
| no family | AB002 | AB002 alone, BEGATTACH is blank, and ENDATTACH is AB009 |

- Right: exit 1, with the cell's fault. Without V2, the first gets "the parent or an attachment isn't a stamp
  of this series". V2 has no column to correct it, so rule 7 applies. For the last, NOTES.md says that half
  a range is reported. With `AB009;AB010` in the first, or `AB009` in the second, the family is incomplete.

**3. An index with both control numbers and stamps has its families read from the wrong columns.** The
program knows all eight of these headings. AB001 and AB002 are on disk, and are the whole span.

    BEGDOC,ENDDOC,BEGATTACH,ENDATTACH,PRODBEG,PRODEND,PRODBEGATTACH,PRODENDATTACH
    CTL7,CTL7,,,AB001,AB001,AB001,AB003
    CTL8,CTL8,,,AB002,AB002,AB001,AB003

- Right: the family AB001 - AB003 is incomplete, as it is without the first four columns.
- Got: "Every stamped page is accounted for", and exit 0.
- With CTL7 and CTL8 in the blank cells, and a whole family of AB001 to AB002, it should exit with 0. But
  each record gets "the family isn't a range of this series".

**4. The later pages of a listed file with another extension are called missing or withheld.** V1 records
AB001 to AB003, and lists a whole TIFF of three pages as `AB001,V1,AB001.001,Y,,,3`. AB003 is withheld.
- Right: all three disputed, as for a BigTIFF or a file that can't be read. By rule 4, no page that we hold
  is called missing or withheld.
- Got: AB001 is disputed, AB002 is "not delivered, and not declared withheld", and AB003 is withheld.

**5. A quoted cell of several lines can lose a short CSV file.** V1 has AB001, and this .dat, with real line
breaks for `\n` and tabs for `\t`. A replacement volume may well have just one record.

    BEGBATES,ENDBATES,ATTACHIDS,TEXT
    AB001,AB001,,"Hi\nFrom:\tJ\nTo:\tK\nCc:\tL"

- Right: exit 0, as with 50 such records. It's proper CSV.
- Got: "line 1: the header needs columns such as BEGBATES and ENDBATES, so the rest wasn't read", and AB001
  is a stray. Three lines of addresses with semicolons do the same.
- Declarations whose one row has a Note with four such tabbed lines are refused for their header, with exit 2.

**6. A path with a comma is refused if its row leaves off a last cell.** V1 has `Smith, J/AB001.png`, a
record, and the row `AB001,V1,Smith, J\AB001.png,Y,,`.
- Right: present, as it is with a seventh cell, or with no comma in the folder's name.
- Got: "the document break should be Y or blank", though it's Y. AB001 is disputed, and a stray.

**7. Good declarations are refused, with exit 2.**
- The header `Declared,First,Last,Volume,Note,Note` gets "two columns have the same name". README.md says
  that other columns are ignored.
- A row of `,,,` above the header gets "the header needs the columns", and a last line of one space gets
  "a different number of cells". NOTES.md says that blank rows are skipped.

**8. In a Concordance index whose lines end in a bare CR, every bad line is "line 1".** Give a .dat of four
columns only three cells on lines 3 and 4.
- Right: a fault for line 3 and one for line 4, as with CR LF. NOTES.md allows a bare CR.
- Got: one fault, "line 1: expected 4 cells, but found 3".

### For the owner to decide

I saw each of these happen. **The first four exit with 0.** In 1 to 3, AB003 is withheld, but we hold it.

1. **Should an image's name count if it goes on after the stamp,** as a native file's does? If AB001's row
   lists AB003_CONF.png, AB001 is present. Unlisted, that file is a stray, but AB003 is still called withheld.
2. **Should a PDF be reported if an earlier revision has more pages?** The sender drops AB003 from AB001.pdf
   by an incremental save, so the page is still in the file. README.md doesn't list this as unnoticed.
3. **Should an archive be reported?** V2.zip lies beside V1, with an image of AB003, and isn't mentioned.
4. **Should a heading that looks like a family's be reported if it isn't known?** BATESBEGATTACH and
   BATESENDATTACH name a page that never came. Beside a blank PARENTID column, nothing is said of them.
5. **Is a family incomplete if it lacks only withheld pages that are outside the span?** It's listed, with
   "no member's record has" those pages, though NOTES.md says that one that lacks only withheld pages isn't.
6. **Should `--ledger` say why it exits with 1?** With a withheld page's native file on disk, it prints a
   clean ledger and no warning.
7. **Should a PGCOUNT of `1,200` be read as a number?** For 1,200 pages it gets "the page count isn't the
   size of the range".
