// A PDF or a TIFF that has more or fewer pages than its document.
import server/scenarios { write_file }
import ../main { with_tool }
import ../pdf_samples { pdf }
import ../samples { long_tiff, tiff }
import ./running { run_for_ledger, run_with, with_findings }
import ./writing { as_file, write_document_index, write_volume }

test "a file that's too short disputes its whole document" with scenarios {
  with_tool(() => {
    write_volume("V1", [as_file(1, 5, pdf(3)), as_file(6, 6, tiff())])
    write_document_index(
      "V1",
      "BEGBATES,ENDBATES,BEGATTACH,ENDATTACH\nAB001,AB005,AB001,AB006\nAB006,AB006,AB001,AB006",
    )
    expect run_with("span,AB001,AB006,") == with_findings("""
      Declared span AB001 - AB006
        1 present
        0 withheld
        0 missing
        5 disputed
        6 in all

      Other disputed pages
        AB001 - AB005 (5 pages): listed with a file of 3 pages, for a document of 5 (V1)

      Incomplete families
        AB001 - AB006 (6 pages): disputed AB001 - AB005
      """)
  })
}

test "a file that's too long stands for the next numbers, up to another document" with scenarios {
  with_tool(() => {
    write_volume("V1", [as_file(1, 2, long_tiff(6)), as_file(5, 5, tiff())])
    expect run_for_ledger("span,AB001,AB006,\nwithheld,AB003,AB003,") == with_findings("""
      First,Last,Pages,Status,Detail
      AB001,AB002,2,disputed,"listed with a file of 6 pages, for a document of 2 (V1)"
      AB003,AB003,1,disputed,"declared withheld, but V1 has a file for it"
      AB004,AB004,1,disputed,"listed with a file of 6 pages, for a document of 2 (V1)"
      AB005,AB005,1,present,in V1
      AB006,AB006,1,missing,"not delivered, and not declared withheld"
      """)
  })
}

test "a file that's too long stops at a row, a record or an image, but only in its own volume"
    with scenarios {
  (name, text) = each(
    ("more.opt", "AB004,,lost.tif"),
    ("more.dat", "BEGBATES,ENDBATES\nAB004,AB004"),
    ("AB004.tif", ""),
  )
  (volume, status) = each(("V1", "missing"), ("V2", "disputed"))
  with_tool(() => {
    write_volume("V1", [as_file(1, 2, pdf(5))])
    write_file("box/{volume}/{name}", text)
    expect run_with("span,AB005,AB005,").stdout.contains("  1 {status}\n")
  })
}

test "a file of one page is one page, and an unindexed file stands for each page that it has"
    with scenarios {
  with_tool(() => {
    write_volume("V1", [as_file(5, 6, pdf(1))])
    write_file("box/V1/IMAGES/AB001.pdf", pdf(3))
    expect run_with("span,AB001,AB006,") == with_findings("""
      Declared span AB001 - AB006
        1 present
        0 withheld
        2 missing
        3 disputed
        6 in all

      Unexplained gaps
        AB004: not delivered, and not declared withheld
        AB006: not delivered, and not declared withheld

      Other disputed pages
        AB001 - AB003 (3 pages): on disk, but in no page index (V1)

      Stray pages
        AB001: an unindexed image in V1/IMAGES
      """)
  })
}

test "a file may have more pages than there are numbers left" with scenarios {
  (count, status) = each((1, "disputed"), (2, "disputed"), (3, "present"))
  with_tool(() => {
    write_file("box/V1/V1.opt", "A999999999999999998,V1,scan.pdf,Y,,,{count}")
    write_file("box/V1/scan.pdf", pdf(3))
    letter = run_with("span,A999999999999999998,A999999999999999999,").stdout
    expect letter.contains("  2 {status}\n")
  })
}
