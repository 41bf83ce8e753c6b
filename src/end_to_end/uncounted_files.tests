// A file whose pages can't be counted, because it's damaged, unreadable or of another kind.
import server/scenarios { main_host, remove_file, write_file }
import ../main { with_tool }
import ../pdf_samples { Writer, node, pdf, with_catalog }
import ../samples { big_tiff, broken_pdf, frame_size, long_tiff, tiff, tiff_of, with_first_damaged }
import ./running { findings_of, run_for_ledger, run_with, with_findings }
import ./writing { as_file, single_pages, write_page_index, write_records, write_volume }

test "a file that can't be counted disputes its document" with scenarios {
  with_tool(() => {
    at_odds = with_catalog([node(3, [3, 4]), pdf_samples.page, pdf_samples.page])
    write_volume("V1", [
      as_file(1, 3, pdf(3)[..240]),
      as_file(4, 5, tiff_of([:page, :page], last_points_to: 8)),
      as_file(6, 8, Writer.new(at_odds).bytes),
      as_file(9, 10, long_tiff(2)[..7 + 2 * frame_size]),
      as_file(11, 11, pdf(1)),
    ])
    expect run_with("span,AB001,AB011,") == with_findings("""
      Declared span AB001 - AB011
         1 present
         0 withheld
         0 missing
        10 disputed
        11 in all

      Other disputed pages
        AB001 - AB010 (10 pages): listed with a file whose pages can't be counted (V1)
      """)
  })
}

test "the pages inside a TIFF that can't be counted aren't asked for" with scenarios {
  with_tool(() => {
    write_records("V1", ["AB001,AB005,,"])
    write_file("box/V1/V1.opt", `AB001,V1,IMAGES\AB001.tif,Y,,,5`)
    write_file("box/V1/IMAGES/AB001.tif", tiff(next_directory: 8))
    expect run_with("span,AB001,AB006,") == with_findings("""
      Declared span AB001 - AB006
        0 present
        0 withheld
        1 missing
        5 disputed
        6 in all

      Unexplained gaps
        AB006: not delivered, and not declared withheld

      Other disputed pages
        AB001 - AB005 (5 pages): listed with a file whose pages can't be counted (V1)
      """)
  })
}

test "a TIFF with a damaged first page stands for its document if it has another" with scenarios {
  with_tool(() => {
    write_volume("V1", [
      as_file(1, 3, with_first_damaged(long_tiff(3))),
      as_file(4, 4, with_first_damaged(long_tiff(1))),
    ])
    expect run_with("span,AB001,AB004,") == with_findings("""
      Declared span AB001 - AB004
        0 present
        0 withheld
        1 missing
        3 disputed
        4 in all

      Unexplained gaps
        AB004: listed with an image that's cut short (V1)

      Other disputed pages
        AB001 - AB003 (3 pages): listed with a file whose pages can't be counted (V1)
      """)
  })
}

test "a TIFF that has lost the last byte of its bit depths is missing" with scenarios {
  with_tool(() => {
    whole = samples.color_tiff()
    write_volume("V1", [as_file(1, 1, whole), as_file(2, 2, whole[..whole.size - 1])])
    expect findings_of(run_with("span,AB001,AB002,"))
      == ["Unexplained gaps", "AB002: listed with an image that's cut short (V1)"]
  })
}

test "declarations and other volumes bear on the pages inside a broken PDF" with scenarios {
  with_tool(() => {
    write_records("V1", ["AB001,AB005,,"])
    write_file("box/V1/V1.opt", `AB001,V1,IMAGES\AB001.pdf,Y,,,5`)
    write_file("box/V1/IMAGES/AB001.pdf", broken_pdf())
    write_file("box/V2/V2.opt", `AB004,V2,IMAGES\AB004.tif,,,,`)
    write_file("box/V2/IMAGES/AB004.tif", tiff())
    declared = "span,AB001,AB005,\nwithheld,AB003,AB003,\nreplaced,AB004,AB004,V2"
    expect run_for_ledger(declared) == with_findings("""
      First,Last,Pages,Status,Detail
      AB001,AB002,2,disputed,listed with a file whose pages can't be counted (V1)
      AB003,AB003,1,disputed,"declared withheld, but V1 has a file for it"
      AB004,AB004,1,present,in V2
      AB005,AB005,1,disputed,listed with a file whose pages can't be counted (V1)
      """)
  })
}

test "an unindexed, broken PDF stands for its whole document, but is one stray" with scenarios {
  with_tool(() => {
    write_records("V1", ["AB001,AB003,,"])
    write_file("box/V1/IMAGES/AB001.pdf", broken_pdf())
    expect run_for_ledger("span,AB001,AB003,") == with_findings("""
      First,Last,Pages,Status,Detail
      AB001,AB003,3,disputed,"on disk, but in no page index (V1)"
      """)
    expect findings_of(run_with("span,AB001,AB003,")).last_items(2)
      == ["Stray pages", "AB001: an unindexed image in V1/IMAGES"]
  })
}

test "a broken PDF that's listed for each of its pages is no overlap" with scenarios {
  with_tool(() => {
    write_records("V1", ["AB001,AB003,,"])
    write_file(
      "box/V1/V1.opt",
      """
        AB001,V1,IMAGES\\AB001.pdf,Y,,,3
        AB002,V1,IMAGES\\AB001.pdf,,,,
        AB003,V1,IMAGES\\AB001.pdf,,,,
        """,
    )
    write_file("box/V1/IMAGES/AB001.pdf", broken_pdf())
    expect run_with("span,AB001,AB003,") == with_findings("""
      Declared span AB001 - AB003
        0 present
        0 withheld
        0 missing
        3 disputed
        3 in all

      Other disputed pages
        AB001 - AB003 (3 pages): listed with a file whose pages can't be counted (V1)
      """)
  })
}

test "a broken PDF stands for a trillion pages, apart from those that its volume has a row for"
    with scenarios {
  with_tool(() => {
    write_records("V1", ["AB001,AB1000000000000,,"])
    write_file("box/V1/V1.opt", "AB1,V1,scan.pdf,Y\nAB3,V1,lost.tif\nAB4,V1,V2/AB4.tif")
    write_file("box/V1/scan.pdf", broken_pdf())
    write_file("box/V2/AB4.tif", tiff())
    expect run_for_ledger("span,AB2,AB1000000000000,") == with_findings("""
      First,Last,Pages,Status,Detail
      AB2,AB2,1,disputed,listed with a file whose pages can't be counted (V1)
      AB3,AB3,1,missing,"listed, but its file isn't there (V1)"
      AB4,AB4,1,present,in V2
      AB5,AB1000000000000,999999999996,disputed,listed with a file whose pages can't be counted (V1)
      """)
  })
}

test "a broken PDF stands for one page unless a record of its volume begins there" with scenarios {
  path = each("box/V1/AB002.pdf", "box/V2/AB001.pdf")
  with_tool(() => {
    write_records("V1", ["AB001,AB003,,"])
    write_file(path, broken_pdf())
    expect run_with("span,AB001,AB003,").stdout.contains("  2 missing\n  1 disputed\n")
  })
}

test "a row's page count may be 0, or run past the last number" with scenarios {
  (count, disputed) = each((0, 1), (2, 2), (1 << 56, 3))
  with_tool(() => {
    write_file("box/V1/V1.opt", "A999999999999999997,V1,scan.pdf,Y,,,{count}")
    write_file("box/V1/scan.pdf", broken_pdf())
    letter = run_with("span,A999999999999999997,A999999999999999999,").stdout
    expect letter.contains("  {disputed} disputed\n")
  })
}

test "a BigTIFF stands for its document, and a file's name may go on after its stamp"
    with scenarios {
  with_tool(() => {
    write_volume("V1", [as_file(1, 2, big_tiff())])
    for path in ["TEXT/AB003.eml.txt", "NATIVES/AB004_Confidential.xlsx", "NATIVES/AB0051.xlsx"] {
      write_file("box/V1/{path}", "x")
    }

    expect run_with("span,AB001,AB005,\nwithheld,AB003,AB005,") == with_findings("""
      Declared span AB001 - AB005
        0 present
        3 withheld
        0 missing
        2 disputed
        5 in all

      Other disputed pages
        AB001 - AB002 (2 pages): listed with a kind of file that can't be checked (V1)

      Faults in the delivery
        AB003: declared withheld, but a file is named for it in V1/TEXT
        AB004: declared withheld, but a file is named for it in V1/NATIVES
      """)
  })
}

test "a file stands for its document if it can't be read, or its folder can't" with scenarios {
  denied = each("box/V1/IMAGES/AB001.pdf", "box/V1/IMAGES")
  with_tool(() => {
    write_volume("V1", [as_file(1, 3, pdf(3))])
    main_host().edit_disk(disk => { disk.denied = [denied] })
    expect run_for_ledger("span,AB001,AB003,").stdout.lines()[1..]
      == ["AB001,AB003,3,disputed,listed with a file that couldn't be read (V1)"]
  })
}

test "a page that we can't read isn't blamed on the sender" with scenarios {
  with_tool(() => {
    write_volume("V1", single_pages([1]))
    main_host().edit_disk(disk => { disk.denied = ["box/V1/IMAGES"] })
    result = run_with("span,AB001,AB001,")
    expect result.exit_code == 3
    expect findings_of(result) == [
      "Not surveyed, so the rest of this report may be wrong",
      "V1/IMAGES: unreadable (access is denied)",
      "Other disputed pages",
      "AB001: listed with a file that couldn't be read (V1)",
    ]
  })
}

test "a listed file that wasn't inspected isn't asked for again" with scenarios {
  with_tool(() => {
    write_volume("V1", single_pages([1]))
    remove_file("box/V1/IMAGES/AB001.tif")
    write_file("box/V1/IMAGES/scan.001", tiff())
    write_page_index("V1", "AB001,V1,IMAGES/scan.001,Y,,,1")
    expect findings_of(run_with("span,AB001,AB001,"))
      == ["Other disputed pages", "AB001: listed with a kind of file that can't be checked (V1)"]
  })
}

test "an unlisted GIF or BMP is an unindexed image" with scenarios {
  with_tool(() => {
    write_volume("V1", single_pages([1]))
    write_file("box/V1/IMAGES/AB002.gif", "GIF89a pixels")
    write_file("box/V1/IMAGES/AB003.BMP", "BM pixels")
    expect run_with("span,AB001,AB003,\nwithheld,AB003,AB003,") == with_findings("""
      Declared span AB001 - AB003
        1 present
        0 withheld
        0 missing
        2 disputed
        3 in all

      Other disputed pages
        AB002: on disk, but in no page index (V1)
        AB003: declared withheld, but V1 has a file for it

      Stray pages
        AB002 - AB003 (2 pages): an unindexed image in V1/IMAGES
      """)
  })
}

test "a damaged file is missing unless it may have several pages, and a PDF needs no hyphen"
    with scenarios {
  with_tool(() => {
    var without_hyphen = pdf(2)
    without_hyphen["%PDF".size] = ' '
    write_volume("V1", [
      as_file(1, 2, with_first_damaged(long_tiff(2))),
      as_file(3, 3, with_first_damaged(long_tiff(1))),
      as_file(4, 5, tiff_of([:page, :page], last_points_to: 8)),
      as_file(6, 6, ""),
      as_file(7, 7, pdf(1)),
      as_file(8, 9, without_hyphen),
    ])
    write_file("box/V1/IMAGES/AB007.pdf", "<html>404 Not Found</html>")
    expect run_for_ledger("span,AB001,AB009,") == with_findings("""
      First,Last,Pages,Status,Detail
      AB001,AB002,2,disputed,listed with a file whose pages can't be counted (V1)
      AB003,AB003,1,missing,listed with an image that's cut short (V1)
      AB004,AB005,2,disputed,listed with a file whose pages can't be counted (V1)
      AB006,AB006,1,missing,listed with an empty file (V1)
      AB007,AB007,1,missing,listed with a file that isn't a page image (V1)
      AB008,AB009,2,present,in V1
      """)
  })
}
