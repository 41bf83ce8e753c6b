// The rows of the two indexes, and where their paths lead.
import server/scenarios { CommandResult, main_host, remove_file, write_file }
import ../main { with_tool }
import ../samples { tiff }
import ./running { findings_of, run_with, with_findings }
import ./writing {
  as_images, single_pages, stamp, write_document_index, write_page_index, write_records,
  write_volume,
}

test "the document index is checked against the pages" with scenarios {
  with_tool(() => {
    write_volume("V1", single_pages([1, 2, 3]))
    write_document_index(
      "V1",
      "BEGBATES,ENDBATES,PARENTID,PAGES\nAB001,AB001,,2\nAB002,oops,,\nAB008,AB009,,\n",
    )
    expect findings_of(run_with("span,AB001,AB003,")) == [
      "Stray pages",
      "AB002 - AB003 (2 pages): in a page index, but in no document record",
      "AB008 - AB009 (2 pages): in a document record, but outside the declared span",
      "Faults in the indexes",
      "AB001: the page count isn't the size of the range (V1)",
      "V1/DATA/V1.dat, line 3: \"oops\" isn't a stamped number",
    ]
  })
}

test "an index that can't be read is named by its path" with scenarios {
  with_tool(() => {
    write_volume("V1", single_pages([1]))
    main_host().edit_disk(disk => { disk.denied = ["box/V1/DATA/V1.dat", "box/V1/DATA/V1.opt"] })
    expect findings_of(run_with("span,AB001,AB001,"))[1..3] == [
      "V1/DATA/V1.dat: unreadable (access is denied)",
      "V1/DATA/V1.opt: unreadable (access is denied)",
    ]
  })
}

test "an overlap is one range, whatever order its rows are in" with scenarios {
  with_tool(() => {
    write_volume("V1", single_pages([1, 2]))
    write_file("box/V1/DATA/A.opt", "AB001,V1,lost.tif,Y,,,1")
    write_file("box/V1/DATA/Z.opt", "AB002,V1,lost.tif,Y,,,1")
    expect findings_of(run_with("span,AB001,AB002,")) == [
      "Overlaps",
      "AB001 - AB002 (2 pages): delivered (V1); also listed, but its file isn't there (V1)",
    ]
  })
}

test "a spare comma doesn't hide a withheld page's file" with scenarios {
  with_tool(() => {
    write_records("V1", ["AB001,AB002,,"])
    for path in ["AB001.tif", "Smith, J/AB002.tif", "AB003.001"] {
      write_file("box/V1/{path}", tiff())
    }

    write_file(
      "box/V1/V1.opt",
      "AB001,V1,AB001.tif,Y,,,2,\nAB002,V1,Smith, J\\AB002.tif,,,,,\nAB003,V1,AB003.001,Y,,,1,",
    )
    expect findings_of(run_with("span,AB001,AB003,\nwithheld,AB003,AB003,"))
      == ["Other disputed pages", "AB003: declared withheld, but V1 has a file for it"]
  })
}

test "a path that leads outside the delivery finds no page, even if there's a file there"
    with scenarios {
  with_tool(() => {
    for page in [1, 4] { write_file("box/V1/IMAGES/{stamp(page)}.tif", tiff()) }
    write_file("secret/AB002.tif", tiff())
    write_records("V1", ["AB001,AB004,,"])
    write_file(
      "box/V1/V1.opt",
      """
        AB001,V1,IMAGES\\AB001.tif,Y,,,4
        AB002,V1,..\\..\\secret\\AB002.tif,,,,
        AB003,V1,D:\\V1\\IMAGES\\AB003.tif,,,,
        AB004,V1,\\V1\\images\\ab004.TIF,,,,
        """,
    )
    expect run_with("span,AB001,AB004,") == with_findings("""
      Declared span AB001 - AB004
        2 present
        0 withheld
        2 missing
        0 disputed
        4 in all

      Unexplained gaps
        AB002 - AB003 (2 pages): listed with a path that leads outside the delivery (V1)

      Faults in the indexes
        AB002: V1/V1.opt points to ..\\..\\secret\\, outside the delivery (not opened)
        AB003: V1/V1.opt points to D:\\V1\\IMAGES\\, outside the delivery (not opened)
      """)
  })
}

test "the indexes and the declarations may each spell a stamp their own way" with scenarios {
  with_tool(() => {
    write_volume("V1", [as_images(1, 3)])
    write_file("box/V1/IMAGES/0004.tif", tiff())
    write_page_index(
      "V1",
      """
        AB001,V1,IMAGES\\AB001.tif,Y,,,
        AB002,V1,IMAGES\\AB002.tif,,,,
        AB003,V1,IMAGES\\AB003.tif,,,,
        cd0001,V1,IMAGES\\0004.tif,Y,,,1
        """,
    )
    records = [
      "þBeg Batesþ|þEnd Batesþ|þParentIDþ|þFromþ\r\n",
      "þab1þ|þab3þ|þþ|þHafþór\nReykjavíkþ\r\n",
      "þCD1þ|þCD1þ|þCD1þ|þþ\r\n",
    ]
    write_document_index("V1", records.join("").replace("|", "\u{14}"))
    declared = "span,AB001,AB002,\nspan,ab02,AB3,\nspan,CD01,CD02,\nwithheld,cd2,cd2,"
    expect run_with(declared) == CommandResult {
      stdout: """
        Declared span AB001 - AB003
          3 present
          0 withheld
          0 missing
          0 disputed
          3 in all

        Declared span CD01 - CD02
          1 present
          1 withheld
          0 missing
          0 disputed
          2 in all

        Every stamped page is accounted for.

        """,
    }
  })
}

test "each bad line of an index is reported by its number" with scenarios {
  with_tool(() => {
    for page in [1, 2, 3] { write_file("box/V1/IMAGES/{stamp(page)}.tif", tiff()) }
    write_file(
      "box/V1/V1.opt",
      """
        AB001,V1,IMAGES\\AB001.tif,Y,,,
        cover,V1,c.tif,,,,

        AB009,V1
        AB002,V1,IMAGES\\AB002.tif,Y,,,
        AB003,V1,IMAGES\\AB003.tif,Y,,,
        AB009,V1,x.tif,Y,,,many
        """,
    )
    write_file(
      "box/V1/V1.dat",
      """
        BEGBATES,ENDBATES,PARENTID,SUBJECT
        AB001,AB001,,"Re: ""terms""
        and costs"
        AB005,AB004,,x
        AB006,AB006
        AB002,AB002,,x
        AB007,AB007,,"open
        AB003,AB003,,x
        """,
    )
    expect run_with("span,AB001,AB003,") == with_findings("""
      Declared span AB001 - AB003
        3 present
        0 withheld
        0 missing
        0 disputed
        3 in all

      Stray pages
        AB003: in a page index, but in no document record

      Faults in the indexes
        V1/V1.opt, line 2: "cover" isn't a stamped number
        V1/V1.opt, line 4: expected a stamp, a volume and a path
        V1/V1.opt, line 7: "many" isn't a page count
        V1/V1.dat, line 4: the range ends before it begins
        V1/V1.dat, line 5: expected 4 cells, but found 2
        V1/V1.dat, line 7: a quote isn't closed, so the rest wasn't read
      """)
  })
}

test "a file may be listed twice for its own page, but not for another" with scenarios {
  with_tool(() => {
    write_volume("V1", single_pages([1, 5]))
    write_file("box/V1/IMAGES/scan.tif", tiff())
    write_records("V1", ["AB001,AB005,,"])
    write_page_index(
      "V1",
      """
        AB001,V1,IMAGES\\AB001.tif,Y,,,
        AB002,V1,IMAGES\\AB001.tif,,,,
        AB003,V1,IMAGES\\scan.tif,,,,
        AB004,V1,IMAGES\\scan.tif,,,,
        AB005,V1,IMAGES\\AB005.tif,,,,
        AB005,V1,IMAGES\\AB005.tif,,,,
        """,
    )
    expect run_with("span,AB001,AB005,") == with_findings("""
      Declared span AB001 - AB005
        2 present
        0 withheld
        0 missing
        3 disputed
        5 in all

      Overlaps
        AB005: listed more than once, with the same file

      Other disputed pages
        AB002: listed with a file that's named for another page (V1)
        AB003 - AB004 (2 pages): listed with the same file as another page (V1)
      """)
  })
}

test "the records are checked against each other, their families and the page index"
    with scenarios {
  with_tool(() => {
    write_volume("V1", [
      as_images(1, 1),
      as_images(2, 2),
      as_images(3, 4),
      as_images(5, 6),
      as_images(7, 7),
    ])
    remove_file("box/V1/IMAGES/AB004.tif")
    write_document_index(
      "V1",
      """
        BEGBATES,ENDBATES,PARENTID,PGCOUNT
        AB001,AB001,,1
        AB002,AB002,AB001,1
        AB003,AB004,AB002,2
        AB005,AB007,,2
        """,
    )
    write_document_index("V2", "BEGBATES,ENDBATES,PARENTID\nAB006,AB007,\n")
    expect run_with("span,AB001,AB007,") == with_findings("""
      Declared span AB001 - AB007
        6 present
        0 withheld
        1 missing
        0 disputed
        7 in all

      Unexplained gaps
        AB004: listed, but its file isn't there (V1)

      Overlaps
        AB006 - AB007 (2 pages): in two document records (V1 and V2)

      Incomplete families
        AB001 - AB004 (4 pages): missing AB004

      Faults in the indexes
        AB005 - AB007 (3 pages): the page count isn't the size of the range (V1)
        AB007: the two indexes of V1 disagree on whether a document begins here
      """)
  })
}
