// These tests run the real main on a simulated machine.
import server/scenarios { CommandResult, main_host, remove_file, run_command, write_file }
import ./deliveries { Delivery, Pages, Slot }
import ./end_to_end/against_models { expect_agreement_with_model }
import ./end_to_end/running {
  findings_of, ledger_by_page, pages_in, run_for_ledger, run_with, with_findings,
}
import ./end_to_end/writing {
  as_file, as_first_image, as_images, single_pages, write_delivery, write_document_index,
  write_page_index, write_records, write_volume,
}
import ./model
import ./pdf_samples { pdf }
import ./samples { tiff }

pub fn with_tool(scene: fn()) { scenarios.run(main, autostart: false, scene) }

test "a delivery in which everything is explained" with scenarios {
  with_tool(() => {
    write_volume("V1", single_pages([1, 2, 4]))
    write_volume("V2", single_pages([2]))
    expect run_with("span,AB001,AB004,\nwithheld,AB003,AB003,\nreplaced,AB002,AB002,V2")
      == CommandResult {
        stdout: """
          Declared span AB001 - AB004
            3 present
            1 withheld
            0 missing
            0 disputed
            4 in all

          Every stamped page is accounted for.

          """,
      }
  })
}

test "gaps, overlaps and strays are listed as ranges" with scenarios {
  with_tool(() => {
    write_volume("V1", single_pages([1, 2, 3, 7, 8, 9, 10]))
    write_volume("V2", single_pages([1, 2]))
    remove_file("box/V1/IMAGES/AB003.tif")
    result =
      run_with("span,AB001,AB009,\nwithheld,AB007,AB007,\nreplaced,AB008,AB008,V2\nwithheld,B1,B2,")
    expect result.exit_code == 1
    expect findings_of(result) == [
      "Unexplained gaps",
      "AB003: listed, but its file isn't there (V1)",
      "AB004 - AB006 (3 pages): not delivered, and not declared withheld",
      "Overlaps",
      "AB001 - AB002 (2 pages): delivered (V1); also delivered (V2)",
      "AB001 - AB002 (2 pages): in two document records (V1 and V2)",
      "Other disputed pages",
      "AB007: declared withheld, but V1 has a file for it",
      "AB008: declared replaced by V2, which has no usable image of it",
      "Stray pages",
      "AB010: in a page index, but outside the declared span",
      "Faults in the delivery",
      "B1 - B2 (2 pages): declared withheld, but outside the declared span",
    ]
  })
}

test "the document index is checked against the pages" with scenarios {
  with_tool(() => {
    write_volume("V1", single_pages([1, 2, 3]))
    write_document_index(
      "V1",
      "BEGBATES,ENDBATES,PARENTID,PAGES\nAB001,AB001,,2\nAB002,oops,,\nAB008,AB009,,\n",
    )
    expect findings_of(run_with("span,AB001,AB003,")) == [
      "Stray pages",
      "AB002 - AB003 (2 pages): in a page index, but in no document record",
      "AB008 - AB009 (2 pages): in a document record, but outside the declared span",
      "Faults in the indexes",
      "AB001: the page count isn't the size of the range (V1)",
      "V1/DATA/V1.dat, line 3: \"oops\" isn't a stamped number",
    ]
  })
}

test "a later volume can complete a family" with scenarios {
  with_tool(() => {
    write_volume("V1", single_pages([1]))
    write_document_index("V1", "BEGBATES,ENDBATES,PARENTID\nAB001,AB001,\nAB002,AB002,AB001\n")
    expect findings_of(run_with("span,AB001,AB002,")).last_items(2)
      == ["Incomplete families", "AB001 - AB002 (2 pages): missing AB002"]

    write_volume("V2", single_pages([2]))
    remove_file("box/V2/DATA/V2.dat")
    expect run_with("span,AB001,AB002,").exit_code == 0
  })
}

test "families that can't be checked don't pass for complete" with scenarios {
  with_tool(() => {
    write_volume("V1", single_pages([1]))
    write_document_index("V1", "BEGBATES,ENDBATES\nAB001,AB001\n")
    expect findings_of(run_with("span,AB001,AB001,"))
      == ["Faults in the indexes", "AB001: the document index has no columns for attachments"]
  })
}

test "spans that overlap count once, and each series has its own totals" with scenarios {
  with_tool(() => {
    write_volume("V1", single_pages([1]))
    lines = run_with("span,AB001,AB003,\nspan,B1,B2,\nspan,ab02,AB004,\nspan,AB009,AB009,").stdout
    expect lines.lines().filter(line => line.contains("span") or line.contains("in all"))
      == ["Declared span AB001 - AB004, AB009", "  5 in all", "Declared span B1 - B2", "  2 in all"]
  })
}

test "a check that can't be made exits with 2" with scenarios {
  with_tool(() => {
    expect run_with("span,A1,A2,")
      == CommandResult { exit_code: 2, stderr: "stamped: box: no such file or folder\n" }
    expect run_with("span,A2,A1,") == CommandResult {
      exit_code: 2,
      stderr: "stamped: declarations, line 2: the range ends before it begins\n",
    }

    expect run_command("box").exit_code == 2
  })
}

test "the ledger has a row for each run" with scenarios {
  with_tool(() => {
    write_volume("V1", single_pages([1, 2, 3]))
    write_volume("V2", single_pages([3]))
    result = run_with(
      "span,AB001,AB009,\nreplaced,AB003,AB003,V2\nwithheld,AB004,AB005,",
      "--ledger box declared.csv",
    )
    expect result.exit_code == 1
    expect result.stdout.lines() == [
      "First,Last,Pages,Status,Detail",
      "AB001,AB002,2,present,in V1",
      "AB003,AB003,1,present,in V2",
      "AB004,AB005,2,withheld,declared withheld",
      "AB006,AB009,4,missing,\"not delivered, and not declared withheld\"",
    ]
  })
}

test "an overlap is one range, whatever order its rows are in" with scenarios {
  with_tool(() => {
    write_volume("V1", single_pages([1, 2]))
    write_file("box/V1/DATA/A.opt", "AB001,V1,lost.tif,Y,,,1")
    write_file("box/V1/DATA/Z.opt", "AB002,V1,lost.tif,Y,,,1")
    expect findings_of(run_with("span,AB001,AB002,")) == [
      "Overlaps",
      "AB001 - AB002 (2 pages): delivered (V1); also listed, but its file isn't there (V1)",
    ]
  })
}

test "an attachment isn't overlooked if only a replacement page's record names it" with scenarios {
  with_tool(() => {
    write_volume("V1", single_pages([1, 2]))
    write_volume("V2", single_pages([1]))
    write_page_index("V1", "AB001,V1,IMAGES/AB001.tif,Y\nAB002,V1,IMAGES/AB002.tif")
    write_document_index("V1", "BEGBATES,ENDBATES,ATTACHIDS\nAB001,AB002,")
    write_document_index("V2", "BEGBATES,ENDBATES,ATTACHIDS\nAB001,AB001,AB003")
    expect findings_of(run_with("span,AB001,AB002,\nreplaced,AB001,AB001,V2")) == [
      "Overlaps",
      "AB001: in two document records (V1 and V2)",
      "Incomplete families",
      "AB001 - AB003 (3 pages): the declared span leaves out AB003; no document begins at AB003",
    ]
  })
}

test "an index that can't be read is named by its path" with scenarios {
  with_tool(() => {
    write_volume("V1", single_pages([1]))
    main_host().edit_disk(disk => { disk.denied = ["box/V1/DATA/V1.dat", "box/V1/DATA/V1.opt"] })
    expect findings_of(run_with("span,AB001,AB001,"))[1..3] == [
      "V1/DATA/V1.dat: unreadable (access is denied)",
      "V1/DATA/V1.opt: unreadable (access is denied)",
    ]
  })
}

test "a replacement without a column for attachments doesn't hide one" with scenarios {
  with_tool(() => {
    write_volume("V1", single_pages([1]))
    write_document_index("V1", "BEGBATES,ENDBATES,PARENTID,ATTACHIDS\nAB001,AB001,,AB002\n")
    write_volume("V2", single_pages([1]))
    write_document_index("V2", "BEGBATES,ENDBATES,PARENTID\nAB001,AB001,\n")
    expect run_with("span,AB001,AB001,\nreplaced,AB001,AB001,V2") == with_findings("""
      Declared span AB001
        1 present
        0 withheld
        0 missing
        0 disputed
        1 in all

      Incomplete families
        AB001 - AB002 (2 pages): the declared span leaves out AB002; no document begins at AB002
      """)
  })
}

test "a replacement's blank column clears its tie" with scenarios {
  with_tool(() => {
    write_volume("V1", single_pages([1]))
    write_document_index("V1", "BEGBATES,ENDBATES,PARENTID,ATTACHIDS\nAB001,AB001,,AB002\n")
    write_volume("V2", single_pages([1]))
    write_document_index("V2", "BEGBATES,ENDBATES,ATTACHIDS\nAB001,AB001,\n")
    expect run_with("span,AB001,AB001,\nreplaced,AB001,AB001,V2") == CommandResult {
      stdout: """
        Declared span AB001
          1 present
          0 withheld
          0 missing
          0 disputed
          1 in all

        Every stamped page is accounted for.

        """,
    }
  })
}

// Each ties AB001 to a page that was never sent.
table Tie     | headings: Str         | filled: Str   | blank: Str | unsent: Str {
  family      | "BEGATTACH,ENDATTACH" | "AB001,AB002" | ","        | "AB002"
  parent      | "PARENTID"            | "AB004"       | ""         | "AB004"
  attachments | "ATTACHIDS"           | "AB006"       | ""         | "AB006"
}

type Column = absent | blank | filled

test "a tie lasts until a replacement has a column for it" (chain: [[Column; 3]; 4])
    with scenarios {
  with_tool(() => {
    var declared = "span,AB001,AB001,\n"
    for at, columns in chain {
      ties = Tie.all.filter(tie => columns[Int(tie)] != :absent)
      headings = ties.map(tie => tie.headings).join(",")
      cells = ties.map(tie => if columns[Int(tie)] == :filled { tie.filled } else { tie.blank })
      write_volume("V{at}", single_pages([1]))
      write_document_index("V{at}", "BEGBATES,ENDBATES,{headings}\nAB001,AB001,{cells.join(",")}\n")
      if at > 0 { declared.add("replaced,AB001,AB001,V{at}\n") }
    }

    letter = run_with(declared).stdout
    for at, tie in Tie.all {
      latest = chain.map(columns => columns[at]).last_where(column => column != :absent)
      expect letter.contains(tie.unsent) == (latest == :filled)
    }
  })
}

test "a withheld page's native file or text is reported" with scenarios {
  with_tool(() => {
    write_volume("V1", single_pages([1]))
    write_file("box/V1/TEXT/AB001.txt", "a letter\n")
    write_file("box/V1/NATIVES/AB002.eml", "Subject: advice\n")
    write_file("box/V1/TEXT/AB003.txt", "advice\n")
    write_file("box/V1/TEXT/ab4.txt", "")
    expect run_with("span,AB001,AB004,\nwithheld,AB002,AB004,") == with_findings("""
      Declared span AB001 - AB004
        1 present
        3 withheld
        0 missing
        0 disputed
        4 in all

      Faults in the delivery
        AB002: declared withheld, but a file is named for it in V1/NATIVES
        AB003 - AB004 (2 pages): declared withheld, but a file is named for it in V1/TEXT
      """)
  })
}

test "a slipsheet row's pages and volume needn't be there" with scenarios {
  with_tool(() => {
    write_volume("V1", [as_images(1, 2)])
    expect run_with("span,AB001,AB003,\nslipsheet,AB003,AB006,V9") == with_findings("""
      Declared span AB001 - AB003
        2 present
        1 withheld
        0 missing
        0 disputed
        3 in all

      Faults in the delivery
        AB004 - AB006 (3 pages): declared withheld, but outside the declared span
        V9: declared as a volume, but there's no such folder
      """)
  })
}

test "a slipsheet row needs a volume" with scenarios {
  with_tool(() => {
    write_volume("V1", [as_images(1, 2)])
    expect run_with("span,AB001,AB002,\nslipsheet,AB002,AB002,") == CommandResult {
      exit_code: 2,
      stderr: "stamped: declarations, line 3: the row needs a volume\n",
    }
  })
}

test "a native file or text is reported for a slipsheet row's page too" with scenarios {
  with_tool(() => {
    write_volume("V1", [as_images(1, 1)])
    write_file("box/V1/TEXT/AB002.txt", "Withheld for privilege\n")
    result = run_with("span,AB001,AB002,\nslipsheet,AB002,AB002,V1")
    expect result.exit_code == 1
    expect findings_of(result) == [
      "Faults in the delivery",
      "AB002: declared withheld, but a file is named for it in V1/TEXT",
    ]
  })
}

test "a declared slip sheet is no finding, and leaves its family complete" with scenarios {
  with_tool(() => {
    write_volume("V1", [as_images(1, 2), as_images(3, 3), as_images(4, 5)])
    write_records("V1", [
      "AB001,AB002,AB001,AB005", "AB003,AB003,AB001,AB005", "AB004,AB005,AB001,AB005",
    ])
    expect run_with("span,AB001,AB005,\nslipsheet,AB003,AB003,V1") == CommandResult {
      stdout: """
        Declared span AB001 - AB005
          4 present
          1 withheld
          0 missing
          0 disputed
          5 in all

        Every stamped page is accounted for.

        """,
    }
  })
}

test "one slip sheet may stand at the start of a long document" with scenarios {
  with_tool(() => {
    write_volume("V1", [as_images(1, 2), as_first_image(3, 5), as_images(6, 9)])
    declared = """
      span,AB001,AB009,
      withheld,AB003,AB005,
      slipsheet,AB003,AB005,V1
      SlipSheet,AB007,AB008,v1
      """
    expect run_for_ledger(declared) == CommandResult {
      stdout: """
        First,Last,Pages,Status,Detail
        AB001,AB002,2,present,in V1
        AB003,AB003,1,withheld,slip sheet (V1)
        AB004,AB005,2,withheld,declared withheld
        AB006,AB006,1,present,in V1
        AB007,AB008,2,withheld,slip sheet (V1)
        AB009,AB009,1,present,in V1

        """,
    }
  })
}

test "a damaged or unindexed slip sheet is disputed" with scenarios {
  with_tool(() => {
    write_volume("V1", [as_images(1, 1), as_images(2, 2), as_images(3, 3)])
    write_document_index(
      "V1",
      """
        BEGBATES,ENDBATES,BEGATTACH,ENDATTACH
        AB001,AB001,AB001,AB003
        AB002,AB002,AB001,AB003
        AB003,AB003,AB001,AB003
        AB004,AB004,,
        """,
    )
    write_file("box/V1/IMAGES/AB003.tif", copy tiff()[..tiff().size - 1])
    write_file("box/V1/IMAGES/AB004.tif", tiff())
    expect run_with("span,AB001,AB004,\nslipsheet,AB002,AB004,V1") == with_findings("""
      Declared span AB001 - AB004
        1 present
        1 withheld
        0 missing
        2 disputed
        4 in all

      Other disputed pages
        AB003 - AB004 (2 pages): declared withheld, but V1 has a file for it

      Stray pages
        AB004: an unindexed image in V1/IMAGES

      Incomplete families
        AB001 - AB003 (3 pages): disputed AB003
      """)
  })
}

test "each volume may have slip sheets, but a withheld row declares none" with scenarios {
  with_tool(() => {
    write_volume("V1", [as_images(1, 1), as_images(2, 2)])
    write_volume("V2", [as_file(3, 3, pdf(1)), as_file(4, 4, tiff())])
    declared = """
      span,AB001,AB004,
      slipsheet,AB002,AB002,V1
      slipsheet,AB003,AB003,V2
      withheld,AB004,AB004,
      """
    expect run_for_ledger(declared) == with_findings("""
      First,Last,Pages,Status,Detail
      AB001,AB001,1,present,in V1
      AB002,AB002,1,withheld,slip sheet (V1)
      AB003,AB003,1,withheld,slip sheet (V2)
      AB004,AB004,1,disputed,"declared withheld, but V2 has a file for it"
      """)
  })
}

test "a slip sheet may be a page in a file, but only if that's of the right length" with scenarios {
  with_tool(() => {
    write_volume("V1", [as_file(1, 5, pdf(5)), as_file(6, 8, pdf(2))])
    declared = "span,AB001,AB008,\nwithheld,AB002,AB003,\nslipsheet,AB003,AB003,V1"
    expect run_for_ledger("{declared}\nslipsheet,AB006,AB008,V1") == with_findings("""
      First,Last,Pages,Status,Detail
      AB001,AB001,1,present,in V1
      AB002,AB002,1,disputed,"declared withheld, but V1 has a file for it"
      AB003,AB003,1,withheld,slip sheet (V1)
      AB004,AB005,2,present,in V1
      AB006,AB008,3,disputed,"declared withheld, but V1 has a file for it"
      """)
  })
}

test "an original doesn't become a slip sheet when a later index points at it" with scenarios {
  with_tool(() => {
    write_volume("V1", [as_images(1, 1)])
    write_page_index("V2", "AB001,V2,V1/IMAGES/AB001.tif,Y")
    remove_file("box/V1/DATA/V1.opt")
    expect findings_of(run_with("span,AB001,AB001,\nslipsheet,AB001,AB001,V2"))
      == ["Other disputed pages", "AB001: declared withheld, but V1 has a file for it"]
  })
}

test "a slipsheet row leaves its pages withheld or disputed, and changes no others" (
  events: List<deliveries.Event>,
  is_order_declared: Bool,
  pages: Pages,
  slot: Slot?,
) with scenarios {
  delivery = Delivery.new(events, is_order_declared)
  prefix = deliveries.prefixes[Int(pages.is_second_series)]
  named = List.filled_by(pages.extra + 1, at => "{prefix}{pages.first + at}")
  range = "{named[0]},{named[pages.extra]}"

  // V1 has no folder, and sorts before those that have.
  volume = if slot is some(at) { delivery.volumes[at] } else { "V1" }
  declared = "slipsheet,{range},{volume}\n{delivery.declarations()}"
  with_tool(() => {
    write_delivery(delivery)
    (before, after) = (ledger_by_page(delivery.declarations()), ledger_by_page(declared))
    expect after.size == before.size
    for at, line in after {
      words = line.words().list()
      if named.has(words[0]) {
        expect words[1] is "withheld" | "disputed"
      } else {
        expect line == before[at]
      }
    }

    // A withheld row as well changes nothing.
    expect run_with("withheld,{range},\n{declared}") == run_with(declared)
    expect ledger_by_page("withheld,{range},\n{declared}") == after
  })
}

test "a family is checked beside the sender's control numbers" with scenarios {
  with_tool(() => {
    write_volume("V1", [as_images(1, 1), as_images(2, 2), as_images(3, 3), as_images(4, 4)])
    write_document_index(
      "V1",
      """
        BEGDOC,ENDDOC,BEGATTACH,ENDATTACH,PRODBEG,PRODEND,PRODBEGATTACH,PRODENDATTACH
        CTL5,CTL5,CTL5,CTL6,AB001,AB001,AB001,AB002
        CTL6,CTL6,CTL5,CTL6,AB002,AB002,AB001,AB002
        CTL7,CTL7,,,AB003,AB003,AB003,AB005
        CTL8,CTL8,,,AB004,AB004,AB003,AB005
        """,
    )
    expect findings_of(run_with("span,AB001,AB004,")) == [
      "Incomplete families",
      "AB003 - AB005 (3 pages): the declared span leaves out AB005; no member's record has AB005",
    ]
  })
}

const bad_family = "the family isn't a range of this series"
const bad_relative = "the parent or an attachment isn't a stamp of this series"

test "a faulty family cell is reported unless its replacement has the column" with scenarios {
  with_tool(() => {
    write_volume("V1", [as_images(1, 3), as_images(4, 4)])
    write_volume("V2", [as_images(1, 3)])
    write_volume("V3", [as_images(4, 4)])
    header = "BEGBATES,ENDBATES,ATTACHIDS"
    write_document_index("V1", "{header}\nAB001,AB003,AB009-AB010\nAB004,AB004,AB011-AB012")
    write_document_index("V2", "BEGBATES,ENDBATES\nAB001,AB003")
    write_document_index("V3", "{header}\nAB004,AB004,")
    expect findings_of(run_with("span,AB1,AB4,\nreplaced,AB4,AB4,V3\nreplaced,AB1,AB3,V2"))
      == ["Faults in the indexes", "AB1 - AB3 (3 pages): {bad_relative} (V1)"]
  })
}

test "a faulty family cell is reported in a record of just a replacement page" with scenarios {
  (headings, cells, fault) =
    each(("BEGATTACH,ENDATTACH", ",AB009", bad_family), ("ATTACHIDS", "AB009-AB010", bad_relative))
  with_tool(() => {
    write_volume("V1", [as_images(1, 3)])
    write_volume("V2", [as_images(2, 2)])
    write_document_index("V2", "BEGBATES,ENDBATES,{headings}\nAB002,AB002,{cells}")
    expect findings_of(run_with("span,AB001,AB003,\nreplaced,AB002,AB002,V2"))
      == ["Faults in the indexes", "AB002: {fault} (V2)"]
  })
}

type FewPages = Int where 1 <= it <= 3
type Cell = absent | blank | faulty

// A record with a cell for each kind of tie. Its volume may be declared to replace a page.
data Recorded { volume: Slot, ends: (FewPages, FewPages), cells: [Cell; 3], replaces: FewPages? }

fn Recorded.pages(self) -> List<Int> {
  pages_in("{min(@ends.0, @ends.1)} - {max(@ends.0, @ends.1)}")
}

// Returns an index of just this record.
fn Recorded.index(self) -> Text {
  pages = @pages()
  var header = "BEGBATES,ENDBATES", row = "A{pages[0]},A{pages[pages.size - 1]}"
  for at, tie in Tie.all {
    if @cells[at] == :absent { continue }
    header.add(",{tie.headings}")
    row.add(",{tie.blank}{if @cells[at] == :faulty { "A8-A9" } else { "" }}")
  }

  "{header}\n{row}"
}

test "a faulty family cell is reported until a record that supersedes it has its column" (
  records: List<Recorded>,
) with scenarios {
  var expected = List<model.Fault>()
  for record in records {
    pages = record.pages()
    successors = records.filter(later => {
      beside = records.filter(other => other.volume == later.volume)
      later.volume > record.volume
        and pages.any(page => later.pages().has(page))
        and pages.all(page => beside.any(other => other.pages().has(page)))
        and beside.any(other => other.replaces is some(page) and pages.has(page))
    })

    for at, tie in Tie.all {
      if record.cells[at] == :faulty and successors.all(later => later.cells[at] == :absent) {
        text = "{if tie == :family { bad_family } else { bad_relative }} (V{record.volume})"
        expected += pages.map(page => model.Fault { prefix: "A", page, text })
      }
    }
  }

  with_tool(() => {
    write_file("box/letter.txt", "")
    var declared = "span,A1,A3,\n"
    for at, record in records {
      write_file("box/V{record.volume}/{at}.dat", record.index())
      if record.replaces is some(page) {
        declared.add("replaced,A{page},A{page},V{record.volume}\n")
      }
    }

    found = findings_of(run_with(declared)).filter(line => line.contains("of this series"))
    expect found.sorted() == model.lines(expected)
  })
}

test "a spare comma doesn't hide a withheld page's file" with scenarios {
  with_tool(() => {
    write_records("V1", ["AB001,AB002,,"])
    for path in ["AB001.tif", "Smith, J/AB002.tif", "AB003.001"] {
      write_file("box/V1/{path}", tiff())
    }

    write_file(
      "box/V1/V1.opt",
      "AB001,V1,AB001.tif,Y,,,2,\nAB002,V1,Smith, J\\AB002.tif,,,,,\nAB003,V1,AB003.001,Y,,,1,",
    )
    expect findings_of(run_with("span,AB001,AB003,\nwithheld,AB003,AB003,"))
      == ["Other disputed pages", "AB003: declared withheld, but V1 has a file for it"]
  })
}

test "a slip sheet's row may count 1 if its whole document is withheld" with scenarios {
  with_tool(() => {
    write_volume("V1", [as_first_image(1, 3), as_first_image(4, 6)])
    write_page_index("V1", "AB001,V1,IMAGES/AB001.tif,Y,,,1\nAB004,V1,IMAGES/AB004.tif,Y,,,1")
    declared = "span,AB001,AB006,\nslipsheet,AB001,AB003,V1\nslipsheet,AB004,AB004,V1"
    expect run_with("{declared}\nwithheld,AB005,AB006,").exit_code == 0
    expect findings_of(run_with("{declared}\nwithheld,AB006,AB006,")) == [
      "Unexplained gaps",
      "AB005: not delivered, and not declared withheld",
      "Faults in the indexes",
      "AB004: the two indexes of V1 disagree on the page count",
    ]
  })
}

test "no other row may miscount its document, whichever volumes list and declare the sheet"
    with scenarios {
  (index, count) = (each(0, 1), each(1, 2))
  pages = Pages { is_second_series: false, first: 1, extra: 2 }
  first = Pages { ..pages, extra: 0 }
  events: List<deliveries.Event> = [
    :send_file(0, pages, :whole, :from_volume(index), :record_against_row(count)),
    each(:declare_sheets(0, first), :declare_sheets(1, first), :withhold(first)),
    :withhold(Pages { ..pages, first: each(1..=3), extra: 1 }),
  ]
  var delivery = Delivery.new(events, is_order_declared: false)
  if each(false, true) { delivery.files.clear() }
  with_tool(() => expect_agreement_with_model(delivery))
}
