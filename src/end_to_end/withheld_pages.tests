// A withheld page's slip sheet, native file and text.
import server/scenarios { CommandResult, remove_file, write_file }
import ../deliveries { Delivery, Pages, Slot }
import ../main { with_tool }
import ../pdf_samples { pdf }
import ../samples { tiff }
import ./against_models { expect_agreement_with_model }
import ./running { findings_of, ledger_by_page, run_for_ledger, run_with, with_findings }
import ./writing {
  as_file, as_first_image, as_images, single_pages, write_delivery, write_document_index,
  write_page_index, write_records, write_volume,
}

test "a withheld page's native file or text is reported" with scenarios {
  with_tool(() => {
    write_volume("V1", single_pages([1]))
    write_file("box/V1/TEXT/AB001.txt", "a letter\n")
    write_file("box/V1/NATIVES/AB002.eml", "Subject: advice\n")
    write_file("box/V1/TEXT/AB003.txt", "advice\n")
    write_file("box/V1/TEXT/ab4.txt", "")
    expect run_with("span,AB001,AB004,\nwithheld,AB002,AB004,") == with_findings("""
      Declared span AB001 - AB004
        1 present
        3 withheld
        0 missing
        0 disputed
        4 in all

      Faults in the delivery
        AB002: declared withheld, but a file is named for it in V1/NATIVES
        AB003 - AB004 (2 pages): declared withheld, but a file is named for it in V1/TEXT
      """)
  })
}

test "a native file or text is reported for a slipsheet row's page too" with scenarios {
  with_tool(() => {
    write_volume("V1", [as_images(1, 1)])
    write_file("box/V1/TEXT/AB002.txt", "Withheld for privilege\n")
    result = run_with("span,AB001,AB002,\nslipsheet,AB002,AB002,V1")
    expect result.exit_code == 1
    expect findings_of(result) == [
      "Faults in the delivery",
      "AB002: declared withheld, but a file is named for it in V1/TEXT",
    ]
  })
}

test "a slipsheet row needs a volume" with scenarios {
  with_tool(() => {
    write_volume("V1", [as_images(1, 2)])
    expect run_with("span,AB001,AB002,\nslipsheet,AB002,AB002,") == CommandResult {
      exit_code: 2,
      stderr: "stamped: declarations, line 3: the row needs a volume\n",
    }
  })
}

test "a slipsheet row's pages and volume needn't be there" with scenarios {
  with_tool(() => {
    write_volume("V1", [as_images(1, 2)])
    expect run_with("span,AB001,AB003,\nslipsheet,AB003,AB006,V9") == with_findings("""
      Declared span AB001 - AB003
        2 present
        1 withheld
        0 missing
        0 disputed
        3 in all

      Faults in the delivery
        AB004 - AB006 (3 pages): declared withheld, but outside the declared span
        V9: declared as a volume, but there's no such folder
      """)
  })
}

test "a declared slip sheet is no finding, and leaves its family complete" with scenarios {
  with_tool(() => {
    write_volume("V1", [as_images(1, 2), as_images(3, 3), as_images(4, 5)])
    write_records("V1", [
      "AB001,AB002,AB001,AB005", "AB003,AB003,AB001,AB005", "AB004,AB005,AB001,AB005",
    ])
    expect run_with("span,AB001,AB005,\nslipsheet,AB003,AB003,V1") == CommandResult {
      stdout: """
        Declared span AB001 - AB005
          4 present
          1 withheld
          0 missing
          0 disputed
          5 in all

        Every stamped page is accounted for.

        """,
    }
  })
}

test "one slip sheet may stand at the start of a long document" with scenarios {
  with_tool(() => {
    write_volume("V1", [as_images(1, 2), as_first_image(3, 5), as_images(6, 9)])
    declared = """
      span,AB001,AB009,
      withheld,AB003,AB005,
      slipsheet,AB003,AB005,V1
      SlipSheet,AB007,AB008,v1
      """
    expect run_for_ledger(declared) == CommandResult {
      stdout: """
        First,Last,Pages,Status,Detail
        AB001,AB002,2,present,in V1
        AB003,AB003,1,withheld,slip sheet (V1)
        AB004,AB005,2,withheld,declared withheld
        AB006,AB006,1,present,in V1
        AB007,AB008,2,withheld,slip sheet (V1)
        AB009,AB009,1,present,in V1

        """,
    }
  })
}

test "a damaged or unindexed slip sheet is disputed" with scenarios {
  with_tool(() => {
    write_volume("V1", [as_images(1, 1), as_images(2, 2), as_images(3, 3)])
    write_document_index(
      "V1",
      """
        BEGBATES,ENDBATES,BEGATTACH,ENDATTACH
        AB001,AB001,AB001,AB003
        AB002,AB002,AB001,AB003
        AB003,AB003,AB001,AB003
        AB004,AB004,,
        """,
    )
    write_file("box/V1/IMAGES/AB003.tif", copy tiff()[..tiff().size - 1])
    write_file("box/V1/IMAGES/AB004.tif", tiff())
    expect run_with("span,AB001,AB004,\nslipsheet,AB002,AB004,V1") == with_findings("""
      Declared span AB001 - AB004
        1 present
        1 withheld
        0 missing
        2 disputed
        4 in all

      Other disputed pages
        AB003 - AB004 (2 pages): declared withheld, but V1 has a file for it

      Stray pages
        AB004: an unindexed image in V1/IMAGES

      Incomplete families
        AB001 - AB003 (3 pages): disputed AB003
      """)
  })
}

test "each volume may have slip sheets, but a withheld row declares none" with scenarios {
  with_tool(() => {
    write_volume("V1", [as_images(1, 1), as_images(2, 2)])
    write_volume("V2", [as_file(3, 3, pdf(1)), as_file(4, 4, tiff())])
    declared = """
      span,AB001,AB004,
      slipsheet,AB002,AB002,V1
      slipsheet,AB003,AB003,V2
      withheld,AB004,AB004,
      """
    expect run_for_ledger(declared) == with_findings("""
      First,Last,Pages,Status,Detail
      AB001,AB001,1,present,in V1
      AB002,AB002,1,withheld,slip sheet (V1)
      AB003,AB003,1,withheld,slip sheet (V2)
      AB004,AB004,1,disputed,"declared withheld, but V2 has a file for it"
      """)
  })
}

test "a slip sheet may be a page in a file, but only if that's of the right length" with scenarios {
  with_tool(() => {
    write_volume("V1", [as_file(1, 5, pdf(5)), as_file(6, 8, pdf(2))])
    declared = "span,AB001,AB008,\nwithheld,AB002,AB003,\nslipsheet,AB003,AB003,V1"
    expect run_for_ledger("{declared}\nslipsheet,AB006,AB008,V1") == with_findings("""
      First,Last,Pages,Status,Detail
      AB001,AB001,1,present,in V1
      AB002,AB002,1,disputed,"declared withheld, but V1 has a file for it"
      AB003,AB003,1,withheld,slip sheet (V1)
      AB004,AB005,2,present,in V1
      AB006,AB008,3,disputed,"declared withheld, but V1 has a file for it"
      """)
  })
}

test "an original doesn't become a slip sheet when a later index points at it" with scenarios {
  with_tool(() => {
    write_volume("V1", [as_images(1, 1)])
    write_page_index("V2", "AB001,V2,V1/IMAGES/AB001.tif,Y")
    remove_file("box/V1/DATA/V1.opt")
    expect findings_of(run_with("span,AB001,AB001,\nslipsheet,AB001,AB001,V2"))
      == ["Other disputed pages", "AB001: declared withheld, but V1 has a file for it"]
  })
}

test "a slip sheet's row may count 1 if its whole document is withheld" with scenarios {
  with_tool(() => {
    write_volume("V1", [as_first_image(1, 3), as_first_image(4, 6)])
    write_page_index("V1", "AB001,V1,IMAGES/AB001.tif,Y,,,1\nAB004,V1,IMAGES/AB004.tif,Y,,,1")
    declared = "span,AB001,AB006,\nslipsheet,AB001,AB003,V1\nslipsheet,AB004,AB004,V1"
    expect run_with("{declared}\nwithheld,AB005,AB006,").exit_code == 0
    expect findings_of(run_with("{declared}\nwithheld,AB006,AB006,")) == [
      "Unexplained gaps",
      "AB005: not delivered, and not declared withheld",
      "Faults in the indexes",
      "AB004: the two indexes of V1 disagree on the page count",
    ]
  })
}

test "only a slip sheet's row may miscount its document, whichever volumes list and declare it"
    with scenarios {
  (index, count) = (each(0, 1), each(1, 2))
  pages = Pages { is_second_series: false, first: 1, extra: 2 }
  first = Pages { ..pages, extra: 0 }
  events: List<deliveries.Event> = [
    :send_file(0, pages, :whole, :from_volume(index), :record_against_row(count)),
    each(:declare_sheets(0, first), :declare_sheets(1, first), :withhold(first)),
    :withhold(Pages { ..pages, first: each(1..=3), extra: 1 }),
  ]
  var delivery = Delivery.new(events, is_order_declared: false)
  if each(false, true) { delivery.files.clear() }
  with_tool(() => expect_agreement_with_model(delivery))
}

test "a slipsheet row leaves its pages withheld or disputed, and changes no others" (
  events: List<deliveries.Event>,
  is_order_declared: Bool,
  pages: Pages,
  slot: Slot?,
) with scenarios {
  delivery = Delivery.new(events, is_order_declared)
  prefix = deliveries.prefixes[Int(pages.is_second_series)]
  named = List.filled_by(pages.extra + 1, at => "{prefix}{pages.first + at}")
  range = "{named[0]},{named[pages.extra]}"

  // V1 has no folder, and sorts before those that have.
  volume = if slot is some(at) { delivery.volumes[at] } else { "V1" }
  declared = "slipsheet,{range},{volume}\n{delivery.declarations()}"
  with_tool(() => {
    write_delivery(delivery)
    (before, after) = (ledger_by_page(delivery.declarations()), ledger_by_page(declared))
    expect after.size == before.size
    for at, line in after {
      words = line.words().list()
      if named.has(words[0]) {
        expect words[1] is "withheld" | "disputed"
      } else {
        expect line == before[at]
      }
    }

    // A withheld row as well changes nothing.
    expect run_with("withheld,{range},\n{declared}") == run_with(declared)
    expect ledger_by_page("withheld,{range},\n{declared}") == after
  })
}
