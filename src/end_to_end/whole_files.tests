// A PDF or a TIFF that has just as many pages as its document.
import server/scenarios { CommandResult, remove_file, write_file }
import ../deliveries { Delivery, Pages, Slot }
import ../main { with_tool }
import ../pdf_samples { Writer, node, pdf }
import ../samples { long_tiff, tiff }
import ./running { blocks_of, findings_of, run_for_ledger, run_with, with_findings }
import ./writing { as_file, write_delivery, write_document_index, write_page_index, write_volume }

test "files of the right length are present, and complete a family" with scenarios {
  with_tool(() => {
    var revised = Writer.new(pdf_samples.flat_tree(3))
    revised.revise([pdf_samples.Object { number: 2, text: node(2, [3, 4]) }])
    write_volume("V1", [
      as_file(1, 1, pdf(1)),
      as_file(2, 4, pdf(3)),
      as_file(5, 6, long_tiff(2)),
      as_file(7, 8, revised.bytes),
      as_file(9, 11, pdf(3, each(:streams, :compressed))),
    ])
    write_document_index(
      "V1",
      """
        BEGBATES,ENDBATES,BEGATTACH,ENDATTACH
        AB001,AB001,AB001,AB006
        AB002,AB004,AB001,AB006
        AB005,AB006,AB001,AB006
        AB007,AB008,,
        AB009,AB011,,
        """,
    )
    expect run_with("span,AB001,AB011,") == CommandResult {
      stdout: """
        Declared span AB001 - AB011
          11 present
           0 withheld
           0 missing
           0 disputed
          11 in all

        Every stamped page is accounted for.

        """,
    }
  })
}

test "the number after a TIFF of the right length is asked for" with scenarios {
  with_tool(() => {
    write_volume("V1", [as_file(1, 5, long_tiff(5))])
    expect run_with("span,AB001,AB006,") == with_findings("""
      Declared span AB001 - AB006
        5 present
        0 withheld
        1 missing
        0 disputed
        6 in all

      Unexplained gaps
        AB006: not delivered, and not declared withheld
      """)
  })
}

test "a PDF may be listed for each of its pages" with scenarios {
  with_tool(() => {
    write_volume("V1", [as_file(1, 3, pdf(3))])
    rows = [
      "AB001,V1,IMAGES/AB001.pdf,Y,,,3", "AB002,V1,IMAGES/AB001.pdf", "AB003,V1,IMAGES/AB001.pdf",
    ]
    write_page_index("V1", each(rows.join("\n"), rows.reversed().join("\n")))
    result = run_with("span,AB001,AB003,")
    expect result.exit_code == 0 and result.stdout.contains("  3 present\n")
  })
}

test "a page in a PDF can be withheld or replaced" with scenarios {
  with_tool(() => {
    write_volume("V1", [as_file(1, 5, pdf(5))])
    write_page_index("V2", `AB004,V2,IMAGES\AB004.tif,,,,`)
    write_file("box/V2/IMAGES/AB004.tif", tiff())
    declared = "span,AB001,AB005,\nwithheld,AB003,AB003,\nreplaced,AB004,AB004,V2"
    expect run_for_ledger(declared) == with_findings("""
      First,Last,Pages,Status,Detail
      AB001,AB002,2,present,in V1
      AB003,AB003,1,disputed,"declared withheld, but V1 has a file for it"
      AB004,AB004,1,present,in V2
      AB005,AB005,1,present,in V1
      """)
  })
}

test "a PDF with no record is as long as its row says, and can replace pages" with scenarios {
  with_tool(() => {
    write_volume("V1", [as_file(1, 4, pdf(4))])
    write_volume("V2", [as_file(1, 3, pdf(3))])
    remove_file("box/V2/DATA/V2.dat")
    expect run_for_ledger("span,AB001,AB004,\nreplaced,AB002,AB003,V2") == with_findings("""
      First,Last,Pages,Status,Detail
      "AB001","AB001","1","disputed","delivered (V1); also delivered (V2)"
      AB002,AB003,2,present,in V2
      AB004,AB004,1,present,in V1
      """)
  })
}

test "a page in a PDF may overlap, and the PDF can't be another document too" with scenarios {
  with_tool(() => {
    write_volume("V1", [as_file(1, 3, pdf(3)), as_file(4, 6, pdf(3))])
    remove_file("box/V1/IMAGES/AB004.pdf")
    write_file("box/V1/IMAGES/AB002.tif", tiff())
    write_page_index(
      "V1",
      "AB001,V1,IMAGES/AB001.pdf,Y,,,3\nAB002,V1,IMAGES/AB002.tif\nAB004,V1,IMAGES/AB001.pdf,Y,,,3",
    )
    expect run_for_ledger("span,AB001,AB006,") == with_findings("""
      First,Last,Pages,Status,Detail
      AB001,AB001,1,present,in V1
      "AB002","AB002","1","disputed","delivered (V1); also delivered (V1)"
      AB003,AB003,1,present,in V1
      AB004,AB006,3,disputed,listed with a file that's named for another page (V1)
      """)
  })
}

test "a file that two documents share disputes both" with scenarios {
  with_tool(() => {
    write_file("box/V1/scan.pdf", pdf(2))
    write_file("box/V1/V1.opt", "A1,V1,scan.pdf,Y,,,2\nA2,V1,scan.pdf\nA3,V1,scan.pdf,Y,,,2")
    expect run_for_ledger("span,A1,A4,").stdout.lines()[1..]
      == ["A1,A4,4,disputed,listed with the same file as another page (V1)"]
  })
}

test "each page in a PDF is checked against the span and the records" with scenarios {
  with_tool(() => {
    write_volume("V1", [as_file(1, 4, pdf(4))])
    write_document_index("V1", "BEGBATES,ENDBATES,PARENTID\nAB002,AB002,")
    expect findings_of(run_with("span,AB001,AB003,")) == [
      "Stray pages",
      "AB001: in a page index, but in no document record",
      "AB003 - AB004 (2 pages): in a page index, but in no document record",
      "AB004: in a page index, but outside the declared span",
      "Faults in the indexes",
      "AB002: the two indexes of V1 disagree on whether a document begins here",
    ]
  })
}

test "a file's length doesn't depend on which of two rows comes first" with scenarios {
  (first, second) = each(("", "2"), ("2", ""))
  with_tool(() => {
    write_file("box/V1/V1.opt", "A1,V1,A1.pdf,Y,,,{first}\nA1,V1,A1.pdf,Y,,,{second}")
    write_file("box/V1/A1.pdf", pdf(2))
    expect run_with("span,A1,A2,").stdout.contains("  2 present\n")
  })
}

test "a PDF may have a byte-order mark or a blank line before its header" with scenarios {
  with_tool(() => {
    write_volume("V1", [
      as_file(1, 3, concat(["\u{feff}", pdf(3)])),
      as_file(4, 5, concat(["\r\n", pdf(2, :streams)])),
      as_file(6, 8, concat(["\r\n", pdf(2)])),
    ])
    expect findings_of(run_with("span,AB001,AB008,\nwithheld,AB005,AB005,")) == [
      "Other disputed pages",
      "AB005: declared withheld, but V1 has a file for it",
      "AB006 - AB008 (3 pages): listed with a file of 2 pages, for a document of 3 (V1)",
    ]
  })
}

type Form = images | one_file | one_file_in_each_row

// A whole document. `index` is the volume whose page index lists it, if any does.
data Sent { slot: Slot, pages: Pages, has_record: Bool, index: Slot?, is_pdf: Bool }

// Writes it in a folder of its own, with just as many pages as its record or its row says.
fn write_sent(sent: Sent, folder: Str, form: Form, delivery: Delivery) {
  (prefix, first) = (deliveries.prefixes[Int(sent.pages.is_second_series)], sent.pages.first)
  recorded = delivery.records
    .filter(record => record.0 == prefix and record.1.volume == sent.slot)
    .filter_map(((_, record)) => if record.pages.first == first {
      record.pages.size()
    } else {
      none
    })

  length = recorded.max() else if sent.index is none { 1 } else { sent.pages.extra + 1 }
  whole = if sent.is_pdf { pdf(length) } else { long_tiff(length) }

  var rows = ""
  for number in first..first + (if form == :one_file { 1 } else { length }) {
    name = "{prefix}{if form == :images { number } else { first }}.tif"
    path = "{delivery.volumes[sent.slot]}/{folder}/{name}"
    write_file("box/{path}", if form == :images { tiff() } else { copy whole })
    rows.add("{prefix}{number},,{path},{if number == first { "Y,,,{length}" } else { "" }}\n")
  }

  if sent.index is some(slot) {
    write_file("box/{delivery.volumes[slot]}/{folder}.opt", rows)
  }
}

test "a delivery is judged alike, whether its documents are whole files or an image for each page" (
  events: List<deliveries.Event>,
  documents: List<Sent>,
) with scenarios {
  records = documents
    .filter(sent => sent.has_record)
    .map(sent => { deliveries.Event.record(sent.slot, sent.pages, :alone) })

  delivery = Delivery.new(events + records, is_order_declared: false)
  with_tool(() => {
    write_delivery(delivery)
    results = [Form.one_file, :one_file_in_each_row, :images].map(form => {
      for at, sent in documents { write_sent(sent, "DOC{at}", form, delivery) }
      (run_for_ledger(delivery.declarations()), blocks_of(run_with(delivery.declarations()).stdout))
    })

    for (ledger, letter) in results[1..] {
      expect ledger == results[0].0

      // An unindexed file is one stray, however many pages it has.
      if documents.all(sent => sent.index is not none) { expect letter == results[0].1 }
    }
  })
}
