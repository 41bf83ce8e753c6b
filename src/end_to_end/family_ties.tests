// What ties a family together, and what a replacement does to its ties and its faulty cells.
import server/scenarios { CommandResult, remove_file, write_file }
import ../deliveries { Slot }
import ../main { with_tool }
import ../model
import ./running { findings_of, pages_in, run_with, with_findings }
import ./writing { as_images, single_pages, write_document_index, write_page_index, write_volume }

test "a later volume can complete a family" with scenarios {
  with_tool(() => {
    write_volume("V1", single_pages([1]))
    write_document_index("V1", "BEGBATES,ENDBATES,PARENTID\nAB001,AB001,\nAB002,AB002,AB001\n")
    expect findings_of(run_with("span,AB001,AB002,")).last_items(2)
      == ["Incomplete families", "AB001 - AB002 (2 pages): missing AB002"]

    write_volume("V2", single_pages([2]))
    remove_file("box/V2/DATA/V2.dat")
    expect run_with("span,AB001,AB002,").exit_code == 0
  })
}

test "families that can't be checked don't pass for complete" with scenarios {
  with_tool(() => {
    write_volume("V1", single_pages([1]))
    write_document_index("V1", "BEGBATES,ENDBATES\nAB001,AB001\n")
    expect findings_of(run_with("span,AB001,AB001,"))
      == ["Faults in the indexes", "AB001: the document index has no columns for attachments"]
  })
}

test "a family is checked beside the sender's control numbers" with scenarios {
  with_tool(() => {
    write_volume("V1", [as_images(1, 1), as_images(2, 2), as_images(3, 3), as_images(4, 4)])
    write_document_index(
      "V1",
      """
        BEGDOC,ENDDOC,BEGATTACH,ENDATTACH,PRODBEG,PRODEND,PRODBEGATTACH,PRODENDATTACH
        CTL5,CTL5,CTL5,CTL6,AB001,AB001,AB001,AB002
        CTL6,CTL6,CTL5,CTL6,AB002,AB002,AB001,AB002
        CTL7,CTL7,,,AB003,AB003,AB003,AB005
        CTL8,CTL8,,,AB004,AB004,AB003,AB005
        """,
    )
    expect findings_of(run_with("span,AB001,AB004,")) == [
      "Incomplete families",
      "AB003 - AB005 (3 pages): the declared span leaves out AB005; no member's record has AB005",
    ]
  })
}

test "an attachment isn't overlooked if only a replacement page's record names it" with scenarios {
  with_tool(() => {
    write_volume("V1", single_pages([1, 2]))
    write_volume("V2", single_pages([1]))
    write_page_index("V1", "AB001,V1,IMAGES/AB001.tif,Y\nAB002,V1,IMAGES/AB002.tif")
    write_document_index("V1", "BEGBATES,ENDBATES,ATTACHIDS\nAB001,AB002,")
    write_document_index("V2", "BEGBATES,ENDBATES,ATTACHIDS\nAB001,AB001,AB003")
    expect findings_of(run_with("span,AB001,AB002,\nreplaced,AB001,AB001,V2")) == [
      "Overlaps",
      "AB001: in two document records (V1 and V2)",
      "Incomplete families",
      "AB001 - AB003 (3 pages): the declared span leaves out AB003; no document begins at AB003",
    ]
  })
}

test "a replacement without a column for attachments doesn't hide one" with scenarios {
  with_tool(() => {
    write_volume("V1", single_pages([1]))
    write_document_index("V1", "BEGBATES,ENDBATES,PARENTID,ATTACHIDS\nAB001,AB001,,AB002\n")
    write_volume("V2", single_pages([1]))
    write_document_index("V2", "BEGBATES,ENDBATES,PARENTID\nAB001,AB001,\n")
    expect run_with("span,AB001,AB001,\nreplaced,AB001,AB001,V2") == with_findings("""
      Declared span AB001
        1 present
        0 withheld
        0 missing
        0 disputed
        1 in all

      Incomplete families
        AB001 - AB002 (2 pages): the declared span leaves out AB002; no document begins at AB002
      """)
  })
}

test "a replacement's blank column clears its tie" with scenarios {
  with_tool(() => {
    write_volume("V1", single_pages([1]))
    write_document_index("V1", "BEGBATES,ENDBATES,PARENTID,ATTACHIDS\nAB001,AB001,,AB002\n")
    write_volume("V2", single_pages([1]))
    write_document_index("V2", "BEGBATES,ENDBATES,ATTACHIDS\nAB001,AB001,\n")
    expect run_with("span,AB001,AB001,\nreplaced,AB001,AB001,V2") == CommandResult {
      stdout: """
        Declared span AB001
          1 present
          0 withheld
          0 missing
          0 disputed
          1 in all

        Every stamped page is accounted for.

        """,
    }
  })
}

// Each ties AB001 to a page that was never sent.
table Tie     | headings: Str         | filled: Str   | blank: Str | unsent: Str {
  family      | "BEGATTACH,ENDATTACH" | "AB001,AB002" | ","        | "AB002"
  parent      | "PARENTID"            | "AB004"       | ""         | "AB004"
  attachments | "ATTACHIDS"           | "AB006"       | ""         | "AB006"
}

type Column = absent | blank | filled

test "a tie lasts until a replacement has a column for it" (chain: [[Column; 3]; 4])
    with scenarios {
  with_tool(() => {
    var declared = "span,AB001,AB001,\n"
    for at, columns in chain {
      ties = Tie.all.filter(tie => columns[Int(tie)] != :absent)
      headings = ties.map(tie => tie.headings).join(",")
      cells = ties.map(tie => if columns[Int(tie)] == :filled { tie.filled } else { tie.blank })
      write_volume("V{at}", single_pages([1]))
      write_document_index("V{at}", "BEGBATES,ENDBATES,{headings}\nAB001,AB001,{cells.join(",")}\n")
      if at > 0 { declared.add("replaced,AB001,AB001,V{at}\n") }
    }

    letter = run_with(declared).stdout
    for at, tie in Tie.all {
      latest = chain.map(columns => columns[at]).last_where(column => column != :absent)
      expect letter.contains(tie.unsent) == (latest == :filled)
    }
  })
}

const bad_family = "the family isn't a range of this series"
const bad_relative = "the parent or an attachment isn't a stamp of this series"

test "a faulty family cell is reported unless its replacement has the column" with scenarios {
  with_tool(() => {
    write_volume("V1", [as_images(1, 3), as_images(4, 4)])
    write_volume("V2", [as_images(1, 3)])
    write_volume("V3", [as_images(4, 4)])
    header = "BEGBATES,ENDBATES,ATTACHIDS"
    write_document_index("V1", "{header}\nAB001,AB003,AB009-AB010\nAB004,AB004,AB011-AB012")
    write_document_index("V2", "BEGBATES,ENDBATES\nAB001,AB003")
    write_document_index("V3", "{header}\nAB004,AB004,")
    expect findings_of(run_with("span,AB1,AB4,\nreplaced,AB4,AB4,V3\nreplaced,AB1,AB3,V2"))
      == ["Faults in the indexes", "AB1 - AB3 (3 pages): {bad_relative} (V1)"]
  })
}

test "a faulty family cell is reported in a record of just a replacement page" with scenarios {
  (headings, cells, fault) =
    each(("BEGATTACH,ENDATTACH", ",AB009", bad_family), ("ATTACHIDS", "AB009-AB010", bad_relative))
  with_tool(() => {
    write_volume("V1", [as_images(1, 3)])
    write_volume("V2", [as_images(2, 2)])
    write_document_index("V2", "BEGBATES,ENDBATES,{headings}\nAB002,AB002,{cells}")
    expect findings_of(run_with("span,AB001,AB003,\nreplaced,AB002,AB002,V2"))
      == ["Faults in the indexes", "AB002: {fault} (V2)"]
  })
}

type FewPages = Int where 1 <= it <= 3
type Cell = absent | blank | faulty

// A record with a cell for each kind of tie. Its volume may be declared to replace a page.
data Recorded { volume: Slot, ends: (FewPages, FewPages), cells: [Cell; 3], replaces: FewPages? }

fn Recorded.pages(self) -> List<Int> {
  pages_in("{min(@ends.0, @ends.1)} - {max(@ends.0, @ends.1)}")
}

// Returns an index of just this record.
fn Recorded.index(self) -> Text {
  pages = @pages()
  var header = "BEGBATES,ENDBATES", row = "A{pages[0]},A{pages[pages.size - 1]}"
  for at, tie in Tie.all {
    if @cells[at] == :absent { continue }
    header.add(",{tie.headings}")
    row.add(",{tie.blank}{if @cells[at] == :faulty { "A8-A9" } else { "" }}")
  }

  "{header}\n{row}"
}

test "a faulty family cell is reported until a record that supersedes it has its column" (
  records: List<Recorded>,
) with scenarios {
  var expected = List<model.Fault>()
  for record in records {
    pages = record.pages()
    successors = records.filter(later => {
      beside = records.filter(other => other.volume == later.volume)
      later.volume > record.volume
        and pages.any(page => later.pages().has(page))
        and pages.all(page => beside.any(other => other.pages().has(page)))
        and beside.any(other => other.replaces is some(page) and pages.has(page))
    })

    for at, tie in Tie.all {
      if record.cells[at] == :faulty and successors.all(later => later.cells[at] == :absent) {
        text = "{if tie == :family { bad_family } else { bad_relative }} (V{record.volume})"
        expected += pages.map(page => model.Fault { prefix: "A", page, text })
      }
    }
  }

  with_tool(() => {
    write_file("box/letter.txt", "")
    var declared = "span,A1,A3,\n"
    for at, record in records {
      write_file("box/V{record.volume}/{at}.dat", record.index())
      if record.replaces is some(page) {
        declared.add("replaced,A{page},A{page},V{record.volume}\n")
      }
    }

    found = findings_of(run_with(declared)).filter(line => line.contains("of this series"))
    expect found.sorted() == model.lines(expected)
  })
}
