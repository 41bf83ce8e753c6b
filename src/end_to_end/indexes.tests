// The rows of the two indexes, and where their paths lead.
import server/scenarios { main_host, write_file }
import ../main { with_tool }
import ../samples { tiff }
import ./running { findings_of, run_with }
import ./writing { single_pages, write_document_index, write_records, write_volume }

test "the document index is checked against the pages" with scenarios {
  with_tool(() => {
    write_volume("V1", single_pages([1, 2, 3]))
    write_document_index(
      "V1",
      "BEGBATES,ENDBATES,PARENTID,PAGES\nAB001,AB001,,2\nAB002,oops,,\nAB008,AB009,,\n",
    )
    expect findings_of(run_with("span,AB001,AB003,")) == [
      "Stray pages",
      "AB002 - AB003 (2 pages): in a page index, but in no document record",
      "AB008 - AB009 (2 pages): in a document record, but outside the declared span",
      "Faults in the indexes",
      "AB001: the page count isn't the size of the range (V1)",
      "V1/DATA/V1.dat, line 3: \"oops\" isn't a stamped number",
    ]
  })
}

test "an index that can't be read is named by its path" with scenarios {
  with_tool(() => {
    write_volume("V1", single_pages([1]))
    main_host().edit_disk(disk => { disk.denied = ["box/V1/DATA/V1.dat", "box/V1/DATA/V1.opt"] })
    expect findings_of(run_with("span,AB001,AB001,"))[1..3] == [
      "V1/DATA/V1.dat: unreadable (access is denied)",
      "V1/DATA/V1.opt: unreadable (access is denied)",
    ]
  })
}

test "an overlap is one range, whatever order its rows are in" with scenarios {
  with_tool(() => {
    write_volume("V1", single_pages([1, 2]))
    write_file("box/V1/DATA/A.opt", "AB001,V1,lost.tif,Y,,,1")
    write_file("box/V1/DATA/Z.opt", "AB002,V1,lost.tif,Y,,,1")
    expect findings_of(run_with("span,AB001,AB002,")) == [
      "Overlaps",
      "AB001 - AB002 (2 pages): delivered (V1); also listed, but its file isn't there (V1)",
    ]
  })
}

test "a spare comma doesn't hide a withheld page's file" with scenarios {
  with_tool(() => {
    write_records("V1", ["AB001,AB002,,"])
    for path in ["AB001.tif", "Smith, J/AB002.tif", "AB003.001"] {
      write_file("box/V1/{path}", tiff())
    }

    write_file(
      "box/V1/V1.opt",
      "AB001,V1,AB001.tif,Y,,,2,\nAB002,V1,Smith, J\\AB002.tif,,,,,\nAB003,V1,AB003.001,Y,,,1,",
    )
    expect findings_of(run_with("span,AB001,AB003,\nwithheld,AB003,AB003,"))
      == ["Other disputed pages", "AB003: declared withheld, but V1 has a file for it"]
  })
}
