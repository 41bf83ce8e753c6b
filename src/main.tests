// These tests run the real main on a simulated machine. Here are those of the command's output and
// exit codes, and end_to_end/ has a file for each group of rules.
import server/scenarios { CommandResult, remove_file, run_command, write_file }
import ./end_to_end/running { findings_of, run_for_ledger, run_with, with_findings }
import ./end_to_end/writing { as_images, single_pages, stamp, write_page_index, write_volume }
import ./samples { tiff }

pub fn with_tool(scene: fn()) { scenarios.run(main, autostart: false, scene) }

test "a delivery in which everything is explained exits with 0" with scenarios {
  with_tool(() => {
    write_volume("V1", single_pages([1, 2, 4]))
    write_volume("V2", single_pages([2]))
    expect run_with("span,AB001,AB004,\nwithheld,AB003,AB003,\nreplaced,AB002,AB002,V2")
      == CommandResult {
        stdout: """
          Declared span AB001 - AB004
            3 present
            1 withheld
            0 missing
            0 disputed
            4 in all

          Every stamped page is accounted for.

          """,
      }
  })
}

test "gaps, overlaps and strays are listed as ranges" with scenarios {
  with_tool(() => {
    write_volume("V1", single_pages([1, 2, 3, 7, 8, 9, 10]))
    write_volume("V2", single_pages([1, 2]))
    remove_file("box/V1/IMAGES/AB003.tif")
    result =
      run_with("span,AB001,AB009,\nwithheld,AB007,AB007,\nreplaced,AB008,AB008,V2\nwithheld,B1,B2,")
    expect result.exit_code == 1
    expect findings_of(result) == [
      "Unexplained gaps",
      "AB003: listed, but its file isn't there (V1)",
      "AB004 - AB006 (3 pages): not delivered, and not declared withheld",
      "Overlaps",
      "AB001 - AB002 (2 pages): delivered (V1); also delivered (V2)",
      "AB001 - AB002 (2 pages): in two document records (V1 and V2)",
      "Other disputed pages",
      "AB007: declared withheld, but V1 has a file for it",
      "AB008: declared replaced by V2, which has no usable image of it",
      "Stray pages",
      "AB010: in a page index, but outside the declared span",
      "Faults in the delivery",
      "B1 - B2 (2 pages): declared withheld, but outside the declared span",
    ]
  })
}

test "spans that overlap count once, and each series has its own totals" with scenarios {
  with_tool(() => {
    write_volume("V1", single_pages([1]))
    lines = run_with("span,AB001,AB003,\nspan,B1,B2,\nspan,ab02,AB004,\nspan,AB009,AB009,").stdout
    expect lines.lines().filter(line => line.contains("span") or line.contains("in all"))
      == ["Declared span AB001 - AB004, AB009", "  5 in all", "Declared span B1 - B2", "  2 in all"]
  })
}

test "a check that can't be made exits with 2" with scenarios {
  with_tool(() => {
    expect run_with("span,A1,A2,")
      == CommandResult { exit_code: 2, stderr: "stamped: box: no such file or folder\n" }
    expect run_with("span,A2,A1,") == CommandResult {
      exit_code: 2,
      stderr: "stamped: declarations, line 2: the range ends before it begins\n",
    }

    expect run_command("box").exit_code == 2
  })
}

test "the ledger has a row for each run" with scenarios {
  with_tool(() => {
    write_volume("V1", single_pages([1, 2, 3]))
    write_volume("V2", single_pages([3]))
    result = run_with(
      "span,AB001,AB009,\nreplaced,AB003,AB003,V2\nwithheld,AB004,AB005,",
      "--ledger box declared.csv",
    )
    expect result.exit_code == 1
    expect result.stdout.lines() == [
      "First,Last,Pages,Status,Detail",
      "AB001,AB002,2,present,in V1",
      "AB003,AB003,1,present,in V2",
      "AB004,AB005,2,withheld,declared withheld",
      "AB006,AB009,4,missing,\"not delivered, and not declared withheld\"",
    ]
  })
}

test "a volume that's listed later replaces only the pages that it's declared to" with scenarios {
  with_tool(() => {
    write_volume("MAIN", [as_images(1, 4)])
    for page in [2, 4] { write_file("box/FIX/IMAGES/{stamp(page)}.tif", tiff()) }
    write_page_index(
      "FIX",
      """
        AB002,FIX,IMAGES\\AB002.tif,,,,
        AB004,FIX,IMAGES\\AB004.tif,,,,
        """,
    )
    declared = "volume,AB001,AB004,MAIN\nvolume,,,fix\nreplaced,AB002,AB003,FIX"
    expect run_for_ledger(declared) == with_findings("""
      First,Last,Pages,Status,Detail
      AB001,AB001,1,present,in MAIN
      AB002,AB002,1,present,in FIX
      AB003,AB003,1,disputed,"declared replaced by FIX, which has no usable image of it"
      "AB004","AB004","1","disputed","delivered (MAIN); also delivered (FIX)"
      """)
  })
}

test "a declared range with two prefixes stops the check" with scenarios {
  with_tool(() => {
    write_volume("V1", [as_images(1, 1)])
    declared = "span,AB001,AB002,\nwithheld,AB002,CD002,"
    expect run_with(declared) == CommandResult {
      exit_code: 2,
      stderr: "stamped: declarations, line 3: the ends of the range have different prefixes\n",
    }
  })
}
