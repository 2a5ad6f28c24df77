// These tests run the real main on a simulated machine.
import io
import sim
import server/scenarios { CommandResult, main_host, run_command, start_command, write_file }

// Runs a test's commands on a machine whose folder `traps` has these files.
fn with_archive(paths: [Str], scene: fn()) {
  scenarios.run(main, autostart: false, () => {
    for path in paths { write_file("traps/{path}", "2 stoats") }
    scene()
  })
}

// The period is fixed, so that the readings don't depend on the simulated clock.
fn run(arguments: Str) -> CommandResult { run_command("--until 2027-01-09 {arguments}") }

test "the index lists every reading, and is sorted by date" with scenarios {
  paths = ["a/03-04-11.csv", "b/30-04-11.csv", "c/2009-01-02.csv", "d/31-04-11.csv", "notes.txt"]
  with_archive(paths, () => {
    expect run("index traps") == CommandResult {
      stdout: """
        date,file,basis,still_possible,readings,series
        2009-01-02,c/2009-01-02.csv,name,,YMD 2009-01-02,c/YYYY-NN-NN
        2011-04-30,b/30-04-11.csv,name,,DMY 2011-04-30,b/NN-NN-NN
        ,a/03-04-11.csv,undecided,2011-04-03 | 2011-03-04 | 2003-04-11,DMY 2011-04-03 | MDY 2011-03-04 | YMD 2003-04-11,a/NN-NN-NN
        ,d/31-04-11.csv,impossible,,,
        ,notes.txt,no date,,,

        """,
    }
  })
}

test "each place where the date could be has its own readings" with scenarios {
  with_archive(["trap_2_14_2011_04_03.csv"], () => {
    expect run("index traps").stdout.contains(",MDY#1 2011-02-14 | YMD#2 2011-04-03,")
    expect run("report traps").stdout.contains("year first (YMD#2): fits;")
  })
}

test "a night's catch is dated by its last day" with scenarios {
  with_archive(["Apr 25-26 2011.csv", "May 2-3, 2011.csv", "Apr-25-26_1930.csv"], () => {
    expect run("index traps") == CommandResult {
      stdout: """
        date,file,basis,still_possible,readings,series
        2011-04-26,Apr 25-26 2011.csv,name,,MDY 2011-04-26,MONTH NN YYYY
        2011-05-03,"May 2-3, 2011.csv",name,,MDY 2011-05-03,MONTH NN YYYY
        2026-04-25,Apr-25-26_1930.csv,name,,MDY 2026-04-25,MONTH-NN-NN

        """,
    }
  })
}

test "a night's last day isn't taken for its year" with scenarios {
  paths = [
    "bo/moths_Apr_25-26_2011.csv",
    "cy/Apr25-26 2011.csv",
    "di/Apr 25-26 11.csv",
    "ed/Apr 03-11 12.jpg",
    "fi/Apr10-11_01.jpg",
    "gu/Jan_03-04-2011.csv",
  ]
  with_archive(paths, () => {
    expect run("index traps") == CommandResult {
      stdout: """
        date,file,basis,still_possible,readings,series
        2011-04-03,ed/Apr 03-11 12.jpg,name,,MDY 2011-04-03,ed/MONTH NN NN
        2011-04-10,fi/Apr10-11_01.jpg,name,,MDY 2011-04-10,fi/MONTH-NN-NN
        2011-04-26,bo/moths_Apr_25-26_2011.csv,name,,MDY 2011-04-26,bo/moths MONTH_NN_YYYY
        2011-04-26,cy/Apr25-26 2011.csv,name,,MDY 2011-04-26,cy/MONTH NN YYYY
        2011-04-26,di/Apr 25-26 11.csv,name,,MDY 2011-04-26,di/MONTH NN NN
        ,gu/Jan_03-04-2011.csv,undecided,2011-04-03 | 2011-03-04,DMY 2011-04-03 | MDY 2011-03-04,gu/jan NN-NN-YYYY

        """,
    }

    write_file("s.csv", "file,date\nbo/moths_Apr_25-26_2011.csv,2011-04-26\n")
    expect run("index traps --answers s.csv") == run("index traps")
  })
}

test "an hour isn't taken for the year" with scenarios {
  paths = [
    "bo/Mon Apr 25 09:15:00 UTC+0100 2011.jpg",
    "bo/Mon Apr 25 10:30:15 BST 2011.jpg",
    "bo/Mon Apr 25 10:30:15 GMT+01:00 2011.jpg",
    "bo/Mon Apr 25 10:30:15.123 2011.jpg",
    "bo/Mon Apr 25 14:02:00 GMT-05:00 2011.jpg",
    "cy/Apr 25 10:30:15.jpg",
    "di/25-Apr-11:10:30:15.jpg",
  ]
  with_archive(paths, () => {
    expect run("index traps") == CommandResult {
      stdout: """
        date,file,basis,still_possible,readings,series
        2011-04-25,bo/Mon Apr 25 09:15:00 UTC+0100 2011.jpg,name,,MDY 2011-04-25,bo/mon MONTH NN YYYY
        2011-04-25,bo/Mon Apr 25 10:30:15 BST 2011.jpg,name,,MDY 2011-04-25,bo/mon MONTH NN YYYY
        2011-04-25,bo/Mon Apr 25 10:30:15 GMT+01:00 2011.jpg,name,,MDY 2011-04-25,bo/mon MONTH NN YYYY
        2011-04-25,bo/Mon Apr 25 10:30:15.123 2011.jpg,name,,MDY 2011-04-25,bo/mon MONTH NN YYYY
        2011-04-25,bo/Mon Apr 25 14:02:00 GMT-05:00 2011.jpg,name,,MDY 2011-04-25,bo/mon MONTH NN YYYY
        ,cy/Apr 25 10:30:15.jpg,no date,,,
        ,di/25-Apr-11:10:30:15.jpg,undecided,2011-04-25 | 2025-04-11,DMY 2011-04-25 | YMD 2025-04-11,di/NN-MONTH-NN

        """,
    }
  })
}

test "dots with spaces, short months and fourteen digits are read" with scenarios {
  paths = [
    "25. 4. 2011 10.11.12.csv",
    "3. 5. 2011.csv",
    "25 Okt 2011.csv",
    "3 févr. 2012.csv",
    "20110403103000.jpg",
    "20110403256100.jpg",
  ]
  with_archive(paths, () => {
    expect run("index traps") == CommandResult {
      stdout: """
        date,file,basis,still_possible,readings,series
        2011-04-03,20110403103000.jpg,name,,YMD 2011-04-03,YYYYNNNN
        2011-04-25,25. 4. 2011 10.11.12.csv,name,,DMY 2011-04-25,NN. NN. YYYY
        2011-05-03,3. 5. 2011.csv,neighbors,,DMY 2011-05-03 | MDY 2011-03-05,NN. NN. YYYY
        2011-10-25,25 Okt 2011.csv,name,,DMY 2011-10-25,NN MONTH YYYY
        2012-02-03,3 févr. 2012.csv,name,,DMY 2012-02-03,NN MONTH YYYY
        ,20110403256100.jpg,no date,,,

        """,
    }
  })
}

test "each volunteer may write a date in their own way, but only within the period" with scenarios {
  paths = [
    "ann/3rd of April 11.csv",
    "bo/3 de abril de 2011.csv",
    "cy/Apr032011.csv",
    "di/03 Apr 11.csv",
    "ed/25–04–2011_10-30-00.jpg",
    "fi/2004-04-03.csv",
  ]
  with_archive(paths, () => {
    expect run("index traps --from 2005-01-01") == CommandResult {
      stdout: """
        date,file,basis,still_possible,readings,series
        2011-04-03,ann/3rd of April 11.csv,name,,DMY 2011-04-03,ann/NN MONTH NN
        2011-04-03,bo/3 de abril de 2011.csv,name,,DMY 2011-04-03,bo/NN MONTH YYYY
        2011-04-03,cy/Apr032011.csv,name,,MDY 2011-04-03,cy/MONTHNNYYYY
        2011-04-03,di/03 Apr 11.csv,name,,DMY 2011-04-03,di/NN MONTH NN
        2011-04-25,ed/25–04–2011_10-30-00.jpg,name,,DMY 2011-04-25,ed/NN-NN-YYYY
        ,fi/2004-04-03.csv,impossible,,,

        """,
    }
  })
}

test "the period rules readings out" with scenarios {
  with_archive(["25-04-11"], () => {
    expect run_command("index traps --until 2020-01-01").stdout.contains("2011-04-25,25-04-11,name")
    expect run("index traps --from 2020-01-01").stdout.contains("2025-04-11,25-04-11,name")
  })
}

test "by default, the period is from 1950 until tomorrow" with scenarios {
  with_archive(["1949-12-31", "1950-01-01"], () => {
    (tomorrow, too_late) = (time.date(Clock.now() + 24h), time.date(Clock.now() + 48h))
    for date in [tomorrow, too_late] { write_file("traps/{date}", "2 stoats") }
    rows = run_command("index traps").stdout.lines()[1..].map(line => copy line.cut(',').0)
    expect rows == ["1950-01-01", "{tomorrow}", "", ""]
  })
}

test "a period may touch 100 calendar years, and no more" with scenarios {
  with_archive(["30-04-99.csv"], () => {
    for period in ["--until 2049-12-31", "--from 1900-12-31 --until 1999-12-31"] {
      expect run_command("index traps {period}") == CommandResult {
        stdout: """
          date,file,basis,still_possible,readings,series
          1999-04-30,30-04-99.csv,name,,DMY 1999-04-30,NN-NN-NN

          """,
      }
    }

    command = each("index", "ask", "report")
    period = each(
      "--until 2099-12-31",
      "--until 2050-01-01",
      "--from 1850-01-01",
      "--from 1900-12-31 --until 2000-01-01",
    )
    outcome = run_command("{command} traps {period}")
    expect outcome is CommandResult { exit_code: 2, stdout: "", .. }
    expect outcome.stderr.contains("the limit is 100")
  })
}

test "a file with nothing in it isn't the one to open" with scenarios {
  with_archive(["05-06-11"], () => {
    write_file("traps/03-04-11", "")
    expect run("ask traps").stdout.lines()[1].starts_with("05-06-11,")
  })
}

test "--group folder makes neighbors of names with different wording" with scenarios {
  with_archive(["30-04-11 fox", "03-04-11 stoat"], () => {
    expect run("index traps").stdout.contains(",03-04-11 stoat,undecided")
    expect run("index traps --group folder").stdout.contains("2011-04-03,03-04-11 stoat,neighbors")
  })
}

test "--group folder doesn't take a trap's number in one name for a counter in another"
    with scenarios {
  paths = [
    "bo/25_04_11_1.jpg",
    "bo/trap_7_25_04_11.csv",
    "cy/pond 03-04-11.csv",
    "cy/wood 30-04-11.csv",
  ]
  with_archive(paths, () => {
    expect run("index traps --group folder") == CommandResult {
      stdout: """
        date,file,basis,still_possible,readings,series
        2011-04-03,cy/pond 03-04-11.csv,neighbors,,DMY 2011-04-03 | MDY 2011-03-04 | YMD 2003-04-11,cy/NN-NN-NN
        2011-04-30,cy/wood 30-04-11.csv,name,,DMY 2011-04-30,cy/NN-NN-NN
        ,bo/25_04_11_1.jpg,undecided,2011-04-25 | 2025-04-11 | 2004-11-01,DMY#1 2011-04-25 | YMD#1 2025-04-11 | YMD#2 2004-11-01,bo/? NN_NN_NN
        ,bo/trap_7_25_04_11.csv,undecided,2004-07-25 | 2011-04-25 | 2025-04-11,MDY#1 2004-07-25 | DMY#2 2011-04-25 | YMD#2 2025-04-11,bo/trap ? NN_NN_NN

        """,
    }
  })
}

test "with --group folder, an answer reaches other traps' names with the same words"
    with scenarios {
  paths = [
    "bo/02_05_11_2.jpg",
    "bo/25_04_11_1.jpg",
    "bo/trap_7_25_04_11.csv",
    "bo/trap_8_30_04_11.csv",
  ]
  with_archive(paths, () => {
    write_file(
      "s.csv",
      "file,date\nbo/25_04_11_1.jpg,2011-04-25\nbo/trap_7_25_04_11.csv,2011-04-25\n",
    )
    expect run("index traps --group folder --answers s.csv") == CommandResult {
      stdout: """
        date,file,basis,still_possible,readings,series
        2011-04-25,bo/25_04_11_1.jpg,answer,,DMY#1 2011-04-25 | YMD#1 2025-04-11 | YMD#2 2004-11-01,bo/? NN_NN_NN
        2011-04-25,bo/trap_7_25_04_11.csv,answer,,MDY#1 2004-07-25 | DMY#2 2011-04-25 | YMD#2 2025-04-11,bo/trap ? NN_NN_NN
        2011-04-30,bo/trap_8_30_04_11.csv,neighbors,,MDY#1 2004-08-30 | DMY#2 2011-04-30,bo/trap ? NN_NN_NN
        2011-05-02,bo/02_05_11_2.jpg,neighbors,,DMY#1 2011-05-02 | MDY#1 2011-02-05 | YMD#1 2002-05-11 | YMD#2 2005-11-02,bo/? NN_NN_NN

        """,
    }
  })
}

test "--every tells monthly visits from daily ones" with scenarios {
  with_archive(["01-03-2011", "01-04-2011", "01-05-2011"], () => {
    expect run("index traps").stdout.contains(",01-03-2011,undecided")
    expect run("index traps --every 30").stdout.contains("2011-03-01,01-03-2011,rhythm")
    expect run("index traps --every 1").stdout.contains("2011-01-03,01-03-2011,rhythm")
    expect run("index traps --every 0").exit_code == 2
  })
}

test "a stated interval dates each of three visits by rhythm" with scenarios {
  paths = ["01-03-2011.csv", "01-04-2011.csv", "01-05-2011.csv"]
  with_archive(paths, () => {
    expect run("index traps --every 30") == CommandResult {
      stdout: """
        date,file,basis,still_possible,readings,series
        2011-03-01,01-03-2011.csv,rhythm,,DMY 2011-03-01 | MDY 2011-01-03,NN-NN-YYYY
        2011-04-01,01-04-2011.csv,rhythm,,DMY 2011-04-01 | MDY 2011-01-04,NN-NN-YYYY
        2011-05-01,01-05-2011.csv,rhythm,,DMY 2011-05-01 | MDY 2011-01-05,NN-NN-YYYY

        """,
    }
  })
}

test "yearly visits aren't dated days apart because some years were missed" with scenarios {
  with_archive(["13-04-11", "13-04-12", "13-04-14", "13-04-16"], () => {
    expect run("index traps --every 365").stdout.contains(",13-04-11,undecided")
  })
}

test "answers come from any number of sheets" with scenarios {
  with_archive(["a/03-04-11", "b/03-04-11"], () => {
    write_file("first.csv", "file,date\na/03-04-11,2011-04-03\nb/03-04-11,\n")
    write_file("second.csv", "file,date\nb/03-04-11,2011-03-04\n")
    output = run("index traps --answers first.csv --answers second.csv").stdout
    expect output.contains("2011-04-03,a/03-04-11,answer")
    expect output.contains("2011-03-04,b/03-04-11,answer")

    write_file("bad.csv", "file,date\na/03-04-11,3/4/11\n")
    expect run("index traps --answers bad.csv") == CommandResult {
      exit_code: 2,
      stderr: "dayfirst: bad.csv: a/03-04-11: \"3/4/11\" isn't a real date in the form YYYY-MM-DD\n",
    }

    expect run("index traps --answers missing.csv")
      is CommandResult { exit_code: 2, stdout: "", .. }
  })
}

test "an answer moves the date in the names alike to its own, and no others" with scenarios {
  paths = [
    "bo/trap_07_03_04_11_10_30.csv",
    "bo/trap_07_25_04_11_09_15.csv",
    "bo/trap_08_05_06_11_10_30.csv",
    "cy/trap_25_04_11_10_30_00.csv",
  ]
  with_archive(paths, () => {
    write_file("s.csv", "file,date\nbo/trap_07_03_04_11_10_30.csv,2011-04-03\n")
    expect run("index traps --answers s.csv") == CommandResult {
      stdout: """
        date,file,basis,still_possible,readings,series
        2011-04-03,bo/trap_07_03_04_11_10_30.csv,answer,,DMY 2011-04-03 | MDY 2011-03-04 | YMD 2003-04-11,bo/trap 07 NN_NN_NN
        2011-04-25,bo/trap_07_25_04_11_09_15.csv,neighbors,,DMY 2011-04-25 | YMD 2025-04-11,bo/trap 07 NN_NN_NN
        ,bo/trap_08_05_06_11_10_30.csv,undecided,2011-06-05 | 2011-05-06 | 2005-06-11,DMY 2011-06-05 | MDY 2011-05-06 | YMD 2005-06-11,bo/trap 08 NN_NN_NN
        ,cy/trap_25_04_11_10_30_00.csv,undecided,2011-04-25 | 2025-04-11,DMY 2011-04-25 | YMD 2025-04-11,cy/trap NN_NN_NN

        """,
    }
  })
}

test "an answer finds a date that was taken for a label or a counter" with scenarios {
  paths = [
    "fi/fox25-04-11-1.csv",
    "fi/Fox02-05-11-12.jpg",
    "gu/IMG_030411.jpg",
    "gu/IMG_050611.jpg",
    "gu/IMG_0001.jpg",
  ]
  with_archive(paths, () => {
    write_file(
      "s.csv",
      "file,date\nfi/fox25-04-11-1.csv,2011-04-25\ngu/IMG_030411.jpg,2011-03-04\n",
    )
    expect run("index traps --answers s.csv") == CommandResult {
      stdout: """
        date,file,basis,still_possible,readings,series
        2011-03-04,gu/IMG_030411.jpg,answer,,DMY 2011-04-03 | MDY 2011-03-04 | YMD 2003-04-11,gu/img NNNNNN
        2011-04-25,fi/fox25-04-11-1.csv,answer,,DMY 2011-04-25 | YMD 2025-04-11,fi/fox NN-NN-NN
        2011-05-02,fi/Fox02-05-11-12.jpg,neighbors,,DMY 2011-05-02 | MDY 2011-02-05 | YMD 2002-05-11,fi/fox NN-NN-NN
        2011-05-06,gu/IMG_050611.jpg,neighbors,,DMY 2011-06-05 | MDY 2011-05-06 | YMD 2005-06-11,gu/img NNNNNN
        ,gu/IMG_0001.jpg,no date,,,

        """,
    }
  })
}

test "an answer that isn't a reading of its name stops the run" with scenarios {
  with_archive(["03-04-11.csv"], () => {
    write_file("s.csv", "file,date\n03-04-11.csv,2011-04-04\n")
    expect run("index traps --answers s.csv") == CommandResult {
      exit_code: 2,
      stderr: "dayfirst: 03-04-11.csv: 2011-04-04 isn't a reading of its name\n",
    }
  })
}

test "answers that no one place spells stop the run" with scenarios {
  with_archive(["fox25-04-11-1.csv", "fox02-05-11-12.csv"], () => {
    write_file("s.csv", "file,date\nfox25-04-11-1.csv,2011-04-25\nfox02-05-11-12.csv,2012-11-05\n")
    outcome = run("index traps --answers s.csv")
    expect outcome is CommandResult { exit_code: 2, stdout: "", .. }
    expect outcome.stderr.starts_with("dayfirst: fox02-05-11-12.csv: no one place spells")
  })
}

test "the sheet of files to open comes back as answers" with scenarios {
  with_archive(["=a, b/03-04-11", "=a, b/05-06-11", "c/03-04-2011"], () => {
    sheet = run("ask traps -n 1").stdout
    expect sheet == """
      file,date,still_possible,settles,series
      "'=a, b/03-04-11","","2011-04-03 | 2011-03-04 | 2003-04-11","2","'=a, b/NN-NN-NN"

      """
    write_file("opened.csv", sheet.replace(`""`, "2011-04-03"))
    output = run("index traps --answers opened.csv").stdout
    expect output.contains(`"2011-06-05","'=a, b/05-06-11","neighbors"`)
    expect run("ask traps --answers opened.csv").stdout.lines()[1..]
      == ["c/03-04-2011,,2011-04-03 | 2011-03-04,1,c/NN-NN-YYYY"]
  })
}

test "-n keeps the best questions, and an empty file is still counted as settled" with scenarios {
  paths = ["ann/05-06-11.csv", "bo/03-04-2011.csv", "bo/.05-06-2011.csv", "cy/03-04-2011.csv"]
  with_archive(paths, () => {
    write_file("traps/ann/03-04-11.csv", "")
    expect run("ask traps -n 2") == CommandResult {
      stdout: """
        file,date,still_possible,settles,series
        ann/05-06-11.csv,,2011-06-05 | 2011-05-06 | 2005-06-11,2,ann/NN-NN-NN
        bo/03-04-2011.csv,,2011-04-03 | 2011-03-04,1,bo/NN-NN-YYYY

        """,
    }
  })
}

test "a mixed series is asked about by written date" with scenarios {
  paths = ["cy/03-04-2011.csv", "cy/03-04-2011.jpg", "cy/04-26-2011.csv", "cy/25-04-2011.csv"]
  with_archive(paths, () => {
    expect run("report traps") == CommandResult {
      stdout: """
        4 files: 2 dated, 2 undecided, 0 impossible, 0 with no date

        cy/NN-NN-YYYY (4 files): mixed, since no one habit fits them all
          day first: ruled out by 04-26-2011.csv
          month first: ruled out by 25-04-2011.csv

        Open these next:
          cy/03-04-2011.csv  settles at least 2

        """,
    }
  })
}

test "the report ends with the files to open" with scenarios {
  with_archive(["a/03-04-11", "b/03-04-11"], () => {
    expect run("report traps -n 1").stdout.ends_with("next:\n  a/03-04-11  settles at least 1\n")
  })
}

test "the report says where other numbers could be the date" with scenarios {
  with_archive(["fi/fox25-04-11-1.csv", "gu/moth 25-04-2011.csv"], () => {
    expect run("report traps") == CommandResult {
      stdout: """
        2 files: 2 dated, 0 undecided, 0 impossible, 0 with no date

        fi/fox 25 NN-NN-NN (1 file): year first
          check fox25-04-11-1.csv: other numbers in it could be the date
          year first: fits; one visit; file times were flattened

        gu/moth NN-NN-YYYY (1 file): day first
          day first: fits; one visit; file times were flattened
          month first: ruled out by moth 25-04-2011.csv

        """,
    }
  })
}

test "with --folder-dates, a file with no date takes its folder's" with scenarios {
  paths = [
    "ann/03-04-11/DCIM/IMG_0001.JPG",
    "ann/03-04-11/IMG_0002.JPG",
    "ann/30-04-11/IMG_0001.JPG",
    "ann/notes.txt",
    "bo/03-04-11.old/IMG_0001.JPG",
  ]
  with_archive(paths, () => {
    expect run("index traps --folder-dates") == CommandResult {
      stdout: """
        date,file,basis,still_possible,readings,series
        2011-04-03,ann/03-04-11/DCIM/IMG_0001.JPG,neighbors,,DMY 2011-04-03 | MDY 2011-03-04 | YMD 2003-04-11,ann/NN-NN-NN/
        2011-04-03,ann/03-04-11/IMG_0002.JPG,neighbors,,DMY 2011-04-03 | MDY 2011-03-04 | YMD 2003-04-11,ann/NN-NN-NN/
        2011-04-30,ann/30-04-11/IMG_0001.JPG,name,,DMY 2011-04-30,ann/NN-NN-NN/
        ,ann/notes.txt,no date,,,
        ,bo/03-04-11.old/IMG_0001.JPG,undecided,2011-04-03 | 2011-03-04 | 2003-04-11,DMY 2011-04-03 | MDY 2011-03-04 | YMD 2003-04-11,bo/NN-NN-NN old/

        """,
    }
  })
}

test "the nearest date is read, even an impossible one, but never the top folder's" with scenarios {
  paths = [
    "x.jpg",
    "copy 2018-01-02/30-04-11/a.jpg",
    "copy 2018-01-02/31-02-2011/b.jpg",
    "copy 2018-01-02/30-04-11/moth 2011-05-07.csv",
    "copy 2018-01-02/30-04-11/moth 2011-02-30.csv",
  ]
  with_archive([], () => {
    for path in paths { write_file("2019-06-01/{path}", "2 stoats") }
    expect run("index 2019-06-01 --folder-dates") == CommandResult {
      stdout: """
        date,file,basis,still_possible,readings,series
        2011-04-30,copy 2018-01-02/30-04-11/a.jpg,name,,DMY 2011-04-30,copy YYYY-NN-NN/NN-NN-NN/
        2011-05-07,copy 2018-01-02/30-04-11/moth 2011-05-07.csv,name,,YMD 2011-05-07,copy YYYY-NN-NN/NN-NN-NN/moth YYYY-NN-NN
        ,copy 2018-01-02/30-04-11/moth 2011-02-30.csv,impossible,,,
        ,copy 2018-01-02/31-02-2011/b.jpg,impossible,,,
        ,x.jpg,no date,,,

        """,
    }
  })
}

test "the files of different visits' folders are one series" with scenarios {
  paths = [
    "cy/04-04-11/IMG_1.JPG",
    "cy/04-04-11/sheet 04-04-11.csv",
    "cy/11-04-11/IMG_1.JPG",
    "cy/11-04-11/sheet 11-04-11.csv",
    "cy/18-04-11/IMG_1.JPG",
    "cy/18-04-11/sheet 18-04-11.csv",
    "cy/25-04-11/IMG_1.JPG",
    "cy/25-04-11/sheet 25-04-11.csv",
  ]
  with_archive(paths, () => {
    expect run("index traps --folder-dates") == CommandResult {
      stdout: """
        date,file,basis,still_possible,readings,series
        2011-04-04,cy/04-04-11/IMG_1.JPG,rhythm,,DMY 2011-04-04 | MDY 2011-04-04 | YMD 2004-04-11,cy/NN-NN-NN/
        2011-04-04,cy/04-04-11/sheet 04-04-11.csv,rhythm,,DMY 2011-04-04 | MDY 2011-04-04 | YMD 2004-04-11,cy/NN-NN-NN/sheet NN-NN-NN
        2011-04-11,cy/11-04-11/IMG_1.JPG,neighbors,,DMY 2011-04-11 | MDY 2011-11-04 | YMD 2011-04-11,cy/NN-NN-NN/
        2011-04-11,cy/11-04-11/sheet 11-04-11.csv,neighbors,,DMY 2011-04-11 | MDY 2011-11-04 | YMD 2011-04-11,cy/NN-NN-NN/sheet NN-NN-NN
        2011-04-18,cy/18-04-11/IMG_1.JPG,rhythm,,DMY 2011-04-18 | YMD 2018-04-11,cy/NN-NN-NN/
        2011-04-18,cy/18-04-11/sheet 18-04-11.csv,rhythm,,DMY 2011-04-18 | YMD 2018-04-11,cy/NN-NN-NN/sheet NN-NN-NN
        2011-04-25,cy/25-04-11/IMG_1.JPG,rhythm,,DMY 2011-04-25 | YMD 2025-04-11,cy/NN-NN-NN/
        2011-04-25,cy/25-04-11/sheet 25-04-11.csv,rhythm,,DMY 2011-04-25 | YMD 2025-04-11,cy/NN-NN-NN/sheet NN-NN-NN

        """,
    }
  })
}

test "--group folder ignores dated folders' wording" with scenarios {
  paths = ["di/pond 03-04-11/IMG_1.JPG", "di/pond 03-04-11/IMG_2.JPG", "di/wood 05-06-11/IMG_1.JPG"]
  with_archive(paths, () => {
    expect run("ask traps --folder-dates --group folder") == CommandResult {
      stdout: """
        file,date,still_possible,settles,series
        di/pond 03-04-11/IMG_1.JPG,,2011-04-03 | 2011-03-04 | 2003-04-11,3,di/NN-NN-NN/

        """,
    }
  })
}

test "the report names a file from its first dated folder on" with scenarios {
  paths = [
    "ann/03-04-2011/IMG_1.JPG",
    "ann/25-04-2011/DCIM/IMG_1.JPG",
    "ann/25-04-2011/DCIM/IMG_2.JPG",
    "fi/fox25-04-11-1/a.jpg",
  ]
  with_archive(paths, () => {
    expect run("report traps --folder-dates") == CommandResult {
      stdout: """
        4 files: 4 dated, 0 undecided, 0 impossible, 0 with no date

        ann/NN-NN-YYYY/ (3 files): day first
          day first: fits; no steady rhythm, with a typical gap of 22 days; file times were flattened
          month first: ruled out by 25-04-2011/DCIM/IMG_1.JPG and 1 more

        fi/fox 25 NN-NN-NN/ (1 file): year first
          check fox25-04-11-1/a.jpg: other numbers in it could be the date
          year first: fits; one visit; file times were flattened

        """,
    }
  })
}

test "the report says what --folder-dates would add" with scenarios {
  paths = [
    "ann/03-04-11/IMG_1.JPG",
    "ann/03-04-11/IMG_2.JPG",
    "ann/31-02-2011/IMG_1.JPG",
    "notes.txt",
  ]
  with_archive(paths, () => {
    expect run("report traps") == CommandResult {
      stdout: """
        4 files: 0 dated, 0 undecided, 0 impossible, 4 with no date
        --folder-dates would give readings to 2 more files

        """,
    }
  })
}

test "an answer moves the date in its file's own name, or else in alike folders'" with scenarios {
  paths = [
    "fi/fox25-04-11-1/a.jpg",
    "fi/fox25-04-11-1/b.jpg",
    "fi/fox02-05-11-12/a.jpg",
    "gu/fox25-04-11-1/a.jpg",
    "hu/30-04-11/IMG_030411.jpg",
    "hu/30-04-11/IMG_0001.jpg",
  ]
  with_archive(paths, () => {
    write_file(
      "s.csv",
      "file,date\nfi/fox25-04-11-1/a.jpg,2011-04-25\nhu/30-04-11/IMG_030411.jpg,2011-04-03\n",
    )
    expect run("index traps --folder-dates --answers s.csv") == CommandResult {
      stdout: """
        date,file,basis,still_possible,readings,series
        2004-11-01,gu/fox25-04-11-1/a.jpg,name,,YMD 2004-11-01,gu/fox 25 NN-NN-NN/
        2011-04-03,hu/30-04-11/IMG_030411.jpg,answer,,DMY 2011-04-03 | MDY 2011-03-04 | YMD 2003-04-11,hu/NN-NN-NN/img NNNNNN
        2011-04-25,fi/fox25-04-11-1/a.jpg,answer,,DMY 2011-04-25 | YMD 2025-04-11,fi/fox NN-NN-NN/
        2011-04-25,fi/fox25-04-11-1/b.jpg,neighbors,,DMY 2011-04-25 | YMD 2025-04-11,fi/fox NN-NN-NN/
        2011-04-30,hu/30-04-11/IMG_0001.jpg,name,,DMY 2011-04-30,hu/NN-NN-NN/
        2011-05-02,fi/fox02-05-11-12/a.jpg,neighbors,,DMY 2011-05-02 | MDY 2011-02-05 | YMD 2002-05-11,fi/fox NN-NN-NN/

        """,
    }
  })
}

test "two different answers for one folder stop the run" with scenarios {
  with_archive(["03-04-11/IMG_1.JPG", "03-04-11/DCIM/IMG_2.JPG"], () => {
    write_file(
      "s.csv",
      "file,date\n03-04-11/IMG_1.JPG,2011-04-03\n03-04-11/DCIM/IMG_2.JPG,2011-03-04\n",
    )
    outcome = run("{each("index", "ask", "report")} traps --folder-dates --answers s.csv")
    expect outcome is CommandResult { exit_code: 2, stdout: "", .. }
    expect outcome.stderr.starts_with("dayfirst: 03-04-11/") and outcome.stderr.contains("IMG_")
  })
}

test "a stated habit dates the files below its folder, and no others" with scenarios {
  paths = [
    "ann/t1/03-04-11.csv",
    "ann/t2/05-06-11.csv",
    "ann/t2/30-06-11.csv",
    "ann/t2/31-02-11.csv",
    "ann/notes.txt",
    "anna/03-04-11.csv",
    "bo/03-04-11.csv",
  ]
  with_archive(paths, () => {
    expect run("index traps --habit ann=day --habit bo=month") == CommandResult {
      stdout: """
        date,file,basis,still_possible,readings,series
        2011-03-04,bo/03-04-11.csv,habit,,DMY 2011-04-03 | MDY 2011-03-04 | YMD 2003-04-11,bo/NN-NN-NN
        2011-04-03,ann/t1/03-04-11.csv,habit,,DMY 2011-04-03 | MDY 2011-03-04 | YMD 2003-04-11,ann/t1/NN-NN-NN
        2011-06-05,ann/t2/05-06-11.csv,habit,,DMY 2011-06-05 | MDY 2011-05-06 | YMD 2005-06-11,ann/t2/NN-NN-NN
        2011-06-30,ann/t2/30-06-11.csv,name,,DMY 2011-06-30,ann/t2/NN-NN-NN
        ,ann/notes.txt,no date,,,
        ,ann/t2/31-02-11.csv,impossible,,,
        ,anna/03-04-11.csv,undecided,2011-04-03 | 2011-03-04 | 2003-04-11,DMY 2011-04-03 | MDY 2011-03-04 | YMD 2003-04-11,anna/NN-NN-NN

        """,
    }
  })
}

test "a file follows the nearest stated folder, whatever its rhythm" with scenarios {
  paths = [
    "bo/03-04-11.csv",
    "bo/moths/03-04-11.csv",
    "cy/04-04-11.csv",
    "cy/11-04-11.csv",
    "cy/18-04-11.csv",
    "cy/25-04-11.csv",
  ]
  with_archive(paths, () => {
    expect run("index traps --habit bo/moths=month --habit .=year --habit bo=day")
      == CommandResult {
        stdout: """
          date,file,basis,still_possible,readings,series
          2004-04-11,cy/04-04-11.csv,habit,,DMY 2011-04-04 | MDY 2011-04-04 | YMD 2004-04-11,cy/NN-NN-NN
          2011-03-04,bo/moths/03-04-11.csv,habit,,DMY 2011-04-03 | MDY 2011-03-04 | YMD 2003-04-11,bo/moths/NN-NN-NN
          2011-04-03,bo/03-04-11.csv,habit,,DMY 2011-04-03 | MDY 2011-03-04 | YMD 2003-04-11,bo/NN-NN-NN
          2011-04-11,cy/11-04-11.csv,habit,,DMY 2011-04-11 | MDY 2011-11-04 | YMD 2011-04-11,cy/NN-NN-NN
          2018-04-11,cy/18-04-11.csv,habit,,DMY 2011-04-18 | YMD 2018-04-11,cy/NN-NN-NN
          2025-04-11,cy/25-04-11.csv,habit,,DMY 2011-04-25 | YMD 2025-04-11,cy/NN-NN-NN

          """,
      }
  })
}

test "slips are asked about by written date" with scenarios {
  paths = [
    "bo/03-04-11.csv",
    "bo/05-06-11.csv",
    "bo/05-06-11.jpg",
    "bo/13-04-11.csv",
    "bo/13-04-11.jpg",
    "bo/14-04-11.csv",
    "cy/03-04-11.csv",
  ]
  with_archive(paths, () => {
    expect run("ask traps --habit bo=month") == CommandResult {
      stdout: """
        file,date,still_possible,settles,series
        bo/13-04-11.csv,,2011-04-13 | 2013-04-11,2,bo/NN-NN-NN
        bo/14-04-11.csv,,2011-04-14 | 2014-04-11,1,bo/NN-NN-NN
        cy/03-04-11.csv,,2011-04-03 | 2011-03-04 | 2003-04-11,1,cy/NN-NN-NN

        """,
    }
  })
}

test "an answer in another order settles the files with that written date" with scenarios {
  paths = [
    "bo/03-04-11.csv",
    "bo/05-06-11.csv",
    "bo/05-06-11.jpg",
    "bo/13-04-11.csv",
    "bo/13-04-11.jpg",
    "bo/14-04-11.csv",
  ]
  with_archive(paths, () => {
    write_file("opened.csv", "file,date\nbo/13-04-11.csv,2011-04-13\nbo/05-06-11.csv,2011-06-05\n")
    expect run("index traps --habit bo=month --answers opened.csv") == CommandResult {
      stdout: """
        date,file,basis,still_possible,readings,series
        2011-03-04,bo/03-04-11.csv,habit,,DMY 2011-04-03 | MDY 2011-03-04 | YMD 2003-04-11,bo/NN-NN-NN
        2011-04-13,bo/13-04-11.csv,answer,,DMY 2011-04-13 | YMD 2013-04-11,bo/NN-NN-NN
        2011-04-13,bo/13-04-11.jpg,neighbors,,DMY 2011-04-13 | YMD 2013-04-11,bo/NN-NN-NN
        2011-06-05,bo/05-06-11.csv,answer,,DMY 2011-06-05 | MDY 2011-05-06 | YMD 2005-06-11,bo/NN-NN-NN
        2011-06-05,bo/05-06-11.jpg,neighbors,,DMY 2011-06-05 | MDY 2011-05-06 | YMD 2005-06-11,bo/NN-NN-NN
        ,bo/14-04-11.csv,undecided,2011-04-14 | 2014-04-11,DMY 2011-04-14 | YMD 2014-04-11,bo/NN-NN-NN

        """,
    }
  })
}

test "an answer in another order reaches its visit, whatever the counter, time or zeros"
    with scenarios {
  paths = [
    "bo/03-04-11-1.jpg",
    "bo/03-04-11-2.jpg",
    "cy/03_04_2011_09_15.jpg",
    "cy/03_04_2011_10_30.jpg",
    "cy/05_06_2011_10_30.jpg",
    "di/03-04-11.csv",
    "di/3-4-11.jpg",
  ]
  with_archive(paths, () => {
    write_file(
      "s.csv",
      """
        file,date
        bo/03-04-11-1.jpg,2011-04-03
        cy/03_04_2011_09_15.jpg,2011-04-03
        di/03-04-11.csv,2011-04-03
        """,
    )
    expect run("index traps --habit .=month --answers s.csv") == CommandResult {
      stdout: """
        date,file,basis,still_possible,readings,series
        2011-04-03,bo/03-04-11-1.jpg,answer,,DMY#1 2011-04-03 | MDY#1 2011-03-04 | YMD#1 2003-04-11 | YMD#2 2004-11-01,bo/03? NN-NN-NN
        2011-04-03,bo/03-04-11-2.jpg,neighbors,,DMY#1 2011-04-03 | MDY#1 2011-03-04 | YMD#1 2003-04-11 | YMD#2 2004-11-02,bo/03? NN-NN-NN
        2011-04-03,cy/03_04_2011_09_15.jpg,answer,,DMY#1 2011-04-03 | MDY#1 2011-03-04 | YMD#2 2011-09-15,cy/NN_NN_YYYY? YYYY_NN_NN
        2011-04-03,cy/03_04_2011_10_30.jpg,neighbors,,DMY#1 2011-04-03 | MDY#1 2011-03-04 | YMD#2 2011-10-30,cy/NN_NN_YYYY? YYYY_NN_NN
        2011-04-03,di/03-04-11.csv,answer,,DMY 2011-04-03 | MDY 2011-03-04 | YMD 2003-04-11,di/NN-NN-NN
        2011-04-03,di/3-4-11.jpg,neighbors,,DMY 2011-04-03 | MDY 2011-03-04,di/NN-NN-NN
        2011-05-06,cy/05_06_2011_10_30.jpg,habit,,DMY#1 2011-06-05 | MDY#1 2011-05-06 | YMD#2 2011-10-30,cy/NN_NN_YYYY? YYYY_NN_NN

        """,
    }
  })
}

test "the files that an answer reaches are slips, even if a counter fits the order" with scenarios {
  paths = [
    "bo/13-04-11-1.jpg",
    "bo/13-04-11-2.jpg",
    "bo/13-04-11-3.jpg",
    "cy/13-04-11-01.jpg",
    "cy/13-04-11-02.jpg",
  ]
  with_archive(paths, () => {
    write_file("s.csv", "file,date\nbo/13-04-11-1.jpg,2011-04-13\ncy/13-04-11-01.jpg,2011-04-13\n")
    expect run("report traps --habit .=month --answers s.csv") == CommandResult {
      stdout: """
        5 files: 5 dated, 0 undecided, 0 impossible, 0 with no date

        bo/13? NN-NN-NN (3 files): month first, as stated
          slip: 13-04-11-1.jpg and 2 more

        cy/13? NN-NN-NN (2 files): month first, as stated
          slip: 13-04-11-01.jpg and 1 more

        """,
    }
  })
}

test "a round asks about one slip of a visit, however its zeros are written" with scenarios {
  with_archive(["bo/03-04-11.csv", "bo/13-04-11.csv", "bo/13-4-11.jpg", "bo/14-04-11.csv"], () => {
    expect run("ask traps --habit .=month") == CommandResult {
      stdout: """
        file,date,still_possible,settles,series
        bo/13-04-11.csv,,2011-04-13 | 2013-04-11,2,bo/NN-NN-NN
        bo/14-04-11.csv,,2011-04-14 | 2014-04-11,1,bo/NN-NN-NN

        """,
    }
  })
}

test "two sheets that differ about a written date leave its other files undecided" with scenarios {
  paths = ["03-04-11.csv", "03-04-11.jpg", "3-4-11.txt", "05-06-11.csv"]
  with_archive(paths, () => {
    write_file("one.csv", "file,date\n03-04-11.csv,2011-04-03\n05-06-11.csv,\n")
    write_file("two.csv", "file;date;note\r\n03-04-11.jpg;2011-03-04;seen\r\n")
    expect run("index traps --habit .=month --answers one.csv --answers two.csv") == CommandResult {
      stdout: """
        date,file,basis,still_possible,readings,series
        2011-03-04,03-04-11.jpg,answer,,DMY 2011-04-03 | MDY 2011-03-04 | YMD 2003-04-11,NN-NN-NN
        2011-04-03,03-04-11.csv,answer,,DMY 2011-04-03 | MDY 2011-03-04 | YMD 2003-04-11,NN-NN-NN
        2011-05-06,05-06-11.csv,habit,,DMY 2011-06-05 | MDY 2011-05-06 | YMD 2005-06-11,NN-NN-NN
        ,3-4-11.txt,undecided,2011-04-03 | 2011-03-04,DMY 2011-04-03 | MDY 2011-03-04,NN-NN-NN

        """,
    }
  })
}

test "an answer that fits the order at only one place leaves an undecided slip" with scenarios {
  paths = ["11-04-11-1.jpg", "11-04-11-11.jpg"]
  with_archive(paths, () => {
    write_file("s.csv", "file,date\n11-04-11-11.jpg,2011-04-11\n")
    expect run("index traps --habit .=month --answers s.csv") == CommandResult {
      stdout: """
        date,file,basis,still_possible,readings,series
        2011-04-11,11-04-11-11.jpg,answer,,DMY#1 2011-04-11 | MDY#1 2011-11-04 | YMD#1 2011-04-11 | DMY#2 2011-11-04 | MDY#2 2011-04-11 | YMD#2 2004-11-11,11? NN-NN-NN
        ,11-04-11-1.jpg,undecided,2011-04-11 | 2011-11-04 | 2004-11-01,DMY#1 2011-04-11 | MDY#1 2011-11-04 | YMD#1 2011-04-11 | YMD#2 2004-11-01,11? NN-NN-NN

        """,
    }
  })
}

test "slips that have one time of day don't share a round" with scenarios {
  paths = ["13_04_2011_09_15.jpg", "14_04_2011_09_15.jpg", "15_04_2011_10_30.jpg"]
  with_archive(paths, () => {
    expect run("ask traps --habit .=month") == CommandResult {
      stdout: """
        file,date,still_possible,settles,series
        13_04_2011_09_15.jpg,,2011-04-13 | 2011-09-15,1,NN_NN_YYYY? YYYY_NN_NN
        15_04_2011_10_30.jpg,,2011-04-15 | 2011-10-30,1,NN_NN_YYYY? YYYY_NN_NN

        """,
    }
  })
}

test "one question does for nine pictures of a visit" with scenarios {
  with_archive([], () => {
    for counter in 1..=9 { write_file("traps/13-04-11-{counter}.jpg", "2 stoats") }

    // It only promises itself, since its last date would say nothing about the other eight.
    expect run("ask traps --habit .=month").stdout.lines()[1..]
      == ["13-04-11-1.jpg,,2011-04-13 | 2013-04-11 | 2004-11-01,1,13? NN-NN-NN"]
    write_file("s.csv", "file,date\n13-04-11-1.jpg,2011-04-13\n")
    expect run("ask traps --habit .=month --answers s.csv").stdout.lines().size == 1
  })
}

test "the report says which habits were stated, and names their slips" with scenarios {
  paths = [
    "ann/03-04-11.csv",
    "bo/03-04-11.csv",
    "bo/05-06-11.csv",
    "bo/05-06-11.jpg",
    "bo/13-04-11.csv",
    "bo/13-04-11.jpg",
    "bo/14-04-11.csv",
    "cy/30-04-11.csv",
  ]
  with_archive(paths, () => {
    expect run("report traps --habit ann=day --habit bo=month") == CommandResult {
      stdout: """
        8 files: 5 dated, 3 undecided, 0 impossible, 0 with no date

        ann/NN-NN-NN (1 file): day first, as stated

        bo/NN-NN-NN (6 files): month first, as stated
          slip: 13-04-11.csv and 2 more

        cy/NN-NN-NN (1 file): day first
          day first: fits; one visit; file times were flattened
          month first: ruled out by 30-04-11.csv
          year first: ruled out by 30-04-11.csv

        Open these next:
          bo/13-04-11.csv  settles at least 2
          bo/14-04-11.csv  settles at least 1

        """,
    }
  })
}

test "a stated habit reads folders' dates too" with scenarios {
  paths = [
    "bo/03-04-11/DCIM/IMG_1.JPG",
    "bo/03-04-11/IMG_2.JPG",
    "bo/13-04-11/IMG_1.JPG",
    "bo/03-04-11 to 05-06-11.csv",
  ]
  with_archive(paths, () => {
    expect run("index traps --folder-dates --habit bo=month") == CommandResult {
      stdout: """
        date,file,basis,still_possible,readings,series
        2011-03-04,bo/03-04-11/DCIM/IMG_1.JPG,habit,,DMY 2011-04-03 | MDY 2011-03-04 | YMD 2003-04-11,bo/NN-NN-NN/
        2011-03-04,bo/03-04-11/IMG_2.JPG,habit,,DMY 2011-04-03 | MDY 2011-03-04 | YMD 2003-04-11,bo/NN-NN-NN/
        ,bo/03-04-11 to 05-06-11.csv,undecided,2011-03-04 | 2011-05-06,DMY#1 2011-04-03 | MDY#1 2011-03-04 | YMD#1 2003-04-11 | DMY#2 2011-06-05 | MDY#2 2011-05-06 | YMD#2 2005-06-11,bo/NN-NN-NN to NN-NN-NN
        ,bo/13-04-11/IMG_1.JPG,undecided,2011-04-13 | 2013-04-11,DMY 2011-04-13 | YMD 2013-04-11,bo/NN-NN-NN/

        """,
    }
  })
}

test "the report names a slip from its first dated folder on" with scenarios {
  with_archive(["bo/03-04-11/a.jpg", "bo/13-04-11/DCIM/a.jpg", "bo/13-04-11/b.jpg"], () => {
    expect run("report traps --folder-dates --habit bo=month").stdout.contains(
      "\nbo/NN-NN-NN/ (3 files): month first, as stated\n  slip: 13-04-11/DCIM/a.jpg and 1 more\n"
    )
  })
}

test "with --folder-dates, a dated folder can't be stated, and nor can one inside it"
    with scenarios {
  with_archive(["bo/03-04-11/DCIM/05-06-11.jpg", "bo/31-02-2011/05-06-11.jpg"], () => {
    (command, folder) = (each("index", "ask", "report"), each("bo/03-04-11", "bo/03-04-11/DCIM"))
    expect run("{command} traps --folder-dates --habit {folder}=day") == CommandResult {
      exit_code: 2,
      stderr: "dayfirst: --habit {folder}: with --folder-dates, it can't be a dated folder or inside one\n",
    }

    expect run("{command} traps --habit {folder}=day").exit_code == 0
    expect run("{command} traps --folder-dates --habit bo/31-02-2011=day --habit .=year").exit_code
      == 0
  })
}

test "a folder that an answer gives a reading is dated" with scenarios {
  with_archive(["fox30-04-11-99/a.jpg"], () => {
    write_file("s.csv", "file,date\nfox30-04-11-99/a.jpg,2011-04-30\n")
    arguments = "index traps --from 2000-01-01 --folder-dates --habit fox30-04-11-99=day"
    expect run(arguments).exit_code == 0
    expect run("{arguments} --answers s.csv").stderr.contains("can't be a dated folder")
  })
}

test "a habit isn't stated for part of a series" with scenarios {
  with_archive(["NN-NN-NN/30-04-11", "01-02-11/03-04-11"], () => {
    outcome = run("index traps --folder-dates --habit NN-NN-NN=month")
    expect outcome is CommandResult { exit_code: 2, stdout: "", .. }
    expect outcome.stderr.contains("would split") and outcome.stderr.contains("NN-NN-NN/30-04-11")
    expect run("index traps --folder-dates --habit .=month").exit_code == 0
  })
}

test "a habit that can't be followed stops the run, and its folder is named" with scenarios {
  with_archive(["ann/03-04-11.csv", "moths/03-04-11.csv", "bo/.hidden"], () => {
    (habits, message) = each(
      ("ann", "ann: it has to end in =day, =month or =year"),
      ("ann=", "ann=: it has to end in =day, =month or =year"),
      ("ann=week", "ann=week: it has to end in =day, =month or =year"),
      ("anne=day", "anne=day: the archive has no file below such a folder"),
      ("bo=day", "bo=day: the archive has no file below such a folder"),
      ("moths=day --habit moths=month", "moths: it's stated as both day and month"),
      ("moths=day --habit moths/=year", "moths/: it's stated as both day and year"),
    )
    expect run("{each("index", "ask", "report")} traps --habit {habits}")
      == CommandResult { exit_code: 2, stderr: "dayfirst: --habit {message}\n" }
  })
}

test "hidden files and folders aren't records" with scenarios {
  with_archive(["._03-04-11.jpg", ".trash/03-04-11.jpg"], () => {
    expect run("index traps").stdout.lines().size == 1
  })
}

test "a name can't run as a formula, or control a terminal" with scenarios {
  with_archive(["=cmd()", "a\u{1b}[2J"], () => {
    expect run("index traps").stdout.contains("'=cmd()")
    expect run("index traps").stdout.contains("a\u{1b}[2J")
    shown = start_command("index traps", has_terminal: true)
    expect shown.wait_for_exit(1m) == 0
    expect shown.terminal_output().contains("a\u{fffd}[2J")
  })
}

test "a folder that can't be read is reported, and the rest is indexed" with scenarios {
  with_archive(["locked/03-04-11", "open/30-04-11"], () => {
    main_host().edit_disk(disk => { disk.denied = ["traps/locked"] })
    outcome = run("index traps")
    expect outcome.exit_code == 1
    expect outcome.stderr.starts_with("dayfirst: left out \"locked\": access is denied\n")
    expect outcome.stdout.contains("2011-04-30,open/30-04-11")
  })
}

// The program may be killed, or standard error may fail, so only the exit code can always say so.
test "whatever fails, no record is left out in silence" with scenarios {
  paths = ["30-04-11", "a/29-04-11", "a/b/28-04-11", "c/notes"]
  with_archive(paths, () => {
    whole = run("index traps")
    expect whole.exit_code == 0 and whole.stdout.lines().size == 1 + paths.size
    outcome = simulate(() => run("index traps"))
    expect outcome == whole or outcome.exit_code is 1..=3 | 137
  })
}

type Change = renamed | moved_back | removed | made_a_file | made_again

fn make_change(change: Change, parent: Path, name: Str) {
  folder: Path = "{parent}/{name}"
  match change {
    :renamed => io.rename(folder, "{parent}/new")
    :moved_back => io.rename(folder, "traps/a/new")
    :removed | :made_a_file => io.remove_tree(folder)
    :made_again => io.rename(folder, "elsewhere")
  }

  if change is :made_a_file { io.save(folder, "2 stoats") }
  if change is :made_again { io.make_folders(folder) }

  // A run that lists this hadn't yet seen the folder. To tell one from its replacement, it has to
  // have looked at it, which it does before it goes into the folder beside it.
  io.save(if change is :made_again { "{parent}/a/late" } else { "{parent}/late" }, "2 stoats")
}

const most_operations = 60

test "a folder that a run has seen is listed or named, whenever it's changed" with scenarios {
  set_time_limit(120s)
  paths = ["a/1-1-2001", "z/a/2-2-2002", "z/y/3-3-2003", "z/y/x/4-4-2004", "zz/5-5-2005"]
  with_archive(paths, () => {
    (change, is_nested, operation) =
      (each(Change.all), each(false, true), each(1..=most_operations))
    (outcome, changed) = sim.pause_at_file_operation(
      operation,
      1m,
      () => run("index traps"),
      _ => if is_nested {
        make_change(change, "traps/z", "y")
      } else {
        make_change(change, "traps", "z")
      },
    )

    if operation == most_operations { expect changed is none }
    expect outcome.exit_code == if outcome.stderr.is_empty() { 0 } else { 1 }
    expect outcome.stdout.contains(paths[0]) and outcome.stdout.contains(paths[4])
    if outcome.stdout.contains("late,") { return }
    for path in paths {
      names = [path] + archive.folders_above(path).map(folder => folder.trim_suffix("/"))
      expect outcome.stdout.contains(archive.name_of(path))
        or names.any(name => outcome.stderr.contains("\"{name}\""))
    }
  })
}

test "a file or a folder that's added during a run brings no warning" with scenarios {
  with_archive(["a/1-1-2001", "z/2-2-2002"], () => {
    (outcome, _) = sim.pause_at_file_operation(
      each(1..=most_operations),
      1m,
      () => run("index traps"),
      _ => for path in ["b", "z/b", "z/c/d"] { write_file("traps/{path}", "2 stoats") },
    )

    expect outcome is CommandResult { exit_code: 0, stderr: "", .. }
  })
}

test "a wrong command line is refused" with scenarios {
  with_archive(["03-04-11"], () => {
    expect run("index nowhere")
      == CommandResult { exit_code: 2, stderr: "dayfirst: \"nowhere\": no such file or folder\n" }
    expect run(
      each("index traps/03-04-11", "index traps --from 2030-01-01", "index traps --from 3-4-11", "")
    ) is CommandResult { exit_code: 2, stdout: "", .. }
  })
}

test "a reader that goes away ends the tool with 141" with scenarios {
  with_archive(["03-04-11"], () => {
    process = start_command("index traps")
    process.close_output()
    expect process.wait_for_exit(1m) == 141
  })
}
