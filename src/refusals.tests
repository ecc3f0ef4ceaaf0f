// These tests run the real main on files that it has to refuse, rather than guess at.
import server/scenarios { run_command }
import ./command {
  Files, arguments, meeting, refused, run_on, sample_bylaws, sample_notice, tea_motion, with_files,
}

test "files that can't be read give no report" with scenarios {
  expect run_on(meeting("left: Ada")) == refused(`minutes.txt:2: "left" isn't a label in this file`)
  expect run_on(Files { minutes: "" }) == refused(`minutes.txt: there's no "date" line`)
  with_files(Files {}, () => {
    expect run_command(arguments.replace("roll.csv", "lost.csv"))
      == refused("lost.csv: no such file or folder")
    expect run_command("minutes.txt").exit_code == 2
  })
}

test "a notice rule for motions isn't taken for a kind of meeting" with scenarios {
  files = Files {
    bylaws: "{sample_bylaws}special motions notice: 60 days\n",
    notice: "{sample_notice.replace("02-17", "02-01")}item 1: Buy tea\nmajority: special",
    minutes: """
      date: 2027-03-01
      present: Ada, Ben, Cleo, Dev, Esi, Farid, Gwen
      {tea_motion("7").replace("ordinary", "special\nitem: 1")}
      """,
  }

  expect run_on(files) == refused(
    `bylaws.txt:12: "special motions" can't be a kind of meeting: write "notice for NAME motions"`
  )
}

test "a count in words isn't a vote by a stranger" with scenarios {
  value = each("all", "5 (2 by proxy)", "2 # show of hands", "none.", "none,", "none of us", "Bne")
  needs = "needs a number or names from the roll, not \"{value}\""
  present = "present: Ada, Ben, Cleo, Dev, Esi, Farid, Gwen"
  expect run_on(meeting("{present}\n{tea_motion(value)}"))
    == refused("minutes.txt:5: \"for\" {needs}")
  expect run_on(meeting("{present}\n{tea_motion("5", against: value)}"))
    == refused("minutes.txt:6: \"against\" {needs}")
}

test "a count has to be a whole number" with scenarios {
  expect run_on(meeting("present: Ada, Ben, Cleo, Dev\n{tea_motion("2.5")}"))
    == refused(`minutes.txt:5: "for" needs a whole number or names from the roll, not "2.5"`)
}

test "a motion's line can't come below its result" with scenarios {
  label = each("item", "amends", "majority", "aside", "for", "against", "abstain", "result")
  expect run_on(meeting("present: Ada, Ben, Cleo, Dev\n{tea_motion("3")}\n{label}: 1"))
    == refused("minutes.txt:8: \"{label}\" belongs in a motion, which ends at its \"result\" line")
}

test "no other line can come inside a motion" with scenarios {
  label = each("date", "motion", "not put", "arrives", "proxies passed", "tea")
  place = `between the motion on line 2 and its "result" line`
  expect run_on(meeting(tea_motion("3\n{label}: 1")))
    == refused("minutes.txt:5: \"{label}\" can't come {place}")
}
