const perfect = Score { named_picker: true, had_proof: true, hints: 0, minutes: 24, par: 24 }

test "each star is lost for its own reason, and the rank goes by how many are left" {
  (score, marks, summary) = each(
    (perfect, "****", "4 stars out of 4. Your rank: Grand Inspector of Buckets."),
    (Score { ..perfect, minutes: 25 }, "***-", "3 stars out of 4. Your rank: Chief Winkler."),
    (Score { ..perfect, minutes: none }, "***-", "3 stars out of 4. Your rank: Chief Winkler."),
    (Score { ..perfect, hints: 1 }, "**-*", "3 stars out of 4. Your rank: Chief Winkler."),
    (Score { ..perfect, hints: 2, par: 23 }, "**--", "2 stars out of 4. Your rank: Able Paddler."),
    (Score { ..perfect, had_proof: false }, "*---", "1 star out of 4. Your rank: Lucky Limpet."),
    (Score { ..perfect, named_picker: false }, "----", "0 stars out of 4. Your rank: Bait."),
  )
  expect score.tell()[0].lines().map(line => line[2..3]).join("") == marks
  expect score.tell()[1] == summary
}

test "the stars say how many hints and minutes it took" {
  expect Score { ..perfect, hints: 2, minutes: 19 }.tell()[0].lines() == [
    "  *  Named the picker",
    "  *  ...with proof",
    "  -  ...with proof and no hints (you asked for 2)",
    "  *  ...with proof and within par (24 minutes: you took 19)",
  ]
  expect Score { ..perfect, minutes: none }.tell()[0].ends_with("(24 minutes: you were hauled out)")
}
