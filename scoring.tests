fn score_table(fields: [Field], headings: [Text], rows: [List<Text>]) -> List<List<Score>> {
  survey(fields, headings, rows).scores
}

test "a score adds the wording's points to the cells'" {
  fields = [Field { name: "email", kind: :email }, Field { name: "note" }]
  scores = score_table(fields, ["Email", "Referrer", "Note"], [["?", "ann@example.com", ""]])
  expect scores == [[60, 50, 25], [25, 25, 75]]
}

test "a named column has a least score, which depends on the type" {
  (kind, least) = each((Kind.date, 60), (Kind.one_of(["red"]), 60), (Kind.number, 52))
  field = Field { name: "total", kind }
  expect score_table([field], ["Total", "Totals"], [["?", "?"]]) == [[least, least]]
}

test "a lookalike's points above 66 count a quarter, rounded up" {
  expect [11, 16, 17, 20, 21, 25, 29, 32].map(points => combined(:date, points, 50))
    == [61, 66, 67, 67, 68, 69, 70, 70]
}

test "each kind's limits are reached, and cut nothing from a text or from a date's lookalike" {
  kind: Kind = each(:text, :integer, :date)
  best = wording.similar_words + cells.full_fit(kind)
  expect combined(kind, wording.similar_words, cells.full_fit(kind)) == lookalike_ceiling(kind)
  expect (damped(best) == lookalike_ceiling(kind)) == (kind != :integer)
  expect named_floor(:text) == wording.same_words + cells.full_fit(:text)
}

test "the closest alias counts" {
  field = Field { name: "zip", aliases: ["postal code", "postcode"] }
  expect score_table([field], ["Post Code", "ZIP"], []) == [[75, 75]]
}

test "fields with different lists of values don't share a fit" {
  fields = [
    Field { name: "a", kind: :one_of(["red"]) },
    Field { name: "b", kind: :one_of(["big"]) },
  ]
  expect score_table(fields, [""], [["red"]]) == [[50], [0]]
}

test "a score depends only on its own field and column" (
  fields: List<Field>,
  headings: List<Text>,
  rows: List<List<Text>>,
) {
  for at, scores in score_table(fields, headings, rows) {
    for column, score in scores {
      alone: List<List<Text>> = rows.map(row => [row.get(column) else ""])
      expect score_table([fields[at]], [headings[column]], alone) == [[score]]
    }
  }
}

test "a survey says which columns have a fitting cell, and which fields a named column" {
  fields = [Field { name: "email", kind: :email }, Field { name: "zip", aliases: ["postcode"] }]
  found = survey(fields, ["Work email", "Postcodes", "Note"], [["a@b.co", "LS1", "N/A"]])
  expect found.fits == [[:some_fit, :none_fit, :no_cells], [:some_fit, :some_fit, :no_cells]]
  expect found.has_named_column == [false, true]
}

test "an excluded column keeps its score, but isn't named for its field" {
  fields = [Field { name: "email", exclusions: ["emails"] }, Field { name: "e-mail" }]
  found = survey(fields, ["Email", "Work email"], [])
  expect found.excluded == [[true, false], [false, false]]
  expect found.has_named_column == [false, true] and found.scores[0] == found.scores[1]
}
