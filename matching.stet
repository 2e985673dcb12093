// Turns a survey and the pins into a problem for the solver, and its answer into a matching.

part of columnmatch

// The gain of a pairing that a pin or an exclusion rules out. It loses more than the widest margin.
const barred = -101

fn match_scored(
  fields: [Field],
  column_count: Size,
  survey: Survey,
  pins: [Pin],
  options: Options,
) -> Matching {
  spec contest = contest_of(fields, column_count, survey, pins, options)

  proved require is_acceptable(fields, column_count, pins),
    survey.has_size(fields.size, column_count)

  gains = gains_around_pins(fields, column_count, survey, pins, options.empty_score)
  solution = assignment.solve(gains, options.margin)

  matching = report(fields, pins, survey.scores, solution)

  proof mapping_is_agreed(contest, gains, solution, matching)
  proof matches_are_strong(contest, gains, solution, matching)
  proof close_calls_are_real(contest, gains, solution, matching)
  proof suggestions_are_best(contest, gains, solution, matching)
  proof exclusions_are_kept(contest, gains, solution, matching)
  proof free_columns_are_far_behind(contest, gains, solution, matching)
  matching
}

// Pinned fields and columns are out of the running, so the solver leaves them all unmatched. An
// excluded pairing is too, but its field and its column may each be matched to another.
fn gains_around_pins(
  fields: [Field],
  column_count: Size,
  survey: Survey,
  pins: [Pin],
  empty_score: Score,
) -> Gains {
  proved require is_within_limits(fields.size, column_count),
    survey.has_size(fields.size, column_count)
  claim result.column_count == column_count and result.rows.size == fields.size
  claim every at, field in fields {
    every column in 0..column_count {
      is_pinned = any pin in pins { pin.field() == field.name or pin.column() == column }
      result.rows[at][column]
        == if is_pinned or survey.excluded[at][column] {
          barred
        } else {
          survey.scores[at][column] - empty_score
        }
    }
  }

  is_taken = List.filled_by(column_count, column => pinning.is_column_pinned(pins, column))
  rows = List.filled_by(fields.size, at => {
    is_settled = pinning.is_field_pinned(pins, fields[at].name)
    List.filled_by(column_count, column => {
      is_barred = is_settled or is_taken[column] or survey.excluded[at][column]
      Gain(if is_barred { barred } else { survey.scores[at][column] - empty_score })
    })
  })

  Gains { column_count, rows }
}
