import ./sample_days { flour, pour, salt, sample_after, water }

test "a rescue that writes over a short pour, empties it and tops it up is undone whole" {
  before = sample_after([pour(flour, 10_000)])
  slips: List<Edit> = [pour(flour, 11_000), pour(salt, 330), :rub_out(flour)]
  expect overpour_and_undo(before, water, 10_000, slips, [:top_up(flour, 12_750)]) == before
}
