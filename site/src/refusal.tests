import ./chain { Reason }

test "a run of agreements is shortened, and every answer is kept" {
  reasons: List<Reason> = [
    :both_volunteers, :both_volunteers, :answer(0), :answer(1), :both_volunteers,
  ]
  chain = List.filled_by(5, i => Link { from: i, to: i + 1, reason: reasons[i] })
  expect shortened(chain) == [Link { from: 0, to: 2, reason: :both_volunteers }] + chain[2..]
}
