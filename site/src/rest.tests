const patience = 600

// Returns what happened, and in which second.
fn lie(edit rest: Rest, seconds: Int, is_on_floor: Bool) -> List<(Int, Stir)> {
  var stirs = List<(Int, Stir)>()
  for second in 0..seconds {
    if rest.pass_second(is_on_floor, patience) is some(stir) { stirs.push((second, stir)) }
  }

  stirs
}

test "someone who never touches the floor never turns over" {
  var rest = Rest(:left)
  expect lie(edit rest, 40_000, is_on_floor: false).is_empty()
  expect rest.side == :left
}

test "the first turn comes soon after the touch, and the next takes patience" {
  var rest = Rest(:left)
  expect lie(edit rest, 101, is_on_floor: true) == [(0, :touched_floor), (100, :turned_over)]
  expect rest.side == :right
  expect lie(edit rest, 601, is_on_floor: true) == [(0, :touched_floor), (600, :turned_over)]
  expect rest.side == :left
}

test "a bounce isn't a new touch, but a long rescue makes the next one new" {
  var rest = Rest(:left)
  expect lie(edit rest, 60, is_on_floor: true) == [(0, :touched_floor)]
  expect lie(edit rest, 299, is_on_floor: false).is_empty()
  expect lie(edit rest, 30, is_on_floor: true).is_empty()
  expect lie(edit rest, 300, is_on_floor: false).is_empty()
  expect lie(edit rest, 60, is_on_floor: true) == [(0, :touched_floor)]
}
