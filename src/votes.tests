test "the favorites are the answers with the most votes" {
  expect favorites([]).is_empty()
  expect favorites([:found(7), :not_found, :found(7)]) == [:found(7)]
  expect favorites([:found(7), :found(3), :not_found]) == [:not_found, :found(7), :found(3)]
}

test "a layer changes the inherited answer only if that saves an entry" {
  expect elect([], :found(1)) == :found(1)
  expect elect([:found(1)], :not_found) == :not_found
  expect elect([:found(1), :found(1), :not_found], :not_found) == :not_found
  expect elect([:found(1), :found(1)], :not_found) == :found(1)
  expect elect([:not_found, :not_found], :found(1)) == :not_found
}

test "hiding wins a tie with a version" {
  expect elect([:found(2), :found(2), :not_found, :not_found], :found(1)) == :not_found
}
