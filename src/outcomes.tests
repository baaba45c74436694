test "a code that's too large has neither passed nor failed its check" {
  expect of_grid(Grid.filled_by(121, _ => :dark)).check() == :not_made
  expect of_grid(Grid.filled_by(117, _ => :dark)).check() == :failed
}
