test "every count in the summary is written the same way" {
  outcomes = [Outcome.new, :unchanged, :kept].repeat(1000)
  expect summary(outcomes, 1000) == "1,000 new, 1,000 unchanged, 1,000 kept, 1,000 broken steps"
}
