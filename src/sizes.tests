test "each size class begins at its round number" {
  expect size_class(0) == :tiny and size_class(99_999) == :tiny
  expect size_class(100_000) == :small and size_class(999_999) == :small
  expect size_class(1_000_000) == :medium and size_class(9_999_999) == :medium
  expect size_class(10_000_000) == :large and size_class(99_999_999) == :large
  expect size_class(100_000_000) == :huge and size_class(none) == :unknown
}
