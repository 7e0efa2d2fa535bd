test "each item gets its result, in order" (items: List<u8>) {
  doubled = map(
    items,
    () => List<u8>(),
    (edit buffer, take item) => {
      buffer.clear()
      buffer.grow_by(2, item)
      buffer.sum(byte => Int(byte))
    },
  )

  expect doubled == items.map(item => 2 * Int(item))
}
