import semaphore

fn batch_of(rows: Int) -> Batch {
  var made = Batch()
  for i in 0..rows { made.add_row(["r{i}", "ida", "1", "1"]) }

  made
}

test "a batch's memory is counted for the others, until it's dropped"
    with batch_memory.Turn = semaphore.Semaphore.new(1) {
  own = batch_of(1_000)
  other = batch_of(2_500)
  expect batch_memory.bytes_besides(own.blocks) == 400_000
  expect batch_memory.bytes_besides(other.blocks) == 200_000

  _ = take other
  expect batch_memory.bytes_besides(own.blocks) == 0
}
