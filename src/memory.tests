import ./batch { Batch }

fn batch_of(rows: Int) -> Batch {
  var made = Batch()
  for i in 0..rows { made.add_row(["r{i}", "ida", "1", "1"]) }

  made
}

test "a batch's memory is counted for the others, until it's dropped"
    with Turn = semaphore.Semaphore.new(1) {
  own = batch_of(1_000)
  other = batch_of(2_500)
  expect other_batch_bytes(own.room) == 400_000
  expect other_batch_bytes(other.room) == 200_000

  _ = take other
  expect other_batch_bytes(own.room) == 0
}
