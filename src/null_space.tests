import ./vector { vector_of }

fn space_of(order: [Int], rows: [List<Int>]) -> NullSpace {
  var space = NullSpace.in_order(order)
  for row in rows { space.add(vector_of(row)) }
  space
}

test "the order decides which positions are shared" {
  expect space_of([0, 1, 2], [[1, 2, 3]]).basis == [vector_of([-2, 1, 0]), vector_of([-3, 0, 1])]
  expect space_of([2, 0, 1], [[1, 2, 3]]).basis == [vector_of([3, 0, -1]), vector_of([0, 3, -2])]
}

test "a row that can be built from the others is refused" {
  var space = NullSpace(3)
  expect not space.add(vector_of([0, 0, 0]))
  expect space.add(vector_of([2, 0, 2])) and space.add(vector_of([0, 3, 3]))
  expect not space.add(vector_of([1, -1, 0]))
  expect space.add(vector_of([1, -1, 1]))
  expect space.rows.size == 3 and space.basis.is_empty()
}

test "the basis cancels every row, however large its numbers" (rows: List<[Int; 5]>) {
  space = space_of([3, 1, 4, 0, 2], rows.map(row => copy row[..]))
  expect space.rows.size + space.basis.size == 5
  for vector in space.basis {
    expect vector.any(number => not number.is_zero())
    expect rows.all(row => dot(vector_of(row), vector).is_zero())
  }
}
