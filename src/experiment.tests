import ./vector { vector_of }

test "fractional powers are scaled to whole ones" {
  expect dimensions_of(parse("quantity roughness T / L^(1/3)\nquantity area L L").quantities)
    == [vector_of([0, 0]), vector_of([-1, 6]), vector_of([1, 0])]
}
