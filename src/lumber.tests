import ./testing/findings { stocks_of }

test "the closest lumber wins, and then the first" {
  stocks = stocks_of("dry,1.5,5.5\nwet,1.5,5 17/32")
  expect [349, 350, 352, 353, 354, 356, 357].map(width => find(stocks, 96, width))
    == [none, 0, 0, 0, 1, 1, none]
  expect find(stocks, 99, 352) is none
}

test "lumber that's off in one size is closer than lumber that's as far off in both" {
  stocks = stocks_of("dry,1.5,5.5\nwet,1.5,5 17/32")
  expect find(stocks, 98, 354) == 1
}

test "a rip comes from the narrowest lumber that's wider, and within 1/32\" of its thickness" {
  stocks = stocks_of("2x8,1.5,7.25\n2x4,1.5,3.5\n2x6,1.5,5.5\n4x4,3.5,3.5")
  expect [96, 223, 224, 351, 352, 463, 464].map(width => find_wider(stocks, 96, width))
    == [1, 1, 2, 2, 0, 0, none]
  expect [93, 94, 98, 99].map(thickness => find_wider(stocks, thickness, 200)) == [none, 1, 1, none]
}

test "of lumber that's equally narrow, the closest thickness wins, and then the first" {
  stocks = stocks_of("true,1,9\nthick,1 1/32,7\nover,1 1/64,7\nunder,63/64,7")
  expect [63, 64, 65, 66].map(thickness => find_wider(stocks, thickness, 200)) == [3, 2, 2, 1]
}
