fn quilt_of(width: Size, height: Size) -> FinishedSize {
  FinishedSize { width: width * inch, height: height * inch }
}

test "a purchase that comes to a whole number of eighths isn't rounded up" {
  expect yards_for(45 * inch) == 11 and yards_for(45 * inch + 1) == 12
  expect yards_for(0) == 0 and yards_for(1) == 1
}

test "only whole squares come from a strip" {
  expect Cut.new(20, 288).strips == 18 and Cut.new(20, 289).strips == 19
  expect Cut.new(28, 384).strips == 35 and Cut.new(31, 130).strips == 13
  expect Cut.new(28, 0).strips == 0
}

test "the leftover is the rest of the last strip, and there's none without a strip" {
  cuts = [0, 1, 10, 11, 74].map(squares => Cut.new(31, squares))
  expect cuts.map(cut => cut.squares_on_last_strip()) == [0, 1, 10, 1, 4]
  expect cuts.map(cut => measures.written(cut.leftover())) == ["0", "36⅛", "1¼", "36⅛", "24½"]
}

test "backing is laid whichever way takes less" {
  expect Backing.new(each(quilt_of(90, 108), quilt_of(108, 90)))
    == Backing { widths: 3, length: 98 * inch, yards: 72 }
  expect Backing.new(each(quilt_of(32, 36), quilt_of(36, 32)))
    == Backing { widths: 1, length: 44 * inch, yards: 11 }
  expect Backing.new(quilt_of(34, 34)) == Backing { widths: 2, length: 42 * inch, yards: 21 }
}

test "binding goes around with 10 inches over" {
  expect Binding.new(quilt_of(90, 108)) == Binding { strips: 11, yards: 7 }
  expect Binding.new(quilt_of(35, 35)).strips == 4
  expect Binding.new(FinishedSize { width: 35 * inch, height: 35 * inch + 2 }).strips == 5
}
