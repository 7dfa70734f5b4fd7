import ./helpers { saved_row }

test "a letter that was saved before there was hand work was made by the machine" {
  stacking = Stacking { place: Place { tray: "t", position: 1 }, maker: :machine(3) }
  (saved, status) = each(
    (
      "83bf9ca4cd97f0830764a7667bc701e0e0c148b882369d2afa0382adc845dd41740102",
      Status.complete(stacking),
    ),
    (
      "83bf9ca4cd97f0830764a7667bc701e0e0c1650282369d2afa0382adc845dd41740102",
      Status.mailed(stacking),
    ),
  )
  expect saved_row<Letter>(saved).status == status
}

test "a letter that an earlier build saved keeps its run and its neighbors" {
  saved = "83bf9ca4cd97f0830764a7667bc701824006641c83076439b508f2010341610182"
    + "4006641c83076439b508f20101416102c023c101"
  (before, after) = (codes.parse_code("a/1/1/2"), codes.parse_code("a/1/3/1"))
  expect saved_row<Letter>(saved).latest == PlaceInRun { run: 1, before, after }
}
