import bytes
import codec

test "a letter that was saved before there was hand work was made by the machine" {
  stacking = Stacking { place: Place { tray: "t", position: 1 }, maker: :machine(3) }
  (saved, status) = each(
    (
      "83bf9ca4cd97f0830764a7667bc701e0e0c148b882369d2afa0382adc845dd41740102",
      Status.complete(stacking),
    ),
    (
      "83bf9ca4cd97f0830764a7667bc701e0e0c1650282369d2afa0382adc845dd41740102",
      Status.mailed(stacking),
    ),
  )
  row = codec.from_hex(saved) else panic("it's hex")
  expect bytes.read_row<Letter>(row)?.status == status
}
