// Some countries write 1,000.5 and others 1.000,5.
test "however a length is written, it's never read as another" (cm: ApartCm, thousands: u8) {
  (point, separator) = each((".", ","), (",", "."))
  expect read_cm("{cm / 100}{point}{(cm % 100).zero_pad(2)}") == Int(cm)
  expect read_cm(typed_metres(cm).replace(".", point)) == Int(cm)

  metres = 1000 * Int(thousands) + cm / 100
  if read_cm(metres.with_commas().replace(",", separator)) is some(read) {
    expect read == 100 * metres
  }
}
