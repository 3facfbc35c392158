// The width and height of each piece's picture, in millimeters.
fn measures(size: DiscSize) -> List<(Int, Int)> {
  pieces(size).map(it => (it.picture(size).width() / 1000, it.picture(size).height() / 1000))
}

test "a disc is whole up to 180 mm, in halves up to 240, and then in quarters" {
  expect measures(120) == [(120, 120)] and sheet_count(120) == 1
  expect measures(180) == [(180, 180)] and sheet_count(180) == 1
  expect measures(190) == List.filled(2, (100, 190)) and sheet_count(190) == 3
  expect measures(240) == List.filled(2, (125, 240)) and sheet_count(240) == 3
  expect measures(250) == List.filled(4, (130, 130)) and sheet_count(250) == 5
  expect measures(350) == List.filled(4, (180, 180)) and sheet_count(350) == 5
}
