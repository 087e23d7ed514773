test "a leaf that's ruled out is below the first bar, whatever the floor and the margin" {
  floor = each(F32(0), 1.0, F32.infinity())
  margin = each(F32(2), 1e12)
  expect first_bar(floor, scale_for(least_size), 255.0, margin) > ruled_out
}
