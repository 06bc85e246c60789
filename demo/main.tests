test "the picture is an SVG with a panel for each style, and one for two blows" {
  svg = picture(1)
  expect svg.starts_with("<svg ") and svg.ends_with("</svg>") and svg.count("<g ") == 4
  expect not svg.contains("NaN")
}
