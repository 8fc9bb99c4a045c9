test "a review gives stars, and five of them win" {
  var page = Page.new()
  write(edit page, 60)
  expect page.lines[1..3] == [
    "The week ends with a profit of 60 crowns: 2 stars out of 5.",
    "  **...  \"Things are done here, and some of them were asked for.\"",
  ]

  write(edit page, 200)
  expect page.lines.count(line => line.starts_with("You have won.")) == 1
}
