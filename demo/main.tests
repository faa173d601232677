test "every panel draws every command" {
  picture = gallery().text()
  for name in commands { expect picture.count(">{name}</text>") == panels.size }
  expect picture.count(">Airbrush</text>") == 2 and not picture.contains("no room")
}
