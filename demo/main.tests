import system { FakeStdout }

test "the demo prints each new name, or why there isn't one" {
  var stdout = FakeStdout.new()
  with Console = edit stdout { main() }
  expect stdout.out.utf8_lossy().lines() == [
    "Budget 2024.xlsx -> Budget 2024 copy.xlsx",
    "Budget 2024 copy.xlsx -> Budget 2024 copy 2.xlsx",
    "Kopie von Plan - Copie.txt -> Plan copy.txt",
    "Photo 2.jpg -> Photo copy.jpg",
    "Summer at the lake.mkv -> Summer at the la copy.mkv",
    "Summer at the lake.en.srt -> Summer at the la copy.en.srt",
    `can't name a copy of "Tools.a-much-longer-extension": `
      + "the limit leaves no room for a base beside the marker and the extension",
  ]
}
