import system { FakeStdout }

test "the demo prints a card for each sample" {
  var stdout = FakeStdout.new()
  with Console = edit stdout { main() }
  expect stdout.out.utf8_lossy() == """
    nǐhǎo (ni3hao3)
      spoken as níhǎo
    Xī'ān (Xi1'an1)
    nǚ'ér (nü3'er2)
    yìdiǎnr (yi4dianr3)
    wǒ de iPhone (wo3 de iPhone)
      couldn't read iPhone

    """
}
