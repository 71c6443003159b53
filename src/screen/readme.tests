// The example in README.md has to run as it's shown.
import ./reader { Screen, after_keys }

const readme: [u8] = embed "../../README.md"

test "README.md has the screen before a first catch, and the news after it" {
  picture = Screen.of(after_keys(1, "qqq")).text().lines().map(line => "    {line}")
  expect readme.contains(picture.map(line => copy line.trim_end()).join("\n"))

  news = Screen.of(after_keys(1, "qqqq")).news()
  expect news == "Snap! 1 grasshopper." and readme.contains(news)
}
