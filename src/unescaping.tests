fn text_of(written: Str) -> Text { unescaped(written).utf8_lossy() }

test text_of {
  `a\u2588\u00e9\u00E9b`  => "a█ééb"
  `\u001b[m\u001B[m`      => "\u{1b}[m\u{1b}[m"
  `\\u2588 \\\u2588`      => `\u2588 \█`
  `\u005cu2588`           => `\u2588`
  `\"`                    => `"`
  `\n\r\n\u000a`          => `\n\r\n\u000a`
  `C:\users\run\t\U2588\` => `C:\users\run\t\U2588\`
  `\u+588 \u258g \u258`   => `\u+588 \u258g \u258`
  `\ud83d\ude00`          => "\u{fffd}"
  `\ude00\ud83d\u2588`    => "\u{fffd}\u{fffd}█"
}

test "each byte is traced back to where it was written" {
  expect origins(`a\u2588\\\nb`) == [0, 1, 1, 1, 7, 9, 10, 11, 12]
}
