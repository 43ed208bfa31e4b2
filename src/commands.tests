test "moves may be words or letters, in either case" {
  expect parse(each("east east grab", "eeg", "  E e\tGRAB ", "ee g"))
    == :play([:go(:east), :go(:east), :grab], false)
  expect parse(each("north south west release pass", "nswrp"))
    == :play([:go(:north), :go(:south), :go(:west), :release], true)
}

expect parse(each("pass", "p")) == :play([], true)
expect parse(each("", "  ", "look")) == :look
expect parse(each("help", "?")) == :help
expect parse("hint") == :hint
expect parse(each("quit", "Q")) == :quit
expect parse(each("eex", "e hint", "3e", "é")) fails BadLine.unknown_word
expect parse(each("pass e", "pp")) fails BadLine.after_pass
