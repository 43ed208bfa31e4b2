test "moves may be words or letters, in either case" {
  expect parse(each("east east grab", "eeg", "  E e\tGRAB ", "ee g"))
    == :play([:go(:east), :go(:east), :grab], false)
  expect parse(each("north south west release pass", "nswrp"))
    == :play([:go(:north), :go(:south), :go(:west), :release], true)
}

expect parse(each("pass", "p")) == :play([], true)
expect parse(each("", "  ", "look")) == :look
expect parse(each("help", "?")) == :help
expect parse("hint") == :hint
expect parse(each("quit", "Q")) == :quit
expect parse(each("eex", "e hint", "3e", "é")) fails BadLine.unknown_word
expect parse(each("pass e", "pp")) fails BadLine.after_pass

test "unhooking takes a count of one or two digits" {
  count = each("0", "2", "07", "12", "99")
  move = Move.unhook(count.to_int() else panic("it's a number"))
  expect parse(each("unhook {count}", "U \t{count}", "u{count}")) == :play([move], false)
  expect parse(each("eu{count}wp", "e u {count} w p", "east unhook {count} wp"))
    == :play([:go(:east), move, :go(:west)], true)
}

expect parse("u1u2") == :play([:unhook(1), :unhook(2)], false)

expect parse(
  each("u", "ngw unhook", "u e", "u 123", "u -1", "u +1", "u 2w", "unhook two", "u é")
) fails BadLine.no_count

expect parse(
  each("up", "undo", "eu", "uu1", "u123", "unhook2", "u1 2", "ué")
) fails BadLine.unknown_word

expect parse(each("pu1", "p u 1")) fails BadLine.after_pass
