import ./wording/prose

test parse {
  "claim 3"            => :act(:tell(3, none))
  "3"                  => :act(:tell(3, none))
  "  Attack B with 12" => :act(:tell(12, 1))
  "attack 12 on b"     => :act(:tell(12, 1))
  "b 12"               => :act(:tell(12, 1))
  "concede AA"         => :act(:concede(26))
  "REST"               => :act(:rest)
  "sloth"              => :sum_up
  " Undo "             => :undo
}

test "a line that's unclear is refused, with an example if the verb is known" {
  expect parse(each("", "with", "dance", "clam 3", "é 3", "99999999999999999999")) fails :unknown
  expect parse(each("claim", "claim a", "claim 1 2")) fails :usage("claim 3")
  expect parse(each("attack a", "attack 1 2", "attack a b")) fails :usage("attack A with 3")
  expect parse("concede 2") fails :usage("concede B")
  expect parse("quit stalling") fails :usage("quit")
}

test "a letter reads back as it's printed" {
  for letter in 0..100 {
    expect parse("concede {prose.letter_name(letter)}") == :act(:concede(letter))
  }
}

test "figs is only a command in a season" {
  expect parse("Figs", is_season: true) == :figs
  expect parse("figs 3", is_season: true) fails :usage("figs")
  expect parse(each("figs", "figs 3")) fails :unknown
}

test "in a season, share may take one whole number" {
  expect parse("share", is_season: true) == :act(:offer_truce)
  expect parse("Share 5", is_season: true) == :act(:ask_for_figs(5))
  expect parse("share -5", is_season: true) == :act(:ask_for_figs(-5))
  unclear = each("x", "5 6", "5 figs", "2.5", "1e3", "-", "-+5", "99999999999999999999x")
  expect parse("share {unclear}", is_season: true) fails :usage("share 5")
  expect parse("share 5") fails :usage("share")
}

test "anything after undo gets its usage, even a filler" {
  line = "undo {each("2", "a 3", "undo", "with", "on")}"
  expect parse(line, is_season: each(false, true)) fails :usage("undo")
}
