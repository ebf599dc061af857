const teams = """
  side,number,name,team
  h,9,Ada Okafor,Rovers
  h,00,Mei Tan,Rovers
  a,9,Zoë Brandt,United
  a, 1, Inês Costa, United
  """

fn expanded(caption: Str) -> Text { parse(teams).expand(caption) }

test "a shirt becomes its player" {
  expect expanded("#h9 beats #A1.") == "Ada Okafor (Rovers #9) beats Inês Costa (United #1)."
  expect expanded("—#a9—") == "—Zoë Brandt (United #9)—"
}

test "the side can be left out if only one team has that number" {
  expect expanded("#1") == "Inês Costa (United #1)"
  expect expanded("#9") fails :ambiguous("9")
}

test "a shirt that isn't in the roster is never guessed" {
  expect expanded("#00") == "Mei Tan (Rovers #00)"
  expect expanded("#0") fails :unknown("0")
  expect expanded("#h1") fails :unknown("h1")
  expect expanded("#h99") fails :unknown("h99")
  expect expanded("#h9x") fails :unknown("h9x")
}

test "a shirt that's listed twice is ambiguous" {
  expect parse("{teams}\nh,9,Bo Lund,Rovers").expand("#h9") fails :ambiguous("h9")
}

test "a row with no name can't be named, and doesn't leave its number to the other side" {
  roster = parse("{teams}\nh,1,{each("", " ", "\" \"", "\u{a0}")},Rovers\n,,,")
  expect roster.expand("#h1") fails :nameless("h1")
  expect roster.expand("#1") fails :ambiguous("1")
  expect roster.nameless_shirts() == ["h1"]
}

test "other uses of # are kept" {
  expect expanded("#final, the ##1 seed #") == "#final, the #1 seed #"
}

test "any text survives once each # is doubled" (caption: Text) {
  expect expanded(caption.replace("#", "##")) == caption
}
