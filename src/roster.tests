const teams = """
  side,number,name,team
  h,9,Ada Okafor,Rovers
  h,00,Mei Tan,Rovers
  a,9,Zoë Brandt,United
  a, 1, Inês Costa, United
  """

fn expanded(caption: Str) -> Text { parse(teams).expand(caption) }

test "a shirt becomes its player" {
  expect expanded("#h9 beats #A1.") == "Ada Okafor (Rovers #9) beats Inês Costa (United #1)."
  expect expanded("—#a9—") == "—Zoë Brandt (United #9)—"
}

test "the side can be left out if only one team has that number" {
  expect expanded("#1") == "Inês Costa (United #1)"
  expect expanded("#9") fails :ambiguous("9")
}

test "a shirt that isn't in the roster is never guessed" {
  expect expanded("#00") == "Mei Tan (Rovers #00)"
  expect expanded("#0") fails :unknown("0")
  expect expanded("#h1") fails :unknown("h1")
  expect expanded("#h99") fails :unknown("h99")
  expect expanded("#h9x") fails :unknown("h9x")
}

test "a shirt that's listed twice is ambiguous" {
  expect parse("{teams}\nh,9,Bo Lund,Rovers").expand("#h9") fails :ambiguous("h9")
}

test "a row with no name can't be named, and doesn't leave its number to the other side" {
  roster = parse("{teams}\nh,1,{each("", " ", "\" \"", "\u{a0}")},Rovers\n,,,")
  expect roster.expand("#h1") fails :nameless("h1")
  expect roster.expand("#1") fails :ambiguous("1")
  expect roster.nameless_shirts() == ["h1"]
}

table Space  | text: Str {
  plain      | " "
  tab        | "\t"
  no_break   | "\u{a0}"
  narrow     | "\u{202f}"
  wide       | "\u{3000}"
  zero_width | "\u{200b}"
  order_mark | "\u{feff}"
}

test "no space around a cell changes the roster" (spaces: List<Space>, at: u8) {
  var rows: List<List<Text>> = [["side", "number", "name", "team"], ["h", "9", "Ada O", "Rovers"]]
  plain = parse(rows.map(row => row.join(",")).join("\n"))

  gap = spaces.map(space => space.text).join("")
  (row, column) = (at / 4 % 2, at % 4)
  rows[row][column] = "{gap}{rows[row][column]}{gap}"
  if row > 0 and each(false, true) { rows[row][column] = "{gap}\"{rows[row][column]}\"{gap}" }
  expect parse(rows.map(cells => cells.join(",")).join("\r\n")) == plain
}

test "a quoted cell keeps the spaces inside it" {
  expect parse(teams + "\n" + `h,7,"Lund, Bo ""Ace"" Jr",Rovers`).expand("#7")
    == `Lund, Bo "Ace" Jr (Rovers #7)`
}

table Number  | digits: Str | padded: Str | wide: Str {
  zero        | "0"         | "0"         | "０"
  double_zero | "00"        | "00"        | "００"
  nine        | "9"         | "009"       | "９"
  ninety      | "90"        | "090"       | "９０"
}

test "however two rows are written, digits alone name neither if they have one number" (
  before: Text,
  after: Text,
) {
  (home, away) = (each(Number.all), each(Number.all))
  marks = [before, after].map(
    text => unicode.split_where(text, char => unicode.is_digit(char) or char == '"').join("")
  )
  written = marks.join(each(home.digits, home.padded, home.wide))
  shirt = each(away.digits, away.padded)
  roster = parse("side,number,name,team\nh,\"{written}\",Ada,Rovers\na,{shirt},Mei,United")

  if trim(written) == "a{shirt}" {
    expect roster.expand("#a{shirt}") fails :ambiguous(_)
  } else {
    expect roster.expand("#a{shirt}") == "Mei (United #{shirt})"
  }

  if home == away {
    expect roster.expand("#{shirt}") fails :ambiguous(_)
  } else {
    expect roster.expand("#{shirt}") == "Mei (United #{shirt})"
  }
}

test "a number that's written another way isn't guessed, even if only one row has it" {
  roster = parse("side,number,name,team\nh,{each("09", "#9", "9 (c)")},Ada,Rovers")
  expect roster.expand(each("#9", "#h9")) fails :unknown(_)
}

test "other uses of # are kept" {
  expect expanded("#final, the ##1 seed #") == "#final, the #1 seed #"
}

test "any text survives once each # is doubled" (caption: Text) {
  expect expanded(caption.replace("#", "##")) == caption
}
