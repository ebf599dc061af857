fn rating_of_a(contents: [u8]) -> Rating? { parse(contents).by_name.get("a.jpg") }

fn picked(stars: Stars, caption: Str) -> Rating { :pick(Pick { stars, caption }) }

test "a line has a file, its stars and a caption" {
  expect rating_of_a("a.jpg 5 #h9 scores, at last") == picked(5, "#h9 scores, at last")
  expect rating_of_a("\u{feff} A.JPG\t3\r\n\r\n") == picked(3, "")
}

test "a file's name may have spaces" {
  ratings = parse("IMG 1 (2).jpeg  4 not b.jpg")
  expect ratings.by_name == Map.of_pairs([("img 1 (2).jpeg", picked(4, "not b.jpg"))])
}

test "a later line replaces an earlier one, and may leave the caption as it was" {
  expect rating_of_a("a.jpg 5 Goal\na.jpg 4 Save") == picked(4, "Save")
  expect rating_of_a("a.jpg 5 Goal\na.jpg 4") == picked(4, "Goal")
}

test "mending the stars after a mistake doesn't wipe the caption" {
  expect rating_of_a("a.jpg 5 Goal\na.jpg five\na.jpg 4") == picked(4, "Goal")
}

test "a withdrawal wins wherever it is" {
  expect rating_of_a("a.jpg 5 Goal\na.jpg withdraw") == :withdraw
  expect rating_of_a("a.jpg Withdrawn Goal\na.jpg 5 Goal") == :withdraw
  expect rating_of_a(concat(["a.jpg withdraw In", [0xea], "s"])) == :withdraw
}

test "a mistake makes just its own picture unclear" {
  mistake = each("", "6", "-1", "4.5", "withdarw", "5 withdraw", "99999999999999999999")
  ratings = parse("a.jpg 5 Goal\na.jpg {mistake}\nb.jpg 3 Save")
  expect ratings.by_name.get("a.jpg") == :unclear(2)
  expect ratings.by_name.get("b.jpg") == picked(3, "Save")
}

test "a caption in another encoding is unclear" {
  expect rating_of_a(concat(["a.jpg 5 In", [0xea], "s"])) == :unclear(1)
}

test "a line that names no picture is listed" {
  expect parse("a.jpg 5\n\na withdraw").nameless_lines == [3]
}

test "lines that run together are listed, and a withdrawal at their start still counts" {
  ratings = parse("a.jpg withdraw blurredb.jpg 5 Save")
  expect ratings.run_on_lines == [1] and ratings.by_name["a.jpg"] is :withdraw
}

test "a line that only mentions another picture doesn't hold it" {
  line =
    each("ba.jpg withdraw ba.jpg is blurred", "ba.jpg 4 Withdrawn after a.jpg", "ba.jpg 5 withdraw")
  expect rating_of_a("a.jpg 5 Goal\nba.jpg 3\n{line}") == picked(5, "Goal")
}

test "no other text hides a withdrawal" (before: List<u8>, after: List<u8>) {
  expect rating_of_a(concat([before, "\na.jpg withdraw\n", after])) == :withdraw
}

table Filler | text: Str {
  space      | " "
  hard_space | "\u{a0}"
  colon      | ":"
  quote      | "\""
  dash       | "-"
  word       | "please"
}

fn filled(fillers: [Filler]) -> Text { fillers.map(filler => filler.text).join("") }

test "however a withdrawal is written, it stops its own picture and no other" (
  before: List<Filler>,
  between: List<Filler>,
  after: List<Filler>,
) {
  slip = each("A.jpg{filled(between)}withdraw", "{filled(before)}Withdraw{filled(between)}a.jpg")
  by_name = parse("a.jpg 5 Goal\nb.jpg 3 Save\n{slip}{filled(after)}").by_name
  expect by_name["a.jpg"] is not :pick(_) and by_name["b.jpg"] == picked(3, "Save")
}

table Mark   | text: Str {
  space      | " "
  tab        | "\t"
  hard_space | "\u{a0}"
  colon      | ":"
  comma      | ","
  period     | "."
  hyphen     | "-"
  dash       | "—"
  ellipsis   | "…"
}

// The names that the line stops, of some that are picked above it or by XMP.
fn stopped_by(line: Str, names: [Text]) -> List<Text> {
  picks = if each(true, false) { names.map(name => "{name} 5\n").join("") } else { "" }
  var ratings = parse(picks + line)
  for name in names { ratings.hold_if_mentioned(name) }

  names.filter(name => ratings.by_name.get(name) is some(:withdraw | :unclear(_)))
}

test "a withdrawal stops just the pictures that it names, and withdraws only its first" (
  mentions: List<(Mark, Bool)>,
  is_in_capitals: Bool,
) {
  names: List<Text> = ["goal.jpg", "img_1.jpg", "img_12.jpeg", "red card.jpg", "é.jpg", "12.jpg"]
  named = names[1..min(mentions.size + 1, names.size - 1)]
  var rest = ""
  for at, name in named {
    (mark, is_whole) = mentions[at]
    rest.add(mark.text + if is_whole { name[..] } else { name.cut('.').0 })
  }

  if is_in_capitals { rest = rest.upper_ascii() }
  expect stopped_by(each("withdraw {rest}", "{rest}, withdraw"), names) == named

  line = "goal.jpg withdraw {rest} and late.jpg"
  expect stopped_by(line, names) == names[..named.size + 1]
  expect parse(line).by_name.count((_, rating) => rating is :withdraw) == 1
  expect parse(line).crowded_lines == [1]
}

test "a withdrawal's reason holds back nothing, unless it names another JPEG" {
  reason = each("wrong player", "a mistake", "GOAL.JPG is a wrong one", "(goal.jpg)")
  expect stopped_by("goal.jpg withdraw {reason}", ["a.jpg", "goal.jpg", "wrong.jpg"])
    == ["goal.jpg"]
  expect parse("goal.jpg withdraw {reason}").crowded_lines == []
}

test "a withdrawal holds back another picture whose name ends with its own" {
  other = each("ba.jpg", "b-a.jpg", "copy of a.jpg")
  expect stopped_by("a.jpg withdraw {other}", ["a.jpg", other]).size == 2
}

test "a list of pictures before withdraw holds them all" {
  line = "a.jpg{each(", ", ",", "; ", "&", "+", "/")}b.jpg withdraw"
  expect stopped_by(line, ["a.jpg", "b.jpg", "c.jpg"]) == ["a.jpg", "b.jpg"]
  expect stopped_by("a.jpg.jpg withdraw", ["a.jpg"]) == []
}

test "only a line with the word withdraw holds a picture by part of its name" {
  expect stopped_by(each("b rush", "a.jpg five b", "a.jpg 5 b c.jpg 4"), ["b.jpg"]) == []
}

test "however it's written, a caption's first word can't be withdraw" (
  capitals: [Bool; 8],
  marks: List<Mark>,
) {
  var word = ""
  for at, letter in "withdraw".char_list() {
    word.add(if capitals[at] { "{letter}".upper_ascii() } else { "{letter}" })
  }

  rest = each("", "wrong player", "n after a foul", "al of a goal", "é")
  caption = "{word}{marks.map(mark => mark.text).join("")}{rest}"
  is_longer_word = marks.is_empty() and not rest.is_empty()
  expect rating_of_a("a.jpg 5 {caption}")
    == if is_longer_word { picked(5, caption) } else { :unclear(1) }
  expect rating_of_a("a.jpg 5 Asks to {caption}") is some(:pick(_))
}

test "a line that runs on from another is never taken for part of it" (caption: List<Filler>) {
  first = "a.jpg {each("5", "withdraw")}{filled(caption)}"
  second = "b.jpg {each("4", "4 Joy", "withdraw", "Withdrawn, blurred")}"
  by_name = parse("b.jpg 3 Save\n{first}{each("", "\r")}{second}").by_name
  expect by_name["a.jpg"] is not :pick(_) and by_name["b.jpg"] == :unclear(2)
}

table Spelling | file: Str  | name: Str {
  a_lower      | "a.jpg"    | "a.jpg"
  a_upper      | "A.JPG"    | "a.jpg"
  b            | "b 2.jpeg" | "b 2.jpeg"
}

type Line = rate(Stars) | caption(Stars, u8) | mistake | withdraw

test "a picture's rating comes from its own lines" (lines: List<(Spelling, Line)>) {
  text = lines.map(((spelling, line)) => match line {
    :rate(stars) => "{spelling.file} {stars}"
    :caption(stars, number) => "{spelling.file} {stars} Caption {number}"
    :mistake => "{spelling.file} five Typo"
    :withdraw => "{spelling.file} withdraw"
  })

  by_name = parse(text.join("\n")).by_name
  expect by_name.size == Set.of(lines.map(line => line.0.name)).size
  for name, rating in by_name {
    own = lines.filter(line => line.0.name == name).map(line => line.1)
    captions =
      own.filter_map(line => if line is :caption(_, number) { "Caption {number}" } else { none })
    if own.has(:withdraw) {
      expect rating is :withdraw
    } else if own.last() is some(:rate(stars) | :caption(stars, _)) {
      expect rating == picked(stars, captions.last() else "")
    } else {
      expect rating is :unclear(number)
        and lines.find_last_where(line => line.0.name == name) == number - 1
    }
  }
}

test "a rush is that one word in any capitals, and its first line counts" {
  ratings = parse("b.jpg rush\nA.JPG\tRush \r\nb.jpg RUSH")
  expect ratings == Ratings { rush_lines: Map.of_pairs([("b.jpg", 1), ("a.jpg", 2)]) }
}

test "rush after stars is a caption, and before another word is a mistake" {
  expect parse("a.jpg 5 rush\nb.jpg rush now")
    == Ratings { by_name: Map.of_pairs([("a.jpg", picked(5, "rush")), ("b.jpg", :unclear(2))]) }
}

test "a rush that runs on from another line doesn't become part of its caption" {
  ratings = parse("b.jpg 3 Save\na.jpg 5 Goal{each("", " ", "\r")}b.jpg Rush")
  expect ratings.run_on_lines == [2] and ratings.by_name["a.jpg"] == :unclear(2)
  expect rating_of_a("a.jpg 5 Fans in b.jpg rush on") == picked(5, "Fans in b.jpg rush on")
}

table Ending          | text: Str {
  stars               | " 4"
  caption             | " 5 Goal"
  mistake             | " five"
  withdrawal          | " withdraw"
  mistyped_withdrawal | ": withdraw"
  rush                | " rush"
}

test "wherever a rush stands, the other lines mean what they would without it" (
  lines: List<(Spelling, Ending)>,
) {
  written = lines.map(((spelling, ending)) => "{spelling.file}{ending.text}")
  blanked = written.map(line => if line.ends_with("rush") { "" } else { line[..] })
  expect Ratings { ..parse(written.join("\n")), rush_lines: Map() } == parse(blanked.join("\n"))
}
