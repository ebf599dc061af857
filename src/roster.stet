// The teams' players, and the expansion of shirt numbers in a caption.
import csv

// `side` is the letters that a caption puts before the number, such as the h in #h9. A number is
// text, because 0 and 00 are different shirts.
data Player { side: Text, number: Text, name: Text, team: Text }
Player is csv.Csv

pub type Roster { players: List<Player> = [] }

pub type BadShirt = unknown(Text) | ambiguous(Text)

pub BadShirt is Shown {
  fn text(self) -> Text {
    match self {
      :unknown(shirt) => "the roster has no #{shirt}"
      :ambiguous(shirt) => "the roster has more than one #{shirt}"
    }
  }
}

pub fn Roster.empty() -> Roster { Roster {} }

pub fn parse(text: Str) -> Roster {
  Roster { players: csv.decode<Player>(text, ',', csv.RecordOptions { trim_cells: true }) }
}

fn Player.wears(self, shirt: Str) -> Bool {
  shirt == @number or shirt.equals_no_case_ascii("{@side}{@number}")
}

fn Roster.wearer(self, shirt: Str) -> Player {
  // A shirt is given a name only if exactly one player wears it.
  claim succeeds == (@players.count(player => player.wears(shirt)) == 1)
  claim if succeeds { result.wears(shirt) and @players.has(result) }

  wearers = @players.filter(player => player.wears(shirt))
  if wearers.size > 1 { fail BadShirt.ambiguous(shirt) }
  wearers.first() else fail BadShirt.unknown(shirt)
}

const word_bytes = ascii_set_where(byte => byte.is_letter() or byte.is_digit())

// Replaces each shirt, such as #h9 or #9, with its player. A word after # that has no digit is left
// alone, and ## stands for #.
pub fn Roster.expand(self, caption: Str) -> Text {
  var expanded = "", rest = caption
  loop {
    (before, after) = rest.cut('#')
    expanded.add(before)
    rest = after else return expanded

    word = rest[..rest.skip(0, word_bytes)]
    if word.bytes.any(byte => byte.is_digit()) {
      player = @wearer(word)
      expanded.add("{player.name} ({player.team} #{player.number})")
      rest = rest[word.size..]
    } else {
      expanded.add("#")
      rest = rest.trim_prefix("#")
    }
  }
}
