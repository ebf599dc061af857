// Brings the ledger up to date with a look at the folder. Each step has its own module, and this
// puts them in order.
import ./intake { Policy }
import ./ledger { Ledger }
import ./look { Look }
import ./picks
import ./ratings { name_of }
import ./rejects
import ./retagging
import ./rushes

// Returns what the photographer has to put right.
pub fn apply(edit ledger: Ledger, look: Look, policy: Policy) -> List<Text> {
  claim ledger.can_follow(old ledger)

  // Only a wanted picture is ever offered, and none that has a -1 anywhere is left wanted.
  claim every picture in ledger.pictures {
    if picture.wish is :send(_) { not rejects.covers(look, picture) }
  }

  // A picture is rushed just while its name has a `rush` line.
  claim every picture in ledger.pictures {
    picture.rush_line == look.ratings.rush_lines.get(name_of(picture.file))
  }

  claim rejects.take_back called
  claim before rejects.take_back(_, given) { identical(given, look) }
  claim intake.apply_ratings called
  claim before intake.apply_ratings(_, given, rules) {
    rules == policy
      and last picks.merge(seen, _, _) returned merged
      and identical(seen, look)
      and identical(given, merged)
  }

  retagging.follow(edit ledger, look)
  rejects.take_back(edit ledger, look)
  problems = intake.apply_ratings(edit ledger, picks.merge(look, ledger.pictures, policy), policy)
  for at in 0..ledger.pictures.size {
    invariant ledger.can_follow(old ledger)

    picture = ledger.pictures[at]
    ledger.note_xmp(at, picks.tags_to_keep(look, picture), rejects.is_disputed(look, picture))
  }

  reject_problems = rejects.hold(edit ledger, look)
  ledger.set_rush_lines(look.ratings.rush_lines)
  problems + reject_problems + rushes.problems(look, ledger.pictures)
}
