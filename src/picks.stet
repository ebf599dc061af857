// Turns what XMP says into ratings, so that from there on all is as for a line of ratings.txt.
import ./catalog { Entry }
import ./intake { Look, Policy }
import ./ledger { Ledger }
import ./ratings { Pick, Rating, Stars }
import ./retagging

// Brings the ledger up to date, and returns what the photographer has to put right.
pub fn apply(edit ledger: Ledger, look: Look, policy: Policy) -> List<Text> {
  claim ledger.can_follow(old ledger)

  retagging.follow(edit ledger, look)
  intake.apply(edit ledger, merge(look, policy), policy)
}

fn merge(look: Look, policy: Policy) -> Look {
  var merged = copy look
  for name, entry in look.xmp {
    rating = rating_for(look.ratings.by_name.get(name), entry, policy) else continue
    merged.ratings.by_name[name] = rating
  }

  merged
}

// Returns none if the line, or the lack of one, stands.
fn rating_for(line: Rating?, entry: Entry, policy: Policy) -> Rating? {
  if line is some(:withdraw | :unclear(_)) { return none }

  typed: Pick? = if line is some(:pick(pick)) { pick } else { none }
  is_whole_line = typed is some(pick) and not pick.caption.is_empty()
  reading = entry.reading()
  if reading.flaw is some(flaw) and not is_whole_line { return :held(flaw) }

  if reading.tags.stars == -1 {
    is_picked = typed is some(pick) and pick.stars >= policy.min_stars
    return if is_picked { :held("it's rejected, so its line can't send it") } else { none }
  }

  if is_whole_line { return none }

  stars = try (typed?.stars else Stars.of(try reading.tags.stars))
  caption = reading.tags.caption else ""
  if ratings.reads_as_withdrawal(caption) {
    return :held("its caption begins with withdraw, so reword it or reject the picture")
  }

  :pick(Pick { stars, caption })
}
