// Keeps track of pictures whose files a photo browser has rewritten.
import ./intake { Look }
import ./ledger { Ledger }
import ./ratings { name_of }

pub fn follow(edit ledger: Ledger, look: Look) {
  claim ledger.can_follow(old ledger)

  for at in 0..ledger.pictures.size {
    shot = look.shot_named(name_of(ledger.pictures[at].file)) else continue
    ledger.retag(at, shot)
  }
}
