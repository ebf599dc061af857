// The sides of a race can't fail, so a call that's made in one returns its failure as a value.

pub type Outcome<T, E> = done(T) | failed(E)

pub fn outcome_of<T: Owned, E: Owned>(work: fn() -> T fails E) -> Outcome<T, E> {
  :done(work()) catch e { :failed(e) }
}

pub fn value_of<T: Owned, E: Owned>(take outcome: Outcome<T, E>) -> T fails E {
  match take outcome {
    :done(value) => value
    :failed(e) => fail e
  }
}
