// How a call ended, for one that has to be made early, but whose failure is reported later.
pub type Deferred<T, E> = done(T) | failed(E)

// Makes the call now, and holds back any failure.
pub fn defer<T, E>(call: fn() -> T fails E) -> Deferred<T, E> {
  value = call() catch e { return :failed(e) }
  :done(value)
}

// Returns what the call returned, or fails as it did.
pub fn Deferred.get<T, E>(take self) -> T fails E {
  match take self {
    :done(value) => value
    :failed(e) => fail e
  }
}
