// Undo's rule for one entry or choice, which was `before` until a reset made it `reset`. Whatever
// has been entered since the reset stays, and otherwise the old value comes back.
pub fn after_undo<T: Equal + Copy>(now: T, before: T, reset: T) -> T {
  if now == reset { before } else { now }
}
