// The route that's on the figure. A friend's is laid over the player's own, and doesn't replace it.
import ./route { Route }

pub type Slate { pub readonly own: Route, pub readonly borrowed: Route? = none }

pub fn Slate.new(own: Route) -> Slate { Slate { own } }

pub fn Slate.shown(self) -> Route { @borrowed else @own }

pub fn Slate.borrow(edit self, theirs: Route) {
  claim @shown() == theirs and @own == old @own

  @borrowed = if theirs == @own { none } else { theirs }
}

pub fn Slate.redraw(edit self, next: Route) {
  // A change is the player's own work, and anything less leaves their work alone.
  claim @shown() == next
  claim if next == old @shown() { identical(self, old self) } else { @own == next }

  if next != @shown() { self = Slate(next) }
}
