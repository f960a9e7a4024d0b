// The codes of one kind that a deal covers. A deal for WORLD also covers countries that nobody has
// listed yet, so a scope can be everything but a few codes.

pub type Scope = only(Set<Text>) | all_but(Set<Text>)

pub fn nothing() -> Scope { :only(Set()) }
pub fn everything() -> Scope { :all_but(Set()) }

// `clashes` spends most of its time here, so this and `Field.has` are inlined.
pub inline fn Scope.has(self, code: Str) -> Bool {
  match self {
    :only(codes) => codes.has(code)
    :all_but(codes) => not codes.has(code)
  }
}

// Returns the covered codes, taking "everything" to be `listed`.
pub fn Scope.spell_out(self, listed: [Text]) -> Set<Text> {
  match self {
    :only(codes) => codes
    :all_but(codes) => Set.of(listed).difference(codes)
  }
}

pub fn Scope.union(take self, other: Scope) -> Scope {
  claim every code: Text {
    result.has(code) == ((old self).has(code) or other.has(code))
  }

  match take self {
    :only(ours) => match other {
      :only(theirs) => :only(ours.union(theirs))
      :all_but(theirs) => :all_but(theirs.difference(ours))
    }
    :all_but(ours) => match other {
      :only(theirs) => :all_but(ours.difference(theirs))
      :all_but(theirs) => :all_but(ours.intersection(theirs))
    }
  }
}

pub fn Scope.without(self, other: Scope) -> Scope {
  claim every code: Text { result.has(code) == (@has(code) and not other.has(code)) }

  match (self, other) {
    (:only(ours), :only(theirs)) => :only(ours.difference(theirs))
    (:only(ours), :all_but(theirs)) => :only(ours.intersection(theirs))
    (:all_but(ours), :only(theirs)) => :all_but(ours.union(theirs))
    (:all_but(ours), :all_but(theirs)) => :only(theirs.difference(ours))
  }
}
