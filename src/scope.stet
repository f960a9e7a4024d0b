// The codes of one kind that a deal covers. A deal for WORLD also covers countries that nobody has
// listed yet, so a scope can be everything but a few codes.

pub type Scope = only(Set<Text>) | all_but(Set<Text>)

pub fn nothing() -> Scope { :only(Set()) }
pub fn everything() -> Scope { :all_but(Set()) }

pub fn Scope.has(self, code: Str) -> Bool {
  match self {
    :only(codes) => codes.has(code)
    :all_but(codes) => not codes.has(code)
  }
}

// Returns the covered codes, taking "everything" to be `listed`.
pub fn Scope.spell_out(self, listed: [Text]) -> Set<Text> {
  match self {
    :only(codes) => codes
    :all_but(codes) => Set.of(listed).difference(codes)
  }
}

// Returns the covered codes that aren't in `listed`, taking "everything" to include `dropped`. It
// returns none if "everything" leaves out nothing that's listed, and so covers any successor too.
pub fn Scope.held_outside(self, listed: [Text], dropped: [Text]) -> List<Text> {
  match self {
    :only(codes) => codes.keys().filter(code => not listed.has(code))
    :all_but(codes) => {
      held = dropped.filter(code => not codes.has(code))
      if held.is_empty() or not listed.any(code => codes.has(code)) { [] } else { held.sorted() }
    }
  }
}

// Returns the codes that are left out of "everything", but aren't in `listed`. They're sorted.
pub fn Scope.excepted_outside(self, listed: [Text]) -> List<Text> {
  :all_but(codes) = self else return []
  codes.keys().filter(code => not listed.has(code)).sorted()
}

pub fn Scope.union(take self, other: Scope) -> Scope {
  claim every code: Text {
    result.has(code) == ((old self).has(code) or other.has(code))
  }

  match take self {
    :only(ours) => match other {
      :only(theirs) => :only(ours.union(theirs))
      :all_but(theirs) => :all_but(theirs.difference(ours))
    }
    :all_but(ours) => match other {
      :only(theirs) => :all_but(ours.difference(theirs))
      :all_but(theirs) => :all_but(ours.intersection(theirs))
    }
  }
}

pub fn Scope.intersection(self, other: Scope) -> Scope {
  claim every code: Text { result.has(code) == (@has(code) and other.has(code)) }

  @without(everything().without(other))
}

pub fn Scope.without(self, other: Scope) -> Scope {
  claim every code: Text { result.has(code) == (@has(code) and not other.has(code)) }

  match (self, other) {
    (:only(ours), :only(theirs)) => :only(ours.difference(theirs))
    (:only(ours), :all_but(theirs)) => :only(ours.intersection(theirs))
    (:all_but(ours), :only(theirs)) => :all_but(ours.union(theirs))
    (:all_but(ours), :all_but(theirs)) => :only(theirs.difference(ours))
  }
}
