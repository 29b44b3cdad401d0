// A cave that a player has made, or has been sent.
import json { Json }
import unicode
import ./aim { Aim }
import ./flaw { flaw_in, is_sound }
import ./plan { Plan }
import ./progress { read_shots }
import ./round { Round }

pub type Name = Text where 1 <= it.char_count() <= 30

// The spaces around a name are no part of it.
pub fn name_from(text: Str) -> Name? { Name.of(unicode.trim(text)) }

pub type Carving {
  pub readonly name: Name,
  pub readonly plan: Plan,
  // The shots that set the par. A draft has none.
  pub readonly solution: List<Aim> = [],
  pub readonly is_received: Bool = false,
  // How many times the layout has changed. Beams and scores belong to one edition.
  pub readonly edition: u32 = 0,
}
  claim is_sound(@plan)
  claim @solution.is_empty() or is_solution(@plan, @solution)
  // Nothing changes a received cave.
  claim every method {
    if old @is_received { self == old self }
  }

// Whether the shots light every alcove, with the last and no sooner. A seed can't be flicked in a
// cave that's won.
pub fn is_solution(plan: Plan, shots: [Aim]) -> Bool {
  var round = Round(plan)
  for shot in shots {
    if not round.flick(shot) { return false }
    round.finish()
  }

  round.is_won()
}

// It's none if the plan is unsound.
pub fn Carving.draft(name: Name, plan: Plan) -> Carving? {
  claim (result is none) == (flaw_in(plan) is not none)
  claim if result is some(it) {
    it.name == name and it.plan == plan and it.solution.is_empty() and not it.is_received
  }

  if flaw_in(plan) is none { Carving { name, plan } } else { none }
}

pub fn Carving.is_improved_by(self, shots: [Aim]) -> Bool {
  not @is_received and (@solution.is_empty() or shots.size < @solution.size)
}

// The maker's first win sets the par, and only a shorter one replaces it.
pub fn Carving.record_win(edit self, shots: [Aim]) {
  spec is_best = old @solution.is_empty() or shots.size < old @solution.size
  claim @solution
    == if not @is_received and is_best and is_solution(@plan, shots) {
      shots
    } else {
      old @solution
    }

  claim @name == old @name and @plan == old @plan and @edition == old @edition

  if @is_improved_by(shots) and is_solution(@plan, shots) { @solution = shots.list() }
}

pub fn Carving.rename(edit self, name: Name) {
  claim @is_received or @name == name
  claim @plan == old @plan and @solution == old @solution and @edition == old @edition

  if not @is_received { @name = name }
}

// Takes the layout of a draft. If that's a change, this is a draft again too.
pub fn Carving.reshape(edit self, draft: Carving) {
  claim if @is_received or draft.plan == old @plan {
    self == old self
  } else {
    @plan == draft.plan and @solution.is_empty() and @edition != old @edition and @name == old @name
  }

  if @is_received or draft.plan == @plan { return }
  self = Carving { name: @name, plan: draft.plan, edition: @edition +% 1 }
}

// What's saved. It's checked again as it's read, since it may have been damaged.
data Unchecked { name: Text, plan: Plan, solution: List<Aim>, is_received: Bool, edition: u32 }
pub Unchecked is Json

pub Carving is StandIn {
  fn stand_in(self) -> Unchecked {
    Unchecked {
      name: @name,
      plan: @plan,
      solution: @solution,
      is_received: @is_received,
      edition: @edition,
    }
  }

  fn from_stand_in(take saved: Unchecked) -> Carving? { saved.checked() }
}

// Only an unsound layout loses the whole cave.
fn Unchecked.checked(self) -> Carving? {
  if flaw_in(@plan) is not none { return none }
  Carving {
    name: name_from(@name) else "Unnamed cave",
    plan: @plan,
    solution: if is_solution(@plan, @solution) { @solution } else { [] },
    is_received: @is_received,
    edition: @edition,
  }
}

// Reads a saved cave that has a field missing, or of the wrong kind.
pub fn Carving.salvage(saved: json.Node) -> Carving? {
  solution = read_shots(saved.at("solution"))
  Unchecked {
    name: saved.at("name").as_text() else "",
    plan: saved.at("plan").decode<Plan>() catch _ { return none },
    // A cave that has a par may be someone else's.
    is_received: saved.at("is_received").as_bool() else (not solution.is_empty()),
    solution,
    edition: saved.at("edition").decode<u32>() catch _ { 0 },
  }.checked()
}
