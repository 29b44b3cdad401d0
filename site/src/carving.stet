// A cave that a player has made, or has been sent.
import unicode
import ./aim { Aim }
import ./flaw { flaw_in, is_sound, mirror_image_is_sound }
import ./plan { Plan, mirror_image_is_played_alike }
import ./round { Round }

pub type Name = Text where 1 <= it.char_count() <= 30

// The spaces around a name are no part of it.
pub fn name_from(text: Str) -> Name? { Name.of(unicode.trim(text)) }

pub type Carving {
  pub readonly name: Name,
  pub readonly plan: Plan,
  // The shots that set the par, as played. A draft has none.
  pub readonly solution: List<Aim> = [],
  pub readonly is_received: Bool = false,
  // This changes with the layout. Beams and scores belong to one edition.
  pub readonly edition: u32 = 0,
}
  claim is_sound(@plan)
  claim @solution.is_empty() or is_solution(@plan, @solution)
  // Nothing changes a received cave.
  claim every method {
    if old @is_received { self == old self }
  }

// Whether the shots light every alcove, with the last and no sooner. A seed can't be flicked in a
// cave that's won.
pub fn is_solution(plan: Plan, shots: [Aim]) -> Bool { is_won_by(Round(plan), shots) }

fn is_won_by(take round: Round, shots: [Aim]) -> Bool {
  for shot in shots {
    if not round.flick(shot) { return false }
    round.finish()
  }

  round.is_won()
}

// It's none if the plan is unsound.
pub fn Carving.draft(name: Name, plan: Plan) -> Carving? {
  claim (result is none) == (flaw_in(plan) is not none)
  claim if result is some(it) {
    it.name == name and it.plan == plan and it.solution.is_empty() and not it.is_received
  }

  if flaw_in(plan) is none { Carving { name, plan } } else { none }
}

// It's none if the plan is unsound, or the shots aren't a solution.
pub fn Carving.received(name: Name, plan: Plan, shots: [Aim]) -> Carving? {
  claim if result is some(it) {
    it.name == name and it.plan == plan and it.solution == shots and it.is_received
  }

  if shots.is_empty() or flaw_in(plan) is not none or not is_solution(plan, shots) { return none }
  Carving { name, plan, solution: shots.list(), is_received: true }
}

// A cave's mirror image, as its maker's own. It's played as the original is, so the same shots set
// its par. It's none if the plan is unsound.
pub fn Carving.mirror_of(name: Str, plan: Plan, solution: [Aim]) -> Carving? {
  claim (result is none) == (flaw_in(plan) is not none)
  claim if result is some(it) {
    it.plan == plan.mirrored()
      and it.solution == (if is_solution(plan, solution) { solution } else { [] })
      and not it.is_received
  }

  // This comes first, since an unsound plan may have numbers that are too large to turn round.
  if flaw_in(plan) is not none { return none }
  turned = plan.mirrored()
  proof mirror_image_is_played_alike(plan)
  proof mirror_image_is_sound(plan)
  var image = try Carving.draft(mirror_name(name), turned)
  image.record_win(solution)
  image
}

fn mirror_name(original: Str) -> Name {
  var name = "Mirror of "
  for letter in original.chars {
    if name.char_count() < 30 { name.push_char(letter) }
  }

  name_from(name) else panic("it starts with a word, and has been cut to fit")
}

pub fn Carving.is_draft(self) -> Bool { @solution.is_empty() }

pub fn Carving.matches(self, name: Str, plan: Plan, solution: [Aim]) -> Bool {
  @name == name and @plan == plan and @solution == solution
}

pub fn Carving.is_improved_by(self, shots: [Aim]) -> Bool {
  not @is_received and (@is_draft() or shots.size < @solution.size)
}

// The maker's first win sets the par, and only a shorter one replaces it.
pub fn Carving.record_win(edit self, shots: [Aim]) {
  spec is_best = old @solution.is_empty() or shots.size < old @solution.size
  claim @solution
    == if not @is_received and is_best and is_solution(@plan, shots) {
      shots
    } else {
      old @solution
    }

  claim @name == old @name and @plan == old @plan and @edition == old @edition

  if @is_improved_by(shots) and is_solution(@plan, shots) { @solution = shots.list() }
}

pub fn Carving.rename(edit self, name: Name) {
  claim @is_received or @name == name
  claim @plan == old @plan and @solution == old @solution and @edition == old @edition

  if not @is_received { @name = name }
}

// The page draws this at random. Otherwise a layout that couldn't be saved would have the same
// edition as one that's carved without knowing of it, and they'd get each other's beams.
pub type EditionStep = u32 where it > 0

// Takes the layout of a draft. If that's a change, this is a draft again too.
pub fn Carving.reshape(edit self, draft: Carving, step: EditionStep) {
  claim if @is_received or draft.plan == old @plan {
    self == old self
  } else {
    @plan == draft.plan and @solution.is_empty() and @edition != old @edition and @name == old @name
  }

  if @is_received or draft.plan == @plan { return }
  self = Carving { name: @name, plan: draft.plan, edition: @edition +% step }
}

// A carving as it's saved, which may have been damaged since.
pub data Unchecked { name: Text, plan: Plan, solution: List<Aim>, is_received: Bool, edition: u32 }

pub fn Carving.unchecked(self) -> Unchecked {
  Unchecked {
    name: @name,
    plan: @plan,
    solution: @solution,
    is_received: @is_received,
    edition: @edition,
  }
}

// Only an unsound layout loses the whole cave. This plays the par shots, so it isn't quick.
pub fn Unchecked.checked(self) -> Carving? {
  if flaw_in(@plan) is not none { return none }
  Carving {
    name: name_from(@name) else "Unnamed cave",
    plan: @plan,
    solution: if is_solution(@plan, @solution) { @solution } else { [] },
    is_received: @is_received,
    edition: @edition,
  }
}
