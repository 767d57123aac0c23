// Patterns, each of which stands for the words that may be at one place of a phrase.
//
// A pattern is compiled to steps. A word is read once, from left to right, while keeping the set of
// steps that could come next. Nothing is ever tried again, so stars and brackets can't multiply the
// work. Choices share their steps for as long as they're alike, so that set stays small even where
// any of a long list could begin.
import ./transcript

pub table Fault | message: Str {
  unclosed      | "a ( has no ) after it"
  unopened      | "a ) has no ( before it"
  nested        | "round brackets can't be nested"
  empty_choice  | "a choice outside round brackets is empty"
  lone_escape   | "it ends in a lone \\"
}

pub data BadPattern { spelling: Text, fault: Fault }

// A position in the pattern, and the steps that it leads to.
type Step {
  literals: List<(Char, Size)> = [],  // Each by its own character, in order.
  by_any: List<Size> = [],            // By any character. A star's step is among its own.
  jumps: List<Size> = [],             // Without reading one.
  is_end: Bool = false,
}

inline fn Step.position_for(self, c: Char) -> Size {
  @literals.partition_point(literal => literal.0 < c)
}

inline fn Step.by_literal(self, c: Char) -> Size? {
  (wanted, to) = try @literals.get(@position_for(c))
  if wanted == c { to } else { none }
}

// Every choice begins at the first step.
pub type Pattern { steps: List<Step> }

// Fails with the first that's bad.
pub fn parse_all(spellings: [Str]) -> List<Pattern> { spellings.map(spelling => parse(spelling)) }

// The spelling is one word of a phrase. It's folded first, as the archive's words were.
pub fn parse(spelling: Str) -> Pattern {
  compile(transcript.word_key(spelling)) catch Fault(fault) { fail BadPattern { spelling, fault } }
}

fn compile(folded: Str) -> Pattern {
  var draft = Draft {}, at: Size = 0, is_escaped = false
  var opened: Size? = none  // The step before the ( that's open.
  var ends = List<Size>()   // Those of the choices since.
  for c in folded.chars {
    match c {
      _ if replace(edit is_escaped, false) => at = draft.step_for_literal(at, c)
      '\\' => is_escaped = true
      '*' => at = draft.step_for(:any_run(at))
      '?' => at = draft.step_for(:any_one(at))
      '(' if opened is not none => fail Fault.nested
      '(' => opened = at
      '|' => {
        if opened is none { draft.end_choice(at) } else { ends.push(at) }
        at = opened else 0
      }
      ')' => {
        if opened.take() is none { fail Fault.unopened }
        at = draft.step_for(:join(ends.take() + [at]))
      }
      else => at = draft.step_for_literal(at, c)
    }
  }

  if opened is not none { fail Fault.unclosed }
  if is_escaped { fail Fault.lone_escape }
  draft.end_choice(at)
  Pattern { steps: take draft.steps }
}

// A step's way in is fixed when it's added, so choices that share it can't be mixed up.
type Draft { steps: List<Step> = [Step {}], known: Map<Way, Size> = Map() }
type Way = any_one(from: Size) | any_run(from: Size) | join(ends: List<Size>)

// This and the next add the step, unless an earlier choice has.
fn Draft.step_for_literal(edit self, from: Size, c: Char) -> Size {
  if @steps[from].by_literal(c) is some(shared) { return shared }

  (to, position) = (@steps.size, @steps[from].position_for(c))
  @steps.push(Step {})
  @steps[from].literals.insert(position, (c, to))
  to
}

fn Draft.step_for(edit self, take way: Way) -> Size {
  if @known.get(way) is some(shared) { return shared }

  to = @steps.size
  @steps.push(Step {})
  match way {
    :any_one(from) => @steps[from].by_any.push(to)
    :any_run(from) => {
      @steps[from].jumps.push(to)
      @steps[to].by_any.push(to)
    }
    :join(ends) => for from in ends { @steps[from].jumps.push(to) }
  }

  @known[way] = to
  to
}

fn Draft.end_choice(edit self, at: Size) {
  if at == 0 { fail Fault.empty_choice }
  @steps[at].is_end = true
}

// The punctuation that may be dropped from a word's start and its end.
fn is_mark(c: Char) -> Bool { ".,;:!?/()[]\"'‘’“”«»·¶".chars.any(mark => mark == c) }

// All that matters of the part of a word that has been read.
data State {
  next: List<Size>,    // The steps that could come next.
  is_all_marks: Bool,  // So the pattern could still begin here.
  fits: Bool,          // Whether the word would fit if it ended here.
}

fn Pattern.start(self, edit is_seen: [Bool]) -> State {
  State { next: @reach([0], edit is_seen), is_all_marks: true, fits: false }
}

fn Pattern.after(self, state: State, c: Char, edit is_seen: [Bool]) -> State {
  var moved = List<Size>()
  moved.reserve(2 * state.next.size + 2)
  for at in state.next {
    step = @steps[at]
    for to in step.by_any { moved.push(to) }
    if step.by_literal(c) is some(to) { moved.push(to) }
  }

  // This comes before beginning again, so the part that fits has at least one character.
  var next = @reach(moved, edit is_seen)
  fits = next.any(at => @steps[at].is_end) or (state.fits and is_mark(c))
  is_all_marks = state.is_all_marks and is_mark(c)
  if is_all_marks { next = @reach(next + [0], edit is_seen) }

  // A step that reads nothing would only make states differ that needn't.
  next.retain(at => not (@steps[at].literals.is_empty() and @steps[at].by_any.is_empty()))
  State { next, is_all_marks, fits }
}

// Returns these steps, and those that they lead to without reading a character, each once.
// `is_seen` is scratch space, which is false for every step before and after.
fn Pattern.reach(self, take from: List<Size>, edit is_seen: [Bool]) -> List<Size> {
  var reached = from, done = 0
  reached.retain(at => not replace(edit is_seen[at], true))
  while done < reached.size {
    for to in @steps[reached[done]].jumps {
      if not replace(edit is_seen[to], true) { reached.push(to) }
    }

    done += 1
  }

  for at in reached { is_seen[at] = false }
  reached
}

// Tries a pattern on one word after another. It numbers the states that it meets, and remembers
// where each character led from each, so that most characters take a single lookup.
pub type Matcher {
  pattern: read Pattern,
  capacity: Size,
  used: Size = 0,       // Like the capacity, it's roughly how many numbers are remembered.
  unlearned: Size = 0,  // How many moves it has had no room for.
  is_seen: List<Bool>,
  states: List<State> = [],
  numbers: Map<State, u32> = Map(),
  ascii_moves: List<u32> = [],  // By state and then by character.
  other_moves: Map<(u32, Char), u32> = Map(),
}

// The numbers of the state from which no word can fit and of the first state, then that of the
// latest state for which there was no room, and then one that no state has.
const hopeless: u32 = 0
const beginning: u32 = 1
const passing: u32 = 2
const unknown = u32.max_value()

// Some patterns have millions of states, so it only remembers as many as fit its capacity.
pub fn Matcher.new(pattern: Pattern, capacity: Size = 1 << 21) -> Matcher {
  var matcher = Matcher { pattern, capacity, is_seen: List.filled(pattern.steps.size, false) }
  nothing = State { next: [], is_all_marks: false, fits: false }
  _ = matcher.number_of(nothing)                              // This is `hopeless`.
  _ = matcher.number_of(pattern.start(edit matcher.is_seen))  // This is `beginning`.

  // This is `passing`. It stands for one state after another, so it's left out of `numbers`, and
  // its moves stay unknown.
  matcher.states.push(nothing)
  matcher.ascii_moves.grow_by(128, unknown)
  matcher
}

fn Matcher.number_of(edit self, take state: State) -> u32 {
  if @numbers.get(state) is some(known) { return known }

  number = u32(@states.size)
  @used += 128 + 2 * state.next.size
  @ascii_moves.grow_by(128, unknown)
  @numbers[state] = number
  @states.push(state)
  number
}

// Whether the pattern fits the folded word, or what's left once some marks are dropped from its
// ends.
pub inline fn Matcher.fits(edit self, word: Str) -> Bool {
  state = @state_after(word)
  @states[state].fits
}

// If this is false, the pattern fits no word that begins so.
pub fn Matcher.may_fit(edit self, prefix: Str) -> Bool { @state_after(prefix) != hopeless }

inline fn Matcher.state_after(edit self, text: Str) -> u32 {
  var state = beginning
  for c in text.chars {
    known = if Int(c) < 128 {
      @ascii_moves[128 * Int(state) + Int(c)]
    } else {
      @other_moves.get((state, c)) else unknown
    }

    state = if known != unknown { known } else { @learn_move(state, c) }
    if state == hopeless { break }
  }

  state
}

fn Matcher.learn_move(edit self, from: u32, c: Char) -> u32 {
  var state = @pattern.after(@states[from], c, edit @is_seen)
  if @used > @capacity or from == passing { return @pass_through(state) }

  state.next.sort()  // So the same steps get the same number.
  to = @number_of(state)
  if Int(c) < 128 {
    @ascii_moves[128 * Int(from) + Int(c)] = to
  } else {
    @other_moves[(from, c)] = to
    @used += 4
  }

  to
}

// Remembering a state costs far more than working it out, which is wasted if it never comes again.
// So once it's full, it goes without for a good while. Then it forgets them all, since the words
// will have moved on.
fn Matcher.pass_through(edit self, take state: State) -> u32 {
  @unlearned += 1
  if @unlearned > @capacity / 8 { self = Matcher.new(@pattern, @capacity) }
  if state == @states[hopeless] { return hopeless }
  @states[passing] = state
  passing
}
