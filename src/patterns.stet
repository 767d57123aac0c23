// Patterns, each of which stands for the words that may be at one place of a phrase.
//
// A pattern is compiled to steps. A word is read once, from left to right, while keeping the set of
// steps that could come next. Nothing is ever tried again, so stars and brackets can't multiply the
// work.
import ./transcript

pub table Fault | message: Str {
  unclosed      | "a ( has no ) after it"
  unopened      | "a ) has no ( before it"
  nested        | "round brackets can't be nested"
  empty_choice  | "a choice outside round brackets is empty"
  lone_escape   | "it ends in a lone \\"
}

pub data BadPattern { spelling: Text, fault: Fault }

type Step =
  | literal(Char)
  | any_one
  | any_run
  | jump(List<Size>)  // Goes on from each of these steps, and reads nothing.
  | end

// The first step jumps to each choice.
pub type Pattern { steps: List<Step> }

// Fails with the first that's bad.
pub fn parse_all(spellings: [Str]) -> List<Pattern> { spellings.map(spelling => parse(spelling)) }

// The spelling is one word of a phrase. It's folded first, as the archive's words were.
pub fn parse(spelling: Str) -> Pattern {
  compile(transcript.word_key(spelling)) catch Fault(fault) { fail BadPattern { spelling, fault } }
}

fn compile(folded: Str) -> Pattern {
  var steps: List<Step> = [:jump([])], starts: List<Size> = [1]
  var forks = List<Size>()  // The steps of the ( that's open, and of each | since.
  var is_escaped = false
  for c in folded.chars {
    match c {
      _ if replace(edit is_escaped, false) => steps.push(:literal(c))
      '\\' => is_escaped = true
      '*' => steps.push(:any_run)
      '?' => steps.push(:any_one)
      '(' if not forks.is_empty() => fail Fault.nested
      ')' if forks.is_empty() => fail Fault.unopened
      '|' if forks.is_empty() => {
        end_choice(edit steps, starts)
        starts.push(steps.size)
      }
      '(' | '|' => {
        forks.push(steps.size)
        steps.push(:jump([]))
      }
      ')' => close_brackets(edit steps, forks.take())
      else => steps.push(:literal(c))
    }
  }

  if not forks.is_empty() { fail Fault.unclosed }
  if is_escaped { fail Fault.lone_escape }
  end_choice(edit steps, starts)
  steps[0] = :jump(starts)
  Pattern { steps }
}

fn end_choice(edit steps: List<Step>, starts: [Size]) {
  if starts.last() == steps.size { fail Fault.empty_choice }
  steps.push(:end)
}

// The ( jumps to each choice, and each | jumps past the ).
fn close_brackets(edit steps: List<Step>, forks: [Size]) {
  past = steps.size
  steps[forks[0]] = :jump(forks.map(fork => fork + 1))
  for bar in forks[1..] { steps[bar] = :jump([past]) }
}

// The punctuation that may be dropped from a word's start and its end.
fn is_mark(c: Char) -> Bool { ".,;:!?/()[]\"'‘’“”«»·¶".chars.any(mark => mark == c) }

// All that matters of the part of a word that has been read.
data State {
  next: List<Size>,    // The steps that could come next, in order.
  is_all_marks: Bool,  // So the pattern could still begin here.
  fits: Bool,          // Whether the word would fit if it ended here.
}

fn Pattern.start(self) -> State { State { next: @reach([0]), is_all_marks: true, fits: false } }

fn Pattern.after(self, state: State, c: Char) -> State {
  var moved = List<Size>()
  for at in state.next {
    match @steps[at] {
      :literal(wanted) => if wanted == c { moved.push(at + 1) }
      :any_one => moved.push(at + 1)
      :any_run => moved.push(at)
      :jump(_) | :end => {}
    }
  }

  // This comes before beginning again, so the part that fits has at least one character.
  var next = @reach(moved)
  fits = next.any(at => @steps[at] is :end) or (state.fits and is_mark(c))
  is_all_marks = state.is_all_marks and is_mark(c)
  if is_all_marks { next = @reach(next + [0]) }
  State { next, is_all_marks, fits }
}

// Returns these steps, and those that they lead to without reading a character.
fn Pattern.reach(self, take from: List<Size>) -> List<Size> {
  var waiting = from, is_seen = List.filled(@steps.size, false), reached = List<Size>()
  while waiting.pop() is some(at) {
    if replace(edit is_seen[at], true) { continue }
    match @steps[at] {
      :jump(targets) => waiting.extend(targets)
      :any_run => {
        reached.push(at)
        waiting.push(at + 1)
      }
      :literal(_) | :any_one | :end => reached.push(at)
    }
  }

  reached.sort()
  reached
}

// Tries a pattern on one word after another. It numbers the states that it meets, and remembers
// where each character led from each, so that most characters take a single lookup.
pub type Matcher {
  pattern: read Pattern,
  capacity: Size,
  used: Size = 0,  // Like the capacity, it's roughly how many numbers are remembered.
  states: List<State> = [],
  numbers: Map<State, u32> = Map(),
  ascii_moves: List<u32> = [],  // By state and then by character.
  other_moves: Map<(u32, Char), u32> = Map(),
}

// The numbers of the state from which no word can fit and of the first state, and then one that no
// state has.
const hopeless: u32 = 0
const beginning: u32 = 1
const unknown = u32.max_value()

// Some patterns have millions of states, so it forgets them all whenever it's over its capacity.
pub fn Matcher.new(pattern: Pattern, capacity: Size = 1 << 21) -> Matcher {
  var matcher = Matcher { pattern, capacity }
  matcher.forget()
  matcher
}

fn Matcher.forget(edit self) {
  self = Matcher { pattern: @pattern, capacity: @capacity }
  _ = @number_of(State { next: [], is_all_marks: false, fits: false })
  _ = @number_of(@pattern.start())
}

fn Matcher.number_of(edit self, take state: State) -> u32 {
  if @numbers.get(state) is some(known) { return known }

  number = u32(@states.size)
  @used += 128 + 2 * state.next.size
  @ascii_moves.grow_by(128, unknown)
  @numbers[state] = number
  @states.push(state)
  number
}

// Whether the pattern fits the folded word, or what's left once some marks are dropped from its
// ends.
pub inline fn Matcher.fits(edit self, word: Str) -> Bool {
  state = @state_after(word)
  @states[state].fits
}

// If this is false, the pattern fits no word that begins so.
pub fn Matcher.may_fit(edit self, prefix: Str) -> Bool { @state_after(prefix) != hopeless }

inline fn Matcher.state_after(edit self, text: Str) -> u32 {
  var state = beginning
  for c in text.chars {
    known = if Int(c) < 128 {
      @ascii_moves[128 * Int(state) + Int(c)]
    } else {
      @other_moves.get((state, c)) else unknown
    }

    state = if known != unknown { known } else { @learn_move(state, c) }
    if state == hopeless { break }
  }

  state
}

fn Matcher.learn_move(edit self, from: u32, c: Char) -> u32 {
  state = @pattern.after(@states[from], c)
  if @used > @capacity {
    @forget()
    return @number_of(state)
  }

  to = @number_of(state)
  if Int(c) < 128 {
    @ascii_moves[128 * Int(from) + Int(c)] = to
  } else {
    @other_moves[(from, c)] = to
    @used += 4
  }

  to
}
