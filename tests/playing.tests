// The driver for random histories. It draws a program and the calls to make, and world.tests checks
// each call.
import random
import ./model { Action, Line, Program }
import ./numbered { Numbered }
import ./world { World }

// How large a history's programs may be, and how far on a query's usual reads go.
pub data Scale { max_queries: Int, input_count: Int, reach: Int }

pub const small = Scale { max_queries: 10, input_count: 4, reach: 3 }
pub const large = Scale { max_queries: 200, input_count: 20, reach: 8 }

// How long a history is, and what it does besides edits, ordinary requests and discards.
pub data Mix {
  steps: Int = 100,

  // Whether a step may also watch a key, stop watching one or refresh.
  watches: Bool = false,

  // Each of these comes before one step in so many, or never.
  forgets_one_in: Int? = none,
  changes_code_one_in: Int? = none,
  branches_one_in: Int? = none,
}

type Player<K: Numbered + Key + Copy + Owned, V: Numbered + Equal + Copy + Owned> {
  world: World<K, V>,
  rng: random.Rng,
  mix: Mix,
  scale: Scale,
}

// Takes a random program through a random history.
pub fn play<K: Numbered + Key + Copy + Owned, V: Numbered + Equal + Copy + Owned>(
  seed: u64,
  mix: Mix,
  scale: Scale,
  max_nesting: Int?,
) {
  var rng = random.new(seed)
  world = World<K, V>.new(random_program(edit rng, scale), max_nesting)
  var player = Player { world, rng, mix, scale }
  for _ in 0..mix.steps {
    if player.draws(mix.forgets_one_in) { player.forget() }
    if player.draws(mix.changes_code_one_in) { player.change_code() }
    if player.draws(mix.branches_one_in) { player.branch() }
    player.take_step()
  }
}

// Most reads are of later keys, so that programs range from no cycles to many.
fn random_program(edit rng: random.Rng, scale: Scale) -> Program {
  size = 2 + rng.below(scale.max_queries - 1)
  backward_reads = rng.below(5)
  List.filled_by(size, key => List.filled_by(1 + rng.below(6), _ => {
    condition: Int? = if rng.below(2) == 0 { rng.below(model.value_count) } else { none }
    is_anywhere = rng.below(scale.max_queries) < backward_reads
    other = if is_anywhere { rng.below(size) } else { key + 1 + rng.below(scale.reach) }
    action: Action = match rng.below(7) {
      0 => :report
      1 | 2 if other < size => :query(other)
      3 | 4 if other < size => :recover(other)
      else => :input(rng.below(scale.input_count))
    }

    Line { condition, action }
  }))
}

fn Player.draws(edit self, one_in: Int?) -> Bool { one_in is some(odds) and @rng.below(odds) == 0 }

fn Player.draw_query(edit self) -> Int { @rng.below(@world.program.size) }

fn Player.draw_input(edit self) -> Int { @rng.below(@scale.input_count) }

fn Player.take_step(edit self) {
  if @mix.watches { @make_any_call() } else { @make_ordinary_call() }
  @world.check_contents(@scale.input_count)
}

fn Player.make_ordinary_call(edit self) {
  match @rng.below(11) {
    0 => @world.change(@draw_input(), none)
    1..=3 => @world.change(@draw_input(), @rng.below(model.value_count))
    4..=6 => @world.ask(@draw_query())
    7 => @world.discard(1 + @rng.below(4))
    else => @world.ask_for_diagnostics(@draw_query())
  }
}

fn Player.make_any_call(edit self) {
  match @rng.below(16) {
    0 => @world.unwatch(@rng.choice(@world.watched) else 0)
    1 => @world.unwatch(@draw_query())
    2 | 3 => @world.watch(@draw_query())
    4..=6 => @world.refresh()
    else => @make_ordinary_call()
  }
}

// The keys may be none, repeated, or just past the program's last.
fn Player.forget(edit self) {
  count = @rng.below(4)
  keys = List.filled_by(count, _ => @rng.below(@world.program.size + 1))
  @world.forget(keys)
  @world.check_contents(@scale.input_count)
}

// Changes the evaluation function, or one line of its stored argument.
fn Player.change_code(edit self) {
  if @rng.below(2) == 0 {
    @world.is_backward = not @world.is_backward
  } else {
    key = @draw_query()
    line = @rng.below(@world.program[key].size)
    @world.program[key][line].action = :input(@draw_input())
  }
}

// Takes a few steps on a copy of the engine and on the original in turn, and goes on with either.
fn Player.branch(edit self) {
  var other = copy_of(@world)
  for _ in 0..10 {
    swap(edit @world, edit other)
    @take_step()
  }

  if @rng.below(2) == 0 { @world = other }
}

// A page's var, a server's shared state and an isolated task each need a value to be plain data.
fn copy_of<T: Copy + Owned>(value: T) -> T { value }
