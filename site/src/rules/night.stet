// One night's work: the world, the wombat, and what the wombat believes about the world.
import ./history { Cause, Event }
import ./motion { step_ms }
import ./pile { Landing, Side, top_of }
import ./rock { Rock }
import ./tally { Tally, mark_of }
import ./wombat { Wombat }
import ./world { World, summit }

// The night runs from nine until five.
pub const ms_per_minute = 200
pub const night_ms = 8 * 60 * ms_per_minute
pub const look_cost_ms = 30 * ms_per_minute

// How long it takes to turn round, and the least time that a look lasts.
pub const turn_ms = 250
pub const stare_ms = 2200

// How far above the remembered pile a cube is let go.
pub const clearance = 18.0

// The pile as the wombat remembers it, how many cubes it knows to have fallen, and the time of
// night when it last saw anything.
pub data Memory { cubes: List<Int> = [], fallen: Size = 0, as_of_ms: Int = 0 }

fn Memory.with_perfect_cube(take self) -> Memory {
  @cubes.push(top_of(@cubes))
  self
}

fn sight_of(world: World, as_of_ms: Int) -> Memory {
  Memory { cubes: world.pile.cubes, fallen: world.strays.size, as_of_ms }
}

// While it looks, `illusion` is what it would believe if it hadn't turned.
pub type Gaze = away | looking(illusion: Memory)

// What the player is holding down.
pub data Intent { shuffle: Side? = none, is_raising: Bool = false }

pub type Night {
  pub readonly world: World,
  pub readonly wombat: Wombat = Wombat(),
  pub readonly memory: Memory = Memory {},
  pub readonly gaze: Gaze = :looking(Memory {}),
  pub readonly ms_since_turn: Int = stare_ms,
  pub readonly elapsed_ms: Int = 0,
  pub readonly morning_ms: Int = 0,
  pub readonly looks: Int = 0,
  pub readonly last_landing: Landing? = none,
  pub readonly ms_since_landing: Int = 0,
  pub readonly tally: Tally = Tally {},
  pub readonly history: List<Event> = [],
}
  // Whenever the wombat faces the pile, what it believes is what's there.
  claim if @gaze is :looking(_) {
    @memory.cubes == @world.pile.cubes
      and @memory.fallen == @world.strays.size
      and @memory.as_of_ms == @elapsed_ms
  }
  // The wombat never underrates its pile, so aiming above the pink one clears the blue one.
  claim @world.pile.cubes.size <= @memory.cubes.size
  // It may be wrong about where its cubes are, but never about how many there are.
  claim @memory.cubes.size + @memory.fallen == @world.landed
  // The same goes for the illusion, even if a cube lands during the look.
  claim if @gaze is :looking(illusion) {
    @world.pile.cubes.size <= illusion.cubes.size
      and illusion.cubes.size + illusion.fallen == @world.landed
  }
  claim 0 <= @elapsed_ms <= night_ms
  // For anatomical reasons.
  claim if @wombat.is_raising { @gaze is :away }
  // The inspector waits for dawn, and for the last cube to land.
  claim if @morning_ms != 0 { @elapsed_ms == night_ms and @world.falling is none }
  // The history has every landing and every paid look once, and neither pile has changed since.
  claim @history.count(event => event.cause is :look) == @looks
  claim @history.size == @world.landed + @looks
  claim if @history.last() is some(event) {
    event.pile.cubes == @world.pile.cubes and event.believed == @memory.cubes
  }

pub fn Night.new(rock: Rock, weather_seconds: F64 = 0.0) -> Night {
  claim result.world.rock == rock and result.world.landed == 0 and result.elapsed_ms == 0
  claim result.tally.marks.is_empty() and result.history.is_empty()

  Night { world: World(rock, weather_seconds) }
}

pub fn Night.is_looking(self) -> Bool { @gaze is :looking(_) }
pub fn Night.has_begun(self) -> Bool { @elapsed_ms > 0 }
pub fn Night.is_dawn(self) -> Bool { @elapsed_ms == night_ms }
pub fn Night.can_look(self) -> Bool { not @is_looking() and not @is_dawn() }

// A cube that's in the air at dawn still gets to land.
pub fn Night.is_over(self) -> Bool { @is_dawn() and @world.falling is none }

// From when the first cube is let go until the night is over, there's work to lose.
pub fn Night.is_at_stake(self) -> Bool {
  @world.falling is not none or (@world.landed > 0 and not @is_dawn())
}

// What the wombat believes with its back turned, or would believe but for the present look.
pub fn Night.last_belief(self) -> read Memory {
  if @gaze is :looking(illusion) { illusion } else { @memory }
}

pub fn Night.look(edit self) {
  // Looking changes nothing that's real.
  claim identical(@world, old @world) and @tally == old @tally
  claim @is_at_stake() == (old @is_at_stake() and not @is_over())

  // It's allowed whenever the wombat's back is turned before dawn. It puts the memory right, and
  // costs half an hour, or whatever is left.
  claim if old @gaze is :away and old @elapsed_ms < night_ms {
    @gaze == :looking(old @memory)
      and @ms_since_turn == 0
      and @looks == old @looks + 1
      and @memory.cubes == @world.pile.cubes
      and @elapsed_ms == min(old @elapsed_ms + 30 * ms_per_minute, night_ms)
      and @elapsed_ms > old @elapsed_ms
  } else {
    identical(self, old self)
  }

  // It's kept for the inquest, with the time before its cost.
  claim if old @can_look() { records(self, old @history, :look, old @elapsed_ms) }

  if not @can_look() { return }
  turned_ms = @elapsed_ms
  @looks += 1
  @elapsed_ms = min(@elapsed_ms + look_cost_ms, night_ms)
  @gaze = :looking(@memory)
  @memory = sight_of(@world, @elapsed_ms)
  @ms_since_turn = 0
  @wombat.lower()
  @history.push(event_of(:look, turned_ms, @world, @memory))
}

fn event_of(cause: Cause, elapsed_ms: Int, world: World, memory: Memory) -> Event {
  Event { cause, elapsed_ms, pile: world.pile, believed: memory.cubes }
}

// Whether the history is `earlier` and then one event, which has both piles as they now are.
spec fn records(night: Night, earlier: [Event], cause: Cause, elapsed_ms: Int) -> Bool {
  night.history.last() is some(event)
    and night.history == earlier + [event]
    and event.cause == cause
    and event.elapsed_ms == elapsed_ms
    and event.pile == night.world.pile
    and event.believed == night.memory.cubes
}

// Lowers the rump, and drops a cube if it was all the way up. Returns whether one was dropped.
pub fn Night.release(edit self) -> Bool {
  // A cube has to fall before it counts, and none can be dropped after dawn.
  claim identical(@world.pile, old @world.pile) and identical(@memory, old @memory)
  claim if old @is_dawn() { identical(@world, old @world) }

  // A raised rump always gives a cube before dawn, from just where the rump is, and never while
  // the wombat looks.
  claim result == (old @wombat.is_ready() and old @world.falling is none and @elapsed_ms < night_ms)
  claim if result {
    @gaze is :away
      and @world.falling is some(cube)
      and identical((cube.x, cube.height), (old @wombat.rump_x(), old @wombat.rump_height()))
  } else {
    identical(@world, old @world)
  }

  claim @is_at_stake() == (result or old @is_at_stake())

  // It's no way to get a look, to end one, or to move the clock.
  claim @gaze == old @gaze and @ms_since_turn == old @ms_since_turn
  claim @elapsed_ms == old @elapsed_ms and @looks == old @looks
  claim @tally == old @tally and @history == old @history

  if @is_dawn() or not @wombat.is_ready() or @world.falling is not none {
    @wombat.lower()
    return false
  }

  @world.drop(@wombat.let_go())
  true
}

pub fn Night.step(edit self, intent: Intent) -> Landing? {
  // The world does just what it would have done with no wombat there to see it, or not to.
  claim identical((@world, result), left_alone(old @world))

  // Unseen, each cube is remembered as landing perfectly, and nothing else is learned.
  claim if old @gaze is :away {
    spec believed = old @memory.cubes
    @memory.cubes == if result is none { believed } else { believed + [believed.last() else 0] }
      and @memory.fallen == old @memory.fallen
      and @memory.as_of_ms == old @memory.as_of_ms
  }

  // A cube that lands during a look joins the illusion just as perfectly.
  claim if old @gaze is :looking(before) and @gaze is :looking(illusion) {
    illusion.cubes
      == if result is none { before.cubes } else { before.cubes + [before.cubes.last() else 0] }
  }

  claim @last_landing == if result is none { old @last_landing } else { result }

  // Each landing is kept for the inquest, and nothing that's been kept ever changes.
  claim if result is some(heard) {
    records(self, old @history, :landing(@world.landed, heard), old @elapsed_ms)
  } else {
    @history == old @history
  }

  // The tally hears every landing and nothing else, and empties just as the wombat turns away.
  claim if old @is_looking() and not @is_looking() {
    @tally.marks.is_empty()
  } else if result is some(heard) {
    @tally.marks == old @tally.marks + [mark_of(heard)]
  } else {
    @tally == old @tally
  }

  // A look can't be cut short, so the pink plate always has time to get back into register.
  claim if old @is_looking() and old @ms_since_turn + step_ms < stare_ms { @is_looking() }
  claim @ms_since_turn
    == if @is_looking() == old @is_looking() { old @ms_since_turn + step_ms } else { 0 }

  // No look is free, and the clock runs just while the wombat's back is turned.
  claim @looks == old @looks and (old @is_looking() or @gaze is :away)
  claim @elapsed_ms
    == if @gaze is :away { min(old @elapsed_ms + step_ms, night_ms) } else { old @elapsed_ms }

  claim @is_at_stake() == (old @is_at_stake() and not @is_over())

  // Once the night is over, nothing holds the inspector up, not even a look.
  claim if old @elapsed_ms == night_ms and old @world.falling is none {
    @morning_ms == old @morning_ms + step_ms
  }

  landing = @world.step()
  @ms_since_landing += step_ms
  if landing is some(heard) {
    @last_landing = landing
    @ms_since_landing = 0
    @tally.marks.push(mark_of(heard))
    match @gaze {
      :away => @memory = @memory.with_perfect_cube()
      :looking(illusion) => {
        @gaze = :looking(illusion.with_perfect_cube())
        @memory = sight_of(@world, @elapsed_ms)
      }
    }

    @history.push(event_of(:landing(@world.landed, heard), @elapsed_ms, @world, @memory))
  }

  if @is_over() { @morning_ms += step_ms }
  @act(if @is_dawn() { Intent {} } else { intent })
  landing
}

// What the world does in a step by itself. Only the claim above uses this.
fn left_alone(take world: World) -> (World, Landing?) {
  landing = world.step()
  (world, landing)
}

// The clock stands still during a look, which has been paid for in advance.
fn Night.act(edit self, intent: Intent) {
  @ms_since_turn += step_ms
  if @is_looking() and @ms_since_turn >= stare_ms and intent != Intent {} {
    @gaze = :away
    @ms_since_turn = 0
    @tally = Tally {}
  }

  if not @is_looking() { @elapsed_ms = min(@elapsed_ms + step_ms, night_ms) }

  can_move = not @is_looking() and @ms_since_turn >= turn_ms
  if not can_move or not intent.is_raising {
    @wombat.lower()
  } else if @world.falling is none {
    @wombat.raise(summit(@world.rock, @memory.cubes.size) + clearance)
  }

  @wombat.step(if can_move { intent.shuffle } else { none })
}
