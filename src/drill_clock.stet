// The drill's own time, in whole seconds. Tasks that run together each get one turn a second, in a
// fixed order, and the next second begins only when all of them are waiting for it. So a drill has
// the same timeline on any machine, however busy that is.
import tasks

const turn_changed = tasks.Notify.new()

pub shared port DrillClock = Turns {
  now,
  next_second_at,
  task_count,
  begin,
  current,
  is_supervised,
  lend_turn,
  end_turn,
  next_second,
}

pub type Speed = Int where it >= 1

// Plays a drill so that `speed` of its seconds pass in each real one.
pub data Pace { speed: Speed, began_at: MonotonicTime }

pub type Turns {
  pace: Pace?,  // none to run as fast as possible
  second: Size = 0,
  due: Deque<Int> = Deque(),      // the task whose turn it is, and then the rest of this second's
  early: List<Int> = [],          // the tasks that are waiting for the next second
  late: List<Int> = [],           // and those that will go after them in it
  standing_by: Set<Int> = Set(),  // the tasks that get no turn until they're called
  supervisor: Int? = none,        // none once it has ended
}

// When a task wants its next turn. An early or a late one is in the next second.
type NextTurn = early | late | when_called | finished

pub fn Turns.new(pace: Pace? = none) -> Turns { Turns { pace } }

fn Turns.now(self) -> Size { @second }

// This counts from the drill's beginning, so that late wakings don't add up.
fn Turns.next_second_at(self) -> MonotonicTime? {
  pace = try @pace
  pace.began_at + Duration.from_seconds(@second + 1) / pace.speed
}

// This leaves out the tasks that are standing by.
fn Turns.task_count(self) -> Size { @due.size + @early.size + @late.size }

// Lines up `count` tasks, and then their supervisor.
fn Turns.begin(edit self, count: Size) {
  require @task_count() == 0

  @supervisor = count
  for task in 0..=count { @due.push_back(task) }
}

fn Turns.current(self) -> Int? { @due.first() }

fn Turns.is_supervised(self) -> Bool { @supervisor is not none }

// Puts a task that's standing by ahead of the current one, and returns the current one's number.
fn Turns.lend_turn(edit self, task: Int) -> Int {
  lender = @current() else panic("only a task that has the turn can lend it")
  if not @standing_by.swap_remove(task) { panic("only a task that's standing by can be called") }
  @due.push_front(task)
  lender
}

// Ends the current task's turn, and returns its number.
fn Turns.end_turn(edit self, next: NextTurn) -> Int {
  task = @due.pop_front() else panic("only a task that has the turn can end it")
  match next {
    :early if task != @supervisor => @early.push(task)
    :early | :late => @late.push(task)
    :when_called => _ = @standing_by.add(task)
    :finished if task == @supervisor => {
      @supervisor = none
      for idle in @standing_by { @due.push_back(idle) }
      @standing_by.clear()
    }
    :finished => {}
  }

  task
}

fn Turns.next_second(edit self) {
  @second += 1
  for task in @early { @due.push_back(task) }
  for task in @late { @due.push_back(task) }
  @early.clear()
  @late.clear()
}

// Returns how many seconds the drill has been going.
pub fn now() -> Size { DrillClock.now() }

// Runs `count` tasks of `work`, numbered from 0, and `supervise`, until all have ended. In each
// second, `supervise` has the last turn. Calls of this can't be nested.
pub fn together(count: Size, work: concurrent fn(Int), supervise: fn()) {
  DrillClock.begin(count)
  _ = tasks.all(
    () => take_part(count, supervise),
    () => tasks.each_index(count, task => take_part(task, () => work(task))),
  )
}

fn take_part(task: Int, work: fn()) {
  wait_for_turn(task)
  work()
  _ = DrillClock.end_turn(:finished)
  hand_over()
}

// Returns whether all the other tasks that were started with this one have ended or stand by.
pub fn is_alone() -> Bool { DrillClock.task_count() == 1 }

// Waits for the next second. Only a task that `together` started may call this.
pub fn tick() { wait_for_next_turn(:early) }

// Like `tick`, but this task then goes after those that called `tick`, and so sees what they did.
pub fn tick_late() { wait_for_next_turn(:late) }

// Takes no more turns until this task is called. Returns false if the supervisor has ended instead.
pub fn stand_by() -> Bool {
  if DrillClock.is_supervised() { wait_for_next_turn(:when_called) }
  DrillClock.is_supervised()
}

// Gives a task that's standing by a turn at once, and returns when that turn is over, in the same
// second. In later seconds, tasks that go on to `tick` keep the order in which they were called.
pub fn call(task: Int) {
  caller = DrillClock.lend_turn(task)
  hand_over()
  wait_for_turn(caller)
}

fn wait_for_next_turn(next: NextTurn) {
  task = DrillClock.end_turn(next)
  hand_over()
  wait_for_turn(task)
}

pub fn sleep(seconds: Size) {
  claim if succeeds { tick.calls.size == seconds }

  for _ in 0..seconds { tick() }
}

fn hand_over() {
  if DrillClock.task_count() == 0 { return }
  if DrillClock.current() is none {
    if DrillClock.next_second_at() is some(due) { sleep_until(due) }
    DrillClock.next_second()
  }

  task = DrillClock.current() else panic("a task that hasn't ended is due in every second")
  turn_changed.derive(task).wake_all()
}

fn sleep_until(due: MonotonicTime) {
  left = due - Clock.monotonic()
  if left > 0s and tasks.sleep(left) is not :woke { panic("nothing cancels a drill") }
}

fn wait_for_turn(task: Int) {
  has_turn = turn_changed.derive(task).wait_until(forever, () => DrillClock.current() == task)
  if not has_turn { panic("nothing cancels a drill") }
}

// For a time in the timeline, such as 1:05 or 61:00.
pub fn minutes_and_seconds(seconds: Size) -> Text { "{seconds / 60}:{(seconds % 60).zero_pad(2)}" }
