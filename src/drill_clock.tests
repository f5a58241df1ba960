shared port Diary = Entries { add, all }

type Entries { seen: List<(Int, Int)> = [] }

fn Entries.add(edit self, second: Int, task: Int) { @seen.push((second, task)) }

fn Entries.all(self) -> List<(Int, Int)> { @seen }

with DrillClock = Turns(), Diary = Entries {}

test "tasks wait at the same time, and take turns in order however they're scheduled" {
  naps = [3, 1, 2]
  simulate(
    only: [],
    () => together(
      3,
      task => {
        for _ in 0..2 {
          sleep(naps[task])
          Diary.add(now(), task)
        }
      },
      () => {},
    ),
  )

  expect Diary.all() == [(1, 1), (2, 1), (2, 2), (3, 0), (4, 2), (6, 0)]
  expect now() == 6
}

test "late turns come after the others, in order, and the supervisor's is still last" {
  together(
    4,
    task => {
      if task % 2 == 0 { tick_late() } else { tick() }
      Diary.add(now(), task)
    },
    () => {
      tick()
      Diary.add(now(), 4)
    },
  )

  expect Diary.all() == [(1, 1), (1, 3), (1, 0), (1, 2), (1, 4)]
}

type Nap = Int where 0 <= it <= 100
type Naps = List<Nap> where it.size <= 4
type Sleepers = List<Naps> where it.size <= 5

test "a sleep lasts exactly its seconds, whatever the other tasks do" (sleepers: Sleepers) {
  together(
    sleepers.size,
    task => for nap in sleepers[task] {
      began = now()
      sleep(nap)
      expect now() == began + nap
    },
    () => {},
  )

  expect now() == (sleepers.map(naps => naps.sum()).max() else 0)
}

test "the supervisor sees in the same second that the others have ended" {
  together(
    2,
    task => sleep(task + 4),
    () => {
      while not is_alone() { tick() }
    },
  )

  expect now() == 5
}

test "one group of tasks begins when the one before it ended" {
  together(2, _ => sleep(2), () => {})
  together(0, _ => sleep(9), () => {})
  together(1, _ => sleep(3), () => {})
  expect now() == 5
}

test "a task that's called runs at once, and then in the order of the calls, however it's scheduled" {
  simulate(
    only: [],
    () => together(
      4,
      task => while stand_by() {
        Diary.add(now(), task)
        tick()
        Diary.add(now(), task)
      },
      () => {
        for task in [2, 0] { call(task) }
        Diary.add(now(), 4)
        tick()
        for task in [1, 2] { call(task) }
        tick()
      },
    ),
  )

  expect Diary.all() == [(0, 2), (0, 0), (0, 4), (1, 2), (1, 0), (1, 1), (1, 2), (2, 1), (2, 2)]
  expect now() == 2
}

test "a called task's sleep lasts exactly its seconds, even if the supervisor ends first" (
  naps: Naps,
) {
  together(
    naps.size,
    task => while stand_by() {
      sleep(naps[task])
      Diary.add(now(), task)
    },
    () => for task in 0..naps.size {
      call(task)
      tick()
    },
  )

  expect Diary.all() == List.filled_by(naps.size, task => (task + naps[task], Int(task))).sorted()
}

expect [0, 65, 3660].map(second => minutes_and_seconds(second)) == ["0:00", "1:05", "61:00"]
