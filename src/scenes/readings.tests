// Readings go missing, counters reset, and the scaler is paused.
import exec { Script }
import server/scenarios { wait }
import ./log { logged, story, task_times }
import ./machine { queue, runs_until_killed, set_counters, start_scaler, starts, with_machine }

with scenarios

table Breakage | probe: Script {
  exits        | Script { code: 1, steps: [:stdout(`{"waiting":0,"running":0,"arrived":1000,"completed":0}`)] }
  hangs        | runs_until_killed
  silent       | Script {}
  garbled      | Script { steps: [:stdout("0 0 0 0")] }
  partial      | Script { steps: [:stdout(`{"running":0,"arrived":1000,"completed":0}`)] }
  negative     | Script { steps: [:stdout(`{"waiting":-1,"running":0,"arrived":1000,"completed":0}`)] }
  removed      | Script { runnable: false }
}

test "a broken probe shrinks nothing, and the other queues carry on" {
  with_machine(() => {
    set_counters("a", waiting: 100, running: 1)
    set_counters("b", waiting: 0)
    scaler = start_scaler(5, [queue("a", `,"max":3`), queue("b")])
    wait(12s)

    Exec.register("count-a", each(Breakage.all).probe)
    set_counters("b", waiting: 100, running: 1)
    wait(3m)
    expect starts("work-a") == 3 and starts("work-b") == 2 and logged(scaler, "asked to leave") == 0
    expect logged(scaler, "a: the probe failed: ") >= 34
    expect logged(scaler, "a: 3 -> 3 workers | won't shrink: the reading is missing") >= 34

    scaler.signal(:term)
    expect scaler.wait_for_exit(1s) == 0
  })
}

test "counters that keep resetting shrink nothing" {
  with_machine(() => {
    set_counters("a", waiting: 100, running: 1)
    scaler = start_scaler(3, [queue("a")])
    wait(12s)
    for arrived in reverse 0..10 {
      set_counters("a", waiting: 0, arrived: arrived)
      wait(30s)
    }

    expect logged(scaler, "won't shrink: the counters have reset") == 10
    expect starts("work-a") == 3 and logged(scaler, "asked to leave") == 0
  })
}

test "an idle pool only shrinks once the last of its resets has settled, however they show" {
  is_by_epoch = each(false, true)
  with_machine(() => {
    set_counters("a", waiting: 500, running: 2, arrived: 602, completed: 100)
    scaler = start_scaler(10, [queue("a", `,"max":2`)], `,"window_polls":2`)
    wait(26s)

    // There's a reset at every third poll, from 30s to 90s.
    for reset in 0..5 {
      total = if is_by_epoch { 602 } else { 50 - reset }
      epoch = if is_by_epoch { "{reset}" } else { "" }
      set_counters("a", waiting: 0, arrived: total, completed: total, epoch: epoch)
      wait(15s)
    }

    // The last has settled by 110s, and the workers are then spare for a window of trusted polls.
    wait(1m)
    expect story(scaler) == "0s 1 started, 5s 2 started, 115s 1 asked, 115s 2 asked"
  })
}

test "a pause in the scaler isn't counted as task time" {
  with_machine(() => {
    set_counters("a", waiting: 0, arrived: 0)
    scaler = start_scaler(10, [queue("a", `,"min":1`)], `,"poll_seconds":0.5`)
    wait(250ms)
    for (running, completed) in [(1, 0), (0, 1), (1, 1)] {
      set_counters("a", waiting: 0, running, arrived: running + completed, completed)
      wait(500ms)
    }

    scaler.signal(:stop)
    set_counters("a", waiting: 0, arrived: 2, completed: 2)
    wait(30s)
    scaler.signal(:cont)
    wait(2s)
    set_counters("a", waiting: 50, arrived: 52, completed: 2)
    wait(500ms)
    expect logged(scaler, "| 50 waiting + ") == 1 and starts("work-a") == 1
    expect task_times(scaler).last() == 500ms
  })
}

type Tenths = Int where 1 <= it <= 40
type Millis = Int where 0 <= it <= 9
type Few = Int where 0 <= it <= 2

// It begins some whole polls after the last one ended, and a little more, so it may be mid-probe.
data Pause { polls_after: Few, and_millis: Millis, lasts: Tenths }

// One worker takes a task, rests, and takes the next, whatever the scaler is doing.
data Treadmill { task_time: Duration, rest: Duration, time: Duration = 0s }

fn Treadmill.run(edit self, tenths: Int) {
  for _ in 0..tenths {
    @time += 100ms
    completed = @time / (@rest + @task_time)
    is_busy = @time - (@rest + @task_time) * completed >= @rest
    running = if is_busy { 1 } else { 0 }
    set_counters("a", waiting: 0, running, arrived: running + completed, completed)
    wait(100ms)
  }
}

test "wherever the scaler is paused, steady tasks never seem more than two polls slower" (
  task_time: Tenths,
  rest: Tenths,
  pauses: [Pause; 4],
) {
  with_machine(() => {
    var queue_a = Treadmill { task_time: 100ms * task_time, rest: 100ms * rest }
    set_counters("a", waiting: 0, arrived: 0)
    scaler = start_scaler(1, [queue("a", `,"min":1`)], `,"poll_seconds":0.5`)
    for pause in pauses {
      queue_a.run(5 * pause.polls_after)
      wait(1ms * pause.and_millis)
      scaler.signal(:stop)
      queue_a.run(pause.lasts)
      scaler.signal(:cont)
    }

    queue_a.run(20)
    for time in task_times(scaler) { expect time <= queue_a.task_time + 2 * 500ms }
  })
}
