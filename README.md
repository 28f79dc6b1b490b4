# Scaler
The scaler runs the worker processes for a team's background queues, on a machine that has room for only so
many. It starts workers when a queue's tasks would otherwise wait too long, and lets them go when the queue is
quiet. When there isn't room for all, it divides what there is, and logs which queue went short and why.

## Try it
From the top of the project, these commands build the scaler, fill two toy queues, and run it with six
*slots*, each of which has room for one worker.

    stet build
    cd demo
    ./add mail 200
    ./add video 20
    ../tmp/main config.json

Each second, you'll see a timestamped line for each queue. Another counts the workers that are starting,
working, or *departing* because they've been asked to leave. The lines are shortened here, and your numbers
will differ a little.

    mail: worker 1 started, pid 5733
    mail: 1 -> 4 workers | needs 12 | SHORT by 8: all 6 slots are assigned | ...
    video: 1 -> 2 workers | needs 5 | SHORT by 3: all 6 slots are assigned | ...
    slots: 4 starting + 2 working + 0 departing = 6 of 6
    ...
    mail: 5 -> 1 workers | needs 0 | at its minimum | ...
    video: 1 -> 0 workers | needs 0 | ...
    mail: worker 3 asked to leave

Each queue starts with one worker, and soon needs more than there's room for. After about 15 seconds both are
empty, and all but one of the workers leave. Press Ctrl-C to stop.

## Running your own queues
    scaler CONFIG [--lock FILE]

The config is a JSON file that names two programs of yours for each queue.

```json
{
  "slots": 6,
  "queues": [
    {"name": "mail", "probe": ["./probe", "mail"], "worker": ["./worker", "mail", "0.2"],
     "min": 1, "target_wait_seconds": 30, "warm_up_seconds": 1}
  ]
}
```

**The worker** takes tasks until it gets SIGTERM, and then finishes its current one and exits. A wrapper
script should end with `exec`, or everything that it started gets the SIGTERM too.

**The probe** prints the queue's counters and exits with 0. Anything else is a *missing reading*.

    {"waiting": 120, "running": 2, "arrived": 5000, "completed": 4878}

The first two are the tasks that are queued and in workers' hands now. The others are running totals, which
have *reset* if either goes down. If you can, add an `"epoch"`, a string that changes at each reset, such as
the broker's start time.

| Setting | Default | Meaning |
|-|-|-|
| `slots` | | The most worker processes that may exist at once |
| `poll_seconds` | 5 | The time between *polls*, at which the probes run, and how long each may take |
| `window_polls` | 12 | The *window*: how many polls rates are averaged over, and unneeded workers are kept for |
| **For each queue** | | |
| `name` | | Its name in the log |
| `probe`, `worker` | | A program and its arguments, run without a shell in the scaler's working folder |
| `target_wait_seconds` | | The time within which each task should be taken. After that it's *overdue* |
| `min`, `max` | 0, none | The fewest and the most workers that it's given. The minimums have to fit in the slots |
| `warm_up_seconds` | 0 | How long a new worker takes to begin work |
| `priority` | 0 | A whole number from -100 to 100. Higher goes first when the slots run out |
| `weight` | 1 | A whole number from 1 to 100: its share of the slots among queues of its priority |
| `kill_after_seconds` | none | How long a worker may take to leave, once asked, before it's killed |
| `max_age_seconds` | none | The age at which a worker is replaced. Like the last, it's above 0 and at most 1000000000 |

Decisions go to standard output, and what workers print goes to standard error. A bad config exits with 2. At
SIGTERM, SIGHUP or Ctrl-C, the scaler asks every worker to leave, waits for them, and exits with 0.

## How it decides
A queue's workers are its *pool*. Each fills a slot from when it's started, through its warm-up, until it has
ended.

At each poll the scaler estimates a queue's *task time*, which is how long one task takes, and forecasts its
arrivals. From those it works out the *need*: the number of workers that would take every task in time. It
then divides the slots, and a pool's share is its *target*. A pool grows at once, but keeps workers that it
no longer needs for a window, as *spares*.

There are three special cases.
- A pool is *held*, and can't shrink, while its readings can't be trusted. That's so at its first reading, at
  a missing one and the next, and from a reset until a whole window has been measured after it.
- A worker is *established* once it has lived for its warm-up and two polls. A queue whose new workers keep
  failing before that is *crashing*. It then competes only for its *ration*: its established workers and one
  more, or its minimum if that's greater.
- A worker that has reached `max_age_seconds` is replaced by a new one, its *successor*, which starts first.

## What's proved
The compiler proves these rules about the scaler's decisions and its own record of its workers. They take as
given the readings, each worker's start time, the task time, the forecast and each task's time left.

**Slots**
- Starting, working and departing workers together never exceed the slots, and none starts without one.
- No target is above its queue's `max`, nor below its `min` until the scaler stops. A pool keeps within its
  target, apart from one successor and departing workers.
- A slot is always free for each worker that a minimum lacks. No extra worker or successor starts before that
  one, unless its pool is waiting for the next poll after a worker ended unasked.
- No slot is left unassigned while a queue asks for more, and a target is only below the need if it's at the
  `max` or every slot is assigned. No queue asks for a new worker beyond its need or its minimum, or counts a
  spare as needed.
- Among the pools that may start an extra worker, a free slot goes first to one that has none, and then by
  priority, by weight and by the config's order.
- A queue has its ration just when its count of polls with a failed start is three or more. A successor, or a
  worker beyond a ration, only starts if that leaves a slot for each worker that any pool lacks of its target,
  up to any ration.

**When no pool is held**
- The slots are divided in the rounds under [When the slots run out](#when-the-slots-run-out).
- No queue gets more than both its minimum and one worker while another that needs one gets none, or while a
  higher priority that isn't crashing lacks one that it needs. That leaves out a queue that's at its `max`.
- A crashing queue gets nothing beyond its ration while one that isn't crashing lacks a slot that it asks for.

**Missing readings and resets**
- A pool is held for as long as is given above, after each missing reading and each reset that shows in its
  totals or its `epoch`. Any other reading but the first is trusted, if it's later than the one before.
- A held pool's target and size don't fall, and none of its workers is picked to leave unless a replacement
  is under way. No other pool's target loses a slot that it would have kept, whatever the held queue really
  wanted.
- No rate is measured across a missing reading or a reset, and the task time stays as it was at that poll.

**Leaving and replacing**
- A poll only picks a pool's newest workers to leave, or the one that it's replacing. Just those that were
  picked, at a poll or a stop, are passed on to be asked. Asking sends no signal but SIGTERM, to the worker
  alone, and starts no time limit but `kill_after_seconds`.
- No replacement begins before the pool's oldest worker has reached `max_age_seconds`. That worker is then
  picked for its age just when it has a successor, and either the successor is established or the target is 0.
  While the target is above 0, no poll picks the oldest otherwise.
- A pool has one successor at most, and starts none while the worker that it last replaced is departing. Once
  a poll has called for one, a slot that it could have isn't left unused, unless its pool is waiting for that
  departing worker or the next poll.
- No poll takes a pool below its target, or makes one that's already below it smaller.

**How many workers a queue needs**
- Each step of a decision's arithmetic follows from that queue's reading, settings and workers. But for the
  cases below, the need is the smallest pool that does the work in time, allowing for warm-ups. It's at most
  one worker for each task, and a waiting task always needs a worker.
- That covers the whole queue with its forecast, and each earlier poll's tasks in the time that they have
  left. A pool is *behind* if it would miss that time, with less than a warm-up and a poll left, and is sized
  for that longer time instead. It then needs at least the workers that it has, up to one for each task.
- With nothing waiting, one running task is left out for each departing worker, as far as those go, and the
  need is at most the other running tasks and those that are forecast. With tasks waiting, none is left out.
- Unless every slot is assigned, a pool doesn't shrink below any poll's need until a window of trusted polls
  has followed, and doesn't shrink at all while it's found to have overdue tasks.
- A pool with overdue tasks grows whatever the task time, if its workers have warmed up, aren't all idle, and
  are fewer than the overdue and running tasks. Only its `max` or the slots can stop that.
- The average of the tasks' timings is never above the longest of them, and the task time never falls at a
  poll that finds nothing completed.

## What's only tested
src/simulation follows every task of simulated queues through generated traffic, missing readings and resets.
src/scenes runs the whole program with fake processes and injected faults, and checks its log against models.
test/ uses real processes. Between them, they and each module's own tests check the following.

- Tasks really are taken in time, or else their queue's line says `SHORT` while they wait. The simulated
  probes take no time, each backlog may be timed afresh, and waits with a `max_age_seconds` only have
  examples. Tasks of mixed lengths are allowed the slowest one's time, though with long polls and warm-ups a
  rare mix is later.
- The rates, the forecast, the task time, each task's time left and the count of overdue tasks are right, as
  far as the sections below say. Those tests' probes are quick.
- A batch takes about the workers that it needs, and spares do leave after the window. A missing reading or a
  reset doesn't shrink a pool once it's no longer held.
- No decision swaps a worker that has warmed up for one that hasn't, which the proofs about the need assume.
- A priority or a weight changes no pool's size while there's room for all.
- Failed starts are recognized, counted and cleared.
- Old workers do get replaced, with one extra process at most. That includes which successor gets a slot or is
  called off, what follows if either worker ends, and that the scaler knows each worker's age and their order.
- The log is written, and its wording, shortfalls and sums are right.
- Real processes follow the decisions, get their signals and finish their tasks. The right probes give a
  reading and leave nothing running, and the lock and the limit on open files work.

The config's rules are checked as it's read.

## The finer rules and their limits
You can run the scaler without these. [NOTES.md](NOTES.md) has the smallest details.

### The log
A decision gives its arithmetic, which is broken into lines here.

    mail: 3 -> 5 workers | needs 6 | SHORT by 1: all 8 slots are assigned | in 5/s, out 3.75/s
      | 118 waiting + 2 running + 150 due in 30s = 270 tasks | 270 x 500ms = 135s of work
      | 2 working x 30s + 24s from 1 starting + 3 new x 20s = 144s covers it

`in` and `out` are the measured rates, the tasks that are `due` are the forecast, and 500ms is the task time.
A new worker only counts for the 20s that's left after its warm-up. A line may also say these things.

| It says | When |
|-|-|
| `forecast 5/s` | The forecast differs from `in` |
| `3 running - 2 with departing workers` | Running tasks are left out of the need |
| `12s left for the oldest 70 of 90` | Tasks that have already waited call for as many workers or more, so the sum is theirs |
| `so catching up in 2s` | The pool is behind, and is sized for a warm-up and a poll |
| `64 overdue` | Tasks are past their target wait |
| `but 6 left tasks overdue, so it needs one more` | Its workers have all warmed up, and a task is running or was completed within the window |
| `priority -1`, `weight 2` | That setting isn't the default, even if the reading is missing |
| `its new workers keep crashing` | The queue is crashing, even if the reading is missing. Its need and its `SHORT` are as usual |
| `all 12 slots are assigned, 11 to higher priorities` | The targets of all the higher priorities add up to more than 0 |
| `SHORT by 2: waiting for departing workers' slots` | Its target's slots aren't free yet. If a line has two `SHORT`s, they add up |
| `worker 7 started, pid 4242, to replace worker 2` | The new worker is a successor |
| `1 yet to start`, `1 replacement waiting for a slot` | On the `slots` line, a target lacks a worker, or a successor lacks only a slot |

### Probes
- Leave tasks that no worker may take yet out of `waiting`, or they'll be overdue and draw workers. Count
  tasks that failed as `completed`, or the others will seem slow. Count tasks that workers have fetched ahead
  as `waiting` if you can, or idle workers can look busy and tasks slower.
- Without an `epoch`, totals that reset and pass their old values between two polls look like a lull.
- A queue whose probe stays broken keeps its pool's size for good, even if its workers are idle and leave
  another queue with none. One that misses every other reading never shrinks either.
- A probe may leave *helpers* running, and its output may pass through one, such as `tee`. Once it has exited
  they get half a poll, but no more than a second or than is left of the poll, and are then killed. What they
  print to its standard output by then counts as the probe's, so any other text there spoils the reading.
- Every decision waits for the slowest probe of any queue and its helpers, which may take a whole poll. That
  can rarely leave another queue's tasks many polls late.

### The target wait
Given room, steady task times and prompt probes, every task is taken within its target wait, give or take two
polls and one task's time. A wait counts from the first poll that shows the task, even for a new scaler. If
the warm-up is as long as the target wait, it's added to it. A probe only gives counts, so there are limits.
- Tasks are assumed to be taken oldest first. In any other order, some may wait longer unnoticed.
- Later arrivals, a missing reading and a reset don't restart a wait. Nor does a probe that prints nothing but
  zeros, unless that outlasts the hold for that reset, when the queue counts as emptied.
- Tasks that arrive between the readings on either side of a reset can't be told from older ones. Up to that
  many may be overdue early, and enlarge the pool, until those that were waiting at the reset have been taken.
- A queue with work needs one worker until a task has been timed or is overdue, and new workers then have to
  warm up.
- Tasks can't be timed if no poll sees them running, or no two readings in a row arrive, and one task that
  hangs barely moves the average. Such a pool grows only once tasks are overdue, by one worker at a time.
- Pools have no margin for error, so a task time that's too short can, rarely, leave tasks a little late with
  no `SHORT`. It's been seen with a warm-up of some 40 polls that took nearly the whole target wait, and when
  a successor joined in as tasks were being timed afresh.
- Only time that's seen as `running` counts. If workers spend much of their time between tasks, their pool is
  too small until tasks are overdue, and it then swings.
- Workers that quit after a few tasks can leave tasks late with no `SHORT`, since each new one has to warm up.
- Nothing is decided while a large pool starts, which took 21 seconds for 6,000 workers.

### The estimates
**The task time** is the average of recent tasks, each timed from its start to its end. One that's still
running counts once it has taken longer than that, so tasks that slow down or hang raise it. When tasks all
take the same time, it's never more than two polls above that, however fast the pool grows, before the first
task finishes, and even if the scaler is paused.
- Tasks that begin or end during a missing reading or a missed poll aren't timed. A poll is missed if it comes
  over half an interval late, or a reading takes a tenth longer than a probe may. That only affects the
  timing, but raise `poll_seconds` if the machine can't run all the probes within it.
- Slow probes stretch the two polls. A reading that takes over half a poll, along with a pause that's too
  short to miss a poll, can make a task seem about two and a half polls slower.
- For tasks of a fiftieth to a fifth of a poll, a steady pool times a window of backlog to within a tenth. A
  growing one keeps within a quarter of their real time, or of the estimate that it began with.
- No poll shows when a backlog's first workers began, or when its last ran out of tasks. So tasks of about a
  poll or less can seem half as long as they are, or up to a poll long, and the pool can overshoot. A shorter
  `poll_seconds` helps.
- Tasks count as taking no time if the polls on both sides of them find every worker idle. So light traffic
  can wear the task time down, and the next backlog has to be timed afresh. A load that's cleared between
  polls can swing a pool widely, as between 6 workers and 43 for 100 half-second tasks after each default poll.
- A task that a dead worker left as `running` inflates the task time.

**The forecast** comes from the window's arrivals. No poll can tell a batch from the start of a rush, so the
poll with the highest rate counts at the second highest. Arrivals of 0, 0, 0, 100 forecast nothing, and 2, 2,
10, 10 forecast 6 a poll. A single poll forecasts nothing, unless `window_polls` is 1, when it counts in full.
- A real rush isn't forecast until its second poll, though the tasks that it has brought count at once.
- Two batches within a window, or one that's added across two polls, are forecast as if they would go on.

**A departing worker** that's taken to hold a running task may really be idle. If it's slow to end, a busy
worker can seem spare and be asked to leave, though it still finishes its task.

### When the slots run out
Use a **priority** when one queue's tasks should be on time whatever that costs another, as with logins beside
an unhurried batch. It can leave the lower with just its minimum, or one worker, so give it a `max` if that's
too much. Use a **weight** when the queues should all keep moving: two swamped queues with no minimums and
weights of 3 and 1 share 8 slots as 6 and 2. Neither setting changes a queue's need or gives it more than it
asks for, so they waste no slots at quiet times.

At each poll, the slots go out in these rounds.
1. Every queue gets its minimum.
2. Each queue that needs a worker, and whose minimum is 0, gets a *first worker*.
3. Queues get the other workers that they need.
4. Queues keep their spares.
5. Crashing queues get what they want beyond their ration, whether it's needed or spare.

In each of rounds 2 to 5, the next slot goes to the highest priority that still wants one. Among equals it goes
to the queue whose workers above its minimum, divided by its weight, are fewest, and then to the one that's
listed first. A pool gives up workers to a better right at once, even if its tasks are overdue.
- If round 2 runs out of slots, the remaining queues get none for as long as the others stay busy. With more
  busy queues than slots, only a minimum guarantees a queue a worker.
- No priority cuts a task short, so an urgent queue still waits for another's running tasks, and then for its
  own warm-up. One with no workers may wait twice, since it first has to time a task, and a `min` of 1 saves
  it the first wait.
- Spares only make way early if the targets call for every slot. So a queue that's waiting for a departing
  worker's slot may wait out their window.
- A held pool keeps its target however low its priority, and the others give up only what they'd lose if it
  were idle. So while any pool is held, a high priority or a first worker may go short.
- Regular batches beside a swamped queue can keep slots warming up as they change hands, and a `max` on the
  queue with the batches helps.

### Workers that crash
A start *fails* if the worker can't be started, or ends unasked before it's established, by a signal or with
an exit code other than 0. The scaler counts the polls at which one of a queue's starts has failed since the
poll before, and from the third the queue is crashing. The count returns to zero whenever one of its workers
becomes established.
- Workers that crash once they're established, or exit with 0, keep their queue's share.
- Failed starts aren't forgotten with time, so the three polls may be any distance apart. A queue stays
  crashing even if it's idle, or its workers have been mended but leave before they're established.

### Replacing old workers
If a queue's workers leak memory, give it a `max_age_seconds`. A pool replaces its workers oldest first,
whether they're busy or idle, and even if it's held, crashing or overdue. An age counts from the worker's
start, and is checked at each poll. A successor doesn't count toward its pool's need or target, so it can take
the pool one past its `max`.
- The next successor starts no sooner than the poll after the last old worker was asked to leave.
- If the successor ends before it's established, the old worker stays, and the next poll tries again. If the
  old worker ends by itself, the successor just takes its place.
- If the target falls meanwhile, the newest other workers leave, and the replacement carries on. At a target
  of 0, everyone leaves.
- Among successors, a free slot goes to the highest priority, and then to the pool with the oldest worker.
- If a poll finds too few free slots for the targets, up to any rations, it calls off a replacement for each
  that's missing, newest successor first. The old worker stays, and the next poll tries again. Its pool's
  newest worker leaves, unless the pool itself needs one more.

So the age is no hard limit.
- While the slots are all in use, nobody is replaced. If the minimums add up to the slots, that's for good, so
  leave at least one over.
- Each replacement takes a warm-up, about four polls, and the rest of the old worker's task. If a pool's
  workers started together, the last waits for all the others.
- An old worker that never leaves stops its pool's replacements, unless there's a `kill_after_seconds`.
- One missing slot can call off several replacements, one at each poll, if successors are slow to leave.
- A successor that has crashed can count as established if a child of its lingers, and the old worker is then
  asked to leave.

### The machine
- If the scaler is killed, as by a second Ctrl-C, the workers and all that they started get SIGTERM. Until they
  have gone they hold the lock, and another scaler waits for it. The lock is scaler.lock in the working folder,
  unless `--lock` names another file.
- Deleting the lock file lets a second scaler start.
- SIGKILL to every process that runs the scaler's file cuts tasks short, since one of those watches over each
  worker.
- Each worker takes three of the files that the scaler may open. If the hard limit (`ulimit -Hn`) is too low
  for the slots and the probes, the scaler uses fewer slots and logs that, or exits with 2 if the minimums
  don't fit.
- A limit on processes (`ulimit -u`, or a container's) isn't allowed for. Workers that use it up can stop the
  probes, and no pool then shrinks, so leave room above the slots.
