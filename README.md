# Scaler
Grows and shrinks pools of worker processes from their queues' backlogs and rates, and divides a
limited number of slots among the queues.

    scaler CONFIG [--lock FILE]

Build it with `stet build`, which writes tmp/main. To try it on two toy queues, run this, and press
Ctrl-C when you've seen enough:

    cd demo
    ./add mail 200
    ./add video 20
    ../tmp/main config.json

## The config
```json
{
  "slots": 6,
  "queues": [
    {"name": "mail", "probe": ["./probe", "mail"], "worker": ["./worker", "mail", "0.2"],
     "min": 1, "target_wait_seconds": 30, "warm_up_seconds": 1}
  ]
}
```

| Setting | Default | Meaning |
|-|-|-|
| `slots` | | The most worker processes that may exist at once |
| `poll_seconds` | 5 | How often the probes run, and how long each may take |
| `window_polls` | 12 | How many polls rates are averaged over, and spare workers are kept for |
| **For each queue** | | |
| `name` | | Its name in the log |
| `probe`, `worker` | | A program and its arguments, run without a shell in the scaler's working folder |
| `min`, `max` | 0, none | The bounds of its pool |
| `priority` | 0 | A whole number from -100 to 100. Higher goes first when the slots run out |
| `weight` | 1 | A whole number from 1 to 100: its share of the slots among queues of its priority |
| `target_wait_seconds` | | The time within which each task should be taken |
| `warm_up_seconds` | 0 | How long a new worker takes to begin work |
| `kill_after_seconds` | none | How long a worker may take to leave, once asked, before it's killed |
| `max_age_seconds` | none | How long a worker may live before it's due to be replaced. Like the last, it's above 0 and at most 1000000000 |

Each worker takes three of the files that the scaler may open. If the hard limit (`ulimit -Hn`) is too
low for the slots and the probes, the scaler uses fewer slots, and logs that as it starts. If the minimums
don't fit, it exits with 2. A limit on processes (`ulimit -u`, or a container's) isn't allowed for.
Workers that use it up can stop the probes, and no pool then shrinks, so leave room above the slots.

**A probe** prints the queue's counters and exits with 0. Anything else is a missing reading.

    {"waiting": 120, "running": 2, "arrived": 5000, "completed": 4878}

The first two are the tasks that are queued and in workers' hands now. The others are running totals,
and have reset if either goes down. If you can, add `"epoch"`, a string that changes at each reset,
such as the broker's start time. It shows a reset that the totals have already outgrown. Leave tasks
that no worker may take yet out of `waiting`, or they'll be overdue and draw workers. Count tasks that
failed as `completed`, or the others will seem slow. A queue whose probe stays broken keeps its pool's
size for good, even if its workers are idle and leave another queue with none.

A probe may leave *helpers* running, and its output may pass through one, such as `tee`. Once it has exited
they get half a poll, but no more than a second and no more than is left of the poll, and are then killed.
Every decision waits for that. What they print to the probe's standard output by then counts as the probe's,
so send anything but the counters elsewhere.

**A worker** takes tasks until it gets SIGTERM, and then finishes its current one and exits. A wrapper
script should end with `exec`, or everything that it started gets the SIGTERM too.

## The target wait
Given room, steady task times and prompt probes, every task is taken within its target wait, give or
take two polls and one task's time. A probe only gives counts, so there are limits to that:
- A wait counts from the first poll that shows the task, not from when it was added. A new scaler
  counts from its own first poll.
- Tasks are assumed to be taken oldest first. In any other order, some may wait longer unnoticed.
- Later arrivals, a missing reading and a reset don't restart a wait. Nor does a probe that prints
  nothing but zeros, unless that lasts until the reset has settled. Then the queue counts as emptied.
- No count can tell the tasks that arrived between the readings on either side of a reset from older
  ones. Up to that many may be logged as overdue early, and the pool may be larger than it need be,
  until the tasks that were waiting at the reset have been taken.
- A queue has one worker until a task has been timed, and new workers then have to warm up. If the
  warm-up is as long as the target wait, it's added to it.
- Tasks can't be timed if no poll sees them running, or no two readings in a row arrive. And one task
  that hangs barely moves the average of many. Such a pool grows only once tasks are overdue, and then
  by one worker at a time. One that misses every other reading also never shrinks.
- A task time that's too short can, rarely, leave tasks a little later than that, with no `SHORT`. It's been
  seen with a warm-up of some 40 polls that took nearly the whole target wait, and when a successor joined in
  as tasks were being timed afresh.
- Only time that's seen as `running` counts. If workers spend much of their time between tasks, their
  pool is too small until tasks are overdue, and it then swings.
- Every decision waits for the slowest probe of any queue, which may take a whole poll. That can rarely
  leave another queue's tasks many polls late.

A pool shrinks once fewer workers would have been on time for a whole window.

## The estimates
**The task time** is the average of recent tasks, each timed from its start to its end. One that's
still running counts once it has taken longer than that, so tasks that slow down or hang raise it.
When tasks all take the same time, it's never more than two polls above that, however fast the pool
grows, before the first task finishes, and even if the scaler is paused.
- Tasks are timed across missed polls as across missing readings: those that began or ended meanwhile
  aren't timed. That applies if a poll comes over half an interval late, or a reading takes a tenth longer
  than a probe may. So if the machine can't run all the probes within `poll_seconds`, raise it.
- A poll that's less late than that still times tasks. Along with a reading that takes over half a poll, it
  can make one seem up to about two and a half polls slower.
- For tasks that take about a poll or less, even part of a poll is a large error. A steady pool times a
  backlog of them closely, and workers that join it then don't make them seem slower. But no poll shows
  when a backlog's first workers began, or when its last ran out of tasks. Those polls can make tasks
  seem half as long as they are, or up to a poll long, and the pool can overshoot. A shorter
  `poll_seconds` helps.
- Tasks count as taking no time if the polls on both sides of them find every worker idle. So light
  traffic can wear the task time down, and the next backlog then has to be timed afresh. A load that's
  cleared between polls can swing a pool widely, as between 6 workers and 43 for 100 half-second tasks
  after each default poll.
- If workers fetch tasks ahead, and the probe counts those as `running`, idle workers can look busy and
  tasks slower. Count them as `waiting` if you can.

**The tasks that are due** come from the window's arrivals. No poll can tell a batch from the start of a
rush, so the poll with the highest arrival rate counts at the second highest rate. Arrivals of 0, 0, 0,
100 forecast nothing, and 2, 2, 10, 10 forecast 6 a poll. With only one poll measured, nothing is due,
unless `window_polls` is 1, when that poll counts in full.

The limit of that rule is that it discounts exactly one poll. A real rush isn't forecast until its
second poll, though the tasks that it has brought count at once. And two batches within a window, or
one that's added across two polls, are forecast as if they would go on.

**Departing workers' tasks** don't count toward a pool's need at a poll that finds nothing waiting. Each
departing worker is taken to hold one of the running tasks, as far as those go. Workers that this leaves
spare are kept for the window, like any spare. While tasks are waiting, every running task counts.

The limit of that rule is that a departing worker may really be idle. If such a one is slow to end, a busy
worker can seem spare and be asked to leave. It still finishes its task. And spare workers only make way
early if the targets call for every slot, so a queue that's waiting for a departing worker's slot may wait
out their window.

## The log
Decisions go to standard output, and what workers print goes to standard error. Each poll gives a
timestamped line for each queue, which is broken up here, and one for the slots.

    mail: 3 -> 5 workers | needs 6 | SHORT by 1: all 8 slots are assigned | in 5/s, out 3.75/s
      | 118 waiting + 2 running + 150 due in 30s = 270 tasks | 270 x 500ms = 135s of work
      | 2 working x 30s + 24s from 1 starting + 3 new x 20s = 144s covers it
    slots: 3 starting + 4 working + 1 departing = 8 of 8 | 1 yet to start

The 500ms is the task time. A new worker only counts for the 20s that's left after its warm-up. `in` and
`out` are the measured rates. If the forecast differs from `in`, it follows them, and gives the tasks
that are due, as in `in 25/s, out 3.75/s | forecast 5/s | 118 waiting + 2 running + 150 due in 30s`.

That sum is for the whole queue and what's due to arrive, less any tasks that are left to departing workers,
as in `0 waiting + 3 running - 2 with departing workers + 0 due in 30s = 1 task`. If tasks that have already
waited call for as many workers or more, the line has their sum instead, with the time that they have left.

    video: 6 -> 7 workers | needs 7 | in 0/s, out 6/s | 12s left for the oldest 70 of 90
      | 70 waiting + 6 running = 76 tasks | 76 x 1s = 76s of work
      | 6 working x 12s + 1 new x 11s = 83s covers it

If a pool is behind, and they have less than a warm-up and a poll left, it keeps its workers and is
sized for that longer time, as in `0s left for the oldest 64 of 90, so catching up in 2s`. While tasks
are past their target, the line says `64 overdue`, and the pool gives up workers only to another queue.
It also needs at least one more each time that its workers have all warmed up, as in `but 6 left tasks
overdue, so it needs one more`, unless no task is running or was completed within the window.

A queue that takes slots from another gets each once its departing worker has ended, and until then its
line says `SHORT by 2: waiting for departing workers' slots`. If a line has two `SHORT`s, they add up.

A priority or a weight that isn't the default follows the pool's size, even if the reading is missing.
A queue that's short because every slot is assigned is told the sum of all higher priorities' targets,
unless that's 0.

    bulk: 11 -> 1 workers | priority -1 | weight 2 | needs 40
      | SHORT by 39: all 12 slots are assigned, 11 to higher priorities

## When the slots run out
**Use a priority** when one queue's tasks should be on time whatever that costs another, as with logins
beside an unhurried batch. The higher priority's need is met first, so it can leave the lower with just
its minimum, or one worker, for as long as it's swamped. Give it a `max` if that's too much.

**Use a weight** when the queues should all keep moving, but some faster than others. Two swamped queues
with no minimums and weights of 3 and 1 share 8 slots as 6 and 2. A weight only counts among equal
priorities, and only for the workers above a minimum.

Neither setting changes a queue's need, or gives it more than it asks for or its `max`. So unlike a large
`min` or a small `max`, they waste no slots at quiet times.

At each poll, the slots go out in these rounds:
1. Every minimum.
2. A *first worker* for each queue that needs one and whose minimum is 0.
3. The other needed workers.
4. Spare workers, which were needed within the window. So a high priority's spare comes after a low
   priority's need.
5. What crashing queues want beyond their ration, as below, whatever their priority.

In each of rounds 2 to 5, the next slot goes to the highest priority that still wants one. Among equals
it goes to the queue whose workers above its minimum, divided by its weight, are fewest. A first worker
counts among those, and a tie goes to the queue that's listed first.

A pool gives up workers to a better right at once, even if its tasks are overdue, and they finish their
tasks. Each slot that they free goes to a pool that's below its target and may start a worker: first one
that's below its minimum, then one with no starting or working worker, and then the rest. Within those
last two groups, priority, weight and listing decide as above.

These are the limits:
- If round 2 runs out of slots, the remaining queues get none, for as long as the others stay busy. With
  more busy queues than slots, only a minimum guarantees a queue a worker.
- No priority cuts a task short, so an urgent queue still waits for another's running tasks, and then for
  its own warm-up. One with no workers may wait twice, since it has only one until a task has been timed.
  A `min` of 1 saves it the first wait.
- A pool that's held by a missing reading or a reset keeps its target, however low its priority. And no
  pool shrinks for a held queue's sake, however high that one's priority: the others give up only what
  they'd lose if it were idle. So while any pool is held, a high priority or a first worker may go short.

## Workers that crash
A queue whose new workers keep crashing leaves its share of the slots to queues that can use it.
- A worker is *established* once it has lived for its queue's warm-up and two polls.
- A start *fails* if the worker can't be started, or ends unasked before it's established, by a signal or
  with an exit code other than 0.
- The scaler counts the polls at which one of a queue's starts has failed since the poll before. From the
  third, the queue is *crashing*. Whenever one of its workers becomes established, the count returns to
  zero and the queue is no longer crashing.
- A crashing queue competes as usual for its *ration*: its established workers and one more, or its
  minimum if that's greater. Any others that it wants come last of all, after every other queue's needed
  and spare workers, even if its tasks are overdue. Crashing queues share those last slots by priority
  and weight.
- So it still gets the slots that no other queue wants, and its workers are still replaced at the next
  poll. A pool that's held by a missing reading or a reset keeps its target, crashing or not.

Each of its decisions says so, even if its reading is missing. Its need and its `SHORT` are as usual.

    pdf: 4 -> 1 workers | its new workers keep crashing | needs 9 | SHORT by 8: all 8 slots are assigned

The limit of this rule is that workers that crash once they're established, or exit with 0, keep their
queue's share. And failed starts aren't forgotten with time, so the three polls may be any distance apart.
A queue stays crashing until a new worker is established, even if it's idle, or its workers have been
mended but leave by themselves before then.

## Replacing old workers
If a queue's workers leak memory, give it a `max_age_seconds`. A worker's age counts from its start. From
the first poll at which it has reached that age, it's *due* to be replaced, whether it's busy or idle.
- The new worker, its *successor*, starts first. The old one is asked to leave at the first poll at which
  the new one is established. It leaves as any other does, and `kill_after_seconds` applies.
- A pool replaces one worker at a time, oldest first. Its next successor starts no sooner than the following
  poll, and not until the worker that it last replaced has ended. Until then it isn't said to wait for a slot.
- If the new worker ends before it's established, the old one stays, and is due again at the next poll.
  Failed starts count as above.
- If the old worker ends by itself meanwhile, the new one just takes its place.
- If the pool's target falls meanwhile, the newest of its other workers leave, and the replacement carries
  on. At a target of 0, everyone leaves.

The new worker's line says what it's for.

    mail: worker 7 started, pid 4242, to replace worker 2

A successor doesn't count toward its pool's target, so it can take a pool one past its `max`. A pool that's
held by a missing reading or a reset still replaces its workers, since that doesn't shrink it.

**A successor needs a free slot** that no pool is waiting for. It only goes ahead of what crashing queues
want beyond their ration. Among successors, a slot goes to the highest priority, and then to the pool with
the oldest worker. Until there is one, the old worker stays, and the log says so.

    slots: 0 starting + 8 working + 0 departing = 8 of 8 | 1 replacement waiting for a slot

If a poll then finds too few free slots for the pools' targets, leaving out what's beyond a ration, it calls
off a replacement for each slot that's missing, newest successor first. The old worker stays, and is due
again at the next poll. Its pool's newest worker leaves, unless the pool itself needs one more.

So the age is no hard limit:
- While the slots are all in use, nobody is replaced. If the minimums add up to the slots, that's for good,
  so leave at least one over.
- Each replacement takes a warm-up, about four polls, and the rest of the old worker's task. If a pool's
  workers started together, the last waits for all the others.
- An old worker that never leaves stops its pool's replacements, unless there's a `kill_after_seconds`.

## Stopping
At SIGTERM, SIGHUP or Ctrl-C, the scaler asks every worker to leave, waits for them, and exits with 0.
If it's killed, as by a second Ctrl-C, the workers and all that they started get SIGTERM. Until they
have gone they hold the lock (scaler.lock in the working folder, by default), and another scaler waits
for it. A bad config exits with 2.

## What's proved
These rules are about the scaler's decisions and its ledger of workers. A pool's *target* is the number of
slots that it's given, though it may have to wait for departing workers to free them. The rules take as
given the probes' readings, each worker's start time, the task time, the forecast and each task's time left.

**Slots**
- Starting, working and departing workers together never exceed the slots, and each was given a slot
  before it was started.
- No pool's target is above its queue's `max`, nor below its `min` until the scaler stops. Starting
  and working processes keep within the target, though one successor and departing ones may add to it.
- A slot is always free for each worker that a minimum lacks. No extra worker or successor goes ahead of
  that worker, unless its pool is waiting for the next poll after a worker ended unasked.
- Among the pools that may start an extra worker, a free slot goes first to one that has no workers, and
  then by priority, weight and listing.
- No slot is left unassigned while a queue asks for more. A queue's target is only below its need if it's
  at its `max`, or every slot is assigned.
- No queue asks for a new worker beyond its need or its minimum, or counts a spare one as needed.
- A queue has a ration, of the size given above, just when its count of polls with a failed start is three
  or more. A worker only starts beyond a ration if that leaves a free slot for each worker that any pool
  lacks of its target, up to its own ration.

**When no pool is held**
- The slots are divided in the rounds given above.
- While a queue that needs a worker, and may have one, gets none, no other is given more than its minimum
  or one worker, whichever is greater.
- The same limit applies to every lower priority while a queue that isn't crashing lacks a worker that it
  needs and its `max` allows.
- A crashing queue is given nothing beyond its ration while one that isn't crashing lacks a slot that it
  asks for.

**Missing readings and resets**
- A pool is held at a missing reading and the next, and from a reset until `window_polls` have been
  measured after it. A reset only counts if it shows: a total goes down, or the `epoch` changes. Any other
  reading but the first is trusted, if it's later than the one before.
- A held pool's target and size don't fall. None of its workers is picked to leave, unless a replacement
  is under way.
- No other pool's target loses a slot that it would have kept, whatever the held queue really wanted.
- No rate is measured across a gap or a reset, and the task time stays as it was at that poll.

**Leaving and replacing**
- The workers that a poll picks to leave are their pool's newest, or the one that it's replacing. At a poll
  or when the scaler stops, all those that were picked are passed on to be asked, and no others.
- Asking sends no signal but SIGTERM, to the worker alone, and starts no time limit but its queue's
  `kill_after_seconds`.
- No poll picks a worker to leave for its age, or marks it as due, before it has reached `max_age_seconds`.
  From then on, a pool's oldest worker is picked for its age just when it has a successor, and either the
  successor is established or the target is 0.
- While a pool's target is above 0, no poll takes its oldest worker unless a successor is established.
- A pool has one successor at most, and only for a worker that's marked as due. It starts none while the
  worker that it last replaced is departing.
- A successor gets a slot only if that leaves one for each worker that any pool lacks of its target, up to
  any ration. If there's such a slot, the ledger doesn't leave it unused, unless the pool is waiting for
  the next poll or for that departing worker.
- No poll takes a pool below its target, or takes a worker from one that's already below it without
  putting a successor in its place.

A replacement can be called off, and the rule for that isn't proved. So it's only tested that old workers
do get replaced.

**How many workers a queue needs**
- Each step of a decision's arithmetic follows from that queue's reading, settings and workers: the tasks,
  the work, and what each worker can do in time after its warm-up.
- The need is the smallest pool that covers that work, and no more than one worker for each task. A pool
  that's behind needs at least the workers that it has, and one more if it has left tasks overdue, within
  that same limit. A waiting task always needs a worker.
- With nothing waiting, one running task is left out for each departing worker, as far as those go, and the
  need is at most the other running tasks and those that are due. With tasks waiting, none is left out.
- The need is enough for the rest of the queue and what's due, and for each earlier poll's tasks in the time
  that they have left, or else it's a worker for each task. If less than a warm-up and a poll is left, it
  may only be enough for that longer time, and is then no less than the present pool.
- Unless every slot is assigned, a pool doesn't shrink below any poll's need until a window of trusted polls
  has followed that poll.
- A pool that's found to have overdue tasks asks for all its workers, and shrinks only if every slot
  is assigned. If they've warmed up, aren't all idle, and are fewer than the overdue and running tasks,
  it grows whatever the task time, unless it's at its `max` or every slot is assigned.
- Given how long each task was timed at, their average is never above the longest, however many there
  are. The task time never falls at a poll that finds nothing completed.

"Enough" assumes that a shrinking pool keeps its oldest workers, or established ones in their place. That
no decision swaps a worker that has warmed up for one that hasn't is only tested.

## What's only tested
- That tasks really are taken in time, or else their queue's line says `SHORT` while they wait.
  src/waits.tests follows every task of one queue or three, through generated traffic with gaps, five
  kinds of reset and arrivals between polls. Its probes take no time, it only has examples of waits with a
  `max_age_seconds`, and it lets each backlog be timed afresh. Tasks of mixed lengths are allowed the
  slowest one's time. That's no promise: with long polls and warm-ups, a rare mix is later.
- Working out each task's time left, and which are overdue.
- Timing each task, and so that steady tasks never seem more than two polls slower than they are, even if
  the scaler is paused. Those tests' probes are quick. For tasks of a fiftieth to a fifth of a poll, a
  steady pool is within a tenth after a window of backlog. A growing one is within a quarter of their real
  time, or of the estimate that it began with.
- The rates and the forecast. Also that a batch takes about the workers that it needs, that spare ones
  do leave after the window, and that a gap or a reset doesn't shrink a pool after it has settled. The
  tests run the pools against simulated queues.
- Telling which starts failed, counting those polls, and clearing the count. src/main.tests checks
  generated runs against a model that reads the log, and test/crashes.sh uses real processes.
- Which replacements are called off and when, which pool's successor gets a slot, what follows when
  either worker ends meanwhile, and that the ledger has each worker's true start time and keeps a pool in
  order of age. src/main.tests has examples and checks generated runs against a model, and test/ages.sh
  uses real processes.
- That replacements give a pool one extra process at most. src/main.tests counts a fixed pool's processes.
- Which probes give a reading, and that their helpers are ended. test/probes.sh uses real ones.
- The log's wording, its shortfalls, and its sum for higher priorities. src/report.tests and
  src/main.tests read generated decisions back, and redo their sums.
- That a priority or a weight changes no pool's size while there's room for all.
- That real processes follow the ledger, and get to finish their tasks. Also the probes, the lock,
  the limit on open files, and that the signals and the log's lines are sent. src/main.tests uses fakes
  and injected faults, and test/ uses real processes.

The config's rules are checked as it's read.
