# Cabin Drill Assessor

This page is a tap sheet for an assessor who is watching several cabin crew trainees at once. It
checks what they did against a drill's order and deadlines. Then it gives each trainee a debrief
that tells their own mistakes from the delays that a colleague passed on. It runs in the browser,
and nothing leaves the device.

The two sample drills are made up, and aren't any airline's procedures. The page is written in Stet,
whose pages are experimental, and it has been tried only in Chromium.

## Starting it

Run these from the top of the project.

    stet run --watch    # serves the page at http://127.0.0.1:8080
    stet test           # runs the tests, some of them in Chromium
    stet prove          # proves the claims
    stet release        # writes the site to site/dist

To publish it, serve site/dist at the top of a site, with index.html for any address that isn't a
file.

## Assessing a drill

1. Pick a drill, name the crew and open the tap sheet. Tick **Stand-in** for anybody who isn't being
   assessed.
2. Press **Start drill**. Tap each action as it happens, or its crossed eye if you couldn't see. Tap
   a complication as you announce it. These take several fingers at once, but Clear, Undo and Stop
   take one.
3. Press **Stop**. Mark what's left as not done or unseen, and tap anything whose time needs
   correcting, including the stopwatch. Tap each close call, which is a mistake that may only be
   your tap, and rule on it.
4. Open the **Debrief**. Each trainee has a tab, which can take a note and be printed. The name and
   **Stand-in** can be changed there too.

**See an example debrief** opens a finished assessment. Under **Drills** you can edit, export or
import a drill. Assessments are saved only in this browser, so print any that you must keep.

### An example

You can type this one in, so there's no need to keep time.

1. Pick **Galley oven fire**, with Ana as Firefighter, Ben as Communicator and Cat as Backup.
2. Press **Open the tap sheet**, then **Start drill**, and a second later **Stop**.
3. Tap the stopwatch, type 41.0 and press **Save time**.
4. Give each of these actions its time in the same way, and then press **Debrief**.

| Who | Action | Done at |
|-|-|-|
| Ana | Raise the alarm | 3.0 |
| Ana | Cut oven power | 6.0 |
| Ben | Call flight deck | 8.0 |
| Ana | Put on smoke hood | 12.0 |
| Ben | Move passengers | 14.0 |
| Cat | Bring extinguisher | 20.0 |
| Ana | Fight the fire | 24.0 |
| Cat | Move oxygen away | 26.0 |
| Ana | Declare fire out | 35.0 |
| Ben | Update flight deck | 38.0 |

Cat and the crew are **Not passed**, and her tab says:

> 7.0 s late. It took 17.0 s from Ana's “Raise the alarm”, and 10.0 s is allowed.

Ana and Ben both **Pass**, and each of their tabs says:

> Held up by 7.0 s. Cat's “Bring extinguisher” was 7.0 s late.

## The words that the rules use

- An **action** is something that one trainee has to do. It's *critical* or *minor*. It may wait for
  other actions, the trainee's own or a colleague's, and it may have a deadline.
- A **mark** is what you record of an action: done at a time, not done, or unseen.
- A **call** is your announcement of a complication, such as a blocked exit. It can forbid an
  action.
- A **response** is an action that's asked for only once its complication is called.
- An action is **required** unless a call forbade it, or it's a response that was never called for.
- An action's **cue** is the last thing that it waits for, be that an action or a call. If it waits
  for nothing, its cue is the start.
- An **omission** is a required action that's marked not done.
- An action that **counts neither way** is neither correct nor a mistake.

## The rules

### Order and deadlines

- Any order that satisfies the drill's dependencies is accepted. Times are in tenths of a second. A
  tie is accepted, and so is an action right on its deadline.
- A deadline starts at the cue, so one that depends on a colleague starts when that colleague acts.
- A trainee's own mistakes are being late, going ahead of or without an earlier action, doing a
  forbidden action, giving a response before its call, and an omission that has no excuse.
- An action counts neither way if it went unseen, or can't be judged without one that's unseen or
  has no mark.

### Complications

- Nobody has to wait for a response that hasn't been called for. An action that waits for nothing
  else then has no deadline.
- A response that came early is no cue until its call. Whoever waited for it is timed from the call,
  unless they acted before that.
- A call that forbids an action releases those that waited for it. If the forbidden action went
  unseen, it may have been done sooner. So a deadline that waits for it is missed if it's missed
  from the call, and met if it's met however early that action was. In between, the waiting action
  counts neither way.
- An undone action is *overdue* if its deadline had already passed when a call forbade it, or gave
  it a response to wait for. A call right on the deadline is in time, as is any call if the action
  has no deadline or its cue has no time. An action that's done in time after the response is
  correct.
- Every required action needs a mark. A forbidden one needs a mark only if it was overdue, or
  somebody went past it before the call.

### Omissions

An overdue action that's marked not done is always the trainee's own mistake. Any other omission
counts neither way if it has one of these three excuses. Here, waiting includes waiting through
other actions that aren't known to be done.

1. It waited for an omission that's a colleague's own mistake. One such omission is named, even if
   another excuse applies too.
2. The clock was stopped with time left, either for it or for an omission that it waited for. Nobody
   is blamed for that.
3. It waited for an action that's unseen or has no mark, whoever's that is. Unless the clock's
   excuse is given, that action is named.

A trainee's own mistake excuses none of their later omissions, even by way of a colleague. An
overdue omission has no time left to excuse another. But an excuse does pass through it, such as
that of a colleague's excused omission that it waited for.

An action has time left until its deadline, or for 15.0 s after its cue if it has none. Those 15.0 s
aren't a deadline, so there's no countdown, and doing the action is never late. They run from the
start for an action that waited only for responses that were never called for. An action that was
still waiting is timed from the last thing that it waits for that was seen, including a response's
call, or else from the start. It doesn't get the 15.0 s if it waited directly for an omission.

### Close calls

- A drill's tap margin is a whole number of seconds from 0 to 5. The samples and a blank drill have
  3, and anything from before there were margins has 0.
- A close call is an action that's a mistake at its recorded time, but wouldn't be at some other
  time within the margin, with every other mark and call as it is. The margin's ends count. An
  omission is never one.
- A close call counts as you rule, and neither way until then. **Trainee's mistake** makes it the
  mistake that was recorded, and **Can't say** makes it count neither way. **My tap was off** makes
  it correct, if it would be at any of those other times. If not, it can't be judged, for the reason
  that it would have at the earliest of them.
- A ruling changes no recorded time, no colleague's deadline and no other trainee's result.
- A ruling is dropped when a change alters the action's time, its fault or the size of that fault,
  or makes it no close call. Only Undo brings it back. The size is measured from the deadline, the
  call or each action that it went ahead of. If that action wasn't done, it's measured from the call
  that asked for it or forbade it.
- A close call's tile says so, unless it's ruled a mistake, and tapping it always offers the
  rulings. A debrief lists it with its ruling, and also as an own mistake or as not judged if that's
  how it counts.

### Delays

- A delay is the time by which a cue would have come sooner if colleagues had met their deadlines.
  So a slow action with no deadline passes on none. A delay can be understated where an action went
  unseen, was out of order or was forbidden, or where hurrying would have put an action ahead of a
  call.
- Of two late colleagues that an action waited for, the later is named for the whole delay, or one
  of them if they tie. Lateness isn't named if whoever waited would have waited as long with nobody
  late, or had their cue at the same moment from an action that was on time.
- A close call's own lateness is passed on only once it's ruled a mistake. A delay that reached it
  is passed on whatever is ruled, but none reaches one that's recorded out of order or against a
  call.

### Results

A trainee's result is the first of these that applies:

1. **Incomplete,** if a critical action of theirs is unseen, even one that a call made needless, or
   if an action of theirs still needs a mark or a ruling.
2. **Not passed,** if they made a critical mistake, or more minor ones than the drill allows.
3. **Incomplete,** if a critical action of theirs counts neither way, or they were seen to do
   nothing. That includes a station with nothing to do.
4. **Pass.**

The crew's result is the first of these that applies:

1. **Incomplete,** if a trainee is, or if a stand-in has an unseen critical action or still needs a
   mark.
2. **Not passed,** if a trainee is, or if anybody's action came after the crew's time limit. The
   clock runs on past that limit, which gets no margin and fails no one trainee.
3. **Not passed,** if a stand-in's critical omission is their own mistake. A forbidden action is no
   omission here, even if it was overdue.
4. **Incomplete,** if a stand-in has a critical omission that's excused.
5. **Pass.**

The crew's result also counts the omissions, excused or not, along with overdue actions that are
marked not done. It says so when a stand-in's unseen action, missing mark or omission stands in its
way.

### Stand-ins

- Anybody can be a stand-in for one assessment, so long as one station is left with a trainee.
  Nobody is at first, nor in an assessment from before there were stand-ins. Unticking brings back
  the results as they were.
- A stand-in's actions are judged, and give cues and delays, just as a trainee's do. So ticking
  somebody changes no other trainee's result or debrief.
- A stand-in gets no result, and isn't counted under *Passed*. Their summary is "Not assessed.", and
  the rest of their debrief stays. Their close calls say "Needs no ruling", and a ruling on one
  changes no result.
- Under **New assessment**, the ticks stay with the names if the drill is changed, and the last one
  is removed if that would leave no trainee. Neither always holds, as the known limits say.

### The clock and Undo

- **Resume** runs the clock on from the stop, and doesn't count the pause. The clock stops by itself
  after an hour.
- A later stop can turn an excused omission into a mistake. So the stop can be corrected to any time
  from the last action or call, or 0 if there's none, up to 3600.0. Everything is then judged as if
  you had stopped there.
- Undo takes back a mark, a call, a ruling or a correction, but never time that the clock has run.
  So if you correct 60.0 to 58.0 and resume for a second, Undo gives 61.0.

### Editing and saving

- A drill has one to six stations. An assessment keeps the drill as it was when its sheet was
  opened.
- After an edit or a move, the other stations keep their order whenever the crew could still all
  work down their columns. So the edited station gives way first, and a move stops short if it would
  need another station's order to change. A move that leaves the action where it was changes
  nothing.
- Deleting an action makes those that waited for it wait for what it did. Deleting a complication
  leaves the drill as it ran when that wasn't called, so an action that waited only for its
  responses loses its deadline.
- A drill's name or limit is saved when you press Enter, leave its field or go Back. A reload saves
  it too, though the browser asks first. If the saved drills can't be read, the samples are shown
  with a warning, and are saved in their place when you next change a drill.
- Looking at an assessment saves nothing, in any tab. Even the stop at an hour is saved only with
  your next change.

## Known limits

- The screen isn't kept on after you switch away in mid-drill.
- Changing the drill under **New assessment** can drop a stand-in's tick, or untick one that wasn't
  the last, so check them.
- If the device's clock is set back in mid-drill, the stopwatch stands still and taps tie, so a crew
  can wrongly pass.
- A saved assessment that can't be read vanishes with no warning.
- A resting thumb can announce a complication, and on a short screen the names scroll away.
- Two close calls in a row can add up to more than the margin.
- Stopping early can pass a crew with minor actions undone, and a pause leaves no trace.

## What's proved

The proofs are about the rules' answers, and hold for every drill and every set of marks, calls and
rulings. SPEC.md's three rules are proved in [promises.stet](site/src/promises.stet):

1. Any order that satisfies the drill's dependencies is accepted.
2. A deadline that depends on a colleague starts when that colleague acts.
3. An unseen critical action makes its trainee's result and the crew's incomplete, and never a pass.

So are these, in [promises/](site/src/promises) or beside the code:

- **Order, deadlines and complications.** An action that was done is judged as those two sections
  say, and is late by just the right amount. An action needs a mark just when they say so.
- **Omissions.** An overdue one is a mistake. Any other is excused if it had time left, or waited
  for a colleague's own omission, for one that the clock excuses, or for an action that's unseen or
  has no mark. None is excused without one of the three excuses. Whoever is named really made that
  omission, by their own mistake.
- **Close calls.** Exactly the right actions are close calls, and each counts as it's ruled. No
  ruling lifts a mistake beyond the margin, makes one that the recorded times don't show, or changes
  another trainee's result.
- **Results.** The results are as the two lists above give them. A critical omission never yields a
  pass, whoever's it is.
- **Stand-ins.** A stand-in gets no result, and changes no trainee's result or sentences. A crew
  that passes with no stand-ins still passes whoever is ticked, and the ticks always leave a
  trainee.
- **Debriefs.** A debrief gives the trainee's result, and lists exactly their own mistakes and close
  calls, and each action that counts neither way. It blames them for an effect on colleagues only
  through a mistake of their own. An action that's named for a delay is a colleague's, and was late
  by the amount given.
- **Changes.** A second tap or call doesn't move the first. A ruling, a tick on a debrief or a
  corrected stop changes nothing else that's saved. Each drill is checked whenever it's edited,
  imported or loaded, and that check lets through no actions that wait for each other in a circle.

The proofs about time left assume that nothing is timed after the stop. That's proved of taps,
calls, Stop, a corrected stop and Undo, and only tested of an action's or a call's corrected time.

## What's only tested

- The page itself is only tested: that your taps and ticks reach the rules, that it shows their
  answers, and that it doesn't panic. So are the debrief's sentences and counts, the stopwatch,
  editing, saving, opening older drills and assessments, and using two tabs or two fingers at once.
- How long a delay is, and who is named for it, is tested on thousands of drawn drills. Each is
  acted out twice, once with punctual colleagues. Those that test close calls have no complications
  or omissions.
- Which action is named is only tested, when an omission waited for several that have no time, or
  when a close call can't be judged.
- It's proved that the check after a change keeps a ruling only for the same time, kind of mistake
  and lateness. That every change is checked, and the rest of when a ruling is dropped, is only
  tested.

A frozen tab, opening with no network, and opening the example while the assessments are loading
were tried only by hand. Touch, keeping the screen on and printing on paper haven't been tried on a
real device.

## The code

The rules are in site/src/, in files with no vars or views. Read `drill`, `record`, `cue`, `judge`,
`close_calls`, `verdict` and `delays`, in that order. The code calls an action a *step*. `judge`
takes a step at its recorded time, and `finding` adds any close call and its ruling. The screens and
what they save are in site/src/ui/.

The claims are worded in the terms of [facts.stet](site/src/facts.stet), which shares no code with
the judge. The tests are beside what they test, and share the sample runs, drawn drills and page
steps in site/src/helpers/.

The page uses Stet's look, data tables, sortable board, tabs, menus, dialogs, toasts, tooltips,
shortcuts, MultiSelect, file button, avatars and icons. The editor uses extra/undo, but the tap
sheet doesn't, since that swaps in a whole earlier version and the clock has to keep its time. The
page leaves out extra/zoomable, since the chart has to print whole and on a phone need only scroll
sideways. It leaves out extra/panes, since the sheet's columns mustn't move under a hurried finger.
