# Cabin Drill Assessor

A tap sheet for watching several cabin crew trainees at once. It checks what they did against a
drill's order and deadlines, and gives each one a debrief that tells their own mistakes from the
delays that a colleague passed on. It runs in the browser, and nothing leaves the device.

It's written in Stet, whose pages are experimental, and it has been tried only in Chromium. The two
sample drills are made up, and aren't any airline's procedures.

## Using it

1. Pick a drill, name the crew and open the tap sheet. Tick **Stand-in** for anybody who isn't being
   assessed. Or choose **See an example debrief**.
2. Press **Start drill**. Tap each action as it happens, or its crossed eye if you couldn't see. Tap
   a complication as you announce it. These can be tapped with several fingers at once, but Clear, Undo
   and Stop take just one, so that a resting thumb can't set them off.
3. Press **Stop**. Mark what's left as not done or unseen, and tap anything whose time needs correcting.
   Tap each close call, which is a mistake that may only be your tap, and rule on it.
4. Open the **Debrief**. Each trainee has a tab, which can take a note and be printed. The name and
   **Stand-in** can be changed there too.

**Resume** runs the clock on from where it was stopped, and the time spent stopped isn't counted. A later stop
can turn an excused omission into a mistake. So if you pressed Resume by accident, or forgot to press Stop,
stop the clock and tap the stopwatch to correct the stop's time.

Under **Drills** you can edit the stations, actions, deadlines, complications and tap margin, and export
or import a drill. A name or a limit is saved when you press Enter, leave its field or go Back. A reload in
the middle of typing saves it too, though the browser asks first. If the saved drills can't be read, the
samples are shown with a warning, until you next change a drill and so save them in their place.

An assessment keeps the drill as it was when its sheet was opened. Assessments are saved only in this
browser, so print any that you must keep.

    stet run --watch    # serves it at http://127.0.0.1:8080
    stet prove          # proves the claims
    stet test           # runs the tests, some of them in Chromium
    stet release        # writes the site to site/dist

Serve site/dist at the top of a site, with index.html for any address that isn't a file.

## The rules

- Any order that satisfies the drill's dependencies is accepted. Times are in tenths of a second, and
  a tie is accepted, as is an action right on its deadline.
- A deadline that depends on a colleague starts when that colleague acts. If an action waits for several
  things, it starts at the last of them, even if that's the trainee's own earlier action, or the call of
  a complication.
- A response never starts a deadline, or the 15.0 s below, before its call. Whoever waited for one that
  came early is timed from the call, unless they acted before it. The early answer is still a mistake.
- A critical action that's marked unseen makes the result incomplete, and never a pass. That's the
  trainee's result and the crew's, even if there were also mistakes enough to fail, or a complication
  made the action needless. A colleague's is incomplete too if a critical action of theirs can't be
  judged without it.
- The crew answers for the ninety seconds together. The clock runs on past the limit, and an action
  after it fails the crew, but no one trainee. A crew can pass with a minor action left undone, if it's
  within the trainee's allowance.
- A trainee's own mistakes are being late, going ahead of or without an earlier action, leaving an
  action out, doing one that a complication has forbidden, and answering one that hasn't been called.
- One mistake in a critical action means *not passed*. So do more minor ones than the drill allows. Only
  a gap in the trainee's own marks comes ahead of that: an unseen critical action, a required one with
  no mark, or a close call with no ruling.
- An action counts neither way if it went unseen, or can't be judged without one that did. Nor does
  one that's left out because a colleague never gave its cue, or because the clock was stopped before
  its deadline. If it's critical, there can be no pass.
- An action with no deadline that's marked not done is excused in the same way if the clock was
  stopped less than 15.0 s after its cue, whoever or whatever gave that. This isn't a deadline: there's
  no countdown, and doing the action is never late. An action that needs longer should have a deadline
  of its own. One that waited only for responses that were never called for has its 15.0 s from the
  start.
- An action that was still waiting for something is excused if its time can't have run out, counting
  from the last thing that it waits for that was seen, or else from the start. The call for a response
  is such a thing. The 15.0 s don't apply if it waited for an omission.
- An omission that's excused by the clock is blamed on nobody, in any debrief. The undone actions that
  waited for it, directly or through others, are excused in the same way. If one also waited for a
  colleague's real omission, that one is named.
- An omission counts neither way if it waited for an action that's unseen or has no mark, whoever's that
  is, directly or through other undone ones. If the clock excuses it too, either reason may be given.
- A trainee's own omission excuses none of their later ones, even if it reaches them through a colleague.
- A missing cue is put down only to an omission that's its trainee's own mistake. The undone actions that
  waited for one that can't be judged can't be judged either, and name the action that has no time. If one
  also waited for a colleague's real omission, that one is named.
- Of two omissions that an action waited for, only one is named. Of two late colleagues, only the later
  is named, for the whole delay, or one of them if they tie.
- Lateness that kept nobody waiting is named for no delay. That's so if whoever waited for the action would
  have waited just as long with nobody late, or had their cue at the same moment from one that was on time.
- The result is also incomplete while a required action has no mark, or if the trainee was seen to do
  nothing. So a station with nothing to do leaves the crew incomplete.
- A complication that forbids an action releases those that waited for it. It also excuses the action,
  unless its deadline had already passed: marked not done, that's the trainee's own mistake. A call right
  on the deadline excuses it, as does any call if it has no deadline or its cue has no time.
- A forbidden action needs no mark, unless it was overdue or somebody went past it before the call. Then
  it needs one just as a required action does.
- The call releases those that waited even if the forbidden action went unseen. It may have been done
  sooner, so a deadline that waits for it is missed if it's missed from the call, and met if it's met
  however early that was. In between, the action is in order but can't be timed, and counts neither way.
- Nobody has to wait for the response to a complication that hasn't been called, and an action that waits
  for nothing else then has no deadline.
- A call never excuses an omission that was already overdue. So one that a late call gave a response to
  wait for is the trainee's own mistake too, whatever became of the response. None of the excuses above
  applies to it. But if it's done in time after that response, it's correct, since a deadline starts when
  the colleague acts.
- A delay that's passed on is the time by which a cue would have come sooner if colleagues had met
  their deadlines. So a slow action with no deadline passes on no delay. It can be understated
  where an action went unseen, was out of order or was canceled, or where hurrying would have put an
  action ahead of a call.
- The crew's result says how many required actions are marked not done, whether excused or not. That
  includes one that was overdue when it was forbidden.
- After an edit or a move, the other stations keep their order whenever it still fits the dependencies.
  Orders fit if the crew could all work down their columns, so the edited station gives way first, and a
  move stops short if it would need another station's order to change. One that leaves the action where it
  was changes nothing.
- Deleting an action makes those that waited for it wait for what it did. Deleting a complication leaves
  the drill as it ran when that wasn't called, so an action that waited only for its responses loses its
  deadline.
- A drill has one to six stations, and the clock stops by itself after an hour.
- The stop can be corrected to any time from the last action or call, or 0 if there's none, up to 3600.0.
  Everything is then judged as if the clock had been stopped at that time, and Resume runs on from it.
- Undo takes back a correction of the stop, but never time that the clock has run. So if 60.0 is corrected to
  58.0 and resumed for a second, Undo gives 61.0.
- Looking at an assessment saves nothing, in any tab. So the stop at an hour is worked out from the time,
  and is saved only with your next change.

### Close calls

These come ahead of the rules above, which say what an action is at its recorded time.

- A drill's tap margin is a whole number of seconds from 0 to 5. The samples and a blank drill have 3.
  Drills, files and assessments from before there was a margin have 0, which makes no close calls.
- A close call is an action that was done, and is a mistake at its recorded time, but wouldn't be at some
  other time within the margin, earlier or later, with every other mark and call as it is. The margin's
  ends count. An omission is never one, and the crew's limit gets no margin.
- Until it's ruled on, it's no mistake, and leaves its trainee and the crew incomplete, as a missing mark
  does, even if there were also mistakes enough to fail.
- **My tap was off** makes it correct, if it would be correct at any of those other times. If it could be
  judged at none of them, it can't be judged, for the reason that it would have at the earliest.
- **Trainee's mistake** makes it the mistake that it is at its recorded time, with all its effects.
- **Can't say** makes it count neither way, so if it's critical there can be no pass.
- A ruling changes no recorded time, and no other trainee's result. Colleagues' deadlines run from the
  recorded time.
- A close call's lateness passes on a delay only once it's ruled the trainee's mistake. A delay that
  reached it is shown and passed on whatever is ruled. One that's recorded out of order or against a call
  didn't wait for its cue, so no delay reaches it, whatever is ruled.
- A ruling is dropped when a mark, call or correction changes the action's time, what its fault is or by
  how much, or makes it no close call. Only Undo brings it back. How much is measured from the deadline,
  from the call, or from each action that it went ahead of. If that action wasn't done, it's from the call
  that asked for it or canceled it.
- A close call's tile says so, unless it's ruled a mistake. Then it shows that mistake, and tapping it
  still offers the rulings.
- A debrief lists each close call with its ruling. One that's ruled a mistake is an own mistake too, and
  one that has no ruling or counts neither way is also listed as not judged.

### Stand-ins

These come ahead of all the rules above, in which a stand-in is otherwise treated as a trainee.

- Anybody can be ticked as a stand-in, for one assessment, so long as a station is left with a trainee.
  Nobody is ticked at first, nor in an assessment from before there were stand-ins. Unticking brings back
  the results as they would have been.
- Under **New assessment**, ticks stay with the names if the drill is changed. If that would leave no
  trainee, the last to be ticked is a trainee.
- A stand-in gets no result, and is never shown as having passed or not passed. Their summary is "Not
  assessed.", and the rest of their debrief stays. The saved assessments count only trainees under *Passed*.
- Making somebody a stand-in changes no other trainee's result or debrief. Deadlines still run from a
  stand-in's actions, and a delay that they pass on is shown with their name.
- The crew needs no pass from a stand-in. So nothing that they did fails it, be that late, out of order or
  against a call, unless it came after the crew's limit. Nor do the minor actions that they left out.
- The crew is still incomplete if a stand-in's critical action went unseen, or while an action of theirs
  needs a mark.
- The crew still can't pass if a stand-in's required critical action wasn't done. If it would otherwise have
  passed, it's *not passed* if such an omission is the stand-in's own mistake, and incomplete if not. One
  that a call has forbidden isn't required, even if it was overdue.
- Where one of those two rules applies, the crew's result says so.
- A stand-in's close call needs no ruling, and no ruling on it changes any result. Their debrief says "Needs
  no ruling". It can still be given one, and its lateness passes on a delay only once it's ruled their
  mistake.

## What's proved

These hold for every drill and every record, which is an assessment's marks, calls and rulings. They're
about the rules' answers. That your taps and ticks reach the rules, and that the page shows what they
answer, is only tested. Nor is it proved that the page never panics.

An action's *cue* is the last thing that it waits for, or else the start. An *omission* is a required
action that's marked not done. [facts.stet](site/src/facts.stet) defines such terms from the marks and
calls alone.

**Each action, at its recorded time,** in [promises.stet](site/src/promises.stet):

- An action that was done is accepted, apart from its deadline, exactly when all that it waits for
  had been done, canceled or not yet called for, and the complications allowed it. A canceled action
  counts even if it's marked unseen.
- Any other action that was done is the trainee's mistake if it was forbidden, wasn't called for, or went
  ahead of an action whose mark shows that it was still to do. Otherwise it can't be judged.
- An action that's unseen or has no mark is never a mistake, and never correct. Nor is one that wasn't
  required and wasn't done, unless it was overdue when it was forbidden.
- If an action's deadline passes before any call forbids it, it needs a mark. Marked not done, it's the
  trainee's own mistake, whatever is called afterward.
- An accepted action is late exactly when it takes longer than it's allowed from its cue, and by exactly
  the excess. That holds whether the cue was the start, a call, the trainee's own action or a
  colleague's. Otherwise it's correct, unless it would be late had an unseen action been done early. One
  with no deadline is correct, as is one that waits only for responses that hadn't been called for.
- Whoever follows an action that they wait for within the time allowed is never called late, however
  late that action was. This leaves out an action that was itself forbidden or not called for.
- An action that waits for a response, and has a deadline, isn't late if it's done within that time of the
  response's call. Nor is leaving it out a mistake if the clock is stopped sooner.
- An omission whose cue has a time is excused if the clock was stopped before its deadline, or less than
  15.0 s after the cue if it has none. Otherwise it's the trainee's own mistake. The same goes for one that
  waited only for responses that were never called for, with 15.0 s from the start.

**An omission that was still waiting,** directly or through other actions that aren't known to be done,
mostly in [promises/blame.stet](site/src/promises/blame.stet):

- If it waited for a colleague's action, it's never the trainee's mistake, unless that action was in turn
  waiting for one that the trainee left out.
- It's never a mistake if it waited for an unseen or unmarked action, or if its time can't have run out,
  as the rules above count that.
- If it waited for a colleague's own omission, then one such omission is named.
- Whatever is named is a colleague's action that it waited for, is marked not done, and is that
  colleague's own mistake.
- If it waited for an omission that the clock excuses, it's never a mistake. It's excused too, or put
  down to a colleague.
- It's let off only if it waited for a colleague, or for an unseen or unmarked action, or there was time
  left for it or for an omission that it waited for and that wasn't overdue. An action that's said to have
  no time is an unseen or unmarked one that it waited for.
- If all that it was waiting for are omissions that are its trainee's own mistakes, it's one too, unless
  there was time left for it.

No excuse in these two lists applies to an action that was already overdue when a call forbade it, or gave
it a response to wait for. The excuses for time left also assume that nothing is timed after the stop.
That's proved of taps, calls, Stop, a corrected stop and Undo, and only tested of an action's or a call's
corrected time.

**Close calls,** in [promises/rulings.stet](site/src/promises/rulings.stet). These are in terms of the
judgments above:

- An action is a close call exactly when it was done, and is a mistake, but wouldn't be with its mark moved
  to some other time within the margin.
- With no ruling, or *Can't say*, it counts neither way, and with *Trainee's mistake* it's that mistake.
  With *My tap was off* it's correct if it would be at some time in the margin. Otherwise it can't be
  judged, for a reason that it would have at one of them.
- Any other action counts just as it's judged, whatever is ruled. So no ruling lifts an omission or a
  mistake that's beyond the margin, and a margin of 0 changes nothing. Nor does a ruling ever make a
  mistake that the recorded times don't show.
- The check that follows a change keeps a ruling only if the action is still a close call, with the same
  time, kind of mistake and lateness. That every change is checked, and the rest of when a ruling is
  dropped, is only tested.

**The results,** which count each close call by its ruling, in
[promises/results.stet](site/src/promises/results.stet). A trainee here is anybody but a stand-in:

- An unseen critical action makes its trainee's result, and the crew's, incomplete, whatever is ruled. So
  does an action that needs a mark and has none, and so does a trainee's close call that has no ruling.
  The first two leave the crew incomplete even if the action is a stand-in's.
- Apart from that, a trainee is *not passed* exactly when they made a critical mistake, or more minor ones
  than the drill allows. Otherwise they pass if they were seen to do something and each critical action
  is correct or wasn't needed, and are incomplete if not.
- A required critical action that wasn't done never yields a pass, for its trainee or for the crew,
  whatever the excuse, and even if it's a stand-in's. A trainee who passes was seen to do each one, in
  order. That's at its recorded time, or at one within the margin if the tap was ruled to be off.
- The crew passes exactly when every trainee does, nobody's action came after the limit, and no stand-in
  has an unseen critical action, a missing mark or a required critical action that wasn't done. The limit
  changes no trainee's own result.
- The crew is incomplete in just three cases. A trainee is incomplete. Or a stand-in has an unseen critical
  action or a missing mark. Or it would pass but for stand-ins' critical omissions, and all are excused.
- A crew that passes with no stand-ins still passes whoever is ticked.
- A ruling changes no other trainee's result.

**Elsewhere,** beside the code:

- A stand-in's debrief has no result, and its summary is "Not assessed." A trainee's whole debrief, with its
  result and its sentences, is the same whoever else stands in. The chart and the table aren't part of that.
- Ticking or unticking a stand-in on their tab changes nothing else that's saved, and is refused exactly
  when it would leave no trainee.
- The ticks under **New assessment** always leave a trainee. It isn't proved that they're the ones you made.
- A trainee's debrief gives their result. Any debrief lists exactly their own mistakes as theirs, and
  exactly their close calls as such. Each action that counts neither way is listed as passed on if a
  colleague is named, and otherwise as not judged.
- An action that's named for a delay is a colleague's, and was late by the amount given. A close call
  counts as late only if it's ruled a mistake. It isn't proved that the action is what held anybody up, or
  for how long.
- A trainee is told of an effect on colleagues only for a mistake of their own: a late action, or a named
  omission.
- A correction of the stop is taken exactly when the clock is stopped and it would leave no action or call
  after the stop. It changes nothing else that's saved.
- A second tap or call doesn't move the first, and giving a ruling changes no mark, call or other ruling.

Whenever a drill is edited, imported or loaded, it's checked for missing parts, and for actions that wait
for each other in a circle. It's proved that this check lets no circle through.

## What's only tested

- How long a delay is, that each one is listed, and that both sides are told. Thousands of drawn drills
  are acted out with complications, early answers, omissions, unseen marks and an early stop, and again
  with punctual colleagues. A delay has to equal the time saved, or be no more than it where it can be
  understated. Delays beside close calls are tested on drawn drills with no complications or omissions.
- That a late action is named only if somebody waited the longer for it, on those same drawn drills.
- Which action is named when an omission waited for several that have no time, or when a close call can't
  be judged.
- That every tap, call and correction drops just the rulings that it should, and that Undo brings them back.
- The debrief's sentences and the times in them, and the counts of actions that weren't done and of close
  calls that were put down to the taps.
- That drills, files and assessments from before there was a margin, or stand-ins, still open.
- That the page shows "Stand-in" in place of a result, and leaves stand-ins out of *Passed* and of the
  hint's count of close calls, and which ticks are kept when the drill is changed.
- The order that an edit or a move leaves, for every move and new dependency of drawn drills.
- That looking at an assessment saves nothing. A tab that's really frozen was tried only by hand, as was
  opening the example before the saved assessments have loaded.
- Editing a drill, going Back, the stopwatch, saving, saved drills that can't be read, two tabs or two
  fingers at once, and all that the page shows. Page tests read back the tiles, the debriefs, the tables
  and the chart.

Opening with no network was tried once by hand. Touch, keeping the screen on during a drill, and
printing on paper haven't been tried on a real device.

## The code

The rules are in site/src/, in files with no vars or views. Start with `drill`, `record`, `cue`,
`judge`, `close_calls`, `verdict` and `delays`. The code calls an action a *step*. `judge` takes a step at
its recorded time, and `finding` is what it counts as after any ruling. The screens and what they save are
in site/src/ui/.

The page uses Stet's look, data tables, sortable board, tabs, menus, dialogs, toasts, tooltips,
shortcuts, MultiSelect, file button, undo, avatars and icons. It leaves out extra/zoomable, since the
chart has to print whole and on a phone need only scroll sideways, and extra/panes, since the sheet's
columns mustn't move under a hurried finger.
