# Reviews

## 2027-01-09, at 6448987

I drove the released page in Chromium, by mouse, keyboard and emulated touch. I tried the ticket's eight
runs, double taps, Undo, corrections, odd numbers and names, two windows, a reload in mid-drill, jumps
through the browser's history, deleting and restoring, good and bad drill files, printing, a phone's
width, a drill of 150 actions and 2,000 saved assessments. Full storage was tried in the simulated
browser. On 3,000 random drills and records, with rulings and stand-ins, the page's results and counts of
own mistakes matched a separate model. I found no wrong result, panic or slowness, and three bugs.

### Bugs, worst first

**1. An edit to one station reorders the other stations' actions, and saves that.**

- *Input:* Edit Land evacuation. Add "Call the captain" to Door L1, and make "Order evacuation" come after
  it. Or just drag "Order evacuation" down to "Check flight deck", which is refused with "An action stays
  below those that it waits for."
- *Right answer:* R1, L2 and R2 keep their order, since nothing of theirs was edited and their order still
  fits every dependency. A refused drag changes nothing.
- *What it did:* Either way, R1 now begins with "Call exit blocked" and "Redirect to L1", L2 with "Carry
  passenger", and R2 with "Call for help", all above "Shout commands". Nothing says so. It lasts through a
  reload, and new tap sheets have their tiles in that order, so they aren't where the assessor knows them.

**2. A trainee is blamed for a delay that they added nothing to, if two actions tie.**

- *Input:* Galley oven fire, with Ana as Firefighter, Ben as Communicator and Cat as Backup. "Raise the
  alarm" is at 3.0, "Cut oven power" at 6.0, "Call flight deck" at 8.0, "Bring extinguisher" and "Put on
  smoke hood" both at 18.0, "Move passengers" at 20.0, "Move oxygen away" at 22.0, "Fight the fire" at
  28.0, "Declare fire out" at 35.0, "Update flight deck" at 38.0, and the stop at 41. Two fingers at once
  can make such a tie, and so can corrections in whole seconds.
- *Right answer:* Ben's 4.0 s are Ana's alone. Cat was 5.0 s late but held nobody up, since Ana needed
  until 18.0 for her hood, which was on time. The page agrees in two places: Ana has nothing passed on to
  her, and with the extinguisher at 13.0 Ben is still held up by 4.0 s.
- *What it did:* Cat's debrief says "Helped to hold up Ben's “Update flight deck” by 4.0 s.", and Ana's says
  only that she helped. Ben's says "Held up by 4.0 s. Cat's “Bring extinguisher” was 5.0 s late. Ana's
  “Fight the fire” was 4.0 s late."

**3. Changing the drill under New assessment can drop a stand-in's tick, or the wrong one.**

- *Input:* Name Amara, Ben, Chloe and Dev for Land evacuation, and tick Dev. Change to Galley oven fire,
  tick Chloe, and change back.
- *Right answer:* Chloe and Dev are both ticked. README.md says that "ticks stay with the names if the drill
  is changed", and his does stay if nobody is ticked in between.
- *What it did:* Dev's name is there but his tick is gone, and the sheet opens with him as a trainee.
- *Also:* Tick R2, L1 and R1, in that order, untick R2, and change to a drill with two stations. README.md
  says that "the last to be ticked is a trainee", which is the second station. The page unticks the first.

### For the owner to decide

I saw each of these, and all but the last follow from README.md's rules. Those with names change the ticket's
run of Land evacuation.

- **A crew passes though its stand-in opens a blocked door.** Ben stands in, "R1 blocked" is called at 10.0,
  and he opens it at 20.0. The crew's line doesn't mention it.
- **A stand-in can cost a trainee her pass.** Ben stands in and never reports the front clear, which is
  minor, so Amara rightly never orders the crew out. She and the crew are Incomplete.
- **A stand-in can hold back a crew whose trainees all pass.** With no mark on Dev's "Take survival kit" it's
  Incomplete, and with Amara's "Order crew out" not done it's Not passed.
- **A stand-in's close call passes on no delay unless you rule on it,** though nothing asks you to. With Dev's
  door at 17.9, Chloe's "Held up by 2.9 s" appears only after *Trainee's mistake*. Meanwhile his tab says both
  "Needs no ruling" and "has no ruling yet".
- **Stopping early can give a pass.** In Galley oven fire, stop after "Fight the fire", within 15 s of the
  alarm, and choose *All not done*. Everybody and the crew Pass, though the fire was never declared out and no
  passenger was moved.
- **Leaving an action out can beat doing it.** "Take survival kit" at 90.1 fails the crew. Not done, it passes.
- **An unseen minor action can cost a colleague her pass, and hide a delay.** With Chloe's "Report rear clear"
  unseen, Amara is Incomplete and Chloe passes. With "Carry passenger" unseen, Dev's late call for help is
  shown as holding up nobody.
- **An unseen critical action outranks everything.** Ben opens his blocked door, but is Incomplete if "Call exit
  blocked" went unseen. Chloe is Incomplete for an unseen "Inflate by hand" though her slide never failed.
- **A late call can wipe out lateness.** An action that was due at 8.0 and done at 64.0 is correct, if a call at
  60.0 gave it a response to wait for.
- **Of two late colleagues, one takes all the blame.** If they're 15.0 s and 15.1 s late, the second "Held up"
  the next trainee by 15.1 s, and the first is told of no effect.
- **A saved assessment that can't be read just vanishes.** I cut one short by hand. There's no warning, as there
  is for drills, and its address says "There's no such assessment".

## 2027-01-09, at 6b55ae8

The code hasn't changed since the review above, so its three bugs are still open. I left the rules' results
to it, and tried what happens around the released page in Chromium: a frozen tab, switching away in mid-drill,
Resume, a changed clock, a killed browser, a real storage limit, no network, plain HTTP, decimal commas, an
input method, a long note printed to PDF, odd addresses, drill files with odd encodings and ids, controls that
move under a double tap, a resting thumb and fourteen screen sizes. Touch was emulated, and time was skipped by
moving the page's clock. I found two bugs.

### Bugs, worst first

**1. Looking at an old tab wipes a finished assessment.**

- *Input:* Start Land evacuation, and tap "Order evacuation" at 3.0. Leave that tab, open the page in a new one,
  and pick the running assessment from the list. Let the browser freeze the first tab, as it may to save power.
  In the second, finish TICKET.md's run with no stand-in, and write a note for Ben. The list says "4 of 4" and
  Pass. More than an hour after the start, switch to the first tab, and touch nothing. I froze it with DevTools'
  `Page.setWebLifecycleState`, and woke it with `Target.activateTarget`, which brings it to the front.
- *Right answer:* The first tab shows the finished record, and nothing saved changes. That's what happens if it
  wasn't frozen, or is woken within the hour.
- *What it did:* It showed "3600.0 of 90 s" and "17 actions need a mark.", and saved that. The 17 later taps and
  the note are gone from both tabs, also after a reload, and the list says "0 of 4" and Incomplete. There's no
  warning, and Undo is disabled. This happened all six times that I tried it. If the assessment was deleted in
  between, it comes back in that state.

**2. The screen is no longer kept on once you've switched away from a drill.**

- *Input:* Start a drill, minimize the window, and bring it back while the clock is still running.
- *Right answer:* The screen is kept on until Stop. README.md speaks of "keeping the screen on during a drill",
  and the ticket's run has 48 s with no tap, in which a tablet could lock.
- *What it did:* The browser released the page's wake lock when it was hidden, and the page didn't ask for
  another. I saw this by logging its requests, and not on a real device.

### For the owner to decide

I saw each of these, and none is in the list above.

- **Resume can change a finished result for good.** It's beside Debrief, asks nothing, and isn't in README.md.
  In Galley oven fire, do all in time but Ben's "Move passengers" and "Update flight deck", with "Declare fire
  out" at 55.0. Stop at 60.0 and choose *All not done*: everybody passes. Press Resume, and Stop 2 s later. Ben
  and the crew are Not passed. Undo doesn't take it back, and the stop's time can't be corrected, which also
  matters if you forget to press Stop.
- **A pause leaves no trace.** Stop Land evacuation at 70.0, and resume 20 s later while the crew carries on. They
  finish after 104 s, and Pass with "Last action at 84.2 s, within the 90 s limit."
- **If the device's clock is set back in mid-drill, anything passes.** I set it back two minutes at 3.0, and tapped
  the rest in reverse order, 6 s apart. The stopwatch stood still, every tap was recorded at 3.0, and everybody
  passed with no warning.
- **Two close calls can add up to more than the margin.** With the order at 3.0, Chloe's "Check outside" is at 12.0
  and her "Open door" at 23.0. Rule *My tap was off* on both, and she passes. But a check that was on time makes
  the door due by 17.0, which is 6.0 s before its tap.
- **A thumb that's holding the tablet can announce a complication.** One that rested on the edge of "R1 blocked"
  for 5 s called it on lifting, which forbade Ben's door.
- **On a short screen, the names scroll away.** At 844 by 390, scrolling down to "Open door" leaves four columns of
  like tiles, with nothing to say whose each is.
- **An imported drill looks just like one of the same name.** After importing a Land evacuation with a limit of
  60, "New assessment" offers "Land evacuation" twice.
