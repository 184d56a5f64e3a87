# Reviews

## 2027-01-09, at 6448987

I drove the released page in Chromium, by mouse, keyboard and emulated touch. I tried the ticket's eight
runs, double taps, Undo, corrections, odd numbers and names, two windows, a reload in mid-drill, jumps
through the browser's history, deleting and restoring, good and bad drill files, printing, a phone's
width, a drill of 150 actions and 2,000 saved assessments. Full storage was tried in the simulated
browser. On 3,000 random drills and records, with rulings and stand-ins, the page's results and counts of
own mistakes matched a separate model. I found no wrong result, panic or slowness, and three bugs.

### Bugs, worst first

**1. An edit to one station reorders the other stations' actions, and saves that.**

- *Input:* Edit Land evacuation. Add "Call the captain" to Door L1, and make "Order evacuation" come after
  it. Or just drag "Order evacuation" down to "Check flight deck", which is refused with "An action stays
  below those that it waits for."
- *Right answer:* R1, L2 and R2 keep their order, since nothing of theirs was edited and their order still
  fits every dependency. A refused drag changes nothing.
- *What it did:* Either way, R1 now begins with "Call exit blocked" and "Redirect to L1", L2 with "Carry
  passenger", and R2 with "Call for help", all above "Shout commands". Nothing says so. It lasts through a
  reload, and new tap sheets have their tiles in that order, so they aren't where the assessor knows them.

**2. A trainee is blamed for a delay that they added nothing to, if two actions tie.**

- *Input:* Galley oven fire, with Ana as Firefighter, Ben as Communicator and Cat as Backup. "Raise the
  alarm" is at 3.0, "Cut oven power" at 6.0, "Call flight deck" at 8.0, "Bring extinguisher" and "Put on
  smoke hood" both at 18.0, "Move passengers" at 20.0, "Move oxygen away" at 22.0, "Fight the fire" at
  28.0, "Declare fire out" at 35.0, "Update flight deck" at 38.0, and the stop at 41. Two fingers at once
  can make such a tie, and so can corrections in whole seconds.
- *Right answer:* Ben's 4.0 s are Ana's alone. Cat was 5.0 s late but held nobody up, since Ana needed
  until 18.0 for her hood, which was on time. The page agrees in two places: Ana has nothing passed on to
  her, and with the extinguisher at 13.0 Ben is still held up by 4.0 s.
- *What it did:* Cat's debrief says "Helped to hold up Ben's “Update flight deck” by 4.0 s.", and Ana's says
  only that she helped. Ben's says "Held up by 4.0 s. Cat's “Bring extinguisher” was 5.0 s late. Ana's
  “Fight the fire” was 4.0 s late."

**3. Changing the drill under New assessment can drop a stand-in's tick, or the wrong one.**

- *Input:* Name Amara, Ben, Chloe and Dev for Land evacuation, and tick Dev. Change to Galley oven fire,
  tick Chloe, and change back.
- *Right answer:* Chloe and Dev are both ticked. README.md says that "ticks stay with the names if the drill
  is changed", and his does stay if nobody is ticked in between.
- *What it did:* Dev's name is there but his tick is gone, and the sheet opens with him as a trainee.
- *Also:* Tick R2, L1 and R1, in that order, untick R2, and change to a drill with two stations. README.md
  says that "the last to be ticked is a trainee", which is the second station. The page unticks the first.

### For the owner to decide

I saw each of these, and all but the last follow from README.md's rules. Those with names change the ticket's
run of Land evacuation.

- **A crew passes though its stand-in opens a blocked door.** Ben stands in, "R1 blocked" is called at 10.0,
  and he opens it at 20.0. The crew's line doesn't mention it.
- **A stand-in can cost a trainee her pass.** Ben stands in and never reports the front clear, which is
  minor, so Amara rightly never orders the crew out. She and the crew are Incomplete.
- **A stand-in can hold back a crew whose trainees all pass.** With no mark on Dev's "Take survival kit" it's
  Incomplete, and with Amara's "Order crew out" not done it's Not passed.
- **A stand-in's close call passes on no delay unless you rule on it,** though nothing asks you to. With Dev's
  door at 17.9, Chloe's "Held up by 2.9 s" appears only after *Trainee's mistake*. Meanwhile his tab says both
  "Needs no ruling" and "has no ruling yet".
- **Stopping early can give a pass.** In Galley oven fire, stop after "Fight the fire", within 15 s of the
  alarm, and choose *All not done*. Everybody and the crew Pass, though the fire was never declared out and no
  passenger was moved.
- **Leaving an action out can beat doing it.** "Take survival kit" at 90.1 fails the crew. Not done, it passes.
- **An unseen minor action can cost a colleague her pass, and hide a delay.** With Chloe's "Report rear clear"
  unseen, Amara is Incomplete and Chloe passes. With "Carry passenger" unseen, Dev's late call for help is
  shown as holding up nobody.
- **An unseen critical action outranks everything.** Ben opens his blocked door, but is Incomplete if "Call exit
  blocked" went unseen. Chloe is Incomplete for an unseen "Inflate by hand" though her slide never failed.
- **A late call can wipe out lateness.** An action that was due at 8.0 and done at 64.0 is correct, if a call at
  60.0 gave it a response to wait for.
- **Of two late colleagues, one takes all the blame.** If they're 15.0 s and 15.1 s late, the second "Held up"
  the next trainee by 15.1 s, and the first is told of no effect.
- **A saved assessment that can't be read just vanishes.** I cut one short by hand. There's no warning, as there
  is for drills, and its address says "There's no such assessment".
