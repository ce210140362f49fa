# Reviews

The first three bugs of each review below have been fixed. The owner kept the fourth of each as a rule, and also the answers about rain on a changeover day. NOTES.md has those.

## 2027-01-09, after Rain delay

I found four bugs. None strands a car, loses data or shows a household to someone else.

**What I tried**
- In scenes: delays on changeover days, around 6 pm and midnight, and past a lot's last day. Confirming with a lost reply, a repeat and a restart. Stale screens, two tabs on one household, and new time zones. 120 new random scenes of 70 rounds, which mixed delays, lots, joins and time zones, gave no 500 and stranded nobody.
- On the built server: strangers and each role, 16 confirms at once and then a kill, odd text through a mail relay, and dates from the year 0 to 9999. With 200 sections, 20 lots, 400 households and 200 closures, the slowest of about 1,100 random calls took 1.6 s.

### Bugs, worst first

Each starts on Mon, Mar 1, 2027, with no time zone set. Gate (the entrance, 1 spare space) joins Elm (2) and Ash (1). Both join Oak (1), which joins Fir (0). Church has 3 spaces and a shuttle, is beside Gate, and is lent Mar 8 to 20. Each household has one car.

**1. A refused delay tells the contractor to move a closure, which doesn't help and can't be undone.**
- Input: Gate and Ash have 0 spaces, Elm has 1, and Yew (0) joins Elm. Ann on Fir walks 1, and Bo on Yew walks 2. Fir is closed Mar 3 to 5, Yew Mar 3 to 8, and Elm Mar 6 to 7. So Bo is due to go from Elm's space to Oak's on the night of Mar 5, as Ann leaves it. At 10 am on Mar 5, the contractor asks for a delay of 2.
- Right: it only says to move Elm if the delay would then go through. The ticket has a refusal say why, and name a closure "if one is the cause".
- It did: "…The work on Elm starts tomorrow, so move that first." With Elm moved to Mar 7 to 8, or to Mar 20, the delay is still refused, now with no advice. Bo is still sent to Oak, though Elm stays open. Fir can't run longer by hand either, and Elm can't have Mar 6 back, for lack of notice.

**2. A household is given four days of rides that it doesn't need.**
- Input: Elm has 1 space and Ash 0. Church is listed, and so is School, which has 1 space and no shuttle, is beside Fir, and is lent Mar 8 to 10. Ann on Oak walks 2. Bo on Fir walks 2, and takes rides. Then Oak is requested for Mar 10 to 14.
- Right: nobody rides, since Bo can have Elm's space and Ann Gate's. That's what they get if School isn't listed. NOTES.md has a ride as the last resort, and says that cars "being placed in the same change do make room for each other first".
- It did: Ann has Elm's space throughout. Bo has School on Mar 10, and a ride to Church for Mar 11 to 14, while Gate's space is empty.

**3. A refused delay blames a lot that isn't the cause.**
- Input: Gate has 0 spaces, and Yew (0) joins Gate. Church is lent Mar 8 to 12, and Mill, which is otherwise the same, Mar 8 to 20. Ann on Fir and Bo on Ash each walk 1. Cy on Yew walks 0, and takes rides. Fir is closed Mar 10 to 12, Yew Mar 10 to 15, and Ash Mar 13 to 14. At 10 am on Mar 12, the contractor asks for a delay of 2.
- Right: it names Ash, whose car is promised Ann's space for tomorrow. Once Ash is moved to Mar 14 to 15, the delay goes through. Cy already has a space at Mill.
- It did: "…The board hasn't borrowed Church for that day", with no word of Ash. With Church borrowed to Mar 30, the delay is still refused, and only then names Ash.

**4. A ride that a household was told of is changed, with no space free for the whole stay.** This is mild, since the new moves are safe.
- Input: Elm and Ash have 0 spaces, and Church is listed. Ann on Fir walks 1, and takes rides. Fir is closed Mar 10 to 16, and Oak Mar 12 to 16, so she's told of a ride for Mar 12 to 16. Oak is then moved to Mar 13 to 16.
- Right: her moves stay as they are. The ticket and NOTES.md say that such a ride stays "unless one space within its walk is free for the whole stay", and no move is saved.
- It did: she's kept on Oak for Mar 12, her ride starts on Mar 13, and she's mailed new moves.

### For the owner to decide

I saw each of these. NOTES.md or README.md allows it, but it could hurt someone.

- **Rain on a changeover day** (the two open questions in NOTES.md). Gate has 0 spaces, Fir is closed Mar 3 to 5 and Ash Mar 6 to 7, and a car from each needs Oak's space. At 10 am on Mar 5, a delay is refused until Ash is moved. At 6:05 pm it's accepted, but Fir keeps its days, and its car is sent home to a street that may be unfinished.
- **A space changes hands with no set time.** In that schedule, one car is told to leave Oak's space, and the other to take it, both "between 6 pm on Mar 5 and 7 am on Mar 6". Whoever comes at 7 pm may find it full.
- **After 6 pm, parking is still planned for the day that's over.** In that schedule, Fir's household first registers at 8 pm on Mar 5. It's mailed "From 7 am on Fri, Mar 5: Park on Oak, in space 1", where Ash's car may be already, and also to go home that night. If it walks 0, it's refused and told to "try again once it has ended", though the work ended at 6 pm.
- **Two people can still delay for the same rain,** if the second asks for the new days after the first has confirmed. Two delays of 2, five minutes apart, made 4. The screen doesn't say that there has just been one.
- **A delay at 5 am on a closure's first day** counts it as begun, so its cars stay out for all of the rainy days.
- **A refused car is forgotten.** A household's second car is refused during work, and the next preview counts one car and says that nobody is stranded. A resident who hasn't registered, or whose account is disabled, is mailed nothing when their home is to be cut off.
- **A slip by one household costs the crew its day.** At 11:50 pm before the work, a walk of 0 that's put right at once leaves the closure on hold, and it's too late to ask for that day again.
- **An old hold stays on a household's page,** with no dates, even after a new request has had that section repaved.
- **The board can cut off a car at once, with no warning.** While Elm was closed, removing the join from Ash to Oak told Fir's car to be on Gate "from 7 am" that day, with no way left to drive there. Setting Pacific/Auckland at 11 am UTC on Mar 2 began Mar 3's closure at once.
- **Mail that's given up shows only in the log.** With the relay down for 80 hours, the crew was never mailed that a closure was on hold.

## 2027-01-09, a second look

I looked where the review above didn't, and found four more bugs. The first gives a parked car's space to another. None shows a household to someone else.

**What I tried**
- In Chromium, on the built server: typed and impossible dates, the household, section and lot forms, a phone's width, printing, two people on one browser, a demotion with a screen open, and the screens with 200 sections and 137 holds.
- On the built server: upgrading data from two earlier versions, two board members demoting each other at once, and about 59,000 random changes to work that hadn't begun. In those, each preview agreed with its request, the days offered were the earliest that fit, no hold was needless, and saving a section unchanged moved no car.
- In scenes: holds at short notice, undoing a time zone, the morning after a closure, renaming, changes of role, and expired invitations.

### Bugs, worst first

Each starts on Mon, Mar 1, 2027, and each household has one car. All but the third use the streets of the review above.

**1. Setting the time zone back across midnight can give today's space to another car.**
- Input: the zone is America/Denver. Ann on Fir walks 2, and Fir is closed Mar 3 to 5. Bo then registers on Fir, walking 1, and changes that to 2. So Ann has Elm's space 1, and Bo has Oak's. At 9 am on Mar 5, the board saves Australia/Darwin by mistake, and puts Denver back a minute later.
- Right: both cars stay where they are, or one of the zones is refused. NOTES.md says that a space that a car may already be in is never given to another, "however many changes follow".
- It did: Ann is mailed "From 7 am on Fri, Mar 5: Park on Oak, in space 1", where Bo's car is, and Bo is sent to hers.
- It needs no mistake. With no zone set, any closure requested at 12:10 am UTC on Mar 6 will do, if the board then sets America/Los_Angeles, where it's 4:10 pm on Mar 5. The two spaces are swapped in the same way.

**2. "See why" doesn't say why a closure is on hold, from the day before it was to start.**
- Input: Ann on Fir walks 1, and Fir is closed Mar 4 to 6. At 10 am on Mar 3, she changes her walk to 0. The board presses "See why". The crew's mail links to the same screen, with "See what would help".
- Right: it says "Left without a space", with Ann's address, and what would help, as it does for the same hold on Mar 2. NOTES.md says that "the board is shown who would be left without a space".
- It did: its only message is "Residents need a full day's notice, so the earliest start is Fri, Mar 5."
- Trying later days may not tell either. Elm is closed Mar 3 to 4 and Ash Mar 4 to 6, and on Mar 3 Ann registers on Oak, walking 1, which puts Ash on hold. Its own days get that message, and Mar 5 gets "Nobody is stranded", so the board is never shown whom the hold was for.

**3. A tall map is cropped, and "Show all" doesn't show it all.**
- Input: Gate (1 spare space) joins Court 1 to Court 12 (0 each). Ann on Court 1 walks 1, and Court 1 is closed. She opens Your cars in Chromium, in a window of 1200 by 900.
- Right: the map has her home and the closure, at least after "Show all" and on a printout.
- It did: it shows Gate and Courts 4 to 9, all open, with no "Your home". "Zoom out" and "Show all" are disabled, and the print layout is cropped in the same way. The rest can be reached by dragging or by the arrow keys, but never seen at once. Her home is out of the frame from 8 dead ends on, or from 6 on a phone. The written moves are right.

**4. A car that walks is given new moves, though its old ones still work and no move is saved.** This is mild. It's bug 4 above, with no lot or ride, so a fix for rides alone would miss it.
- Input: Ann on Fir walks 2. Fir is closed Mar 10 to 16, and Oak Mar 12 to 16, so she has Oak's space and then, from Mar 12, Elm's. Oak is then moved to Mar 13 to 16.
- Right: her moves stay as they are. NOTES.md says that a car keeps its space "unless it stops working, it's needed to fit another car in, or a change saves the car a move".
- It did: her move to Elm is put off by a night, and she's mailed again.

### For the owner to decide

I saw each of these. The notes allow it or say nothing, but it could hurt someone.

- **A stay is forgotten at midnight, though its car has until 7 am.** Ann has a ride to Church for Mar 10 to 12. At 6 am on Mar 13, when she may still need the shuttle to fetch her car, Riders has nobody for that day and no longer keeps Mar 12. Who parks where is empty, her Schedule has no reminder, and Your cars says to park at home but not where the car is.
- **Renaming a section tells nobody.** Ann was mailed "Park on Oak, in space 1". The board had two names the wrong way round, and swapped Oak and Elm. Her page then said Elm, but she got no mail and still counted as having seen her moves. Nor was the crew mailed when the section that it was to close was renamed.
- **A household that the board removes isn't told.** Removed during work, it got no mail, and its space for that day went to the next car to register. So removing the wrong row sends two cars to one space.
- **A household stays when its account changes role.** Changed to a newcomer, it's mailed nothing and can't open its moves, though its home is cut off. Changed to a contractor, it's mailed, but Your cars leaves its menu and "I've seen them" is refused.
- **One home can register twice.** A second resident of the same house is asked to register, and the same address and car are accepted. The car was counted twice, which put its closure on hold.
