# Reviews

## 2027-01-09, after Rain delay

I found four bugs. None strands a car, loses data or shows a household to someone else.

**What I tried**
- In scenes: delays on changeover days, around 6 pm and midnight, and past a lot's last day. Confirming with a lost reply, a repeat and a restart. Stale screens, two tabs on one household, and new time zones. 120 new random scenes of 70 rounds, which mixed delays, lots, joins and time zones, gave no 500 and stranded nobody.
- On the built server: strangers and each role, 16 confirms at once and then a kill, odd text through a mail relay, and dates from the year 0 to 9999. With 200 sections, 20 lots, 400 households and 200 closures, the slowest of about 1,100 random calls took 1.6 s.

### Bugs, worst first

Each starts on Mon, Mar 1, 2027, with no time zone set. Gate (the entrance, 1 spare space) joins Elm (2) and Ash (1). Both join Oak (1), which joins Fir (0). Church has 3 spaces and a shuttle, is beside Gate, and is lent Mar 8 to 20. Each household has one car.

**1. A refused delay tells the contractor to move a closure, which doesn't help and can't be undone.**
- Input: Gate and Ash have 0 spaces, Elm has 1, and Yew (0) joins Elm. Ann on Fir walks 1, and Bo on Yew walks 2. Fir is closed Mar 3 to 5, Yew Mar 3 to 8, and Elm Mar 6 to 7. So Bo is due to go from Elm's space to Oak's on the night of Mar 5, as Ann leaves it. At 10 am on Mar 5, the contractor asks for a delay of 2.
- Right: it only says to move Elm if the delay would then go through. The ticket has a refusal say why, and name a closure "if one is the cause".
- It did: "…The work on Elm starts tomorrow, so move that first." With Elm moved to Mar 7 to 8, or to Mar 20, the delay is still refused, now with no advice. Bo is still sent to Oak, though Elm stays open. Fir can't run longer by hand either, and Elm can't have Mar 6 back, for lack of notice.

**2. A household is given four days of rides that it doesn't need.**
- Input: Elm has 1 space and Ash 0. Church is listed, and so is School, which has 1 space and no shuttle, is beside Fir, and is lent Mar 8 to 10. Ann on Oak walks 2. Bo on Fir walks 2, and takes rides. Then Oak is requested for Mar 10 to 14.
- Right: nobody rides, since Bo can have Elm's space and Ann Gate's. That's what they get if School isn't listed. NOTES.md has a ride as the last resort, and says that cars "being placed in the same change do make room for each other first".
- It did: Ann has Elm's space throughout. Bo has School on Mar 10, and a ride to Church for Mar 11 to 14, while Gate's space is empty.

**3. A refused delay blames a lot that isn't the cause.**
- Input: Gate has 0 spaces, and Yew (0) joins Gate. Church is lent Mar 8 to 12, and Mill, which is otherwise the same, Mar 8 to 20. Ann on Fir and Bo on Ash each walk 1. Cy on Yew walks 0, and takes rides. Fir is closed Mar 10 to 12, Yew Mar 10 to 15, and Ash Mar 13 to 14. At 10 am on Mar 12, the contractor asks for a delay of 2.
- Right: it names Ash, whose car is promised Ann's space for tomorrow. Once Ash is moved to Mar 14 to 15, the delay goes through. Cy already has a space at Mill.
- It did: "…The board hasn't borrowed Church for that day", with no word of Ash. With Church borrowed to Mar 30, the delay is still refused, and only then names Ash.

**4. A ride that a household was told of is changed, with no space free for the whole stay.** This is mild, since the new moves are safe.
- Input: Elm and Ash have 0 spaces, and Church is listed. Ann on Fir walks 1, and takes rides. Fir is closed Mar 10 to 16, and Oak Mar 12 to 16, so she's told of a ride for Mar 12 to 16. Oak is then moved to Mar 13 to 16.
- Right: her moves stay as they are. The ticket and NOTES.md say that such a ride stays "unless one space within its walk is free for the whole stay", and no move is saved.
- It did: she's kept on Oak for Mar 12, her ride starts on Mar 13, and she's mailed new moves.

### For the owner to decide

I saw each of these. NOTES.md or README.md allows it, but it could hurt someone.

- **Rain on a changeover day** (the two open questions in NOTES.md). Gate has 0 spaces, Fir is closed Mar 3 to 5 and Ash Mar 6 to 7, and a car from each needs Oak's space. At 10 am on Mar 5, a delay is refused until Ash is moved. At 6:05 pm it's accepted, but Fir keeps its days, and its car is sent home to a street that may be unfinished.
- **A space changes hands with no set time.** In that schedule, one car is told to leave Oak's space, and the other to take it, both "between 6 pm on Mar 5 and 7 am on Mar 6". Whoever comes at 7 pm may find it full.
- **After 6 pm, parking is still planned for the day that's over.** In that schedule, Fir's household first registers at 8 pm on Mar 5. It's mailed "From 7 am on Fri, Mar 5: Park on Oak, in space 1", where Ash's car may be already, and also to go home that night. If it walks 0, it's refused and told to "try again once it has ended", though the work ended at 6 pm.
- **Two people can still delay for the same rain,** if the second asks for the new days after the first has confirmed. Two delays of 2, five minutes apart, made 4. The screen doesn't say that there has just been one.
- **A delay at 5 am on a closure's first day** counts it as begun, so its cars stay out for all of the rainy days.
- **A refused car is forgotten.** A household's second car is refused during work, and the next preview counts one car and says that nobody is stranded. A resident who hasn't registered, or whose account is disabled, is mailed nothing when their home is to be cut off.
- **A slip by one household costs the crew its day.** At 11:50 pm before the work, a walk of 0 that's put right at once leaves the closure on hold, and it's too late to ask for that day again.
- **An old hold stays on a household's page,** with no dates, even after a new request has had that section repaved.
- **The board can cut off a car at once, with no warning.** While Elm was closed, removing the join from Ash to Oak told Fir's car to be on Gate "from 7 am" that day, with no way left to drive there. Setting Pacific/Auckland at 11 am UTC on Mar 2 began Mar 3's closure at once.
- **Mail that's given up shows only in the log.** With the relay down for 80 hours, the crew was never mailed that a closure was on hold.
