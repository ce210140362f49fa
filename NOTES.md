# Notes

## Open questions for the owner

- **Should a refusal to run longer only name closures if moving them would let it through, as a rain delay's does?** It names each that starts tomorrow, as was asked. Moving those always ends that refusal, but running longer may then be refused for parking, and a closure that was moved can't have its day back.

## Rules that always hold

Who may do what:

| | Sees | Does |
|-|-|-|
| A newcomer, who has joined but hasn't been let in | Nothing | Nothing |
| A resident | The streets and lots, the closures, and their own household and moves | Registers and changes their own household, which includes agreeing to rides |
| The contractor | The streets and lots, the closures, and counts of homes, cars and rides | Requests, moves, delays, cancels and finishes closures |
| The board | Everything | All of that, and lists the streets and lots, lets people in, and removes a household that has left |

- Nobody is stranded. On every day of a confirmed closure, each car whose home is cut off has a space. That includes the homes beyond the work.
- That space is the car's own, and is one that the board listed. It's on a section that can be driven to from the entrance that day, or in a lot that's lent that day.
- No car is parked beyond its household's walk unless that household has agreed to rides, and the space is in a lot that has a shuttle. Such a stay is a ride.
- Cars that are placed in the same change make room for each other, on every day, before any gets a ride.
- Every rule here about spaces covers those in lots too.
- Closures that overlap are checked together, even if they're requested at the same moment.
- A space for today or tomorrow is never taken away for another car. While the car can still use it, no change gives it to another, and the car only gives it up if it's no longer cut off. Before 6 pm, a later change may then give tomorrow's space out again.
- A space that a car may already be in is never given to another car. From 6 pm on the evening before a day, a space that a car has for that day goes to no other car for that day, however many changes follow. That lasts while the car is registered and could use the space. No change gets round it, even to the time zone.
- A request is never refused for parking if the streets, lots and rides leave a way to park every car, without taking away a space for today or tomorrow.
- Residents see and change only their own household. Not even the board can edit it, or agree to rides for it. None has agreed to begin with.
- Only that household and the board are told who takes rides. The contractor gets counts.
- A change to where a car has to be is news to its household, and only that household can say that it has seen it. Removing a car isn't news.
- Only the board changes the streets and the lots, and only the contractor or the board confirms a closure or delays the work.
- A rain delay is saved whole, or not at all.
- Doing what a refused delay advises lets it through.
- With nothing closed, every section can be driven to from the entrance. A lot is never a way in.
- A closure that has begun is never canceled or put on hold. A time zone by which it wouldn't have begun is refused, and the refusal names it.
- Running longer never newly cuts off, for tomorrow, a car that may already be at home.
- Every enabled contractor is mailed each change to a closure that they didn't make: a request, new days, a cancel or a hold. The mail gives no address or car.
- A hold is also mailed to whoever requested the closure, and to everyone who has changed its days or asked for it again. Nobody gets it twice.

## Other rules that people will notice

- A change to a household is saved even if closures are confirmed, since a new car or a bad knee is a fact. A closure that no longer works goes on hold, so one household can hold up every closure. The board is shown who would be left without a space, which may be a neighbor and not the household that changed.
- If that closure has begun, the change is refused, and the household is told whether a spare space or only the end of the work would help. A refused change isn't remembered, so later closures are checked against the old details.
- Changing or removing a lot, or withdrawing from rides, works in the same way.
- A lot is reached from the public road, so no closure cuts it off. The entrance can be closed on days when every car can be parked in one.
- There are up to 20 lots. Each has a name that no section or other lot has, 1 to 500 spaces, and the first and last days that it's lent. It's beside one section, or has a shuttle, or both. It stays listed after its last day, until the board removes it. A map shortens a long name, and fades a lot on a day that it isn't lent.
- A map that's too tall to read whole opens zoomed in, and so does one that's too wide on a phone. It opens at the household's home if it shows one, or else at a closed section or the entrance. "Show all" and a printout have every section and lot, however small that makes them.
- Sidewalks stay open, so people can walk through a closed section.
- The board reads every household, so that it knows whose door to knock on.
- A closure is one section, for whole days, from 7 am on the first to 6 pm on the last. Cars move, and spaces change hands, overnight. Days go by the time zone that the board sets.
- Once a day has reached 6 pm, a new time zone doesn't take that back, since cars may have moved. So after the board turns the clock back in the evening, the rules that apply from 6 pm go on applying for the rest of that day.
- A time zone can bring back yesterday, and each car then has the space that it had. It's refused if the parking that was saved for that day no longer fits the cars, as when a household has registered since, or if the next day has already reached 6 pm. The refusal says which, and to try again the next morning.
- Work begins at midnight on its first day, so it can't be called off for rain at 5 am, and then counts as repaved.
- A closure needs a full day's notice, so it starts the day after tomorrow at the earliest. It starts within a year, and lasts up to 60 days.
- One that has begun can end as early as today, or run longer if every car still has a space. From 6 pm on its last day it can't run longer, and more work is a new request.
- Before then, running longer is refused if it would cut off a car tomorrow that's neither cut off today nor already due to be tomorrow. The refusal names the closures that start tomorrow, so that they can be moved first. The preview gives the same answers.
- A rain delay is of 1 to 14 days. A confirmed closure that hasn't begun starts and ends that many days later, and one that's under way ends that many days later. Those that are finished or on hold stay as they are. Whoever delays a closure has changed its days.
- In a delay, each car stays where it is today for the extra days, and then makes the same moves to the same spaces. That's so even if a move or a ride could now be saved, which is left to the next change.
- A delay doesn't release tomorrow's spaces. So a car that's due in another space tonight still goes there, and a car whose space is promised to a neighbor for tomorrow has to leave it, even if that neighbor now stays home. If there's nowhere else for it, the delay is refused.
- A delay isn't refused because a closure ended that evening. That closure counts as finished and its cars go home, and the rest are delayed.
- A lot's days don't slide. If sliding would leave a car in a lot that isn't lent, take away a space for tomorrow, or keep a car out for work that ended at 6 pm, the parking is planned by the usual rules, starting from the spaces that slid.
- A delay is refused if there's nothing to delay, if a closure would last over 60 days or start over a year ahead, or if there's no way to park. It's also refused unless the closures, including those on hold, and their new days are still as they were shown. The screen keeps what it showed until it's asked again.
- A delay that's refused for parking says whether tomorrow's spaces or a lot's days are in the way. If one step would let it through, it advises one: a lot to borrow for longer, with the days to cover, or else a closure that hasn't begun to move, with the nearest start that works. If it would take several steps, it advises none.
- A section can't have two confirmed closures on the same day.
- A car's moves begin with where it belongs today, even if that's at home, so one that's already out is called back. Each later move has the night in which to make it.
- A walk is counted in joins crossed, so the next section is 1. The walk to a lot is the walk to the section beside it, plus 1. A household that can walk 0 can only be cut off if it takes rides.
- The spaces on a section or in a lot are numbered from 1, and the board marks them.
- A car gets the nearest space that's free within its walk, and keeps it unless it stops working, it's needed to fit another car in, or a change saves the car a move. On a tie, a street comes first, and then lots in order of name.
- A ride is the last resort, and goes to lots in order of name. Of the cars that a change has to place, those that can walk go first. A car is never given a ride just to save a move. To fit another car in, neighbors are moved within their walks before any is given a ride.
- A neighbor that has been given its space for a day, or whose space slid there in a delay, isn't moved to spare someone a ride. If it would leave that space just to save a move, it makes the move after all. Any other car is being placed, and makes room even if that costs it a move.
- A change may put off a car's move, even to a ride, if the car can stay longer where it is.
- A ride that a household has been told of stays, unless it's put off in that way, or it starts after tomorrow and one space within the walk is free for that whole stay. Any other day is a ride only if nothing within the walk is free that day, or can be freed by the cars that are being placed, even if that costs a move.
- Moves name the lot and the space, and say if it's a ride. If a stay becomes a ride or stops being one, as when a lot is put beside another section, that's mailed as a change.
- The preview counts the most cars in lots, and the most rides, on any one of the closure's days. Each car with a ride counts as one. If it's short, it counts those of the first day that's short, and offers the earliest later days that fit. It says that other days won't help only if the closure wouldn't fit by itself on any day.
- What's left, for the board and the contractor, has each section with no confirmed closure, past or to come. For a chosen day, it gives the fewest cars that would lack a space with only that section closed and nothing promised, and the same if everyone took rides. Only the board sees whom to ask: households whose agreeing would close that gap, at most one for each car of it. Other households might do as well.
- Riders, for the board alone, has each household with a ride on a chosen day, with its address, lots and spaces. Days that have passed aren't shown.
- A car that's called out of a space that it may be in is still told to park at home, and the space is reserved for it. If it's cut off again that day, it goes back there. If it can't use the space for a while, and then can, the space is still reserved unless another car has been given it. A closure that doesn't fit without that space goes on hold, or the change is refused.
- If closures no longer fit together, the one that was requested first keeps its place, unless that would take away a space for today or tomorrow. Then the closure that needs that space goes on hold, or if it has begun, the change is refused.
- A closure that's on hold closes nothing. It stays on hold until it's requested again, with the usual notice, even if what caused the hold is put right.
- "See why" shows the first of a hold's days that's short and hasn't passed, with what would help, even if those days can't be asked for again. It then says why not, too. If none is short any more, it only says why not.
- A household's page of cars shows each hold that would cut off its home, alone or with confirmed closures. If it would take several holds together, it shows enough of them that the rest could all go ahead.
- A household has one account. It's emailed when its moves change, and at noon on each day that it has a car to move in the evening. The board sees whether it has said that it's seen its moves.
- The crew's mail names the section and the days, and says whether the work is on, off or on hold. It says how the closure stands when it's sent, so one that was held up isn't out of date. If other days or another closure of that section take its place, it says so.
- A disabled account gets no mail. Any mail is given up if the relay refuses it, or is down for three days, and only the log says so.
- A household has up to 8 cars and walks up to 20 sections. There are up to 200 sections, each with its own name and up to 500 spare spaces.
- Closures don't wait for anyone. No parking is planned for a resident who hasn't registered. The preview gives the number of those whose accounts are enabled, with no names, and then doesn't say that nobody is stranded. As on the board's list, that includes a resident who has only been invited, but nobody on the board.
- Disabling an account doesn't remove its household, whose cars still get spaces until the board removes it.
- A section can't be removed while it has homes, a lot beside it, or a closure that hasn't finished.
