# Notes

No question about the spec is open.

## Rules that always hold

### Who may do what

| | Sees | Does |
|-|-|-|
| A newcomer, who has joined but hasn't been let in | Nothing | Nothing |
| A resident | The streets and lots, the closures, and their own household and moves | Registers and changes their own household, which includes agreeing to rides |
| The contractor | The streets and lots, the closures, and counts of homes, cars and rides | Requests, moves, delays, cancels and finishes closures |
| The board | Everything, so that it knows whose door to knock on | All of that, and lists the streets and lots, lets people in, and removes a household that has left |

- Nobody sees or does more than the table says. Not even the board can edit someone else's household or agree to rides for it, and no household has agreed to begin with.

### Parking

- Nobody is stranded. On every day of a confirmed closure, each car whose home is cut off has a listed space of its own, even if the home is beyond the work. That space is on a section that can be driven to from the entrance that day, or in a lot that's lent that day. Closures that overlap are checked together, even if they're requested at the same moment.
- No car is parked beyond its household's walk unless that household has agreed to rides, and the space is in a lot that has a shuttle. Such a stay is a ride. The cars that one change places make room for each other, on every day, before any gets one.
- A car's space for today or tomorrow, on a street or in a lot, is never taken away for another car while the car is registered and can use it. The car only gives it up if it's no longer cut off, and a later change may then give it out again only until 6 pm on the evening before that day. From then on the car may be in it, so it goes to no other car for that day, whatever changes follow, even to the time zone.
- A request is never refused for parking if the streets, lots and rides leave a way to park every car, without taking away a space for today or tomorrow.

### Streets and closures

- With nothing closed, every section can be driven to from the entrance. A lot is never a way in.
- A closure that has begun is never canceled or put on hold. A time zone by which it wouldn't have begun is refused, and the refusal names it.
- Running longer never newly cuts off, for tomorrow, a car that may already be at home.
- A rain delay is saved whole or not at all, and doing what a refused one advises lets it through.

### Who is told

- A change to where a car has to be is news to its household, and only that household can say that it has seen it. Removing a car isn't news.
- Every enabled contractor is mailed each change to a closure that they didn't make: a request, new days, a cancel or a hold. A hold is also mailed to whoever requested the closure, and to everyone who has changed its days, delayed it or asked for it again. Nobody gets such a mail twice, and it gives no address or car.

## Other rules that people will notice

### Streets and lots

- There are up to 200 sections, each with up to 500 spare spaces, and up to 20 lots, each with 1 to 500. No two sections or lots share a name. The spaces in each are numbered from 1, and the board marks them.
- A lot is beside one section, or has a shuttle, or both. It has first and last days on which it's lent, and stays listed until the board removes it. It's reached from the public road, so no closure cuts it off, and the entrance can be closed on days when every car can be parked in a lot.
- A section can't be removed while it has homes, a lot beside it, or a closure that hasn't finished.

### Households

- A household has one account and up to 8 cars, and walks up to 20 sections. Disabling the account doesn't remove the household, whose cars still get spaces until the board removes it.
- A walk is counted in joins crossed, so the next section is 1, and a lot is 1 past the section beside it. People can walk through a closed section. A household that can walk 0 can only have its cars cut off if it takes rides.

### Closures

- A closure is one section, for whole days, from 7 am on the first to 6 pm on the last. It starts between the day after tomorrow and a year ahead, and lasts up to 60 days. A section can't have two confirmed closures on the same day.
- Work counts as begun from midnight on its first day. So at 5 am it can't be called off for rain, a delay only makes it longer, and the section then counts as repaved.
- A closure that has begun can end as early as today, or run longer if every car still has a space. From 6 pm on its last day it has ended, and more work is a new request.
- Running longer is refused if it would cut off a car tomorrow that's neither cut off today nor already due to be tomorrow. The refusal names each closure that starts tomorrow, so that they can be moved first. After that it may still be refused for parking, and a closure that was moved can't have its day back. The preview gives the same answers.

### Holds

- A change to a household, the streets or a lot is a fact, like a new car or a bad knee, so a closure that no longer works goes on hold. One household can hold up every closure in this way, even by withdrawing from rides. If that closure has begun, the change is refused, and the refusal says whether more spaces or only the end of the work would help. A refused change isn't remembered, so later closures are checked against the old details.
- If closures no longer fit together, the one that was requested first keeps its place, unless that would take away a space for today or tomorrow, or one that's reserved. Then the closure that needs that space gives way.
- A closure that's on hold closes nothing. It stays on hold until it's requested again, with the usual notice, even if what caused the hold is put right.

### Which space a car gets

- A car gets the nearest free space within its walk. On a tie, a street comes first, and then lots in order of name. It keeps that space unless the space stops working, it's needed to fit another car in, or a change saves the car a move or puts one off, even a move to a ride.
- A car that's called out of a space that it may be in is told to park at home, and the space is reserved for it. If it's cut off again that day, it goes back there. If it can't use the space for a while, and then can, the space is still reserved unless another car has been given it.
- A ride is the last resort, and is never given just to save a move. A car only gets a new one on a day when nothing within its walk is free, or can be freed by the cars that are being placed, even at the cost of a move. Cars that can walk are placed first, neighbors are moved within their walks before any rides to fit another car in, and rides go to lots in order of name.
- A neighbor that has been given its space for a day, or whose space slid there in a delay, isn't moved to spare someone a ride. If it would leave that space just to save a move, it makes the move after all. Every other car counts as being placed.
- A ride that a household has been told of stays, unless it's put off, or it starts after tomorrow and one space within the walk is free for that whole stay.

### Rain delays

- A delay is of 1 to 14 days. A confirmed closure that hasn't begun starts and ends that many days later, and one that's under way ends that many days later. The others, which are on hold or have ended, keep their days. One that ended at 6 pm that evening doesn't stop the delay, and its cars go home.
- Each car stays where it is today for the extra days, and then makes the same moves to the same spaces. A move or a ride that could now be saved is left to the next change. But a lot's days don't slide, and nor do tomorrow's spaces: a car that's due in another space tonight still goes there, and one whose space is a neighbor's tomorrow has to leave it, even if that neighbor now stays home. If sliding clashes with either, or would keep a car out for work that has ended, the parking is planned by the usual rules, starting from the spaces that slid.
- A delay is refused if there's nothing to delay, or if a closure would last over 60 days or start over a year ahead. It's also refused unless the closures, including those on hold, and their new days are still as they were shown. The screen keeps what it showed until it's asked again.
- If there's no way to park, the delay is refused, and the refusal says whether tomorrow's spaces or a lot's days are in the way. If one step would let it through, it advises a lot to borrow for longer, with the days to cover, or else a closure that hasn't begun to move, with the nearest start that works. If it would take several steps, it advises none.

### Time zones

- Days go by the time zone that the board sets. Once a day has reached 6 pm, a new zone doesn't take that back, so the rules that apply from 6 pm go on applying for the rest of that day.
- A zone can bring back yesterday, and each car then has the space that it had. It's refused if that day's saved parking no longer fits the cars, as when a household has registered since, or if the next day has already reached 6 pm. The refusal says which, and to try again the next morning.

### Moves and mail

- A car's moves begin with where it belongs today, even if that's at home, so one that's already out is called back. Each later move has the night in which to make it. A move names the section or the lot and the space, and says if it's a ride.
- A household is mailed when its moves change, even if a stay only becomes a ride or stops being one, and at noon on each day that it has a car to move in the evening. One with no car isn't mailed, and is only shown when its home is cut off. The board sees whether a household has said that it's seen its moves.
- The crew's mail names the section and the days, and says whether the work is on, off or on hold at the time that it's sent. If other days or another closure of that section take its place, it says so.
- A disabled account gets no mail. Any mail is given up if the relay refuses it, or is down for three days, and only the log says so.

### Screens

- The preview counts the most cars in lots, and the most cars with rides, on any one of the closure's days. If it's short, it counts those of the first day that's short, and offers the earliest later days that fit. It says that other days won't help only if the closure wouldn't fit by itself on any day.
- A closure doesn't wait for residents to register. The preview gives the number of enabled residents who haven't, with no names, and then doesn't say that nobody is stranded. As on the board's list, that includes a resident who has only been invited, but nobody on the board.
- "See why" shows the first of a hold's days that's short and hasn't passed, with what would help. The board is shown who would be left without a space, which may be a neighbor and not the household that changed. If those days can't be asked for again, it says why not too, and only that if none is short any more.
- Your cars shows each hold that would cut off the home, alone or with confirmed closures. If it would take several holds together, it shows enough of them that the rest could all go ahead.
- What's left, for the board and the contractor, has each section with no confirmed closure, past or to come. For a chosen day, it gives the fewest cars that would lack a space with only that section closed and nothing promised, and the same if everyone took rides. Only the board sees whom to ask: households whose agreeing would close that gap, at most one for each car of it. Other households might do as well.
- Riders, for the board alone, has each household with a ride on a chosen day, with its address, lots and spaces. Days that have passed aren't shown.
- A map shortens a lot's long name, and fades a lot on a day that it isn't lent. One that's too tall to read whole opens zoomed in, and so does one that's too wide on a phone. It opens at the household's home if it shows one, or else at a closed section or the entrance. "Show all" and a printout have every section and lot, however small that makes them.
