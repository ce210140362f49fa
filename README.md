# Repaving Without Stranding Anyone

This is a web app for a private neighborhood that's resurfacing its streets. Closing a street cuts off the homes on it and beyond it, so their cars have to park somewhere else. The app finds those homes, gives each car a space of its own, and tells each household when and where to move.

The neighborhood's **board** lists the streets as **sections**, each with its spare parking spaces and the sections that it joins. Each resident registers a **household**, with its cars and its **walk**, which is how many sections its people can go on foot. The **contractor**, whose crew does the paving, requests a **closure**, which shuts one section for some days, and it's only confirmed if every car that it cuts off can be parked. Each household is then shown, and mailed, its **moves**, which say where each car goes and when.

The board can also list **lots** that it has borrowed outside the gate. A household can agree to take **rides** on a lot's shuttle when nothing within its walk is free. If a later change, such as a new car, leaves a closure without enough spaces, that closure goes **on hold** and closes nothing. After rain, the contractor can put the whole schedule back at once with a **rain delay**. NOTES.md has all of the rules.

## Try it

Start the server from this folder. It saves in a folder called data, and the example assumes that there isn't one yet.

    ADMIN_EMAIL=board@example.com ADMIN_PASSWORD=fresh-asphalt-42 stet run

When it prints "ready 8080", open http://127.0.0.1:8080 and sign in with that address and password. That account is on the board, which may also register a household and request closures, so you can play every part.

1. **List the streets.** Open Streets. For each row below, press "Add a section", fill in the form and press "Save". In Joins, type the name and then choose it from the list. The first section becomes the entrance.

   | Name | Spare parking spaces | Joins |
   |-|-|-|
   | Gate | 1 | (not asked) |
   | Elm | 0 | Gate |
   | Oak | 0 | Elm |

2. **Register a household.** Open Your cars, and press "Register your household". Enter "5 Oak" as the address, choose Oak as the section, enter 2 as the sections that you can walk, and enter "Blue Civic" as Car 1. Press "Save".
3. **Request a closure.** Open Schedule, press "Request a closure", and choose Elm. Leave the dates, which are for three days starting the day after tomorrow. The page shows a preview of who would be cut off, and says "Nobody is stranded." Press "Request this closure".
4. **Read the moves.** Open Your cars. Oak is beyond Elm, so it's cut off too, and the Blue Civic has these three moves. The page gives each day as a date, which goes by UTC until the board sets a time zone.

   | When | What |
   |-|-|
   | From 7 am today | Park at home |
   | Between 6 pm tomorrow and 7 am on the day after | Park on Gate, in space 1 |
   | Between 6 pm four days from today and 7 am on the day after | Park at home |

The server prints the mail that it would have sent. Press Ctrl+C to stop it.

In real use, other people create an account and wait for the board to let them in, or the board invites them from People. Anyone on the board can demote or disable the others. Lots are on the Streets screen, and a household agrees to rides on its own form. Rain delay opens from the Schedule, and so does What's left, which says what stands in the way of each section that's still to do. Riders opens from Households, and lists who needs the shuttle on a day.

## How sure we are

Something is **proved** if Stet's prover has shown that it holds for every input. It's **checked** if the server makes sure of it before saving each change, and saves nothing otherwise. The checks on parking are themselves proved to say what's written here. Anything else is **only tested**, which means that it has been tried on examples and on random cases.

The proofs cover only the cars that are registered, and go by whole days. They take Stet's storage and sign-in on trust. They also take as given today's date and whether it's 6 pm yet, and working those out from the time zone is only tested.

### Your car has somewhere to go

The code that chooses spaces, which is called the planner, only proposes them. These things are checked on every change, from today on.

- On each day of a closure, each car can be driven to where it's parked, and no two have the same space. Each space is one that the board listed, and one in a lot only counts on the days that the lot is lent.
- A car has one space at a time, and only while its home is cut off.
- No car is parked beyond its household's walk unless that household has agreed to rides, and the lot has a shuttle. Just those spaces are marked as rides.

It's proved that these checks read every registered car, confirmed closure, section and lot, and no others. The few lines that run the checks, or skip them if nothing that they read has changed, are only tested.

It's also proved that a car that follows its moves is where the checks had it on every day, wherever it was to begin with. So by day it's never where the crew is working, or in another car's space, and a move is marked as a ride just if its space is. That assumes that the household acts on each change in time, however late it comes. Putting the moves into words, on the page and in the mail, is only tested.

It's only tested that a car gets the nearest space, and that a ride is the last resort and is given up when it can be.

### Your space isn't taken away at the last minute

Cars move from 6 pm on the evening before they're cut off. If a car is then called back, it may still be in its space, so that space is **reserved** for it. These things are checked on every change too.

- A car keeps its space for today or tomorrow while it can still use it. If it can stay home after all, that change doesn't give the space to another car.
- From 6 pm on the evening before a day, the space that a car has for that day goes to no other car for that day, however many changes follow. That lasts while the car is registered and can use the space, and no other space is reserved for it.
- No change alters the spaces that a car had, or had reserved, yesterday. So the rule above still binds if a new time zone brings that day back.
- A closure that runs longer never shuts in a car that may be at home tonight. A change to the closures can only newly cut off a car tomorrow if it's cut off today, and it isn't yet 6 pm.

It's proved that a closure is only confirmed with a full day's notice, and that one that's under way is never canceled or put on hold. From 6 pm on its last day, it can't run longer. No time zone undoes a closure's start or an evening that has begun, or takes the date back to before that evening's day.

### You're told when your moves change

If a car's place changes, its household has **news**, which the app shows until the household says that it has seen it. It's checked on every change that the news lasts through the last day that changed, and proved that nobody else can mark a registered household's moves as seen. That it's also news when the same space becomes a ride is only tested.

It's proved that when the parking is planned again, a mail is queued for each household whose moves change. A request, new days or a cancel queues one for each enabled contractor who didn't make it. A hold queues one for all of them, and for everyone who requested that closure or changed its days, whom a closure is proved to remember. It's also proved that no user can mark the day's reminders to move a car as sent.

Writing and sending the mail is only tested, and so are the reminders and the line that has each change to a closure announced. It's also only tested that nobody gets two mails, and that nobody else gets one.

### Your household is yours alone

It's proved that a household is only ever registered or edited by its own account, so nobody else can agree to rides for it, and that only the board removes one. A car's spaces are saved under its own household.

It's also proved that no other household's details, spaces or news make any difference to the six things that a resident's screens ask the server for, or to the server's refusals of them. The functions that give a user a household's details or moves give them only to that household and the board. The compiler makes sure that the only other ways to those details are the mail and the code that plans, previews and checks the parking, and that code gets no addresses or cars' names that way. What's left is proved to name households only to the board. Which section a household is on is also kept in an index, from which homes are counted.

It's only tested that no mail, and no reply to a change, gives one household's details to another. The same goes for never giving the contractor an address or a car's name, or saying who takes rides. Counts, space numbers and holds do say a little. On a section with one home, the contractor can work out its cars, its walk and whether it takes rides, and a resident who is given space 3 can guess that others have 1 and 2.

### Work isn't refused without cause

A request with allowed dates, or a rain delay, is refused for parking only if there's no way to park every car, and nothing goes on hold while there's a way. A way may use rides, but can't take away a space that a car has, or has reserved, for today or tomorrow. A proved check confirms that on every refusal.

If the planner gave up too soon, or proposed something unsafe, the call would fail with a server error and save nothing. That it does neither is only tested. It's compared with a slow model that tries every way, on 1,600 small neighborhoods, of which half have lots and 600 have work under way. On larger ones, the checks judge its answers.

What a refusal blames or advises is only tested. For a rain delay, the step that it advises is taken in 2,000 small neighborhoods and has to let the delay through. If it advises none, every single step is tried in vain.

### Only the right people change the streets and the work

It's proved that only the board changes the streets, the lots and the settings. Anyone but the contractor and the board can do nothing to a closure except cause it to go on hold.

It's proved that only those two can make a rain delay, and that it puts back every confirmed closure that hasn't ended and changes no other. One that's under way keeps its first day, and none then lasts over 60 days or starts over a year ahead. The old and new days are those that the caller says it was shown. Sliding a car's parking is proved to keep it where it is today for the extra days, and then in the same spaces that many days later. That the slid parking is what's saved, unless it would break a rule above, is only tested.

Some simpler checks run on every change, but are tested and not proved. They make sure that joins go both ways, that every section leads to the entrance, and that every home and closure is on a listed section. They also make sure that a lot is only beside a listed section, that a section has one confirmed closure at a time, and that only the board sets someone else's name.

### The rest is only tested

- Of two requests at once that don't fit together, one is confirmed, and so is one of two delays. A crash leaves all of a delay or none.
- An allowed delay, change of days or time zone is accepted. A zone is refused if it brings back a day whose saved parking no longer fits. So are dates that are too far off, a household with too many cars or the same car twice, and a lot that makes no sense.
- The right closures go on hold, and each household is shown the holds that are about it.
- The numbers in What's left are right, and it's enough for the households that it names to agree to rides. They're compared with the slow model, and with the planner in larger neighborhoods.
- Everything on the screens is only tested, including Riders, the reason for a hold, and a request's preview with its counts and later days. Maps are measured against their frames in Chromium, on the screen and with the print styles, but not split into sheets of paper.
- The server is fast enough at full size. With 200 sections, 1,990 cars and a year of closures, the slowest call takes about half a second. With 20 lots and 2,000 cars cut off for a year, the slowest takes about a second, a rain delay or its refusal takes half of one, and What's left takes a tenth. The server refuses a call that computes for ten.

## Limits

The rules allow each of these, though it could hurt someone.

- Spaces change hands between 6 pm and 7 am with no set time, so a car may come before the last one has left.
- The screens stop showing a space at midnight after its last day, though its car has until 7 am and may still need the shuttle.
- After 6 pm, parking is still planned for the day that's over. A household that registers then may be sent to a space that tomorrow's car is already in, or be refused for work that has ended.
- A change to the streets, a household or the time zone can cut off a car at once, with no way left to drive to its space. A new time zone can also shorten a closure's notice.
- Renaming a section changes the words of the moves, but isn't news and mails nobody.
- A household that the board removes isn't told, and its space can go to another car at once.
- If an account is given another role, its household still gets spaces. Someone who is no longer let in can't see or be mailed their moves, and a contractor can't say that they've seen them.
- Two people can register the same home, and its cars are then counted twice.
- Two people can delay for the same rain, if the second asks for the new days after the first has confirmed. The screen doesn't say that there has just been a delay.
- A hold stays on a household's page until it's canceled or requested again, even after another closure has repaved that section.

## Working on it

    stet run --watch       # serves http://127.0.0.1:8081, and follows your edits
    stet test              # needs Node 22.15 or later, and Chromium for the screens that have a map
    stet test --scripts    # also times the built server, and needs Python 3 on Linux
    stet prove

In the code, a **place** is a section or a lot, and a **stay** is a car's run of days in one space.

- src/state.stet has the data, and src/rules/ has what every change to it must pass. src/access.stet says who may see and do what.
- Each change ends in src/replanning.stet, which plans the parking again. Beside it, holds.stet chooses what goes on hold, refusals.stet words a shortage, saved_parking.stet saves the rows, and announcing.stet tells the crew.
- src/planning/ has the planner, and its checks are in safety.stet, promises.stet, reservations.stet, overrun.stet and room.stet. There, rides.stet spares rides, lacking.stet counts for What's left, sliding.stet moves the parking for a delay, and remedies.stet finds what a refused delay advises. share/travel.stet and share/places.stet say what can be reached.
- src/guarantees.stet and src/privacy.stet have only proofs. Add each new query that a resident may use to the second.
- Most tests are beside the code that they test. src/planning/against_model.tests compares the planner with slow_model.tests, on neighborhoods from random_plans.tests. src/random_scenes.tests has people use the whole app at random, src/limits.tests shows the limits above, and src/readme.tests follows the example.
- site/src/ has the screens, starting from app.stet.

The page uses Stet's look, tables, dialogs, menus, toasts, comboboxes and zoomable frame. The timeline is drawn by hand, since it's a chart of bars across days, which extra/data_table doesn't draw. Rain delay asks on its own screen and not in a dialog, since it lists every closure. One section is chosen with a plain select and not a combobox, since the list is usually short and the map can be clicked too. Run `stet accept` after changing a saved type.

## Putting it online
Stet's pages are experimental, and `stet doc KNOWN.pages` lists their known bugs.

For a hosting service, run `stet release --verify --target x86_64-linux-gnu` and then `stet deploy docker`, which adds a Dockerfile and out/backup. Ship everything in out/, and give it these settings. `stet doc DEPLOY BACKUPS` has the rest.
- HOST=0.0.0.0 serves other machines, and PORT is 8080 by default. HOSTS lists the names that people call it by, separated by commas, such as notes.example.com or a router's nas.lan or nas.fritz.box. The server refuses any other, apart from an address or a local name such as localhost.
- STET_BEHIND_PROXY=https says that a proxy in front of it handles TLS. With no proxy, as on a local network, set it to `none`. Passwords and cookies then travel unencrypted.
- DATA is the folder that it saves in, which has to be on a disk that lasts. After the first start, set DATA_THERE=1, so that it won't start empty if that disk is missing. Back it up with `out/backup --from FOLDER --to NEW_FOLDER`, and never with cp.
- ADMIN_EMAIL and ADMIN_PASSWORD add the first member of the board. Use an address that's yours, since its mail can reset the password. If nobody on the board can sign in, a new address adds someone who can.
- SMTP is the mail relay's HOST:PORT, and SMTP_LOGIN is user:password@HOST if it needs a login. MAIL_FROM is the sender's address, and SITE_URL is where a mail's links lead.
