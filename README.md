# Repaving Without Stranding Anyone

A street closure planner for a private neighborhood. The board lists the streets and any lots that it has borrowed, residents register their cars, and the contractor requests closures. A closure is confirmed only if every car that it cuts off gets a space of its own within walking distance, or a ride to a lot if its household has agreed to that. Each household is shown, and mailed, when and where to move, and the crew is mailed when a closure changes. After rain, the whole schedule can be put back at once. NOTES.md has the rules.

    ADMIN_EMAIL=you@example.com ADMIN_PASSWORD=… stet run --watch    # http://127.0.0.1:8081
    stet test     # needs Node 22.15 or later, and Chromium for the screens that have a map
    stet test --scripts    # also runs the built server, and needs Python 3 on Linux
    stet prove

Sign in with that address, which is on the board, and list the streets. Others create an account and wait for the board to let them in, or are invited. `stet run` prints the mail that it would send. Anyone on the board can demote or disable the others.

Lots are on the Streets screen, and a household agrees to rides on its own form. What's left and Rain delay open from the Schedule, and Riders from Households.

## How sure we are

Every proof takes Stet's store and sign-in on trust, and takes as given both today's date and whether it's 6 pm yet. Working those out from the time zone is only tested.

The proofs cover only the cars that are registered, and go by whole days. Spaces change hands between 6 pm and 7 am, and nothing stops a car from coming before the last one has left. A stay is a car's run of days in one space. REVIEWS.md has the gaps that are left for the owner to decide.

**Checked on every change, by checks that are proved.** The planner only proposes, and nothing is saved unless all of this holds from today on.
- Nobody is stranded. On each day of a closure, each car can be driven to where it's parked, no two have the same space, and each space is a listed one. A space in a lot only counts on the days that it's lent. A car has one stay at a time, and only while its home is cut off.
- No car is parked beyond its household's walk unless that household has agreed to rides, and the lot has a shuttle and is lent that day. Just those stays are marked as rides.
- A car keeps its space for today or tomorrow while it can still use it. If it can stay home after all, that change doesn't give the space to another car.
- From 6 pm on the evening before a day, the space that a car has for that day goes to no other car for that day, however many changes follow. That lasts while the car is registered and can use the space. No other space is reserved for it.
- No change alters the spaces that a car had, or had reserved, yesterday. So the rule above still binds if a time zone brings that day back.
- A closure that runs longer never shuts in a car that may be at home tonight. A change to the closures can only newly cut off a car tomorrow if it's cut off today, and it isn't yet 6 pm. A change to the streets, a household or the time zone can still cut one off at once.
- If a car's place changes, its household is marked as having news, through the last day that changed. That it's also news when the same space becomes a ride is only tested.

The plan that these checks read is proved to have every registered car, confirmed closure, section and lot, and no others. The few lines of src/rules.stet that run them, or skip them if nothing that they read has changed, are only tested.

**Proved about a household's moves.** A car that follows its moves is where those checks had it on every day, wherever it was to begin with. So by day it's never where the crew is working, or in another car's space. A move is marked as a ride just if its stay is. This assumes that the household acts on each change in time, however late that comes. Putting the moves into words, and on the page or in the mail, is only tested.

**Checked on every refusal, by a check that's proved.** A request with fair dates, or a rain delay, is refused for parking only if there's no way to park every car. Nothing goes on hold while there's a way. A way may use rides, but can't take away a space that a car has, or has reserved, for today or tomorrow. What a refusal blames or advises is only tested. If the planner gave up too soon, or proposed something unsafe, the call would fail with a 500 and save nothing. That it does neither is only tested: against a model that tries every way, on 1,600 small neighborhoods, half of them with lots and 600 with work under way, and against the checks on larger ones.

**Proved for every mutation and job.**
- Only the board changes the streets, the lots and the settings.
- A household is only ever registered or edited by its own account, so nobody else can agree to rides for it. It's only removed by the board. While it's registered, nobody else can mark its moves as seen.
- Anyone but the contractor and the board can do nothing to a closure but cause it to go on hold.
- A closure is only confirmed with a full day's notice, and one that's under way is never canceled or put on hold. From 6 pm on its last day, it can't run longer.
- No time zone undoes a closure's start, or an evening that has begun, or takes the date back to before that evening's day. A new one can still bring a start closer, and so shorten the notice.
- A closure remembers everyone who requested it or changed its days.
- A car's stays and reserved spaces are saved under its own household, and no user can mark the day's reminders as sent.

**Proved about a rain delay.**
- Only the contractor and the board can make one.
- It puts back every confirmed closure that hasn't ended, and changes no other. One that's under way keeps its first day. None then lasts over 60 days, or starts over a year ahead.
- The old and new days are those that the caller says it was shown. The screen that shows them, with its refusals, is only tested.
- Sliding a car's parking keeps it where it is today for the extra days, and then in the same spaces that many days later. That the slid parking is what's saved, unless it would break a rule above, is only tested.

It's also only tested that a fair delay is accepted, and that a crash leaves all of a delay or none. So is a refusal's advice: in 2,000 small neighborhoods, the step that it advises is taken and lets the delay through, and if it advises none, every single step is tried in vain.

**Proved about mail.** A request, new days or a cancel queues a mail to each enabled contractor who didn't make it. A hold queues one to all of them, and to each of those who asked for the closure. When the parking is planned again, each household whose moves change has one queued. Writing and sending the mail is only tested, as is the line of src/state.stet that has each change announced. So is that nobody gets two, and nobody else gets one.

**Proved about reading.** No other household's details, stays, reserved spaces or news make any difference to the six queries that a resident uses, or to their refusals. src/privacy.stet lists those, and a new one has to be added there. The functions that give a user a household's details or its moves give them only to that household and the board. The compiler checks that the only other ways into those rows are the mail, and planning, previews, What's left and the rules, which get no addresses or cars' names that way. What's left gives nobody but the board a household to ask. Which section a household is on is also in an index, from which homes are counted.

**Checked on every change, and tested.** Joins go both ways, every section leads to the entrance, every home and closure is on a listed section, a lot is only beside a listed one, and a section has one confirmed closure at a time. Only the board sets someone else's name.

**Only tested.**
- Of two requests at once that don't fit together, one is confirmed, and so is one of two delays. Which closures go on hold, and that a car gets the nearest space.
- A ride is the last resort, and is given up when it can be. The slow model checks each new ride, on each day, against every way that the cars being placed could make room.
- The numbers in What's left, and that the households to ask are enough. They're tested against the slow model, and against the planner in larger neighborhoods.
- A fair change to a closure's days or to the time zone is accepted. A zone that brings back a day whose saved parking no longer fits is refused. Dates too far off, a household with too many cars or the same car twice, or a lot that makes no sense, are refused too.
- No mail or mutation gives one household's details to another, and nothing gives the contractor an address or a car's name, or says who takes rides. Counts, space numbers and holds do say a little: on a section with one home, the contractor can work out its cars, its walk and whether it takes rides, and a resident who is given space 3 can guess that others have 1 and 2.
- Previews with their counts and later days, Riders, reminders, which holds a household is shown, why a closure is on hold, and everything on the page. Maps are measured against their frames in Chromium, on the screen and with the print styles, but not split into sheets of paper.
- Speed. With 200 sections, 1,990 cars and a year of closures, the slowest call in test/full_size.py takes about half a second. With 20 lots and 2,000 cars cut off for a year, the slowest in the other two scripts takes about a second, a rain delay or its refusal half of one, and What's left a tenth. The server refuses one that computes for ten.

## Finding your way

- src/planning/ has the planner, and its checks in safety.stet, promises.stet, reservations.stet, overrun.stet and room.stet. share/travel.stet and share/places.stet say what can be reached. src/planning/lacking.stet counts for What's left, sliding.stet moves the parking for src/rain_delay.stet, and remedies.stet finds what a refused delay advises.
- src/state.stet has the data and its rules, and src/access.stet says who may see and do what. src/replanning.stet is where each change ends, and src/announcing.stet then tells the crew.
- src/guarantees.stet and src/privacy.stet have only proofs.
- site/src/ has the screens, starting from app.stet.

The page uses Stet's look, tables, dialogs, menus, toasts, comboboxes and zoomable frame. The timeline is drawn by hand, since it's a chart of bars across days, which extra/data_table doesn't draw. Rain delay asks on its own screen and not in a dialog, since it lists every closure. One section is chosen with a plain select and not a combobox, since the list is usually short and the map can be clicked too. Run `stet accept` after changing a saved type.

## Putting it online
Stet's pages are experimental, and `stet doc KNOWN.pages` lists their known bugs.

For a hosting service, run `stet release --verify --target x86_64-linux-gnu` and then `stet deploy docker`, which adds a Dockerfile and out/backup. Ship everything in out/, and give it these settings. `stet doc DEPLOY BACKUPS` has the rest.
- HOST=0.0.0.0 serves other machines, and PORT is 8080 by default. HOSTS lists the names that people call it by, separated by commas, such as notes.example.com or a router's nas.lan or nas.fritz.box. The server refuses any other, apart from an address or a local name such as localhost.
- STET_BEHIND_PROXY=https says that a proxy in front of it handles TLS. With no proxy, as on a local network, set it to `none`. Passwords and cookies then travel unencrypted.
- DATA is the folder that it saves in, which has to be on a disk that lasts. After the first start, set DATA_THERE=1, so that it won't start empty if that disk is missing. Back it up with `out/backup --from FOLDER --to NEW_FOLDER`, and never with cp.
- ADMIN_EMAIL and ADMIN_PASSWORD add the first member of the board. Use an address that's yours, since its mail can reset the password. If nobody on the board can sign in, a new address adds someone who can.
- SMTP is the mail relay's HOST:PORT, and SMTP_LOGIN is user:password@HOST if it needs a login. MAIL_FROM is the sender's address, and SITE_URL is where a mail's links lead.
