# Repaving Without Stranding Anyone

A street closure planner for a private neighborhood. The board lists the streets, residents register their cars, and the contractor requests closures. A closure is confirmed only if every car that it cuts off gets a space of its own within walking distance. Each household is shown, and mailed, when and where to move. NOTES.md has the rules and the open questions.

    ADMIN_EMAIL=you@example.com ADMIN_PASSWORD=… stet run --watch    # http://127.0.0.1:8081
    stet test     # needs Node 22.15 or later, and Chromium for the screens that have a map
    stet prove

Sign in with that address, which is on the board, and list the streets. Others create an account and wait for the board to let them in, or are invited. `stet run` prints the mail that it would send. Anyone on the board can demote or disable the others.

## How sure we are

**Checked on every change, by a check that's proved.** Nothing is saved unless, on every day of every confirmed closure from today on, each car can be driven to where it's parked, no two cars have the same space, and each space is a listed one within its household's walk. The check is proved to say exactly that, and to leave no car on a section that's being worked on. The searches of the streets that it uses are proved too. Gathering the saved cars and closures for it, and working out today's date, are only tested.

**Proved for every mutation.**
- Only the board changes the streets and the settings.
- A household is only ever registered or edited by its own account, and only removed by the board.
- Anyone but the contractor and the board can do nothing to a closure but cause it to go on hold.

**Proved about reading.** The functions that give a user a household's details or its moves give them only to that household and the board. The compiler checks that the only other ways into those rows are planning, which gets no addresses or cars' names, and the mail. Which section a household is on is also in an index, from which homes are counted.

**Checked on every change, and tested.** A closure has a full day's notice, one that has begun isn't canceled or put on hold, and every section leads to the entrance.

**Only tested.**
- A closure is refused for parking only if there's no way to park, and just the cars that are cut off have to move. The planner is compared with a model that tries every way, on 500 small neighborhoods.
- Of two requests at once that don't fit together, one is confirmed. Which closures go on hold.
- No reply or mail gives one household's details to another, or an address or a car's name to the contractor. Counts, space numbers and holds do say a little: on a section with one home, the contractor can work out its cars and its walk, and a resident who is given space 3 can guess that others have 1 and 2.
- Everything on the page, and the mail.

## Finding your way

- src/planning/ has the planner, and the check in safety.stet. share/travel.stet says what can be reached.
- src/state.stet has the data and its rules, and src/access.stet says who may see and do what. src/replanning.stet is where each change ends.
- site/src/ has the screens, starting from app.stet.

The page uses Stet's look, tables, dialogs, menus, toasts, comboboxes and zoomable frame. The timeline is drawn by hand, since it's a chart of bars across days, which extra/data_table doesn't draw. One section is chosen with a plain select and not a combobox, since the list is usually short and the map can be clicked too. Run `stet accept` after changing a saved type.

## Putting it online
Stet's pages are experimental, and `stet doc KNOWN.pages` lists their known bugs.

For a hosting service, run `stet release --verify --target x86_64-linux-gnu` and then `stet deploy docker`, which adds a Dockerfile and out/backup. Ship everything in out/, and give it these settings. `stet doc DEPLOY BACKUPS` has the rest.
- HOST=0.0.0.0 serves other machines, and PORT is 8080 by default. HOSTS lists the names that people call it by, separated by commas, such as notes.example.com or a router's nas.lan or nas.fritz.box. The server refuses any other, apart from an address or a local name such as localhost.
- STET_BEHIND_PROXY=https says that a proxy in front of it handles TLS. With no proxy, as on a local network, set it to `none`. Passwords and cookies then travel unencrypted.
- DATA is the folder that it saves in, which has to be on a disk that lasts. After the first start, set DATA_THERE=1, so that it won't start empty if that disk is missing. Back it up with `out/backup --from FOLDER --to NEW_FOLDER`, and never with cp.
- ADMIN_EMAIL and ADMIN_PASSWORD add the first member of the board. Use an address that's yours, since its mail can reset the password. If nobody on the board can sign in, a new address adds someone who can.
- SMTP is the mail relay's HOST:PORT, and SMTP_LOGIN is user:password@HOST if it needs a login. MAIL_FROM is the sender's address, and SITE_URL is where a mail's links lead.
