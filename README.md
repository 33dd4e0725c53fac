# From Visitor to Mender

A mending café's recruiting book. The organizer notes visitors who would like to learn, and invites them back, beginning with the skills that have the fewest menders. Menders record when a learner has watched, helped and repaired alone. Learners see their next step, and say whether they're coming. NOTES.md has the rules and the open questions.

## Starting it

    ADMIN_EMAIL=you@example.com ADMIN_PASSWORD=… stet run --watch

Sign in with those at http://127.0.0.1:8081, and the first screen lists what a new book needs. Nobody joins by themselves: an organizer emails them a link from their page, and `stet run` prints that mail. Organizers can demote or disable each other. This command and the tests need Node 22.15 or later.

    stet test       # checks the code and runs its tests
    stet prove      # proves its claims
    stet accept     # records the stored types, after they change
    stet release    # writes a release of the server, with the page in it, to out/

## What's proved, and what's only tested

**Proved for every change to the book,** and checked again as each is saved (src/rules.stet):

- Only someone qualified in a skill records a step in it, in their own name, and never for themselves.
- Steps are added one at a time, at a session that's in the book and whose day has come. Working out today's date is only tested.
- A step is never rewritten, and only the latest is taken back, unless an organizer erases the whole person.
- Only an organizer vouches, and never for someone who has that skill on their page as a learner.
- Only organizers keep the people, skills and sessions, and invite. Nobody is invited to a past session.
- Only a person or an organizer chooses that person's skills, marks them away, or answers for them.
- A mender or a session that's found on a step stays, and nobody vouches for themselves if another mender is found. Finding them, by an index, is only tested.

**Proved of the functions that decide.** That the screens are given their answers, from the right rows, is only tested.

- A skill's count is exactly the people who have taken all three steps or were vouched for, and who aren't away and haven't put it aside (src/coverage.stet).
- The ranking puts fewer menders first, and leaves out no learner who could be asked (src/ranking.stet). How it breaks ties is only tested.
- Saved contact details are read only for an organizer, or by the mail queue (src/access.stet and src/main.stet).

**Checked by its type whenever a training is made:** there are at most three steps, each at a later session than the one before (src/training.stet).

**Only tested:** everything on the page, the emails, signing in, and the rest of who may see what. The tests include screens that are out of date, people who act at once, lost replies, crashes, and calls that bypass the page.

## The code

Start with src/training.stet, src/state.stet, src/rules.stet and src/access.stet. The other files in src/ export what the screens in site/src/ call. src/cafe.tests and src/busy_cafe.tests have the people that the tests share.

The page uses Stet's look, data table, dialogs, menus, toasts, tooltips, icons and MultiSelect. The ranking is a plain list and not a data table, since sorting it another way would defeat it. It has no tabs, since each screen has an address of its own, and no keyboard shortcuts, which nobody would remember from one month to the next.

## Putting it online
Stet's pages are experimental, and `stet doc KNOWN.pages` lists their known bugs.

For a hosting service, run `stet release --verify --target x86_64-linux-gnu` and then `stet deploy docker`, which adds a Dockerfile and out/backup. Ship everything in out/, and give it these settings. `stet doc DEPLOY BACKUPS` has the rest.
- HOST=0.0.0.0 serves other machines, and PORT is 8080 by default. HOSTS lists the names that people call it by, separated by commas, such as notes.example.com or a router's nas.lan or nas.fritz.box. The server refuses any other, apart from an address or a local name such as localhost.
- STET_BEHIND_PROXY=https says that a proxy in front of it handles TLS. With no proxy, as on a local network, set it to `none`. Passwords and cookies then travel unencrypted.
- DATA is the folder that it saves in, which has to be on a disk that lasts. After the first start, set DATA_THERE=1, so that it won't start empty if that disk is missing. Back it up with `out/backup --from FOLDER --to NEW_FOLDER`, and never with cp.
- ADMIN_EMAIL and ADMIN_PASSWORD add an organizer. Use an address that's yours, since its mail can reset the password. If no organizer can sign in, a new address adds another.
- SMTP is the mail relay's HOST:PORT, and SMTP_LOGIN is user:password@HOST if it needs a login. MAIL_FROM is the sender's address, and SITE_URL is where a mail's links lead. Without these, nobody else can be given a sign-in, and invitations aren't emailed. To try the built server on your own machine, SMTP=log prints the mail.
