# From Visitor to Mender

A mending café's recruiting book. The organizer notes visitors who would like to learn, and invites them back, beginning with the skills that have the fewest menders. Each one who is invited gets a seat with a mender, while places last. A session can be moved to another day, with its invitations and seats. Menders record when a learner has watched, helped and repaired alone. Learners see their next step, and say whether they're coming. NOTES.md has the rules.

**The book trusts organizers about vouches and sign-ins, and menders about who was there.** A small café may have one organizer, and has paper records to catch up on. So an organizer can vouch for anyone after clearing their steps, or send a mender's first sign-in link to an address of their own. And a mender can record all three steps in a minute, by naming past sessions. Each of those makes someone a mender without three real sessions, and nothing in the book prevents it.

## Starting it

    ADMIN_EMAIL=you@example.com ADMIN_PASSWORD=… stet run --watch

Sign in with those at http://127.0.0.1:8081, and the first screen lists what a new book needs. Nobody joins by themselves: an organizer emails them a link from their page, and `stet run` prints that mail. Organizers can demote or disable each other. This command and the tests need Node 22.15 or later, and one test needs Chromium.

    stet test       # checks the code and runs its tests
    stet prove      # proves its claims
    stet accept     # records the stored types, after they change
    stet release    # writes a release of the server, with the page in it, to out/

## What's proved, and what's only tested

**Proved for every change to the book,** and checked again as each is saved (src/rules.stet). No change may skip these proofs.

- Only someone qualified in a skill records a step in it, in their own name, and never for themselves. "Someone" is a page in the book, and nothing shows that two pages are two humans.
- Steps are added one at a time, at a session whose day has come in the time zone that's chosen just then. Nothing shows that the learner was there.
- A step is never rewritten, and only the latest is taken back, unless an organizer erases the whole person.
- Only an organizer vouches, never for someone who has that skill on their page as a learner, and for themselves only if nobody is qualified in it just then. Only an organizer takes a vouch away.
- Only organizers keep the people, skills and sessions, and invite. Nobody is invited to a past session.
- No person or skill is given a name that looks like another's. Which names look alike is only tested.
- Only a person or an organizer chooses that person's skills, marks them away, sets their places, or answers for them.
- Once a session is over, no answer to it is added or changed. One goes only when its person or its session does.
- Only an organizer gives or moves a seat, and never at a session that's over. So a lost seat doesn't come back by itself, and a new time zone brings none back either.
- Until its session is over, a seat goes only when something that it rests on has gone. Those things are listed below.
- A change that adds to the book's list of moves leaves each of the old day's invitations and seats on the new day. Nothing in that list is changed or removed.

**Proved of the book as a whole** (src/soundness.stet). A new release also checks these on the book that it finds, and won't start if one is false.

- Every step's session is in the book. Its mender is someone else, who is still qualified in that skill, and already was by that session.
- Every skill on a page is in the book, and so is that page's person.
- Every invitation and answer has its person and its session in the book. An invitation's skill may have been removed since.
- No mender has more seated at a session than their places.
- Every seat has its invitation. Its mender is someone else, who covers that skill and hasn't said no to that session. Its learner is learning that skill, hasn't put it aside or finished it at an earlier session, isn't away and hasn't said no.
- No answer is refused for the sake of those two rules. The seats go instead (src/seats.stet). That no screen shows a seat once its session is over is proved of Home, and only tested of the others.
- Someone who isn't in the book has no contact details there, and no sign-in leads to them. This doesn't cover the copies in the store's log, in its saved replies or in backups. Removing the account itself is only tested.

**Proved of what the server sends,** against the saved book. That the page draws it rightly is only tested.

- The Skills screen gets every skill once, with those that have the fewest menders first. A skill's menders are exactly the people who have taken all three steps or were vouched for, and who aren't away and haven't put it aside. Its learners, and those who are resting, are exact too. Every mender and organizer is answered (src/coverage.stet).
- The Invitations screen gets the session that was asked for if it isn't over, or else the first after today, so it gets today's only by asking. Its ranking has exactly the learners who have no step in that skill at that session or a later one, aren't away, haven't put the skill aside, aren't invited and haven't said no. Each is there once for each skill, with its true count of menders and whether any could come, and fewer menders go first (src/invitations.stet). Each row names the book's choice of mender, or has no place just when nobody is free (src/seating.stet). The screen's lists of menders and of those who are invited are only tested.
- Home gets the viewer's own skills, the next session, and each of their own invitations that isn't over, and no other session. Each is there once, earliest first, with its time, its place and their answer, and with the skill just if they could take a step in it then. Menders and organizers also get the same coverage, and organizers the first three of such a ranking, for the first session after today (src/home.stet).
- For every session that isn't over, a mender's Home gets exactly those who are seated with them, and an organizer's gets exactly those who need a mender, once each (src/rosters.stet).
- In all three, each card has the book's names for its person and skill, the days of its steps, and the right next step (src/cards.stet).
- The function that lists the menders who can't sign in has, once each, exactly those who count toward coverage and were found to have something in their way (src/sign_ins.stet). Finding what's in their way, and the query that sends the list, are only tested.
- The function that ranks breaks ties by steps and then by waiting (src/ranking.stet). That the screens keep that order within a tie, and that the last tie goes by name, is only tested.

**Proved of a request,** so that a server which refused everything wouldn't pass. Where one of these says that nothing else changes, that's apart from the seats that it costs, and those at sessions that are over.

- A request to record a step is accepted exactly when the rules allow it. It saves the stage, the session and the note that were named, in the caller's name, and nothing else. Taking one back removes that step alone (src/steps.stet).
- An organizer can invite exactly those whom the ranking lists, though if nobody is free, only after agreeing to go on without a seat. That adds the invitation, and a seat with the book's choice if there is one, and nothing else (src/invitations.stet).
- A person or an organizer can answer for any session that isn't over, which changes that one row of the book (src/attendance.stet).
- At a session that isn't over, an organizer can seat someone exactly when they need a mender or have a seat, and that mender is free for them. It changes that one seat, and sends no letter (src/seating.stet).
- If a plan is accepted, the book has changed by just the lines that were shown, since that's checked on every call. No mender is then free for anyone who needs one at that session or is still in its ranking (src/filling.stet). The plan's order, its letters, and that an unchanged plan is accepted are only tested.
- A session can be called off exactly when it has no steps. It then goes, and the others keep their invitations and answers. Calling off a day that a session has left is refused while it has no other (src/sessions.stet).
- A session can be moved exactly when it isn't over and has no steps, and the new day is today or later and has no session. It then has the same invitations and seats there, and no answers. Its old day is empty, and no other day changes (src/moving.stet). That the new day starts empty, and that the old day's guests are in the book and no seated one has finished their skill meanwhile, is checked on every call.
- A save of a session's day, time and place that's refused changes nothing, and a new time or place alone changes only that session's row (src/sessions.stet). That a save is accepted if nobody else has changed the time or place is only tested.
- Erasing someone leaves everyone else's rows as they were (src/erasing.stet).

**Proved of who can find out what:**

- A learner, who is someone with no skill to teach and isn't an organizer, gets the same replies and the same refusals whoever else is in the book, and whatever their progress, invitations, answers and places. Nor do seats make a difference, even the learner's own. The exception is the name on each of the learner's own steps (src/privacy.stet). This covers the exports that are listed there, which today are all that use the book and aren't for organizers alone. Any other route is only tested, by src/access.tests. Neither covers how long a reply takes, or when the page refreshes.
- Saved contact details are read only for an organizer, or by the mail queue (src/access.stet and src/main.stet). Where they go from there is only tested.

**Where every proof stops.** They take the store's word for what its tables and indexes do, and say nothing of a call that panics. Working out today's date, finding who is signed in, and refusing an organizer's routes to everyone else are only tested.

**Checked by its type whenever a training is made:** there are at most three steps, each at a later session than the one before (src/training.stet).

**Only tested:** everything on the page, the emails, including that a learner's last letter is true whatever the relay does, that nobody is left expecting a day that their session has left, and that a dialog promises just the letters that are then tried, signing in, the other screens and lists, and that the other requests are accepted. The tests include a plain model of seats and plans that's run on generated actions (src/seating_model.tests), a reader of a learner's letters that's run on generated moves and outages (src/expecting.tests), a book that was saved before there were seats (test/book_before_seats/), screens that are out of date, people who act at once, lost replies, crashes, and calls that bypass the page.

## The code

Start with src/training.stet, src/state.stet, src/rules.stet and src/access.stet. No mutation takes a seat away: src/seats.stet does, at the end of every change. A letter that's waiting finds its session by the book's list of moves (src/letters.stet). Most of the other files in src/ export what the screens in site/src/ call. src/soundness.stet and src/privacy.stet are only for proofs, and proofs/found/ has those that took a long search. src/cafe.tests, src/small_cafe.tests, src/busy_cafe.tests, src/seating_cafe.tests and src/moving_cafe.tests have the people that the tests share.

The page uses Stet's look, data table, dialogs, menus, toasts, tooltips, icons and MultiSelect. Withdrawing and calling off ask in a dialog of their own, and not by `dialog.confirm`, so that what they say of emails follows the book. The ranking and the plan are plain lists and not data tables, since sorting them another way would defeat them. It has no tabs, since each screen has an address of its own, and no keyboard shortcuts, which nobody would remember from one month to the next.

## Putting it online
Stet's pages are experimental, and `stet doc KNOWN.pages` lists their known bugs.

For a hosting service, run `stet release --verify --target x86_64-linux-gnu` and then `stet deploy docker`, which adds a Dockerfile and out/backup. Ship everything in out/, and give it these settings. `stet doc DEPLOY BACKUPS` has the rest.
- HOST=0.0.0.0 serves other machines, and PORT is 8080 by default. HOSTS lists the names that people call it by, separated by commas, such as notes.example.com or a router's nas.lan or nas.fritz.box. The server refuses any other, apart from an address or a local name such as localhost.
- STET_BEHIND_PROXY=https says that a proxy in front of it handles TLS. With no proxy, as on a local network, set it to `none`. Passwords and cookies then travel unencrypted.
- DATA is the folder that it saves in, which has to be on a disk that lasts. After the first start, set DATA_THERE=1, so that it won't start empty if that disk is missing. Back it up with `out/backup --from FOLDER --to NEW_FOLDER`, and never with cp.
- ADMIN_EMAIL and ADMIN_PASSWORD add an organizer. Use an address that's yours, since its mail can reset the password. Starting with a new address adds another organizer, which is the way back in if none can sign in.
- SMTP is the mail relay's HOST:PORT, and SMTP_LOGIN is user:password@HOST if it needs a login. MAIL_FROM is the sender's address, and SITE_URL is where a mail's links lead. Without these, nobody else can be given a sign-in, and invitations aren't emailed. To try the built server on your own machine, SMTP=log prints the mail.
