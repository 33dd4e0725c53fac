# From Visitor to Mender

This is a mending café's recruiting book, a web app that several people sign in to. The organizer notes visitors who would like to learn a skill, and invites them back, beginning with the skills that have the fewest menders. Each one who is invited gets a seat with a mender, while places last. Menders record when a learner has watched, helped and repaired alone, at three separate sessions, and the learner is then a mender too. Learners see their next step, and say whether they're coming. NOTES.md has the rules.

## From an empty book to a first step

You need Stet, and Node 22.15 or later. Start the app in this folder, where it keeps its book in data/.

    ADMIN_EMAIL=you@example.com ADMIN_PASSWORD=darn-it-well stet run

Open http://127.0.0.1:8080, and sign in with that address and password. You're the organizer. Mail isn't sent while you try it out, but is printed in the terminal.

1. **List a skill.** On Skills, press Add a skill, and add Darning.
2. **Plan a session.** On Sessions, press Add a session. Keep the day, which is today, have it start at 10:30, and add it.
3. **Add a mender.** On People, press Note a visitor, and add Meg, with the address meg@example.com. On her page, press Vouch for a skill, choose Darning, and confirm. Nobody joins by themselves, so press Email them a sign-in link too.
4. **Note a visitor.** On People, note Lia, with the address lia@example.com. Under "Would like to learn", pick Darning from the list before you add her.
5. **Invite her.** On Invitations, choose today's session. Lia is first in the ranking, with "Rests on one mender" and "Would sit with Meg". Press Invite, and her letter is printed. It says "Your next step in Darning is to watch."
6. **Record her step.** Open the link from Meg's mail in a private window, choose a password, and sign in as meg@example.com. On her Home, press Record “watched” beside Lia, and then Record the step.

Lia now shows as "Next: help". Once she has helped and repaired alone at two later sessions, Darning has two menders.

## What's proved, and what's only tested

The proofs are about the server. **Everything on the page, every email and signing in are only tested.** So are working out today's date, finding who is signed in and whether they're an organizer, and refusing an organizer's routes to everyone else. The proofs trust Stet's store, and say nothing of a call that panics.

**Proved for every change to the book,** and checked again as each is saved (src/rules.stet):

- Only someone qualified in a skill records a step in it, in their own name, and never for themselves. Nothing shows that two pages in the book are two different people.
- Steps are added one at a time, at a session whose day has come in the book's time zone. Nothing shows that the learner was there. That there are at most three, each at a later session than the last, is checked on every call (src/training.stet).
- A step is never rewritten, and only the latest is taken back, unless an organizer erases the whole person.
- Only an organizer vouches, or takes a vouch away. They never vouch for someone who is learning that skill, and for themselves only while nobody is qualified in it.
- Only organizers keep the people, skills and sessions, and invite. Nobody is invited to a past session.
- No person or skill is given a name that looks like another's. Which names look alike is only tested.
- Only a person or an organizer chooses that person's skills, marks them away, sets their places, or answers for them.
- Once a session is over, no answer to it is added or changed. One goes only when its person or its session does.
- Only an organizer gives or moves a seat, and never at a session that's over. A new time zone brings no seat back. That a lost seat stays lost when an organizer undoes the cause, as by marking its mender as back, is only tested.

**Proved of the book as a whole** (src/soundness.stet). A new release won't start on a book that breaks one of these.

- Every step's session is in the book. Its mender is someone else, who is still qualified in that skill, and already was by that session.
- Every skill on a page is in the book, and so is that page's person.
- Every invitation and answer has its person and its session in the book. An invitation's skill may have been removed since.
- No mender has more seated at a session than their places.
- Every seat has its invitation. Its mender is someone else, who covers that skill and hasn't said no to that session. Its learner is learning that skill, hasn't put it aside or finished it at an earlier session, isn't away and hasn't said no. When one of those stops being true the seat goes, and nothing else removes it before its session is over (src/seats.stet).
- Someone who isn't in the book has no contact details there, and no sign-in leads to them. The server's files and backups may still have copies. Removing the account itself is only tested.

**Proved of what the screens are sent.** Any screen or list that isn't named here is only tested, such as a session's sheet.

- Skills gets every skill once, with the fewest menders first. A skill's menders are exactly those who have taken all three steps or were vouched for, unless they're away or have put it aside. Its learners, and those who are taking a break, are exact too (src/coverage.stet).
- Invitations gets the session that was asked for if it isn't over, or else the first after today (src/invitations.stet).
- Its ranking has exactly the learners who could take a step at that session, aren't invited and haven't said no, once for each skill. Skills with fewer menders go first. The sorting breaks ties by steps and then by waiting (src/ranking.stet), but the order of a tie on the screen is only tested.
- Each row of the ranking has its skill's true count of menders, and whether any could come. It names the mender that the book would choose by the rule in NOTES.md, and says there's no place only if nobody is free (src/seating.stet). Which of two names comes first is only tested, here and in every list.
- Home gets the viewer's own skills, the next session, and each later one that they're invited to, earliest first, with its time, its place and their answer. Menders and organizers also get each skill's coverage, and organizers the top three of the ranking for the first session after today (src/home.stet).
- For every session that isn't over, a mender's Home gets exactly those who are seated with them, and an organizer's exactly those who need a mender (src/rosters.stet).
- In those rankings and lists, each learner has the right name, skill, days of steps and next step (src/cards.stet).
- The list for changing a session or calling it off has exactly those who are invited or have said yes, once each. It counts on a letter only for someone who was emailed an invitation, or may have been (src/letters.stet). Finding their name, number and address, and sending the list, are only tested.
- The list of menders who can't sign in has everyone who counts toward coverage and was found to have something in their way (src/sign_ins.stet). Finding what's in their way, and sending the list, are only tested.

**Proved of what a request does.** "Exactly" means that a proper request is also proved to be accepted. For all the others, that's only tested. Any request may also remove the seats that it has cost, and those at past sessions.

- A step is recorded exactly when the rules allow it. That saves the stage, session and note that were given, in the caller's name, and nothing else. Taking one back removes that step alone (src/steps.stet).
- An organizer can invite exactly those whom the ranking lists, though if nobody is free, only after agreeing to go on without a seat. That adds the invitation, a seat with the book's choice of mender if there is one, and nothing else (src/invitations.stet).
- A person or an organizer can answer exactly when the session isn't over, and that changes only that answer (src/attendance.stet).
- At a session that isn't over, an organizer can seat someone exactly when they need a mender or have a seat, and that mender is free for them. It changes that one seat, and sends no letter (src/seating.stet).
- After Fill the places, no mender is free for anyone who needs one at that session or is still in its ranking. That it does just what its plan showed is checked on every call, and the plan's order is only tested (src/filling.stet).
- A session can be called off exactly when it has no steps and nobody is overlooked, and the others keep their invitations and answers. Calling off a day that's empty because its session moved is refused (src/sessions.stet).
- A change or a call-off that says whom its dialog named is refused if it overlooks someone: that is, if anyone else is invited or has said yes, and is owed no letter (src/sessions.stet). That the dialogs say so, and that the letters which are owed do go, are only tested.
- A session is moved only if it isn't over and has no steps, and only to a free day that's today or later. It keeps all its invitations and seats, and no answers. Its old day is left empty, and no other day changes. That the new day starts empty, and that every guest and seat can go there, is checked on every call (src/moving.stet).
- A refused save of a session changes nothing, and a new time or place alone keeps its invitations and answers. That the time and place which are saved are those that were typed is only tested (src/sessions.stet).
- Erasing someone leaves everyone else's details, sign-ins, steps, invitations and answers as they were (src/erasing.stet).

**Proved of who can find out what:**

- A learner, meaning someone who has no skill to teach and isn't an organizer, can't find out about anyone else from the book's replies or refusals, apart from the names on their own steps. Nor can they find out about seats, even their own (src/privacy.stet). This covers every request about the book that they can make today. Other routes are only tested, and nothing covers how long a reply takes, or when the page refreshes.
- Saved contact details are read only for an organizer, or to send that person a letter (src/access.stet and src/main.stet). Where they go from there is only tested.

**The tests** include a plain model of seats and plans (src/seating_model.tests), a book from before there were seats (test/book_before_seats/), screens that are out of date, people who act at once, lost replies, crashes, and calls that bypass the page. They check that a learner ends up expecting the right day, time and place when the mail relay is slow, drops a call, refuses a letter or is down for a while, and that "Emailed" agrees with her latest letter throughout (src/expecting.tests). They try refusals with any code for three days (src/refusals.tests), drawn typing in Note a visitor (src/noting.tests), and accented names in the lists (src/name_order.tests). A letter that still hasn't gone after three days is given up. Invitations then goes on showing that person as not emailed, but after a withdrawal or a call-off only the log says so.

## Limits that an organizer may meet

### Trust

- The book trusts organizers about vouches and sign-ins, and menders about who was there, since a small café may have one organizer and paper records to catch up on.
- So someone can become a mender without three real sessions: a mender can name past ones, and an organizer can vouch for them, or send a mender's first sign-in link to an address of their own.
- A lone organizer can't vouch for themselves in a skill whose mender has left after recording a step, though they can vouch for someone else.

### Letters

- Someone who said yes without an invitation, as menders usually do, gets no letter about a change, so the dialog asks you to tell them.
- An address that's added after the invitation gets no letters about it, until you withdraw and invite again.
- A new time or place doesn't remind you to tell the menders who haven't said yes.
- A letter is given up after three days, and if it was about a withdrawal or a call-off, only the server's log says so.
- If the letter about a move is given up, a later call-off names only the new day, so call anyone whom Invitations shows as not emailed.
- Letters don't give the year, so they won't show that you mistyped it.
- A learner who loses their mender isn't told.
- Erasing an invited learner sends no letter, so they may still come.

### Sessions and seats

- To move today's session once it has a step, you have to take the step back, or else add another session.
- A mender who presses No unseats their learners without being asked, and pressing Yes doesn't seat them again.
- Withdrawing a mender's invitation to learn also clears their yes as a mender, and tells them that their practice is off, though their learners still sit with them.
- Someone who finishes the skill that they were invited for isn't ranked for another at that session, until you withdraw the invitation.
- If someone else moves the session that you've chosen on Invitations, your screen goes to the first after today, and only the picker shows it.

### Names and sign-ins

- Some names that look alike are both accepted, such as "Mary Ann" and "MaryAnn", or "Işık" and "IŞIK", so one visitor can be noted twice.
- Ø is sorted with O, Ł with L, Đ with D, and Æ, Œ and ß as AE, OE and SS, with Þ and other alphabets after Z, but the browser may sort the table on People differently.
- A sign-in's address can't be changed once it has been used, so a mender who loses both their mailbox and their password is locked out.
- A sign-in link that the mail relay refused still shows as sent.
- An ADMIN_EMAIL with an accent is accepted but can't sign in from Chromium, so start again with a plain address.
- The server's files can hold an erased person's details for up to two more days, and backups keep them.

## The code

Start with src/training.stet, src/state.stet, src/rules.stet and src/access.stet. No mutation takes a seat away: src/seats.stet does, at the end of every change. A letter that's waiting finds its session by the book's list of moves (src/letters.stet). Code that changes a session's day, time or place has to give it a new `revision`, which is what takes "Emailed" away. Sort names by `state.name_order`. Most of the other files in src/ export what the screens in site/src/ call. src/soundness.stet and src/privacy.stet are only for proofs, and proofs/found/ has those that took a long search. src/cafe.tests, src/small_cafe.tests, src/busy_cafe.tests, src/seating_cafe.tests, src/moving_cafe.tests and src/quiet_cafe.tests have the people that the tests share.

The page uses Stet's look, data table, dialogs, menus, toasts, tooltips, icons and MultiSelect. Withdrawing and calling off ask in a dialog of their own, and not by `dialog.confirm`, so that what they say of emails follows the book. The ranking and the plan are plain lists and not data tables, since sorting them another way would defeat them. It has no tabs, since each screen has an address of its own, and no keyboard shortcuts, which nobody would remember from one month to the next.

## Putting it online
Stet's pages are experimental, and `stet doc KNOWN.pages` lists their known bugs.

For a hosting service, run `stet release --verify --target x86_64-linux-gnu` and then `stet deploy docker`, which adds a Dockerfile and out/backup. Ship everything in out/, and give it these settings. `stet doc DEPLOY BACKUPS` has the rest.
- HOST=0.0.0.0 serves other machines, and PORT is 8080 by default. HOSTS lists the names that people call it by, separated by commas, such as notes.example.com or a router's nas.lan or nas.fritz.box. The server refuses any other, apart from an address or a local name such as localhost.
- STET_BEHIND_PROXY=https says that a proxy in front of it handles TLS. With no proxy, as on a local network, set it to `none`. Passwords and cookies then travel unencrypted.
- DATA is the folder that it saves in, which has to be on a disk that lasts. After the first start, set DATA_THERE=1, so that it won't start empty if that disk is missing. Back it up with `out/backup --from FOLDER --to NEW_FOLDER`, and never with cp.
- ADMIN_EMAIL and ADMIN_PASSWORD add an organizer. Use an address that's yours, since its mail can reset the password. Starting with a new address adds another organizer, which is the way back in if none can sign in.
- SMTP is the mail relay's HOST:PORT, and SMTP_LOGIN is user:password@HOST if it needs a login. MAIL_FROM is the sender's address, and SITE_URL is where a mail's links lead. Without these, nobody else can be given a sign-in, and invitations aren't emailed. To try the built server on your own machine, SMTP=log prints the mail.
