# From Visitor to Mender

This is a mending café's recruiting book, a web app that several people sign in to. The organizer notes visitors who would like to learn a skill, and invites them back, beginning with the skills that have the fewest menders. Each one who is invited gets a seat with a mender, while places last. Menders record when a learner has watched, helped and repaired alone, at three separate sessions, and the learner is then a mender too. Learners see their next step, and say whether they're coming. NOTES.md has the rules.

## From an empty book to a first step

You need Stet, and Node 22.15 or later. Start the app in this folder, where it keeps its book in data/.

    ADMIN_EMAIL=you@example.com ADMIN_PASSWORD=darn-it-well stet run

Open http://127.0.0.1:8080, and sign in with that address and password. You're the organizer. Mail isn't sent while you try it out, but is printed in the terminal.

1. **List a skill.** On Skills, press Add a skill, and add Darning.
2. **Plan a session.** On Sessions, press Add a session. Keep the day, which is today, have it start at 10:30, and add it.
3. **Add a mender.** On People, press Note a visitor, and add Meg, with the address meg@example.com. On her page, press Vouch for a skill, choose Darning, and confirm. Nobody joins by themselves, so press Email them a sign-in link too.
4. **Note a visitor.** On People, note Lia, with the address lia@example.com. Under "Would like to learn", pick Darning from the list before you add her.
5. **Invite her.** On Invitations, choose today's session. Lia is first in the ranking, with "Rests on one mender" and "Would sit with Meg". Press Invite, and her letter is printed. It says "Your next step in Darning is to watch."
6. **Record her step.** Open the link from Meg's mail in a private window, choose a password, and sign in as meg@example.com. On her Home, press Record “watched” beside Lia, and then Record the step.

Lia now shows as "Next: help". Once she has helped and repaired alone at two later sessions, Darning has two menders.

## What's proved, and what's only tested

The proofs are about the server. They trust Stet's store, and say nothing of a call that panics. These are the main things that they show:

- **Steps.** Only someone qualified in a skill records a step, in their own name, never for themselves, and at a session whose day has come. A step is never rewritten, and only the latest is taken back, unless its learner is erased.
- **Coverage and the ranking.** A skill's menders are exactly those who took all three steps or were vouched for, unless they're away or have put it aside. The ranking has exactly the learners who could take a step at that session, aren't invited and haven't said no. Skills with fewer menders go first.
- **Who does what.** Only organizers keep the people, skills and sessions, vouch, invite and give seats. Only a person or an organizer answers for that person, and not once the session is over.
- **Seats.** No mender has more seated than their places. Every seat is with someone else, who covers the skill and hasn't said no. After Fill the places, no mender is free for anyone who needs one there or is still in the ranking.
- **Changing a session.** A refused save changes nothing, and a move keeps every invitation and seat. Given the names from its dialog, a change or a call-off is refused if anyone else is invited or has said yes, and is owed no letter.
- **Erasing.** An erased person leaves no contact details in the book, and everyone else keeps their details, steps, invitations and answers.
- **Privacy.** A learner who has no skill to teach and isn't an organizer can't find out about anyone else from the book's replies or refusals, apart from the names on their own steps. That doesn't cover how long a reply takes, or when the page refreshes. Saved contact details are read only for an organizer, or to send that person a letter, but where they go from there is only tested.

Three things are checked on every call instead: that a learner has at most three steps in a skill, each at a later session; that Fill the places does just what its plan showed; and that a move's new day is empty and suits every guest.

**Everything on the page, every email and signing in are only tested.** So are working out today's date, finding who is signed in and whether they're an organizer, and refusing an organizer's routes to everyone else. So are which names look alike, the order of names and of ties, and a session's sheet. The tests include a plain model of seats, books that earlier releases saved, people who act at once, lost replies, crashes, and a mail relay that's slow, down or refusing.

## Limits that an organizer may meet

### Trust

- The book trusts organizers about vouches and sign-ins, and menders about who was there, since a small café may have one organizer and paper records to catch up on.
- So someone can become a mender without three real sessions: a mender can name past ones, and an organizer can vouch for them, or send a mender's first sign-in link to an address of their own.
- A lone organizer can't vouch for themselves in a skill whose mender has left after recording a step, though they can vouch for someone else.

### Letters

- Someone who said yes without an invitation, as menders usually do, gets no letter about a change, so the dialog asks you to tell them.
- An address that's added after the invitation gets no letters about it, until you withdraw and invite again.
- A new time or place doesn't remind you to tell the menders who haven't said yes.
- A letter is given up after three days, and if it was about a withdrawal or a call-off, only the server's log says so.
- If the letter about a move is given up, a later call-off names only the new day, so call anyone whom Invitations shows as not emailed.
- Letters don't give the year, so they won't show that you mistyped it.
- A learner who loses their mender isn't told.
- Erasing an invited learner sends no letter, so they may still come.

### Sessions and seats

- To move today's session once it has a step, you have to take the step back, or else add another session.
- A mender who presses No unseats their learners without being asked, and pressing Yes doesn't seat them again.
- Withdrawing a mender's invitation to learn also clears their yes as a mender, and tells them that their practice is off, though their learners still sit with them.
- Someone who finishes the skill that they were invited for isn't ranked for another at that session, until you withdraw the invitation.
- If someone else moves the session that you've chosen on Invitations, your screen goes to the first after today, and only the picker shows it.

### Names and sign-ins

- Some names that look alike are both accepted, such as "Mary Ann" and "MaryAnn", or "Işık" and "IŞIK", so one visitor can be noted twice.
- Ø is sorted with O, Ł with L, Đ with D, and Æ, Œ and ß as AE, OE and SS, with Þ and other alphabets after Z, but the browser may sort the table on People differently.
- A sign-in's address can't be changed once it has been used, so a mender who loses both their mailbox and their password is locked out.
- A sign-in link that the mail relay refused still shows as sent.
- An ADMIN_EMAIL with an accent is accepted but can't sign in from Chromium, so start again with a plain address.
- The server's files can hold an erased person's details for up to two more days, and backups keep them.

## The code

    stet run --watch   # serves the page at http://127.0.0.1:8081, and follows your edits
    stet test          # checks the code and runs its tests, some of which need Chromium
    stet prove         # proves its claims
    stet accept        # records the stored types, after they change
    stet release       # writes a release of the server, with the page in it, to out/

The server is in src/. Start with training.stet, state.stet, rules.stet and access.stet. Most of the other files export what the screens in site/src/ call, and each function's claims say just what's proved of it. soundness.stet and privacy.stet are only for proofs, and proofs/found/ has those that took a long search.

- **Seats.** No mutation takes a seat away: seats.stet does, at the end of every change.
- **Sessions.** sessions.stet has the calendar, and session_changes.stet adds, changes, moves and calls off. A new day, time or place needs a new `revision`, which is what takes "Emailed" away.
- **Letters.** letters.stet queues them, wording.stet writes them and sending.stet sends them. heard.stet keeps what each guest has been told, and telling.stet finds whom the organizer has to tell.
- **Names.** Sort them by `state.name_order`.

The tests of x.stet are in x.tests, and AGENTS.md lists the cafés and helpers that they share.

The page uses Stet's look, data table, dialogs, menus, toasts, tooltips, icons and MultiSelect. Withdrawing and calling off ask in a dialog of their own, and not by `dialog.confirm`, so that what they say of emails follows the book. The ranking and the plan are plain lists and not data tables, since sorting them another way would defeat them. It has no tabs, since each screen has an address of its own, and no keyboard shortcuts, which nobody would remember from one month to the next.

## Putting it online
Stet's pages are experimental, and `stet doc KNOWN.pages` lists their known bugs.

For a hosting service, run `stet release --verify --target x86_64-linux-gnu` and then `stet deploy docker`, which adds a Dockerfile and out/backup. Ship everything in out/, and give it these settings. `stet doc DEPLOY BACKUPS` has the rest.
- HOST=0.0.0.0 serves other machines, and PORT is 8080 by default. HOSTS lists the names that people call it by, separated by commas, such as notes.example.com or a router's nas.lan or nas.fritz.box. The server refuses any other, apart from an address or a local name such as localhost.
- STET_BEHIND_PROXY=https says that a proxy in front of it handles TLS. With no proxy, as on a local network, set it to `none`. Passwords and cookies then travel unencrypted.
- DATA is the folder that it saves in, which has to be on a disk that lasts. After the first start, set DATA_THERE=1, so that it won't start empty if that disk is missing. Back it up with `out/backup --from FOLDER --to NEW_FOLDER`, and never with cp.
- ADMIN_EMAIL and ADMIN_PASSWORD add an organizer. Use an address that's yours, since its mail can reset the password. Starting with a new address adds another organizer, which is the way back in if none can sign in.
- SMTP is the mail relay's HOST:PORT, and SMTP_LOGIN is user:password@HOST if it needs a login. MAIL_FROM is the sender's address, and SITE_URL is where a mail's links lead. Without these, nobody else can be given a sign-in, and invitations aren't emailed. To try the built server on your own machine, SMTP=log prints the mail.
