# Notes

## Rules that always hold

### Steps

- A learner watches, then helps, then repairs alone. No step is skipped or repeated.
- Each step in a skill is at a later session than the one before it. There's at most one session a day.
- Only someone who is qualified in that skill records a step, in their own name. Being an organizer isn't enough.
- Nobody records a step for themselves.
- A step belongs to a session that's in the book and whose day has come. Its mender was already qualified by that session.
- A step is never rewritten. The latest can be taken back, by whoever recorded it or by an organizer. Otherwise steps go only when their learner is erased.
- Someone whose name is on a step stays qualified in that skill, and a session that has steps stays in the book.

### Coverage and invitations

- A learner counts toward coverage only after repairing alone.
- Only an organizer *vouches* that someone came with a skill, or takes a vouch away. They never vouch for a learner of that skill, and for themselves only while nobody is qualified in it.
- A learner whose skill has fewer menders is always ranked above one whose skill has more.
- Home ranks for the first session after today, at any hour. Invitations opens on that one, and ranks for today's only when the organizer chooses it.
- The ranking lists a learner once for each skill, and only if they could take a step in it at that session, aren't invited to it and haven't said no.
- Nobody holds two invitations to one session, and nobody is invited to a session that's over.
- An invitation or an answer belongs to a person and a session that are in the book.
- Once a session is over, its answers can't change. One goes only when its person is erased or its session is called off.

### Seats and places

- A seat belongs to an invitation, and is with one mender, who is someone else.
- No mender has more seated at a session than their places, which are 0 to 6.
- Every seat is with a mender who covers its skill and hasn't said no to that session.
- Only an organizer gives a seat, and a lost seat never comes back by itself.
- Seats end when their session is over, even if a change of time zone reopens it.
- An answer is never refused for lack of a place.
- Confirming a plan does exactly what was shown, or nothing. Just after it's carried out, no mender is free for anyone who needs one at that session or is still in its ranking.

### Moving a session

- A move happens whole or not at all, and loses no invitation or seat.
- Only a session that isn't over and has no steps is moved, and only to today or a later day that has no session.

### Letters

- When a session's plans change, everyone who is invited or has said yes is either written to, with three days of tries, or named to the organizer.
- Once the letters about a move have gone, no invited learner whom the book can email is left expecting the old day.
- "Emailed" never stands beside someone whose latest letter about that session gives an old day, time or place.

### People and names

- A visitor is never saved without a skill that the form shows for them.
- Nobody is given a name that differs from someone else's only in case, spacing or invisible characters, and nor is a skill. Such a pair in an older book stays until one is renamed.

### Who may see and do what

| | Sees | Does |
|-|-|-|
| Someone who isn't signed in | Nothing | Signs in, or resets their password |
| A learner | Their own page, the names of the skills, the next session, and any later one that they're invited to | Says whether they're coming or away, and takes up or puts aside a skill |
| A mender, who is anyone qualified in a skill | Also everyone's progress, the coverage, the sessions, who sits with whom, and their own places | Also records steps in their own skills, and sets their own places |
| An organizer | Also contact details, private notes, sign-ins, the ranking and everyone's places | Keeps the people, skills and sessions, vouches, invites, seats, and answers or sets places for anyone |

- A learner can't find out about anyone else's progress, invitations or answers, even from a count or a refusal. They do see who recorded their own steps.
- A learner sees nothing of seats or places, not even their own seat.
- Only organizers see contact details and private notes. Not even the person that they're about does.
- Someone who is erased leaves no contact details and no sign-in in the book.

## Other rules

### Sign-ins

- An organizer gives a sign-in to someone who is in the book, and it stays with that page. Turning it off also marks them as away, but turning it back on doesn't mark them as back.
- Organizers can demote or disable each other.
- An organizer who is added by ADMIN_EMAIL is called "Organizer", or "Organizer 2" and so on, until they put in their own name.
- An organizer's Home lists everyone who counts toward coverage and can't sign in, once each, with the reason: no sign-in, link not used, or turned off.

### People and skills

- While "Would like to learn" holds text that hasn't been picked from its list, other than spaces, Note a visitor saves nobody. It keeps what was typed, and asks beside that field to pick a skill or clear the text.
- Someone *covers* a skill if they're qualified in it, aren't away and haven't put it aside. A qualification doesn't expire.
- A skill can be removed from a page only while that person has taken and recorded no steps in it. An organizer can then vouch for them in it, which is how a mistake is corrected. A skill that's on anyone's page can't be removed from the book.
- The book shows who vouched, but keeps no trace of a vouch or a step that was removed.
- An organizer can erase anyone but themselves, unless that person has recorded a step. The page, steps, invitations and sign-in all go, and so does any seat of theirs or with them.

### Sessions and steps

- "Today" follows the café's time zone, which is UTC until an organizer chooses their own on the Sessions screen. It may change freely, even if that reopens yesterday's answers or allows a step at tomorrow's session. For answers and steps, today's session is the next one until midnight.
- A session can be added for a past day, and steps can be recorded however late. One that's over can be called off if it has no steps.
- Someone can take steps in different skills at one session, invited or not. None is recorded for a learner who is away or has put that skill aside, but a mender who is away can still record.
- A session's sheet lists someone as a mender only if they had qualified by then. A mender who has answered stays in that list if they go away or put their skills aside, unless they've put them aside and are learning another.

### The ranking and invitations

- A skill that nobody covers ranks first, with a warning beside each of its learners. Ties go to whoever has more steps, then to whoever has waited longest, and then by name.
- If there's no session after today, Home and Invitations say so and offer to plan one.
- Everyone's Home shows each of their own invitations to a session that isn't over, once, earliest first, with buttons to answer. The skill is left out if they have no step to take in it at that session, as when they're away or have put it aside.
- Withdrawing an invitation clears a yes, but not a no.

### Giving and losing seats

- A mender has the same number of places at every session, shared among their skills, even where they're invited to learn another. It's 2 until it's changed on their page. Lowering it below the number seated with them at any session is refused, naming the earliest such day.
- An invited learner *needs a mender* if they have no seat, haven't said no, and have a step to take in the invitation's skill at that session.
- A mender is *free* for a learner if they're someone else, cover that skill, haven't said no to that session, and have a place left there. The *book's choice* among them goes first to those who said yes, then to whoever has the fewest seated there, and then by name.
- Each row of a ranking names the book's choice, or says that there's no place. Invite seats the learner with the book's choice at that moment. If nobody is free it asks first, and then invites them without a seat, unless a place has come free meanwhile.
- An organizer can give someone who needs a mender, or who is seated already, a seat with any free mender. That sends no letter.
- *Fill the places* shows a plan, which always takes the book's choice. It seats those who need a mender, in the order that the ranking would give them. Then it goes down the ranking, inviting and seating each learner for whom a mender is still free, once, for their first row that has a place. Confirming emails those newly invited.
- A plan stays as it is while it's on the screen. If it would now differ, even in a name or in its order, confirming does nothing and shows the new one.
- A seat goes when its mender says no to that session or stops covering that skill, and the learner stays invited. It also goes when the learner says no, goes away, puts aside or removes that skill, finishes it at an earlier session, or loses the invitation. Taking the step at that session keeps the seat.
- Invitations shows each covering mender's answer and places left, and each invited learner's mender, or that they need one. An organizer's Home lists everyone who needs a mender, and a mender's lists those seated with them, both by session, including today's. A session's sheet names each seated learner's mender.

### Moves to another day

- An organizer moves a session in the dialog that changes its time and place. If the move is refused, those don't change either. Saving opens the session on its new day.
- A move clears every yes and no, the menders' too. Once the day is changed, the dialog says so, and that the menders need telling.
- The old day is then free for a new session, which starts empty. While it has none, a save, an answer or a call-off for that day is refused.

### Who gets a letter

- A letter goes to the contact address, or else the sign-in address unless that's turned off. Replies go to the organizer who invited them or made the change.
- Whoever was emailed an invitation is told if the day, time or place changes, or if it's withdrawn or the session is called off. So is someone whose invitation was being sent just then, or may have arrived unconfirmed. Nobody else is.
- A letter is tried for three days, whatever the relay's refusal says, and holds up nobody else's. A refused one is tried every five minutes. Giving up on one is logged.

### What a letter about a move says

- Each move sends one letter, which gives the old day, the day that the session has when it's sent, the time and the place, and asks again whether they can come. If they've already been written to about another session on the old day, it says that they're invited to that one too.
- If the invitation has gone or the new day has passed before that letter is sent, it says instead that practice on the old day is off. If the session is back on the old day, only the letter about moving it back goes.
- An invitation that's still waiting to be sent goes out for the new day, with no letter about the move unless it may have arrived already.

### What the organizer is told of letters

- Invitations shows "Emailed" once the relay has accepted a letter to that person which was written since the session's day, time or place last changed, even if that change only put them back. Until then they're shown as not emailed, and still get any later news.
- The dialog for withdrawing an invitation promises an email only if the book will try to send one, and otherwise says to tell them, with any phone number.
- The dialogs for changing a session and for calling it off name each learner or mender who is invited or has said yes, and will get no letter: once each, by name, with any number. That includes anyone whose invitation is still waiting to be sent, and everyone once the session is over. They promise email only if somebody will get one.
- If someone who'll get no letter says yes or is invited just as one of those two is confirmed, nothing is changed. The dialog names them, and asks the organizer to try again.

### Every screen

- Wherever people or skills go by name, including the book's choice, case and accent marks are ignored. Names that then tie go by their accents, with the plain letter first, so Emile is before Émile. Those are still different names.
- A form in a dialog closes at Cancel or Escape, and not at a click outside it.
