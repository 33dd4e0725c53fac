# Reviews

## January 8, 2027, at 5465718

I ran the built server with a small mail relay and Chromium, and wrote some scenes that aren't committed. I tried:

- Moves: to today, to 2028, to 9999, and onto a day that was just freed. Twelve at once, one repeated across a kill, and one while someone else changed the time.
- The page: double clicks on Save, Invite, Yes and No, and Back from a dialog that was half filled in.
- Mail: a relay that's down for over three days, one that defers a letter, one that refuses it, and a place with line breaks and mail headers in it.
- A stranger, a learner and a mender on the organizer's routes. Steps out of order, for oneself, and by someone unqualified. Odd names.
- A book with 3,000 learners, 200 menders and 125 sessions. No call that I timed took over 0.25 s. I moved a session while about 1,200 invitations were going out, and everyone's last letter had the new day.

I found one bug. No invitation, seat or step was lost, and I saw no panic.

### Bug: a full mailbox loses the letter about a move, after one try

**Input.** Ann has been emailed an invitation to February 13. Olive moves the session to February 20, and the dialog says that Ann will be told by email. The relay answers Ann's `RCPT TO` with `552 5.2.2 Mailbox full`. Five seconds later it accepts her mail again.

**The right answer.** The letter is tried again, and Ann gets it. NOTES.md says "A letter that can't be sent is tried for three days", and "Once the letters have gone, no invited learner whom the book can email is left expecting the old day." The ticket has the second as a must.

**What it did.** It gave up at once, and logged `gave up on … in letters after 1 tries`. Ann had nothing 13 minutes later, nor, in another run, after a restart. Invitations showed her as "Emailed" for February 20, so Olive has no reason to call her. When Olive then called the session off, Ann's only news was "Your practice on Saturday, February 20 is off", so she still expects February 13. In the same run, letters that got `450 4.2.0` and `550 5.4.5` were tried again after five minutes, and arrived.

### For the owner to decide

I saw each of these. They're what NOTES.md or README.md says, or something that they leave open, but each could hurt someone. The likeliest come first.

1. **A learner who said yes without an invitation isn't told of a move.** Home asks every learner "Are you coming?". Lia, who isn't invited, says yes to February 13, and is on its sheet. Olive moves it. Lia gets no letter, the dialog doesn't name her, and her yes is cleared, which takes her off the sheet. Should she be written to, or named?
2. **A letter that's given up on still shows as "Emailed".** The mail was down for 75 hours after a move. Lia, Ann and Ben never got a letter, and Invitations said "Emailed" beside each for the new day. Only the log says otherwise. Should the organizer be shown who wasn't reached?
3. **An address that's added after the invitation isn't used for a move.** Joe is invited by phone, and then gives an address. He gets no letter, though the dialog does name him. The ticket asks both for the same readers as a change of time, and that nobody "whom the book can email" is left expecting the old day.
4. **A learner who loses their mender isn't told.** Meg, who teaches Lia, says no. Lia gets no letter, and her Home still says that she's invited to practice Darning. It's left to an organizer to notice.
5. **Someone can become a mender without three real sessions.** Meg recorded all three of Ann's steps in a second, by naming past sessions. Olive sent Tom's first sign-in link to an address of her own, and recorded her own three steps in his name. Changing the time zone also let Meg record a step at tomorrow's session.
6. **Letters don't give the year.** A slip of February 20, 2028 for 2027 is accepted, and the letter says "Sunday, February 20". The page does show the year.
7. **Erasing an invited learner sends no letter,** so they may still come. Their address also stayed in the server's files, as NOTES.md warns.
8. **Today's session can't be moved once it has a step.** That's the open question in NOTES.md.
9. **Some names that look alike are both accepted,** so one visitor could be noted twice: "Mary Ann" and "MaryAnn", or "Işık" and "IŞIK". A name that's only a zero-width space is accepted too.
