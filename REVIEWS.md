# Reviews

## January 8, 2027, at 5465718

I ran the built server with a small mail relay and Chromium, and wrote some scenes that aren't committed. I tried:

- Moves: to today, to 2028, to 9999, and onto a day that was just freed. Twelve at once, one repeated across a kill, and one while someone else changed the time.
- The page: double clicks on Save, Invite, Yes and No, and Back from a dialog that was half filled in.
- Mail: a relay that's down for over three days, one that defers a letter, one that refuses it, and a place with line breaks and mail headers in it.
- A stranger, a learner and a mender on the organizer's routes. Steps out of order, for oneself, and by someone unqualified. Odd names.
- A book with 3,000 learners, 200 menders and 125 sessions. No call that I timed took over 0.25 s. I moved a session while about 1,200 invitations were going out, and everyone's last letter had the new day.

I found one bug. No invitation, seat or step was lost, and I saw no panic.

### Bug: a full mailbox loses the letter about a move, after one try

**Input.** Ann has been emailed an invitation to February 13. Olive moves the session to February 20, and the dialog says that Ann will be told by email. The relay answers Ann's `RCPT TO` with `552 5.2.2 Mailbox full`. Five seconds later it accepts her mail again.

**The right answer.** The letter is tried again, and Ann gets it. NOTES.md says "A letter that can't be sent is tried for three days", and "Once the letters have gone, no invited learner whom the book can email is left expecting the old day." The ticket has the second as a must.

**What it did.** It gave up at once, and logged `gave up on … in letters after 1 tries`. Ann had nothing 13 minutes later, nor, in another run, after a restart. Invitations showed her as "Emailed" for February 20, so Olive has no reason to call her. When Olive then called the session off, Ann's only news was "Your practice on Saturday, February 20 is off", so she still expects February 13. In the same run, letters that got `450 4.2.0` and `550 5.4.5` were tried again after five minutes, and arrived.

### For the owner to decide

I saw each of these. They're what NOTES.md or README.md says, or something that they leave open, but each could hurt someone. The likeliest come first.

1. **A learner who said yes without an invitation isn't told of a move.** Home asks every learner "Are you coming?". Lia, who isn't invited, says yes to February 13, and is on its sheet. Olive moves it. Lia gets no letter, the dialog doesn't name her, and her yes is cleared, which takes her off the sheet. Should she be written to, or named?
2. **A letter that's given up on still shows as "Emailed".** The mail was down for 75 hours after a move. Lia, Ann and Ben never got a letter, and Invitations said "Emailed" beside each for the new day. Only the log says otherwise. Should the organizer be shown who wasn't reached?
3. **An address that's added after the invitation isn't used for a move.** Joe is invited by phone, and then gives an address. He gets no letter, though the dialog does name him. The ticket asks both for the same readers as a change of time, and that nobody "whom the book can email" is left expecting the old day.
4. **A learner who loses their mender isn't told.** Meg, who teaches Lia, says no. Lia gets no letter, and her Home still says that she's invited to practice Darning. It's left to an organizer to notice.
5. **Someone can become a mender without three real sessions.** Meg recorded all three of Ann's steps in a second, by naming past sessions. Olive sent Tom's first sign-in link to an address of her own, and recorded her own three steps in his name. Changing the time zone also let Meg record a step at tomorrow's session.
6. **Letters don't give the year.** A slip of February 20, 2028 for 2027 is accepted, and the letter says "Sunday, February 20". The page does show the year.
7. **Erasing an invited learner sends no letter,** so they may still come. Their address also stayed in the server's files, as NOTES.md warns.
8. **Today's session can't be moved once it has a step.** That's the open question in NOTES.md.
9. **Some names that look alike are both accepted,** so one visitor could be noted twice: "Mary Ann" and "MaryAnn", or "Işık" and "IŞIK". A name that's only a zero-width space is accepted too.

## January 8, 2027, at 9a1317f

A second review of the same code, which looks where the first didn't. I ran the built server with a small mail relay and Chromium, and wrote some scenes that aren't committed. I tried:

- Forms: the skill picker, dates typed key by key, odd numbers of places, two people editing one contact, and six screens at a phone's width.
- Sign-ins: links that were sent again, withdrawn during an outage or left to expire, and odd addresses. Restarting after ADMIN_EMAIL's organizer was demoted, turned off or erased.
- A shared computer: Back after signing out, a demotion with a private note open, and a learner signing in after an organizer's session ended. No note showed.
- Storage: each data file cut short or missing, a second server on the same folder, a full disk while letters were going, and the book from before seats. An erased person's details had left the files after 36 hours.
- Pages left open over midnight, missing mail settings, and the page with 2,000 learners, where no screen that I timed took over 2 s.
- About 180,000 random calls from four callers at once, with moves and changes of time zone among them. None panicked, and the people, steps and sheets were the same after a kill.

I couldn't try `stet deploy docker` or its backup program, since this toolchain lacks the tool that writes them.

I found two bugs, and more of the first review's.

### Bug: a skill that's typed for a new visitor, but not picked, is dropped with no warning

**Input.** The book has the skill Darning. Olive presses Note a visitor, and types "Yan" as the name and "Darning" under "Would like to learn". She goes on to the next field, by Tab or by a click. The field still says "Darning", and looks like any other that's filled in. She presses Add to the book.

**The right answer.** Yan is noted as learning Darning, or the form stops and asks her to pick a skill. SPEC.md begins with noting who would like to learn, so that they're invited back.

**What it did.** It saved Yan with no skill, and gave no message. His page opens with "No skills here yet", but unless Olive notices that, he's in no ranking and is never asked back. "Darning, Zippers" went the same way. Clicking the option or pressing Enter works.

### Bug: a name that begins with an accented letter loses a tie to every name from A to Z

**Input.** Priya covers Hems, with 2 places. Zoe, Émile and Yan are noted for Hems on one day, and have no steps. Olive opens Invitations, and asks for the plan to fill the places.

**The right answer.** Émile, Yan, Zoe, with seats for Émile and Yan. NOTES.md breaks the last tie "by name", and People lists Émile between Dev and Lia. Visitors who are noted for a skill at one café always tie like this.

**What it did.** The ranking was Yan, Zoe, Émile, and the plan left Émile out.

### More of the first review's bug: one wrong setting at the relay can lose everyone's letter

Ann and Ben had been emailed invitations, and Olive called the session off. The relay answered each `RCPT TO` with `550 relay not permitted`. Both letters were given up after one try, where NOTES.md promises three days. `553 Sender address rejected: not owned by user` did the same. Neither answer is about the learner's address. Seven other such refusals, such as `554 5.7.1 Relay access denied`, weren't given up.

### For the owner to decide

I saw each of these, and none is in the first review. The likeliest come first.

1. **A new time or place doesn't remind the organizer to tell the menders.** Meg said yes to 10:30 in the Reading room, and Olive changed it to 08:00 in the Town hall. The dialog said only "Everyone who is invited will be told by email". Meg got no letter, and still shows as Yes. A move and a call-off do remind her. Should this?
2. **One slip of a mender's finger unseats their learners.** Meg pressed No on Home, and then Yes. Ann and Lia lost their seats for good, and Meg was neither asked nor told. Should No ask first when someone is seated with her?
3. **A sign-in's address can never be changed once it's been used.** A link went to the wrong address, and was used. Olive could turn it off, but giving Dev the right one was refused: "Dev already has a sign-in". The only way out is to erase him with his steps, and a mender who has recorded a step can't be erased. So one who loses both their mailbox and their password is locked out for good.
4. **Withdrawing a mender's invitation to learn also clears their yes as a mender.** Meg teaches Ann and Lia, is invited to learn Zippers, and says yes. Olive withdraws that invitation. Meg now has no answer, and is emailed "Your practice on Saturday, February 13 is off". Ann and Lia are still seated with her, and the letter doesn't say that she's still wanted.
5. **A lone organizer can't take over a skill whose mender has left.** Meg recorded a step in Darning, and left. Skills says "Nobody covers this". Olive can darn, but is told to "Ask another organizer", and Meg's vouch can't be removed. NOTES.md has that rule, but also says "Nothing needs a second organizer".
6. **Invitations changes session without a word when the chosen one moves.** Olive had chosen March 13, and someone else moved it to March 20. Her screen became February 13's, with only the picker to say so. Ann was invited to both, so her No button was in the same spot. Pressing it took her February seat, and left her seated in March.
7. **Someone who finishes a skill early is passed over for their other one.** Lia was invited to March 13 for Darning, and finished it before then. She's also learning Zippers, but for March 13 she isn't ranked, doesn't need a mender, and is left out of the plan. Inviting her for Zippers is refused until the first invitation is withdrawn.
8. **A sign-in link that the relay refused still shows as sent.** After `550 5.1.1` for a mistyped address, the page said "A link has gone to dve@example.com".
9. **An ADMIN_EMAIL with an accent is accepted, but can't sign in from Chromium.** I tried zoë@example.com and olive@bücher.de. Starting again with a plain address is the way in.
