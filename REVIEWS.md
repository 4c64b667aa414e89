# Reviews

## 2027-01-08, at a701304
I found five bugs, in the emails, the marks and the names. None gave an invalid draw, or showed anyone another's recipient.

**Tried,** on the built server with a fake mail relay and Chromium, and in scenes where a day had to pass:
- Strangers, removed members, repeated calls, three draws at once, a kill and restart, and 200 people.
- 450 draws among four and 150 tied repairs, in which every allowed answer came up.
- The live connection while others act in private, a shared browser, an ended session, a stale dialog, a slow or lost network, and half-filled forms after a reload.
- Odd names, titles, links and dates, the longest text on a phone, a relay that's down and a mailbox that refuses.

### Bugs, worst first
1. **A giver is told to carry on shopping, and is never emailed that their name has changed.**
   - Input: Ann and Cy have each other, Bo has Ed, Ed has Di and Di has Bo. Bo has opened his envelope, and Di and Ed have marked "Got it". Ann drops out. While the mail relay is down, she repairs the draw, which gives Bo Cy, and then Cy drops out. The relay comes back, and 25 seconds later Cy does too.
   - Right: Bo is emailed that he has a new name. NOTES.md says that people are, and it's still true.
   - Seen: his only emails are "Your recipient has dropped out" and "Your recipient is back. You can carry on shopping for them." The only recipient that he knows of is Ed, so he'd buy for Ed, and Cy would get nothing. His envelope is right, if he looks.
2. **On a slow connection, the mark that's pressed last isn't the one that's saved.**
   - Input: with 2 seconds of latency, Bo presses "Got it", "Still looking" and "Got it", 0.6 seconds apart.
   - Right: "Got it", since a repair goes by that mark.
   - Seen: "Still looking" is saved and shown, with no message that his last press was dropped.
3. **Invisible characters let two people share a name.**
   - Input: with Bo in the exchange, others join as "Bo" followed by U+FFFC, and as U+202E followed by "oB".
   - Right: both are refused. NOTES.md rules out names that differ only by invisible characters, since someone could exclude or shop for the wrong one.
   - Seen: both join, and Chromium lists three people called "Bo". A name followed by U+2800, U+FFF9 or a control character such as U+0001 is accepted too. So is U+3164 alone, which shows as no name at all.
4. **A restart lifts the limit on emails.**
   - Input: two people draw and undo 105 times. Restart the server, and do it again.
   - Right: each gets 100 emails of each kind, which NOTES.md gives as the most in 24 hours.
   - Seen: each got 200 of each kind, in about a minute.
5. **A held-up email sends someone to a note that isn't shown.**
   - Input: while the relay is down, Cy writes to his recipient Ann, and the draw is undone. The relay comes back.
   - Right: either Ann can read the note, or she isn't emailed. NOTES.md says that an email isn't sent once it has stopped being true.
   - Seen: she gets "Your secret giver has sent you a note. It's under Wishes." That tab shows no notes while there's no draw.

### For the owner to decide
Each of these follows the rules as they're written, and I've seen each.
- **Can the organizer run an exchange again before its real gift day?** It gives her hints at pairs that are still secret, where you only settled hints at last time's. Ann moved the day to today, waited until it was over, ran it again and moved the day back, none of which emails anyone but those invited. Cy and Di joined the copy, and she drew Di in 12 draws out of 12. That tells her that Cy has Di, or Di has her, in the live draw.
- **Should a draw between two people be able to give an exclusion away?** Ann ran an exchange again and invited only Bo. The draw was impossible, so she knows that Bo has excluded her. With Ed it worked. README.md only said that an impossible draw "says something about the group's exclusions".
- **Should the organizer be able to read everyone's wishes?** She excludes all but one person, draws, opens her envelope and undoes the draw. Four rounds showed her the other four's wishes, and their notes to their givers. The page tells them "Only the person who draws you sees it".
- **Should "ready" last when someone new joins?** Bo can't exclude his wife until she has joined, or once he has drawn her. If he's ready before she joins, the organizer sees "4 of 4 ready", and gets no warning about exclusions.
- **Should Backspace drop an exclusion without asking?** Each press in the empty field drops one, though holding the key down doesn't. In an exchange that's run again, it can't be put back until that person has joined.
- **Is it enough that a removal bars one account?** The link still admits any other, so someone who was removed can sign up with another address and join by another name. The organizer has to replace the link too, and isn't told so.
- **The open question in NOTES.md is a real hint.** In the ticket's draw of five, Bo lost his name in 25 of 75 repairs when Di and Ed had bought too, and in none of 75 when only he had.

## 2027-01-08, a second review, at f8f61de
I found four more bugs, of which only the first could cost someone a gift. None gave an invalid draw, lost saved data or showed anyone another's recipient. The code hasn't changed since the review above, so its bugs still stand.

**Tried,** on the built server with a fake mail relay and Chromium, and in scenes where days had to pass. Past exchanges were written by builds that I'd patched to accept an old day.
- Accounts: odd addresses, a changed password with another session and a reset link open, one person's request key sent by another, and a call from another site.
- Mail: control characters and SMTP commands in a title, a full mailbox among good ones, a relay that defers or is over its quota, an outage of days, and SITE_URL with a slash or a path.
- Data: upgrading from 8ad2b21 with a latecomer and held-up emails, a second server on the same folder, and files cut short.
- An exchange at every limit, with 200 people, 198 exclusions and 30 wishes each, and 20,000 notes. Drawing, running it again and deleting it each took under 0.2 seconds.
- The page: far time zones, a tab that's left open, exclusions and notes on a slow or lost network, changes under a half-written note or wish, what's left on the device, and random clicks.

### Bugs, worst first
1. **A giver is told to hold off on shopping, and is never told to carry on.**
   - Input: Ann has Bo, Bo has Cy, Cy has Di, Di has Ed and Ed has Ann, and all have opened their envelopes. Cy drops out, and then Bo does. Cy comes back, and then Bo does. The mail relay works throughout.
   - Right: Bo is told that his recipient is back. NOTES.md says that people are emailed "when their recipient leaves or comes back", and he was emailed the first half.
   - Seen: his only email is "Your recipient has dropped out. Hold off on shopping until you get a new name." No repair is needed, so no new name comes, and nothing says that there's news in his envelope. If he waits as he was told to, Cy gets nothing. His envelope is right, if he looks.
2. **The countdown is wrong in a tab that's been left open.**
   - Input: on March 1, Bo opens an exchange whose gift day is March 4. He comes back to that browser tab three days later.
   - Right: "Today".
   - Seen: "March 4, 2027" and "In 3 days", even after he clicks Wishes. The rest of the screen is up to date, and lists someone who has just joined. A reload corrects it.
3. **Names can be drawn with no warning that someone isn't ready.**
   - Input: all five are ready, and Ann presses "Draw names". While her dialog is open, Bo turns off "I'm ready for the draw". Three seconds later she presses "Draw now".
   - Right: she's warned, or asked again. NOTES.md says that she may draw without "ready" only "after a warning". Bo may have been about to exclude someone, and can't once he has drawn them.
   - Seen: the dialog says only that nobody can be added afterward, and the draw is made.
4. **A full exchange still offers a way in.**
   - Input: an exchange is run again, and 200 people join before someone who was invited does. She opens her home screen, and a visitor opens the link.
   - Right: both read that it's full. NOTES.md says that no screen "offers or advises a way in that would be refused".
   - Seen: she's offered "Join", and then "Count me in", and only on sending that reads "This exchange is full". The visitor reads that they're invited, and is asked to create an account.

### For the owner to decide
I've seen each of these.
- **Should dropping out of a past exchange email anyone?** It's a member's only way to clear one from their home screen. Cy dropped out of last year's "Swap" after this year's had been drawn. Bo, who had Cy last year, got "Swap. Your recipient has dropped out. Hold off on shopping until you get a new name." Running it again keeps the title, so only the link tells the two years apart, and Bo may stop shopping for this year's recipient.
- **Should an email be given up after three days?** With the relay down for 70 hours after a repair, Bo was emailed his new name when it came back. After 80 hours he wasn't, though it was still true. Neither README.md nor NOTES.md gives that limit.
- **Should a half-written note show outside the envelope?** Ed typed "Ann, do you still ride?" and went to the Group tab, which is meant to be safe to show to others. Ann dropped out, and a notice there quoted his note. She could still come back as his recipient.
- **Should the warning before dropping out say that the link has been replaced?** It tells Bo "You can come back with the invitation link". Ann had replaced it since he joined, so the only link that he had refused him. He has to get the new one from her before she repairs the draw.
- **Does deleting an exchange have to clear the disk at once?** NOTES.md says that it "erases everything in it". A wish's text was still in the data folder after the server had stopped, and was gone once it had started again.
