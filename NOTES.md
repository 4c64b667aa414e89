# Notes

## Open questions
None.

## Rules that must always hold
### The draw
1. In every draw and every repair, everyone taking part gives one gift and receives one.
2. Nobody draws themselves, or someone they excluded, whether the exclusion is new or carried over.
3. A draw or a repair is called impossible only when no valid one exists. Nothing changes then.
4. A repair changes as few of the remaining pairs as it can.
5. Only the organizer starts, repairs or undoes the draw.
6. An exchange is shown as drawn, or as needing a repair, only when that's true of its saved draw.
7. Once names are drawn, nobody outside the current draw starts taking part until it's undone. That includes the organizer.

### Secrets
8. Nobody is shown another giver's recipient, and that includes the organizer. Nobody is told which other pairs a repair changed, or how many.
9. Only you see or change your exclusions. An impossible draw doesn't say whose were in the way, though in a small group that can be worked out.
10. Only you change your wish list, and only you and your giver see it. An organizer who redraws can be each person's giver in turn.
11. A note never says who the giver is, and your notes don't change when your giver does.
12. No email names a recipient.

### Who may do what
13. An account that was removed stays out until the link is replaced, even if the draw is undone. The old link still admits its owner's other accounts, so the organizer has to replace it to keep those out.

| Who | May see | May do |
|-|-|-|
| A stranger | Nothing, not even that an exchange exists | Create an account, and organize their own exchange |
| Someone with the invitation link | The exchange's details, its organizer's name, how many take part and whether names have been drawn | Join, once they're signed in, unless names have been drawn without them. Nobody can sign someone else up |
| Someone who is invited to an exchange that's run again | What the link shows, on their home screen | Join or decline |
| A member | The details, who takes part and who is ready, their own wishes, exclusions and notes, and their recipient with that person's wishes | Change what's their own, write to their giver and their recipient, and drop out |
| The organizer | The details, the people, the invitation link, and who has declined or hasn't answered. If they take part, what any member sees | Edit or delete the exchange, replace the link, remove someone, hand over to a member, run the draw, and run the exchange again |

Nobody is in charge of the whole site, so there's no admin who could see more.

### Running it again
14. Only its organizer runs an exchange again, and only once its gift day is over in every time zone. They can move that day.
15. That signs nobody else up, and shows nobody another person's recipient or exclusions from either exchange. But the new draw can hint at the earlier one's pairs, even while those are live.
16. What's carried over is fixed at that moment. Changing or deleting either exchange afterward does nothing to the other.
17. No valid draw has fewer repeats than the one that's made. A repair leaves the fewest that it can without changing more pairs or wasting more gifts. Avoiding repeats never makes a draw impossible.
18. Nobody is told whether anyone else has a repeat, or how many do.
19. An invitation ends for good when it's answered, when names are drawn or when the link is replaced.

### Gifts that have been bought
A giver has bought their gift if they've marked it "Got it" or "Wrapped" for the recipient that they have now.

20. Of the repairs that change the fewest pairs, the one that's made takes names from the fewest givers who have bought their gift. So it never takes such a name when it could just as well take that of someone who hasn't.
21. Nobody is told who else has bought their gift, or how many have. That includes the organizer.
22. The mark that you pressed last is the one that's saved, or you're told that it wasn't.

### What a giver is told
23. An exchange whose gift day is over in every time zone never emails advice about shopping. It emails people only about notes, and that goes for held-up emails too.
24. Until then, a giver's latest email about their recipient never leaves them shopping for the wrong person, or waiting for nothing, whatever order people leave and come back in. Only the daily limit and an outage of days excuse a missing one. What happens while the day is over isn't emailed even if it's then moved later.

## Other rules that a user would notice
- An exclusion goes one way. Two spouses each name the other.
- Two people may draw each other.
- If a fresh draw gives you the name that you last opened, your envelope is already open, and keeps your progress.
- A repair goes by the marks as they stand when the organizer asks, and chance settles ties. Someone whose recipient has dropped out gets a new name, whatever they've marked. A fresh draw takes no notice of marks.
- A mark shows as soon as it's pressed, and goes back if it can't be saved. Of presses in two tabs or on two devices, the one that reaches the server last counts.
- A mark lasts until you change it or open another name. So it counts again if a draw or a repair gives that name back first, or if you drop out and come back.
- Beside the marks, a giver reads that only they see them, and that marking a gift helps them keep that name in a repair, with no promise. Above the button for a repair, the organizer reads that it spares those who have bought their gift where it can.
- Only someone who has joined, this time or in an earlier run, can be excluded, and the exclusion still holds if either of you leaves and comes back.
- "Ready" is only a signal to the organizer, who may draw without it. It lasts when someone new joins. The warning goes by who was ready when its dialog opened.
- Someone who drops out or is removed stays in the current draw until a repair succeeds. Their giver is told to hold off, and if they come back first, the old pairs stand. After it they're refused like anyone else.
- A latecomer who is already waiting in saved data stays, and the next repair fits them in. They aren't in the draw until then, so if they leave first, they can't come back.
- Someone who comes back does so by the link, and finds their wishes, exclusions and notes as they left them.
- The invitation's page tells someone who can't join that the organizer, by name, would have to undo the draw. A visitor reads that above the form to sign in. A link that's been replaced leads to no exchange, so it only says that this may be needed.
- The organizer is warned before a draw that nobody can be added without undoing it, and before a repair that those who left can't come back. Dropping out, or removing someone, warns when the way back closes.
- No screen, message or email offers or advises a way in that the draw has closed. But a full exchange still offers one, and the warning before dropping out doesn't say if the link has been replaced. The organizer still has the link after the draw, for those who may come back.
- An organizer who drops out goes on organizing. Handing over keeps the same link.
- No two people who have ever joined an exchange share a name in it, ignoring case, extra spaces and the usual invisible characters. Rarer ones can make two names look alike, or one look blank. A name is chosen on joining. Someone who comes back is offered their earlier one, and if they change it, it changes in their giver's envelope too.
- A new giver sees what the recipient wrote to earlier givers, but not those givers' notes. Notes show no times, and can't be taken back.
- A half-written wish or note lasts while you look at another tab. A note is never stored on the device, so a reload loses it. If its recipient drops out, a notice quotes it, on whichever tab is open.
- A wish's link that isn't a valid address is shown as plain text.
- The gift day can't be set to one that's over in every time zone. Once it passes, the exchange is listed as past, and everything in it still works.
- Whatever a screen shows by today's date keeps up without a reload, within a minute of midnight or of the tab being shown again. The countdown and the list of past exchanges go by the reader's own time zone.
- Moving a past gift day later sends nothing by itself, not even news of what happened while it was over. What happens afterward is emailed as usual.
- Until the gift day is over, people are emailed when they get a new name or a note, when their recipient leaves or comes back, when the draw is undone and when they're removed. The organizer is emailed when someone else leaves or comes back and the draw then needs a repair, and when they're handed a draw that needs one.
- Someone who has left hears nothing about their recipient while they're away. On coming back, they're told if their recipient has left or come back meanwhile, or if the draw has been undone, and they get any such email that was held up when they left and is still true. If things are as they left them, they get nothing new.
- When a recipient comes back, a giver who last opened another name is told that there's a new one in their envelope, and not to carry on. One who has never opened it is told that their recipient is back, and to open it first.
- An earlier release didn't record how things stood when someone left. So whoever left under it is told how they stand on coming back, even if nothing has changed. If there's no draw, that's only if they had ever opened their envelope.
- An email that's held up, as when the mail relay is down, isn't sent if it has stopped being true, though one about a giver's note still is while an undone draw hides that note. It's given up after about three days, or at once if the relay refuses it for good.
- Someone's emails from one exchange go to the relay one at a time, so a slow one isn't overtaken.
- Deleting an exchange erases everything in it, and emails nobody. Its text can stay on the disk until the server next starts.
- An exchange has room for 200 people, a list for 30 wishes, and a conversation for 50 notes from each writer. Someone who organizes 50 exchanges can't set up another, or be handed one.

### When an exchange is run again
- The form has the old title, budget and description, and asks for a new day. The others who are taking part are listed and ticked. Each who stays ticked gets one email with the link, and an invitation on their home screen.
- Each run is a separate exchange with its own link, under the usual limits. An invitation doesn't hold a place among the 200.
- The organizer takes part, even if they had dropped out last time, and has the name that they had then.
- Everyone who had ever joined keeps their name and their exclusions, invited or not, however many years they sit out. A kept name is free again once its owner joins by another.
- Wishes, notes, envelopes, "ready" and removals aren't carried over.
- You see a carried exclusion at once, and can drop it, as Backspace in the empty field does without asking. The page only offers to add it again once that person takes part.
- A repeat is a giver having the recipient that the earlier exchange's draw gave them as it last stood, even if that was waiting for a repair. A draw that was undone doesn't count, and nor do the years before.
- If there was such a draw, the organizer and members read that its names are avoided where they can be, and the warning for two or three people covers four too. If there wasn't, neither is said.
- A working link still admits someone whose invitation has ended. The organizer goes on seeing that they declined or never answered, until they join.
- The warning before a draw names everyone who hasn't answered, even if their invitation has ended, since they'd still be shut out. The warning before the link is replaced names those whose invitations it would end.

### Settled by the owner
- A repair never changes an extra pair to hide one. README.md says what a repair can give away.
- Redrawing may hint at last time's pairs. README.md says so.
- Your own new name may hint at other people's marks. README.md says so.
- What README.md lists under "Limits" stays as it is.
- Two or three people may draw, after a warning that each can work out the rest.
- Nobody may exclude their current recipient. The organizer can undo the draw instead.
- A note appears and is emailed at once, though that can give its writer away.
- Any valid draw can come up, but they needn't be equally likely.
- Nobody is sent more than 100 emails of one kind in 24 hours, though a restart starts the count again. The rest are dropped.
