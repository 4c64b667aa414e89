# Notes

## Open questions
None.

## Rules that must always hold
These promise no more than the limits in README.md allow. Those include what people can work out for themselves.

### The draw
1. In every draw and every repair, everyone taking part gives one gift and receives one.
2. Nobody has themselves, or someone they excluded, whether the exclusion is new or carried over. So nobody may exclude their current recipient, though the organizer can undo the draw.
3. A draw or a repair is called impossible only when no valid one exists, and never for the sake of a gift or a repeat. Nothing changes then.
4. A repair changes as few of the remaining pairs as it can. Of the repairs that do, it takes names from the fewest givers who have bought their gift, which means marking it "Got it" or "Wrapped" for the recipient that they have now. After that, a draw or a repair has the fewest repeats.
5. An exchange is shown as drawn, or as needing a repair, only when that's true of its saved draw.
6. Once names are drawn, nobody outside the current draw starts taking part until it's undone. That includes the organizer.
7. The mark that you pressed last is the one that's saved, or you're told that it wasn't.

### Secrets
8. Nobody, not even the organizer, is shown another giver's recipient, in this exchange or an earlier one. Nobody is told which other pairs a repair changed, who else has bought their gift or who else has a repeat, or how many there are of any of those.
9. Only you see or change your exclusions. An impossible draw doesn't say whose were in the way.
10. Only you change your wish list, and only you and your giver see it.
11. A note never says who the giver is, and your notes don't change when your giver does.
12. No email names a recipient.

### Who may do what
13. An account that was removed stays out until the link is replaced, even if the draw is undone.
14. Nobody signs someone else up, not even by running an exchange again.
15. Each person may see and do only what's in this table. Nobody is in charge of the whole site, so there's no admin who could see more.

| Who | May see | May do |
|-|-|-|
| A stranger | Nothing, not even that an exchange exists | Create an account, and organize their own exchange |
| Someone with the link | The exchange's details, its organizer's name, how many take part and whether names have been drawn | Join, once they're signed in |
| Someone who is invited to an exchange that's run again | What the link shows, on their home screen | Join or decline |
| A member | The details, who takes part and who is ready, their own wishes, exclusions and notes, and their recipient with that person's wishes | Change what's their own, write to their giver and their recipient, and drop out |
| The organizer | The details, the people, the link, and who has declined or hasn't answered. If they take part, what any member sees | Edit or delete the exchange, replace the link, remove someone, hand over to a member, start, repair or undo the draw, and run the exchange again |

### Running it again
16. An exchange is only run again once its gift day is over in every time zone. Its organizer can move that day.
17. What's carried over is fixed at that moment. Changing or deleting either exchange afterward does nothing to the other.
18. An invitation ends for good when it's answered, when names are drawn or when the link is replaced.

### What a giver is told
19. An exchange whose gift day is over in every time zone emails people only about notes, and that goes for held-up emails too. If the day is then moved later, only what happens afterward is emailed.
20. Until the day is over, a giver's latest email about their recipient never leaves them shopping for the wrong person, or waiting for nothing, whatever order people leave and come back in, and however slow the relay is. Only the daily limit and an outage of days excuse a missing one.

## Other rules that a user would notice
### The draw
- An exclusion goes one way. Two spouses each name the other.
- Only someone who has joined, this time or in an earlier run, can be excluded.
- Two people may draw each other. Any valid draw that the rules above allow can come up, but they needn't be equally likely.
- If a fresh draw gives you the name that you last opened, your envelope is already open.
- Before a draw, the organizer is warned that nobody can be added without undoing it, and of anyone who isn't ready or hasn't answered an invitation, even one that has ended. They may still draw, as may two or three people after a warning that each can work out the rest.

### Marks
- A repair goes by the marks as they stand when the organizer asks. Someone whose recipient has dropped out gets a new name, whatever they've marked.
- A mark shows as soon as it's pressed, and goes back if it can't be saved. Of presses in two tabs or on two devices, the one that reaches the server last counts.
- A mark lasts until you change it or open another name. So it counts again if a draw or a repair gives that name back first.
- Beside the marks, a giver reads that only they see them, and that marking a gift helps them keep that name in a repair, with no promise. Above the button for a repair, the organizer reads that it spares those who have bought their gift where it can.

### Coming and going
- Someone who drops out or is removed stays in the current draw until a repair succeeds. If they come back first, the old pairs stand. They come back by the link, which the organizer still has after the draw, and find their wishes, exclusions and notes as they left them. Others' exclusions of them still hold.
- Dropping out, removing someone and repairing the draw each warn of when the way back closes.
- A latecomer in an earlier release's data is fitted in by the next repair. They aren't in the draw until then, so if they leave first, they can't come back.
- No screen, message or email offers or advises a way in that the draw has closed. The link's page says that the organizer, by name, would have to undo the draw, and a visitor reads that above the form to sign in. A link that's been replaced leads to no exchange, so it only says that this may be needed.
- An organizer who drops out goes on organizing. Handing over keeps the same link.
- No two people who have ever joined an exchange share a name in it, ignoring case, extra spaces and the usual invisible characters. A name is chosen on joining. Someone who comes back is offered their earlier one, and if they change it, it changes in their giver's envelope too.

### Wishes and notes
- A new giver sees what the recipient wrote to earlier givers, but not those givers' notes. Notes show no times, and can't be taken back.
- A half-written wish or note lasts while you look at another tab. A note is never stored on the device, so a reload loses it.
- A wish's link that isn't a valid address is shown as plain text.

### The exchange
- The gift day can't be set to one that's over in every time zone. Once it passes, the exchange is listed as past, and everything in it still works.
- Whatever a screen shows by today's date keeps up without a reload, within a minute of midnight or of the tab being shown again. The countdown and the list of past exchanges go by the reader's own time zone.
- Deleting an exchange erases everything in it, and emails nobody.
- An exchange has room for 200 people, a list for 30 wishes, and a conversation for 50 notes from each writer. Someone who organizes 50 exchanges can't set up another, or be handed one.

### Emails
- People are emailed when they get a new name or a note, when their recipient leaves or comes back, when the draw is undone and when they're removed. The organizer is emailed when someone else leaves or comes back and the draw then needs a repair, and when they're handed a draw that needs one.
- Someone who has left hears nothing about their recipient while they're away. On coming back, they're told if their recipient has left or come back meanwhile, or if the draw has been undone, and they get any such email that was held up when they left and is still true. If things are as they left them, they get nothing new.
- An earlier release didn't record how things stood when someone left. So whoever left under it is told how they stand on coming back, even if nothing has changed. If there's no draw, that's only if they had ever opened their envelope.
- When a recipient comes back, a giver who last opened another name is told that there's a new one in their envelope. One who has never opened it is told that their recipient is back, and to open it first.
- An email that's held up, as when the mail relay is down, isn't sent if it has stopped being true. It's given up at once if the relay refuses it for good.

### When an exchange is run again
- The form has the old title, budget and description, and asks for a new day. The others who are taking part are listed and ticked. Each who stays ticked gets one email with the link, and an invitation on their home screen.
- Each run is a separate exchange with its own link, under the usual limits. An invitation doesn't hold a place among the 200.
- The organizer takes part, even if they had dropped out last time.
- Everyone who had ever joined keeps their name and their exclusions, invited or not, however many years they sit out. You see a carried exclusion at once, and can drop it. A kept name is free again once its owner joins by another.
- Wishes, notes, envelopes, "ready" and removals aren't carried over.
- A repeat is a giver having the recipient that the earlier exchange's draw gave them as it last stood, even if that was waiting for a repair. A draw that was undone doesn't count, and nor do the years before.
- If there was such a draw, the organizer and members read that its names are avoided where they can be, and the warning for two or three people covers four too. If there wasn't, neither is said.
- A working link still admits someone whose invitation has ended. The organizer goes on seeing that they declined or never answered, until they join.
- The warning before the link is replaced names those whose invitations it would end.
