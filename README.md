# Secret Gift Exchange

A gift draw for a family or an office, which even its organizer can't peek at.

Anyone can set up an exchange and share its link. Members write wish lists, and privately name anyone they shouldn't draw. The organizer draws, and each member opens an envelope with one name and that person's wishes. Givers can ask questions in unsigned notes. If someone drops out, the organizer repairs the draw, which spares those who have bought their gift where it can, and only the givers who get a new name are emailed. Nobody new can join unless the draw is undone. Once the gift day is over, an exchange only emails people about notes, and the organizer can run it again: last time's people are invited, they keep their names and exclusions, and the draw avoids last time's names where it can. NOTES.md has the rules.

    stet run --watch    # then open http://127.0.0.1:8081, and sign up with the code that it prints
    stet prove          # proves the claims
    stet test --scripts # runs the tests, apart from the script in slow/

It needs no settings. Its tests and `stet run --watch` need Node 22.15 or later.

## What's proved
The proofs are about the server, and about calls that end without a panic. They trust Stet's store, and that signing in finds the right person. The page is only tested, and so are emails, apart from what's said below. REVIEWS.md has what two reviews found, and "Limits" has what's left of that.

Most of these rules say what can't happen. Unless one says more, it's only tested that an allowed action is accepted and takes effect. The rules in `State.rules` (src/state.stet) also cover any action that's added later.

### The draw
- **Every draw or repair that's saved is valid.** Everyone then taking part gives one gift and receives one, and nobody has themselves or someone they excluded. Nor can anyone exclude their recipient afterward. This is in `State.rules`.
- **The draw goes by the exclusions that you chose, and a repair by the mark that you set.** You're shown those same exclusions, and your envelope shows your gift as bought exactly when a repair would count it. Only a mark for your current recipient counts. It's only tested that both last through your other actions, such as leaving and coming back, and that "Got it" and "Wrapped" aren't mixed up.
- **Your envelope has your own recipient.** Once it's opened, it shows that person's name and just their wishes, unless they have dropped out.
- **An exchange is only shown as drawn if its draw has exactly the people who now take part.** If it has any other draw, it's shown as needing a repair. That it never asks for a needless repair is only tested.

### Emails
- **When your giver is to be emailed, the person who's picked really is your giver.**
- **An exchange whose gift day is over in every time zone emails people only about notes,** however long an email was held up.
- **Advice about your recipient is true when it's sent.** You only hear of a new name, or that your recipient is back, while you both take part. You aren't told that they're back if you last opened a different name. You only hear that they've dropped out while you have nobody to shop for, and that the draw is undone while there's none.
- **That check never drops such advice while it's true,** until the gift day is over.

The last three are about the check that picks each email's subject just before it's sent (`news_to_send` in src/news_check.stet). It's only tested that the check is given the latest data, and that the right emails are queued, kept for someone who is away and sent in order. So it's only tested that your latest email is the right one.

### Who may do what
- **Only the organizer** changes the exchange or its draw, or removes someone else.
- **Nobody acts for someone else.** They can't sign you up, write a note as you, or change your wishes, exclusions or envelope, though deleting the exchange erases them. Only you and your giver add to your notes.
- **Once names are drawn, nobody outside the current draw starts taking part,** not even the organizer. A join that's refused changes nothing and emails nobody.
- **An account that was removed stays out until the link is replaced.** Its owner could still join from another account.

Those four are in `State.rules`, apart from what a refused join does. It's also proved that the checks for a member and for the organizer let in just those people. That each query makes the right check is only tested, except for the envelope's. So it's only tested that strangers can't see who takes part, and that only the organizer can look up the link.

### Running it again
- **Only its organizer runs an exchange again,** once its gift day is over, and that signs nobody else up. The organizer can move that day. When a day counts as over is only tested.
- **Everyone starts with just the exclusions that they had,** and with their name. These are saved where new ones are, so all that's proved of the draw covers them.
- **Last time's pairs are a copy of the earlier draw as it stood,** and nothing changes them until the new exchange is deleted.
- **Everyone who's ticked is invited,** and only people who were taking part can be. That the unticked aren't is only tested. Nobody answers for someone else.
- **An invitation that has ended never comes back.** It ends on joining, at a draw and when the link is replaced. This is in `State.rules`. It's only tested that declining ends it too, and that a home screen lists all that are open.

### Secrets
Everyone else's recipient, exclusions, envelope and mark are secret from you, and so are their wishes and notes unless you give to them. So is who wrote each note that you were sent, the copy of last time's pairs, and what's kept to catch up someone who is away. How others have answered an invitation is secret unless you organize that exchange, or are handed it. src/secrecy/alike.stet defines this.
- **No screen depends on a secret.** Each of the ten queries gives you the same reply or refusal, whatever those secrets are. That goes for the organizer too.
- **No action gives a secret away, leaving aside draws and repairs.** The reply or refusal that you get doesn't depend on one, and nothing that anyone does copies one to where you can see it.
- **What you do in private leaves no trace until a draw or a repair goes by it.** Nothing that anyone else is shown changes when you exclude someone, open your envelope or mark your gift. Only your giver can tell that you've changed a wish or written to them. Only the organizer can tell that you've declined. A note to your recipient shows to nobody else, and has just the words that you typed.
- **The reply to a draw or a repair says only whether it was possible.** It doesn't say whose exclusions were in the way, how many pairs changed, who has bought their gift or whether any pair is a repeat. But in a small group the organizer may work out an exclusion from that, and with just one other person they can be sure.
- **If a repair leaves you your recipient, nothing that you're shown depends on which other pairs changed.** That someone who gets a new name is shown nothing more is only tested.

These proofs don't show that the pairs can't be guessed. It's only tested that draws vary, and "What it can't hide" says what people can work out. The proofs also leave out accounts and passwords, emails, how long a reply takes, whether someone else's call is accepted, and whether you can tell how many notes an earlier giver sent to your recipient. An export that's added later needs a proof of its own.

## What's checked on every draw
**A draw is called impossible only when no valid one exists, and a repair changes as few pairs as it can. No repair that's as small takes names from fewer givers who have bought their gift, and none that ties on both has fewer repeats. Nor does any valid draw have fewer repeats than a fresh one.** So if you've bought your gift and lose that name, any way to let you keep it would have changed more pairs, or cost someone else who has bought theirs. The search isn't proved. Its answer is checked on every call, and one that failed would give an error and save nothing.

All the rest is proved, in terms of the saved members, exclusions, marks, old pairs and last time's pairs (`NewDraw.save` in src/draws.stet). If the search's answer passes, these rules hold, and a draw that can be made is accepted whenever it's due and the organizer asks from a screen that's up to date.

That the search passes is only tested. It's compared with trying every draw, for every set of exclusions among 4 people and for generated ones among up to 7. It also has to find a draw that's been left open among up to 60. A script runs 200 through the built server, and slow/largest_rerun.mjs runs their exchange again. It also repairs a draw whose marks were saved by another build, which can be an earlier release.

## What's only tested
- That strangers and people who have left see nothing of an exchange.
- That joining takes the link, since a rule can't see a call's arguments. And that those who may join or come back are let in.
- That a latecomer in an earlier release's data stays a member until the repair. src/helpers/earlier_release.tests writes such data.
- That running it again leaves the earlier exchange as it was, that changing either does nothing to the other, and that wishes, notes, envelopes, "ready" and removals are left behind.
- Who is emailed what, and that no email names anyone. src/model.tests plays generated stories against a plain model, and compares every envelope, mark, invitation and email after each step, over as many as three years. It also plays them with the mail relay down, to see that no email is sent once it's out of date.
- That a giver's latest email never leaves them shopping for the wrong person, or waiting for nothing. src/advice.tests holds every inbox against its owner's envelope, as people come and go, the relay fails and the server crashes. Also that moving a past day later sends nothing.
- That the mark that's pressed last is saved, or is said not to be, on a slow or failing network (src/marks.tests).
- That a tab that's left open shows what a reload would as the days pass (src/today.tests). The compiler checks that the page has only one clock.
- The secrecy of any export that has no proof. src/secrecy.tests plays each scene with two secrets, and compares what outsiders are sent. Between them, its scenes reach every export but the one that resets a password.
- That chance settles a repair's ties, and that a fresh draw is no likelier to give you a name that you've marked.
- That draws vary (evenly among recipients, if nobody is excluded), saving wishes and notes, telling names apart, deleting an exchange, the accounts, the limits and all that the page shows. The limit on exchanges is also checked on every change.

## What it can't hide
People can still reason. With three people your recipient tells you the rest, and whoever inherits a name in a repair can guess that it was the dropout's. If the dropout and their giver had each other, a repair has to fit that giver in elsewhere, so if you get them, you can guess that they have your old recipient. A repair never changes an extra pair to hide that. The same goes for a latecomer who is waiting in an earlier release's data. A new name can hint at other people's marks: if you lose yours though you'd bought the gift, you can guess that others have bought theirs, and if you're fitted in elsewhere, that your new recipient's last giver hadn't. When an exchange is run again, four people who remember last time's pairs may work out the rest, and a repeat of your own tells you that it couldn't be avoided or, in a repair, that it spared a pair or a gift. An organizer who redraws a small group many times can guess at last time's pairs. Anyone with the link can find out that a name is kept, by trying to take it. A note arrives at once, which can give its writer away to someone who sees them put down their phone. An impossible draw says something about the group's exclusions, and so does how long a large one takes. Someone who shares your inbox can match "Your recipient is back" with who has come back. A name can imitate another with letters from a different alphabet. Whoever runs the server can read its disk, and can learn who is emailed.

## Limits
These are known, and the owner has chosen to leave them.
- **An organizer can read wishes by redrawing.** If they exclude all but one person, draw and undo, they see that person's wishes and notes to their giver, and can do so for each in turn.
- **An organizer can get hints at live pairs,** by moving the gift day up, running the exchange again once that day is over, and seeing whom the new draws avoid.
- **A removal bars one account.** The organizer has to replace the link to keep that person's second account out, and the page doesn't say so.
- **An email is given up after about three days** of a relay that's down, even a new name that's still true.
- A draw between two people that's impossible tells the organizer that the other has excluded them.
- A restart lifts the limit of 100 emails of one kind a day.
- A held-up email can announce a giver's note that isn't shown, because the draw has been undone since.
- Rare invisible characters can make two names look the same, or one look blank.
- "Ready" lasts when someone new joins, so the organizer isn't warned that anyone may want to exclude them. Nor is there a warning if someone turns it off while the dialog for the draw is open.
- Backspace in the empty field drops an exclusion without asking. A carried one can't be put back until that person joins.
- A full exchange still offers "Join", and asks a visitor to create an account, before it refuses them.
- The warning before dropping out doesn't say if the link has been replaced, in which case coming back takes the new one.
- If your recipient drops out, a notice quotes your half-written note to them, even on another tab.
- A deleted exchange's text can stay on the disk until the server next starts.

## Finding your way
| Where | What |
|-|-|
| src/rows.stet, state.stet, rules.stet | What's saved, and the rules that every change follows |
| src/access.stet | Who may see what. src/main.stet lists every function that can read a private row |
| src/facts.stet, draw_lemmas.stet | What the claims mean by a member or a valid draw, and how that ties in with the search |
| src/secrecy/ | What's secret from whom, and the proofs for each query and mutation |
| src/pairing/ | The search for a draw, its check and the proof |
| The rest of src/ | A file of queries and mutations for each feature, with its tests beside it |
| site/src/ | The screens, starting from app.stet |

The page uses Stet's look, icons, avatars, tabs, menus, dialogs, toasts and MultiSelect. It leaves out extra/data_table, since people and wishes are lists with no columns to sort, and extra/sortable, since a "top wish" mark tells a giver enough without asking anyone to rank a whole list.

## Putting it online
An earlier release won't open data that this one has written, so take a backup before you upgrade.

Stet's pages are experimental, and `stet doc KNOWN.pages` lists their known bugs.

For a hosting service, run `stet release --verify --target x86_64-linux-gnu` and then `stet deploy docker`, which adds a Dockerfile and out/backup. Ship everything in out/, and give it these settings. `stet doc DEPLOY BACKUPS` has the rest.
- HOST=0.0.0.0 serves other machines, and PORT is 8080 by default. HOSTS lists the names that people call it by, separated by commas, such as notes.example.com or a router's nas.lan or nas.fritz.box. The server refuses any other, apart from an address or a local name such as localhost.
- STET_BEHIND_PROXY=https says that a proxy in front of it handles TLS. With no proxy, as on a local network, set it to `none`. Passwords and cookies then travel unencrypted.
- DATA is the folder that it saves in, which has to be on a disk that lasts. After the first start, set DATA_THERE=1, so that it won't start empty if that disk is missing. Back it up with `out/backup --from FOLDER --to NEW_FOLDER`, and never with cp.
- SMTP is the mail relay's HOST:PORT, and SMTP_LOGIN is user:password@HOST if it needs a login. MAIL_FROM is the sender's address, and SITE_URL is where a mail's links lead. Without SMTP the built server starts, but nobody can sign up. SMTP=log prints the mail instead.
