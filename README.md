# Secret Gift Exchange

This web app runs a gift draw for a family or an office, and even the organizer can't peek at it.

Anyone can set up an exchange and share its link. Members write wish lists, and privately name anyone they shouldn't draw, such as a spouse. The organizer draws, and each member opens an envelope with one name and that person's wishes. A giver can ask their recipient questions in unsigned notes.

If someone drops out, the organizer repairs the draw. A repair changes as few pairs as it can, and spares those who have bought their gift where it can. Next year, the organizer can run the exchange again. Everyone keeps their name and their exclusions, and the draw avoids last time's pairs where it can.

## Run your first draw
You need Stet and Node 22.15 or later. Start the server from this folder:

    stet run --watch

Wait until it prints `Open http://127.0.0.1:8081`. It needs no settings. It saves in the folder data/, and prints each email in place of sending it. You can play all four people in one browser.

1. **Sign up as Ann.** Open http://127.0.0.1:8081 and press "Create an account". Enter `ann@example.com`, `Ann` and `a-long-password`, and press "Join". The server prints a code like this one. Enter yours, and press "Join" again.

       mail: not sent, to "ann@example.com": "Your code to join"
       mail:   yzb7-jj5e-2sp5

2. **Set up an exchange.** Press "New exchange", call it `Swap`, choose a gift day in the future and press "Create exchange". Then press "Copy link", and paste the link somewhere handy.
3. **Have Bo join.** Choose "Sign out" in the menu at the top right, and open the link. Sign up as in step 1, with `bo@example.com` and `Bo`. Then press "Join the exchange".
4. **Have Cy and Di join** in the same way, with `cy@example.com` and `di@example.com`.
5. **Draw the names.** Sign out, sign in as Ann and open "Swap". Press "Draw names". It warns that four people haven't said that they're ready, which needn't stop you, so press "Draw now".
6. **Open Ann's envelope.** Press "Go to my envelope" and then "Open my envelope". It says "You're giving to", and has the name of Bo, Cy or Di. The others each find their own recipient in the same way.

In a real exchange, people fill in the "Wishes" and "Exclusions" tabs before the draw. Wait until everyone has joined, since adding someone later means undoing the draw.

## Limits that an organizer should know
These are known, and the owner has chosen to leave them.

### What people can work out
- **A small group gives pairs away.** With three people, your recipient tells you the rest. When an exchange is run again, four people who remember last time's pairs may work out the rest.
- **A repair leaves clues,** and never changes an extra pair to hide them. Whoever inherits a name can guess that it was the dropout's. If the dropout and their giver had each other, that giver has to be fitted in elsewhere, so if you get them, you can guess that they have your old recipient. The same goes for a latecomer who is waiting in an earlier release's data.
- **A new name can hint at who has shopped.** If you lose your name though you'd bought the gift, you can guess that others have bought theirs. If you're fitted in elsewhere, you can guess that your new recipient's last giver hadn't.
- **Getting last time's name again** tells you that it couldn't be avoided or, in a repair, that it spared a pair or a gift.
- **An impossible draw says something about the exclusions,** and so does how long a large draw takes. Between two people, it tells the organizer that the other has excluded them.
- **An organizer can read wishes by redrawing.** If they exclude all but one person, draw and undo, they see that person's wishes and notes to their giver, and can do so for each in turn.
- **An organizer can guess at an earlier exchange's pairs,** by redrawing a small group many times and seeing whom the draws avoid. That works on live pairs too, if they move the gift day up and run the exchange again once it's over.
- **Timing can give someone away.** A note appears and is emailed at once, so its recipient may see the writer put down their phone. Someone who shares your inbox can match "Your recipient is back" with who has come back.
- **Whoever runs the server** can read its disk, and can learn who is emailed. A deleted exchange's text can stay on that disk until the server next starts.

### Joining and names
- A removal bars one account. You have to replace the link to keep that person's second account out, and the page doesn't say so.
- Anyone with the link can find out that a name is kept for someone, by trying to take it.
- Two names can look the same, through letters from another alphabet or rare invisible characters. Those characters can also make a name look blank.
- A full exchange still offers "Join", and asks a visitor to create an account, before it refuses them.

### Emails
- An email is given up after about three days of a mail relay that's down, even if it's about a new name that's still true.
- Nobody is sent more than 100 emails of one kind in 24 hours, and the rest are dropped. A restart starts that count again.
- A held-up email can announce a giver's note that isn't shown, because the draw has been undone since.

### The screens
- "Ready" lasts when someone new joins, so you aren't warned that anyone may want to exclude them. Nor are you warned if someone turns it off while the dialog for the draw is open.
- Backspace in the empty field drops an exclusion without asking. One that was carried over can't be put back until that person joins.
- The warning before dropping out doesn't say if the link has been replaced, in which case coming back takes the new one.
- If someone's recipient drops out, a notice quotes their half-written note to that person, even on another tab.

## What's proved
A proof covers every input, where a test tries some. These proofs are about the server, and about calls that end without a panic. They trust Stet's store, and that signing in finds the right person. Most say what can't happen, so unless one says more, it's only tested that an allowed action works.

### The draw
- Every draw or repair that's saved is valid. Everyone then taking part gives one gift and receives one, and nobody has themselves or someone they excluded. Nor can anyone exclude their recipient afterward.
- The draw goes by the exclusions that you chose and are shown. A repair counts your gift as bought exactly when your envelope shows it so.
- Your opened envelope shows your own recipient and just their wishes, unless they have dropped out.
- An exchange is only shown as drawn if its draw has exactly the people who now take part. With any other draw, it's shown as needing a repair.

### Who may do what
- Only the organizer changes the exchange or its draw, or removes someone else.
- Nobody can sign you up, write a note as you, or change your wishes, exclusions or envelope, short of deleting the exchange. Only you and your giver add to your notes.
- Once names are drawn, nobody outside the draw starts taking part. A join that's refused changes nothing and emails nobody.
- An account that was removed stays out until the link is replaced.
- The checks for a member and for the organizer let in just those people.

### Secrets
Other people's recipients, exclusions, envelopes and marks are secret from you, and so are their wishes and notes unless you give to them. So are the writers of the notes that you get, last time's pairs, and what's kept for someone who is away. Answers to invitations are secret from all but the organizer, or whoever is handed that job.
- Nothing that the server shows you depends on a secret, even if you're the organizer.
- Apart from draws and repairs, no action gives you a reply that depends on a secret, or copies one to where you can see it.
- Nothing that others are shown changes when you exclude someone, open your envelope or mark your gift, until a draw or a repair goes by it. Only your giver can tell that you've changed a wish or written to them, and only the organizer that you've declined. A note to your recipient shows to nobody else, and has just the words that you typed.
- The reply to a draw or a repair says only whether it was possible.
- If a repair leaves you your recipient, nothing that you're shown depends on which other pairs changed.

These proofs don't show that the pairs can't be guessed. They leave out accounts and passwords, emails, how long a reply takes, whether someone else's call is accepted, and whether you can tell how many notes an earlier giver sent. A call that's added later needs a proof of its own.

### Running it again
- Only its organizer runs an exchange again, once its gift day is over, and that signs nobody else up.
- Everyone starts with their name and just the exclusions that they had. Last time's pairs are a copy of the earlier draw, which never changes.
- Everyone who's ticked is invited, and only people who were taking part can be. Nobody answers for someone else.
- An invitation ends for good on joining, at a draw and when the link is replaced.

### Emails
- When your giver is to be emailed, the person who's picked really is your giver.
- Each email from an exchange is checked just before it's sent. Once the gift day is over in every time zone, only those about notes pass.
- You only hear of a new name, or that your recipient is back, while you both take part. You aren't told that they're back if you last opened a different name. You only hear that they've dropped out while you have nobody to shop for, and that the draw is undone while there's none.
- Until the gift day is over, the check never drops such advice while it's true.

## What's checked on every draw
A draw is called impossible only when no valid one exists, and a repair changes as few pairs as it can. Of the smallest repairs, it's one that takes the fewest names from givers who have bought their gift. After that, a draw or a repair has the fewest repeats of last time's pairs.

The search for that answer isn't proved. Its answer is checked on every call, and a wrong one would give an error and save nothing. It's proved that an answer which passes meets those rules. It's only tested that the search always passes, against trying every draw for up to 7 people, and on larger groups of up to 200.

## What's only tested
- **The page has no proofs.** Its tests include saving the mark that's pressed last on a bad network, and keeping the date right in a tab that's left open.
- **The right emails go out.** They're queued, kept for someone who is away, checked against the latest data and sent in order, so that your latest email is the right one. None names anyone. src/model.tests and src/advice.tests try this on generated stories.
- **Strangers and people who have left see nothing.** That each query makes the right check is only proved of the envelope. Tests also see that only the organizer can look up the link, that joining takes the link, and that those who may join are let in.
- **Draws vary,** evenly if nobody is excluded. Chance settles a repair's ties, and a fresh draw takes no notice of marks.
- **A repair is never asked for needlessly,** and someone who gets a new name is shown nothing more. A latecomer in an earlier release's data stays a member until the repair.
- **Exclusions and marks last** when you leave and come back, and "Got it" and "Wrapped" aren't mixed up.
- **Running it again copies nothing more than it should,** and neither exchange affects the other. The unticked aren't invited, declining ends an invitation, and a home screen lists all that are open. When a day counts as over is only tested too.
- **Everything else is only tested,** such as accounts, saving wishes and notes, telling names apart, deleting an exchange and the limits on size. The limit on exchanges is also checked on every change.

## Working on it
    stet prove          # proves the claims
    stet test --scripts # runs the tests, apart from the script in slow/

NOTES.md has the rules in full, and AGENTS.md has advice for programmers.

| Where | What |
|-|-|
| src/rows.stet, state.stet, rules.stet | What's saved, and the rules that every change follows, even one that's added later |
| src/access.stet | Who may see what. src/main.stet lists every function that can read a private row |
| src/facts.stet, draw_lemmas.stet | What the claims mean by a member or a valid draw, and how that ties in with the search |
| src/secrecy/ | What's secret from whom, and the proofs for each query and mutation |
| src/pairing/ | The search for a draw, its check and the proof |
| src/news*.stet, absences.stet | The emails' queue, check, wording and relay, and catching up someone who was away |
| The rest of src/ | A file of queries and mutations for each feature, with its tests beside it. The tests share src/helpers/ |
| site/src/ | The screens, starting from app.stet |
| test/, slow/ | Scripts that run the largest exchange through the built server |

The page uses Stet's look, icons, avatars, tabs, menus, dialogs, toasts and MultiSelect. It leaves out extra/data_table, since people and wishes are lists with no columns to sort, and extra/sortable, since a "top wish" mark tells a giver enough without asking anyone to rank a whole list.

## Putting it online
An earlier release may not open data that this one has written, so take a backup before you upgrade.

Stet's pages are experimental, and `stet doc KNOWN.pages` lists their known bugs.

For a hosting service, run `stet release --verify --target x86_64-linux-gnu` and then `stet deploy docker`, which adds a Dockerfile and out/backup. Ship everything in out/, and give it these settings. `stet doc DEPLOY BACKUPS` has the rest.
- HOST=0.0.0.0 serves other machines, and PORT is 8080 by default. HOSTS lists the names that people call it by, separated by commas, such as notes.example.com or a router's nas.lan or nas.fritz.box. The server refuses any other, apart from an address or a local name such as localhost.
- STET_BEHIND_PROXY=https says that a proxy in front of it handles TLS. With no proxy, as on a local network, set it to `none`. Passwords and cookies then travel unencrypted.
- DATA is the folder that it saves in, which has to be on a disk that lasts. After the first start, set DATA_THERE=1, so that it won't start empty if that disk is missing. Back it up with `out/backup --from FOLDER --to NEW_FOLDER`, and never with cp.
- SMTP is the mail relay's HOST:PORT, and SMTP_LOGIN is user:password@HOST if it needs a login. MAIL_FROM is the sender's address, and SITE_URL is where a mail's links lead. Without SMTP the built server starts, but nobody can sign up. SMTP=log prints the mail instead.
