# Secret Gift Exchange

A gift draw for a family or an office, which even its organizer can't peek at.

Anyone can set up an exchange and share its link. Members write wish lists, and privately name anyone they shouldn't draw. The organizer draws, and each member opens an envelope with one name and that person's wishes. Givers can ask questions in unsigned notes. If someone drops out or joins late, the organizer repairs the draw, and only the givers who get a new name are emailed. NOTES.md has the rules.

    stet run --watch    # then open http://127.0.0.1:8081, and sign up with the code that it prints
    stet prove          # proves the claims
    stet test --scripts # runs the tests

It needs no settings. Its tests and `stet run --watch` need Node 22.15 or later.

## What's proved
- **Every draw or repair that's saved is valid.** Everyone then taking part gives one gift and receives one, and nobody has themselves or someone they excluded. Nor can anyone exclude their recipient afterward. Listing who takes part, and saving and reading back their exclusions, are only tested.
- **Only the organizer** changes the exchange or its draw, or removes someone else. Nobody signs someone else up, or changes another's wishes, exclusions or envelope, except by deleting the whole exchange. These and the rule above are proved for every mutation, in `State.rules`.
- **An exchange's screen doesn't give away others' pairs or exclusions.** Each of the six queries about one exchange that it makes gives you the same answer for any two draws in which you have the same recipient, and whatever anyone else has excluded. That's in src/secrecy.stet.

## What's checked on every draw
**A draw is called impossible only when no valid one exists, and a repair changes as few pairs as it can.** The search isn't proved. Its answer is checked on every call, and it's proved that an answer which passes has both properties. One that failed would give an error and save nothing. It's only tested that the search passes, and that it's given the right exclusions and old pairs. Those tests try every draw for up to 7 people, and run 200 through the built server.

## What's only tested
- That the list of your exchanges, the invitation screen and the replies to mutations keep the draw and the exclusions secret, that only your giver sees your wishes, and that a note doesn't show its author. src/secrecy.tests plays each scene with two secrets, and compares what outsiders are sent.
- That strangers and people who have left see nothing of an exchange.
- The emails, the accounts, the limits and all that the page shows.

## What it can't hide
People can still reason. With three people your recipient tells you the rest, and whoever inherits a name in a repair can guess that it was the dropout's. An impossible draw says something about the group's exclusions. Whoever runs the server can read its disk, and can learn who is emailed.

## Finding your way
| Where | What |
|-|-|
| src/rows.stet, state.stet, rules.stet | What's saved, and the rules that every change follows |
| src/access.stet | Who may see what. src/main.stet lists every function that can read a private row |
| src/pairing/ | The search for a draw, its check and the proof |
| The rest of src/ | A file of queries and mutations for each feature, with its tests beside it |
| site/src/ | The screens, starting from app.stet |

The page uses Stet's look, icons, avatars, tabs, menus, dialogs, toasts and MultiSelect. It leaves out extra/data_table, since people and wishes are lists with no columns to sort, and extra/sortable, since a "top wish" mark tells a giver enough without asking anyone to rank a whole list.

## Putting it online
Stet's pages are experimental, and `stet doc KNOWN.pages` lists their known bugs.

For a hosting service, run `stet release --verify --target x86_64-linux-gnu` and then `stet deploy docker`, which adds a Dockerfile and out/backup. Ship everything in out/, and give it these settings. `stet doc DEPLOY BACKUPS` has the rest.
- HOST=0.0.0.0 serves other machines, and PORT is 8080 by default. HOSTS lists the names that people call it by, separated by commas, such as notes.example.com or a router's nas.lan or nas.fritz.box. The server refuses any other, apart from an address or a local name such as localhost.
- STET_BEHIND_PROXY=https says that a proxy in front of it handles TLS. With no proxy, as on a local network, set it to `none`. Passwords and cookies then travel unencrypted.
- DATA is the folder that it saves in, which has to be on a disk that lasts. After the first start, set DATA_THERE=1, so that it won't start empty if that disk is missing. Back it up with `out/backup --from FOLDER --to NEW_FOLDER`, and never with cp.
- SMTP is the mail relay's HOST:PORT, and SMTP_LOGIN is user:password@HOST if it needs a login. MAIL_FROM is the sender's address, and SITE_URL is where a mail's links lead. Without SMTP the built server starts, but nobody can sign up. SMTP=log prints the mail instead.
