# Asking for the Wheelchair Back

A Thai village's lending book for wheelchairs, walkers and folding beds. A loan has no end date, only a guaranteed period. When someone is waiting, the app picks one household to ask, starting with those that offered and then the oldest loan. That household's volunteer visits, and records a return or a continuing need. It's made for a phone, in Thai and English.

    ADMIN_EMAIL=you@example.com ADMIN_PASSWORD=choose-your-own stet run --watch

Then sign in at http://127.0.0.1:8081 as the coordinator, add the equipment and invite the volunteers. On your own machine, their mail is printed. The server also starts with no settings, but then has no accounts. It needs Node 22.15 or later for `--watch` and for `stet test`.

NOTES.md has the rules, and the questions that the spec leaves open. Start reading the code at src/asking.stet, which decides whom to ask. src/book.stet has the rows, src/rules.stet says how they may change, and src/access.stet says who may see them. The page is in site/src/, and its Thai is in site/catalogs/.

## What's proved
`stet prove` shows these, taking Stet's store and sign-in on trust.

- **The app never suggests asking for an item within its guaranteed period, unless the household offered it.** Nor does it suggest one that has come back, or is of the wrong kind.
- **Given the line, the shelf and the loans of one kind,** two requests never point to the same loan, offers come first and then the oldest loans, and nobody is asked for a request that the shelf can meet. A request goes without only when nobody is left who may be asked, as NOTES.md defines that. Gathering those from the book, and showing the result, are only tested.
- **Only a household's volunteer or the coordinator can change** its details, loans, requests or diary, and no entry in a diary is ever changed. Only the coordinator can set a period, give a household to another volunteer, or change the equipment, apart from marking it for repair.
- **A new loan is guaranteed for its kind's whole period, and no guarantee is ever cut short.** A period that starts again runs in full from that day, with no offer left standing. That recording a continuing need does start it again is only tested.
- **An item is with one household at a time.**
- **Only the coordinator lends out of turn.** Working out whose turn it is is only tested.
- **A household's saved details and diary are opened only for its volunteer or the coordinator.** That no reply gives them away by another route is only tested.

## What's only tested
Everything else, including the whole page, which day it is in Thailand, and that what's allowed does succeed. The tests read back each screen's figures, and compare the server with a plain model over generated months. They also try races, screens that are out of date, lost replies, crashes, and calls that the page wouldn't make.

The Thai hasn't been read by a native speaker or seen on a screen, since the machine that this was built on has no Thai font.

## Stet's parts
The page uses the look, extra/data_table, dialog, toasts, menus, icons and avatar. It leaves out combobox, since a volunteer chooses among a dozen households and a phone's own select is easier for that. It leaves out tabs, since the three kinds fit on one screen. The three pictures are drawn here, since the icons have no walker.

## Putting it online
For a hosting service, run `stet release --verify --target x86_64-linux-gnu` and then `stet deploy docker`, which adds a Dockerfile and out/backup. Ship everything in out/, and give it these settings. `stet doc DEPLOY BACKUPS` has the rest.
- HOST=0.0.0.0 serves other machines, and PORT is 8080 by default. HOSTS lists the names that people call it by, separated by commas, such as notes.example.com or a router's nas.lan or nas.fritz.box. The server refuses any other, apart from an address or a local name such as localhost.
- STET_BEHIND_PROXY=https says that a proxy in front of it handles TLS. With no proxy, as on a local network, set it to `none`. Passwords and cookies then travel unencrypted.
- DATA is the folder that it saves in, which has to be on a disk that lasts. After the first start, set DATA_THERE=1, so that it won't start empty if that disk is missing. Back it up with `out/backup --from FOLDER --to NEW_FOLDER`, and never with cp.
- ADMIN_EMAIL and ADMIN_PASSWORD add the first coordinator. Use an address that's yours, since its mail can reset the password. If no coordinator can sign in, a new address adds another. Any coordinator can demote the others, or close their accounts.
- Invitations and forgotten passwords go by mail. SMTP is the mail relay's HOST:PORT, and SMTP_LOGIN is user:password@HOST if it needs a login. MAIL_FROM is the sender's address, and SITE_URL is where a mail's links lead.
