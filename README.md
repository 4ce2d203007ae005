# Asking for the Wheelchair Back

This is a Thai village's lending book for wheelchairs, walkers and folding beds. Health volunteers lend them to households, and a coordinator looks after the equipment. A loan has no end date, only a guaranteed period. When someone is waiting and the shelf has nothing for them, the app picks one household to ask. That household's volunteer visits, and records either a return or a continuing need. The app is made for a phone, in Thai and English.

## Asking for a chair back
Start the server in this folder. It needs Node 22.15 or later for `--watch` and for `stet test`.

    ADMIN_EMAIL=you@example.com ADMIN_PASSWORD=choose-your-own stet run --watch

Open http://127.0.0.1:8081, and sign in with that address and password. You're now the coordinator, who can also do a volunteer's work.

1. Go to **Equipment**, and press **Add a wheelchair**. Give it the label WC-1, and press **Save**.
2. Go to **Households**, and press **Add a household**. Name it Kham, and press **Save**.
3. On Kham's page, press **Lend an item**. Set **Lent on** to 25 January 2026, and press **Record the loan**. A wheelchair is guaranteed for 90 days, so her card says "Guarantee ended on Apr 25, 2026".
4. Add a second household, named Pim. On her page, press **Add to the waiting list**, choose **Wheelchair**, and press **Add to the list**.
5. Go to **Today**. Under "Whom to ask" there's a card for Kham, which says why she was chosen and what you might say to her.
6. Suppose that she gives the chair back. Press **It came back**, and then **Record the return**. Pim now appears under "Ready to hand over".

If Kham still needs the chair, press **Still needed** and **Record the need** instead. She's then guaranteed it for 90 more days, and Pim's request says when that ends.

You invite the others under **Volunteers**, and on your own machine their mail is printed. The server also starts with no settings, but then has no accounts.

## What's proved
`stet prove` shows these for calls that return, and they stop at what the server saves and sends. They take on trust Stet's store and sign-in, today's date in Thailand, and who is a coordinator.

### The rules in SPEC.md
- **The waiting list never suggests asking a household within its guaranteed period, unless it offered that item.** The period runs to the latest day on any of its loans of that kind that isn't canceled.
- **A continuing need starts the period again,** in full from that day, and takes back any offer of that item.
- **Two waiting requests never point to the same loan.**
- **Only a household's volunteer or the coordinator records the answer,** or anything else about the household.
- **Spare items are suggested first, and then the oldest loans,** among those that suit the request and may be asked for. Which of two from the same day comes first is only tested.

### Guarantees
- A new loan is guaranteed for its kind's whole period. The day that the volunteer is told on lending is only tested.
- A guarantee gets shorter only when a coordinator cancels one of the household's loans. What's left is the latest day that's saved on its other loans of that kind, which is the day that the coordinator confirmed.
- A loan with a continuing need is never canceled. If an earlier release saved that need on the very day of lending, finding it is only tested.
- A swap is saved whole, and changes no guarantee, no loan's date and no request. What a crash leaves is only tested.

### The shelf and the line
- An item is with one household at a time, and is never out while it's retired or in repair. A household has one place in each line.
- The shelf meets a request just when it, and all those ahead that the shelf meets, can each have a different item that suits. Nobody is asked for such a request.
- A volunteer's new loan or swap never costs a waiting request its item from the shelf. Undoing a return can.
- A request is never met by an item that it rules out, and never points to one.
- No two requests are told a day from the same loan, or from one that couldn't then be asked for on their behalf.
- If a loan is canceled or doesn't suit, the request that it met gets its place back, or an earlier one, and nobody else moves. NOTES.md says when a request stays away.

### Who sees and does what
- Only the coordinator sets a period, changes the name on an account, gives a household to another volunteer, or changes the equipment, apart from marking it for repair.
- No entry in a diary is ever changed.
- The waiting list, the list of households and a diary send a household's details, notes and ruled-out items only to its volunteer and the coordinator. The list of equipment and the heading of a household's page give away nothing of its name, address or phone number to anyone else.

The finer points are in src/promises.stet, src/rules/ and the claims on each export.

## What's checked as it runs
No change is saved if it breaks a rule in src/rules/. Three of those rules aren't also proved. A request joins the end of its line, unless it comes back to its old place. Canceling never takes a guarantee below a day that the diary says a continuing need gave. Only the coordinator names a new account.

## What's only tested
Everything else is only tested. That includes the whole page, which day it is in Thailand, which returns can be undone, and which characters a label's comparison ignores. It includes who may invite someone, change a role or close an account, that a visitor sees nothing, and that nothing leaks by any other route. It also includes that what's allowed does succeed, apart from a continuing need and a swap.

`stet test` plays scenes through the real page and server, including the example above. It breaks each rule on purpose, and compares the server with a plain model over generated months. It also tries races, screens that are out of date, lost signal, crashes, and calls that the page wouldn't make. It lists a few routes that its searches can't try in full, which have only the scenes and the model.

Opening a book that an earlier release saved was tried by hand, and has no test. The Thai hasn't been read by a native speaker, or seen on a screen.

## Limits
- **A loan with a continuing need can't be canceled,** since the household was visited and told a day. So a day that's too late stays for good once a continuing need has repeated it.
- **A loan that an earlier release saved keeps the day that it has,** even one that it took from a loan that's then canceled. To be rid of that day, cancel this loan too, and lend again.
- **Asking isn't rearranged, as the shelf is.** Each request takes the first loan that suits it, even if someone behind could use only that item. That household then waits, while another that could have been asked isn't.
- **The day that a waiting request is told is a forecast.** It sets nothing aside, and it moves when the line, a list or a loan changes. Whom to ask is worked out afresh on the day, and that household may still need its item.
- **A swap doesn't come before the line,** so it takes the coordinator if the item is kept for someone who is waiting. A spare mark doesn't pass to the new item.
- **Labels that only look alike aren't caught,** such as O for 0, or another kind of dash. Labels are compared without their capitals, and without the invisible characters U+00AD, U+200B to U+200F, U+2060 and U+FEFF. A book that already has two that count as the same still works.
- **The next steps can hint at what a request rules out,** since every volunteer sees those, and which items are kept for the line.
- **It's made for a village's few items.** The choices for a hand-over or a swap work out the shelf again for each item on it. With 2,000 waiting and long lists, that took 0.04 s for 20 on the shelf and 1 s for 100. With 1,000 on the shelf and as many waiting, it took 8 s, or timed out if each ruled out half.

## Finding your way
NOTES.md has the rest of the rules. Start reading the code at src/asking.stet, which decides whom to ask, and src/shelf.stet, which decides whom the shelf meets. src/book.stet has the rows, src/guarantees.stet explains their days, src/rules/ says how they may change, and src/access.stet says who may see them. The page is in site/src/, and its Thai is in site/catalogs/. The tests share their helpers through src/helpers.tests.

## Stet's parts
The page uses the look, extra/data_table, dialog, toasts, menus, icons and avatar. It leaves out combobox, since a volunteer chooses among a dozen households and a phone's own select is easier for that. Its MultiSelect is left out too, since the few items that can be ruled out fit as tick boxes, with their notes in view. It leaves out tabs, since the three kinds fit on one screen. The three pictures are drawn here, since the icons have no walker.

## Putting it online
For a hosting service, run `stet release --verify --target x86_64-linux-gnu` and then `stet deploy docker`, which adds a Dockerfile and out/backup. Ship everything in out/, and give it these settings. `stet doc DEPLOY BACKUPS` has the rest.
- HOST=0.0.0.0 serves other machines, and PORT is 8080 by default. HOSTS lists the names that people call it by, separated by commas, such as notes.example.com or a router's nas.lan or nas.fritz.box. The server refuses any other, apart from an address or a local name such as localhost.
- STET_BEHIND_PROXY=https says that a proxy in front of it handles TLS. With no proxy, as on a local network, set it to `none`. Passwords and cookies then travel unencrypted.
- DATA is the folder that it saves in, which has to be on a disk that lasts. After the first start, set DATA_THERE=1, so that it won't start empty if that disk is missing. Back it up with `out/backup --from FOLDER --to NEW_FOLDER`, and never with cp.
- An earlier release may not open a book once this one has saved a loan in it, so back up before you upgrade.
- ADMIN_EMAIL and ADMIN_PASSWORD add the first coordinator. Use an address that's yours, since its mail can reset the password. If no coordinator can sign in, a new address adds another. Any coordinator can demote the others, or close their accounts.
- Invitations and forgotten passwords go by mail. SMTP is the mail relay's HOST:PORT, and SMTP_LOGIN is user:password@HOST if it needs a login. MAIL_FROM is the sender's address, and SITE_URL is where a mail's links lead.
