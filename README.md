# Asking for the Wheelchair Back

A Thai village's lending book for wheelchairs, walkers and folding beds. A loan has no end date, only a guaranteed period. When someone is waiting, the app picks one household to ask, starting with those that offered and then the oldest loan. That household's volunteer visits, and records a return or a continuing need. It's made for a phone, in Thai and English.

    ADMIN_EMAIL=you@example.com ADMIN_PASSWORD=choose-your-own stet run --watch

Then sign in at http://127.0.0.1:8081 as the coordinator, add the equipment and invite the volunteers. On your own machine, their mail is printed. The server also starts with no settings, but then has no accounts. It needs Node 22.15 or later for `--watch` and for `stet test`.

The coordinator can cancel a loan that was a mistake, on the household's page. **A loan on which a continuing need was recorded can't be canceled,** since the household was visited and told a day. So a day that's too late stays for good once a continuing need has repeated it. Otherwise a canceled loan's guarantee goes with it, even if the loan was corrected first. **A loan that an earlier release saved keeps the day that it has,** though, even one carried over from a loan that's then canceled. To be rid of that day, cancel the loan that carries it too, and lend again.

A request can rule out items that don't suit it, and a return within 7 days can say that an item didn't, which puts the household back in its place. The shelf is rearranged to meet as many as it can, in line order, but **asking isn't.** Each request takes the first loan that suits it, even if someone behind could use only that item. That household then waits, while another that could have been asked isn't.

A request with nobody to ask is told when a guarantee ends on a loan that's left for it. **That day is a forecast.** It sets nothing aside, and it moves when the line, a list or a loan changes. Whom to ask is worked out afresh on the day, and that household may still need its item.

A broken item can be swapped for another from the shelf, on the household's page, and the loan keeps its date and its guarantee. **A swap doesn't come before the line,** so it takes the coordinator if the item is kept for someone who is waiting. A spare mark doesn't pass to the new item.

Labels are compared without their capitals, and without the invisible characters U+00AD, U+200B to U+200F, U+2060 and U+FEFF. **Other look-alikes aren't caught,** such as O for 0, or another kind of dash. A book that already has two labels that now count as the same still works.

NOTES.md has the rules, and any questions that the spec leaves open. Start reading the code at src/asking.stet, which decides whom to ask, and src/shelf.stet, which decides whom the shelf meets. src/book.stet has the rows, src/rules/ says how they may change, and src/access.stet says who may see them. The page is in site/src/, and its Thai is in site/catalogs/.

## What's proved
`stet prove` shows these for calls that return, taking Stet's store and sign-in on trust. They stop at what the server saves and sends, and take today's date in Thailand as given. They also take as given who is a coordinator, so who may invite someone, change a role or close an account is only tested.

**Of the waiting list that a volunteer is sent,** whatever is in the book (src/promises.stet and src/waiting.stet):
- **It never suggests asking a household for an item within its guaranteed period, unless that item is marked spare.** The period runs to the latest day on any loan of that kind that the household has or has had, apart from canceled ones, and that's the day that the list shows. Nor does it suggest one that has come back, is of the wrong kind, or is of an item that the request rules out.
- **The shelf meets a request just when it, and all those ahead that the shelf meets, can each have a different item that suits,** in any arrangement.
- **Two requests never point to the same loan.** Every request is listed once, in its line's order, and leads to the household that has the item if the volunteer may see that. The names that go with it, including which volunteer is to ask, are only tested.
- **Offers come first, and then the oldest loans.** Nobody is asked for a request that the shelf meets. Any other request goes without only if those ahead of it have taken every loan that suits it and may be asked for. A household that's itself waiting for that kind is only asked if it offered, and never on its own behalf. Which of two loans from the same day comes first is only tested, and so is whether nothing suits a request.
- **No two requests are told a day from the same loan, or from one that couldn't then be asked for on their behalf,** if the book stayed as it is. Each request with nothing on the shelf and nobody to ask is told the earliest day among the running guarantees that are left for it, and goes without only if there's none. Which of two that end together it takes is only tested.
- **Each kind's order of asking** has every loan that's out, and starts with those that may be asked, in that same order. Joining the three into one reply, and the order of the rest, are only tested.

**Of every change that the server can make** (src/rules/):
- **A continuing need starts the period again,** in full from that day, and takes back any offer of that item. That leaves out any other item that the household offered, which stays spare. The need is never refused to the household's volunteer or the coordinator, if the loan is out, is as they saw it, and is spare or past its guarantee.
- **A loan is marked spare only when an offer of that item goes in its household's diary.** An offer always leaves the mark, and taking it back removes it, as a swap does.
- **A new loan is saved with its own day, which is its date plus its kind's whole period.** That never moves earlier, and only a continuing need moves it later, to the end of a whole period or to a day that the household already had. That the volunteer is told the household's last guaranteed day on lending, and on its page, is only tested.
- **A guarantee outlasts a return.** A loan is only removed by canceling it, so the lists above go on counting one that has come back. A continuing need is saved with a day that's no earlier than on any of the household's other loans of that kind.
- **An item is with one household at a time, and is never out while it's retired or in repair. A household has one place in each line.** A new release also checks these on the rows that it starts with.
- **No item is given a label that compares the same as another's.** One of a pair that's already saved may keep its label, in any capitals. Which characters that comparison ignores is only tested.
- **A request is never met by an item that it rules out,** even by the coordinator. A later swap meets no request, and only warns of such an item.
- **A volunteer's new loan or swap never costs a request that's still waiting its item from the shelf.** An item counts as kept for the line only if lending it would. That the page shows the same is only tested. Undoing a return, which can only be done that day, ignores the line, so it can cost a request its item.
- **A request only changes in what it rules out.** Its household's diary then gains an entry, and no other request is touched. What that entry says is only tested. A request leaves the line when it's met, and otherwise only with a withdrawal in the diary, or for an earlier place. A loan that's dated before the day that the household asked never meets it, and the reply to a loan says whether they're still waiting.
- **Only a household's volunteer or the coordinator can change** its details, loans, requests or diary, and no entry in a diary is ever changed. Only the coordinator can change the name on an account, set a period, give a household to another volunteer, or change the equipment, apart from marking it for repair.

**Of a swap** (src/rules/ and src/swapping.stet):
- **It never changes a household's guarantee, or the day from which a loan is counted.** It isn't a continuing need, and touches no other loan and no request.
- **It's saved whole.** The loan has the chosen item, which is of its kind, the broken one is in repair, and the diary gains one entry, dated today, with both labels. That the entry has the note is only tested, and so is what a crash leaves.
- **It's refused if the loan has come back, or isn't the version that the screen showed.** A swap makes a new version. That every other change does, such as an offer or a continuing need, is only tested.
- **Otherwise it's never refused** to the household's volunteer or the coordinator, for an item of that kind on the shelf that they may take. The choices that the page offers, and which returns can be undone afterwards, are only tested.

**Of canceling a loan** (src/rules/ and src/canceling.stet):
- **A guarantee gets shorter only when a coordinator cancels one of that household's loans.** That loan is out or within its own guarantee, no other loan or item changes, and the diary gains the item, the coordinator and a reason that isn't blank.
- **A canceled loan leaves no guarantee behind.** What's left runs to the latest day that's saved on the household's other loans of that kind. That's each one's own day, unless a continuing need moved it or an earlier release saved it.
- **A loan with a continuing need is never canceled,** so the day that it gave stays. This leaves out one kind of need: one that an earlier release saved on the very day of lending. Finding those in the diary is only tested.
- **The household is left with the guarantee that the coordinator confirmed, and is in line or out of it as they confirmed.** If they were told that it gets its old place back, it has that place and date. If they were told that it stays where it is, its exact place is only tested.

**Of a loan that's canceled, or comes back as not suiting** (src/rules/ and src/restoring.stet):
- **The household is back in the place of the request that the loan met, or an earlier one,** unless it has since withdrawn or been lent another, as NOTES.md defines that. Each loan brings its request back only once, and one that was saved before canceling existed brings none back. No other household's request is touched, so their order stays.
- **The request rules out all that it did before, and an item that didn't suit.** If the household had asked again, it keeps that list too. That it rules out nothing more, and that its note comes back, are only tested.
- **An item only comes back as not suiting within 7 days of the loan's date, and when its request comes back too.** That goes in the diary, and the loan is never changed again unless it's canceled.

**Of who sees what:**
- **A household's saved details and diary are opened only for its volunteer or the coordinator,** and for the rules above, which send nothing.
- **The waiting list, the list of households and a diary** give a household's details, notes and ruled-out items only to them. Everyone sees each request's next step and which items are kept for the line, which can hint at what it rules out.
- **The heading of a household's page and the list of equipment** give away nothing of the name, address or phone number of another volunteer's household, even in a refusal (src/privacy.stet).
- **The rest is only tested:** that another volunteer is refused the loans on a household's page and the choices for lending or swapping, and that nothing leaks in another way, such as by a list's order or the reply to a change.

## What's checked as it runs
Every change is checked against the rules in src/rules/, and isn't saved if it breaks one. Three of them aren't also proved: that a request joins the end of its line unless it comes back to its old place with its old date, that canceling never takes a guarantee below a day that the diary says a continuing need gave, and that only the coordinator names a new account.

## What's only tested
Everything else, including the whole page, which day it is in Thailand, that a visitor sees nothing, and that what's allowed does succeed, apart from a continuing need and a swap. The tests read back each screen's figures, and break each rule on purpose to see that it objects. They compare the server with a plain model over generated months, in which two volunteers and the coordinator lend all three kinds, change their minds, rule items out, swap broken ones, and correct and cancel mistakes. The model shares out the shelf by trying every arrangement. They also try races, screens that are out of date, dialogs with no signal, lost replies, crashes, and calls that the page wouldn't make. The search for such calls can't get some routes to save, which `stet test` lists, so those have only the scenes and the model. It lists a few more calls that the test of keeping volunteers apart can't try, whose refusals have scenes. Opening a book that an earlier release saved was tried by hand, and has no test of its own.

The hand-over works out the shelf again for each item on it, so it's made for a village's few. With 2,000 waiting and long lists, it took 0.04 s for 20 on the shelf and 1 s for 100. With 1,000 on the shelf and as many waiting, it took 8 s, or timed out if each ruled out half. The choices for a swap are worked out in the same way, and take about as long. Saving the swap took 0.02 s.

The Thai hasn't been read by a native speaker or seen on a screen, since the machine that this was built on has no Thai font.

## Stet's parts
The page uses the look, extra/data_table, dialog, toasts, menus, icons and avatar. It leaves out combobox, since a volunteer chooses among a dozen households and a phone's own select is easier for that. Its MultiSelect is left out too, since the few items that can be ruled out fit as tick boxes, with their notes in view. It leaves out tabs, since the three kinds fit on one screen. The three pictures are drawn here, since the icons have no walker.

## Putting it online
For a hosting service, run `stet release --verify --target x86_64-linux-gnu` and then `stet deploy docker`, which adds a Dockerfile and out/backup. Ship everything in out/, and give it these settings. `stet doc DEPLOY BACKUPS` has the rest.
- HOST=0.0.0.0 serves other machines, and PORT is 8080 by default. HOSTS lists the names that people call it by, separated by commas, such as notes.example.com or a router's nas.lan or nas.fritz.box. The server refuses any other, apart from an address or a local name such as localhost.
- STET_BEHIND_PROXY=https says that a proxy in front of it handles TLS. With no proxy, as on a local network, set it to `none`. Passwords and cookies then travel unencrypted.
- DATA is the folder that it saves in, which has to be on a disk that lasts. After the first start, set DATA_THERE=1, so that it won't start empty if that disk is missing. Back it up with `out/backup --from FOLDER --to NEW_FOLDER`, and never with cp.
- An earlier release may not open a book once this one has saved a loan in it, so back up before you upgrade.
- ADMIN_EMAIL and ADMIN_PASSWORD add the first coordinator. Use an address that's yours, since its mail can reset the password. If no coordinator can sign in, a new address adds another. Any coordinator can demote the others, or close their accounts.
- Invitations and forgotten passwords go by mail. SMTP is the mail relay's HOST:PORT, and SMTP_LOGIN is user:password@HOST if it needs a login. MAIL_FROM is the sender's address, and SITE_URL is where a mail's links lead.
