# Reviews

## 9 January 2027, after swapping was added

**No bug was found.**

### What was tried
- **The built server:** a visitor, another volunteer, and four callers at once making about 2,200 random tries at every kind of change to a loan or a request. Nothing panicked or leaked, no household was suggested within its guarantee unless it offered, and the book was the same after `kill -9`. So was a book from each of four earlier releases, whose loans could then be swapped and canceled as NOTES.md says.
- **The page, in scenes:** double presses, lost and late replies, a restart with the clock set back, and odd dates, periods, labels and phone numbers. Also a swap, a return, a retired item or a new volunteer arriving while a dialog was open.
- **Chromium, at a phone's width:** the chosen item leaving the shelf, jumping between two households with a note half typed, and the longest text. The Thai was compared with the English, but not by a native speaker, or on a screen.

### For the owner to decide
Each of these was seen, and none breaks a rule in NOTES.md, but each could hurt someone. Today is 1 March 2027, and the period is 90 days.

1. **A request for a second item keeps a household from being asked, for as long as it waits.** Kham has had WC-1 since January 2026, and asks for a second, ruling out everything. Pim asks, and Boonmee's newer loan is suggested. Kham's request is never met and never lapses, so she's never visited. Should one that nothing suits still protect her?
2. **A volunteer can get round the line by undoing a return.** The shelf has only WC-2, which is kept for Pim. The volunteer records that Kham's WC-1 came back, lends WC-2 to Noi, who never asked, and undoes the return. Pim now has nothing on the shelf, and no coordinator was involved. An honest slip does the same. Should that undoing take the coordinator?
3. **Correcting a hand-over takes away "It didn't suit".** Pim has waited 28 days, and WC-1 is recorded as lent today. The volunteer corrects that to yesterday, by a return and a new loan. If WC-1 then doesn't suit, only an ordinary return is possible, and asking again puts Pim at the end of the line. Nothing warns of this.
4. **Canceling in the wrong order loses a request.** After a correction like that, the coordinator cancels the first loan and then the second. Pim is no longer in line, and can't be put back in her place. The other order keeps it.
5. **A mistaken guarantee can outlive the canceled loan.** Kham's loan from August 2025 is recorded with today's date, which is the form's default. The volunteer corrects it, and the coordinator cancels the wrong one. Kham is still guaranteed until 30 May 2027, and Pim waits for that. The cure is to cancel both and lend again, but there's none once a continuing need has repeated the day. A period that was mistyped as 900 days left a guarantee until August 2029 in that way.
6. **Asking can leave someone waiting when both could be helped.** Kham's WC-1 and Boonmee's WC-2 may both be asked for. Pim can use either, and Noi, behind her, only WC-1. Pim's request takes WC-1, Noi is told that there's nobody to ask, and Boonmee isn't asked.
7. **A waiting household can be told a day on which nothing will happen.** Kham is guaranteed WC-1 until 10 March, and asks for a second. Boonmee is guaranteed WC-2 until 30 May. Her request says "The next guarantee ends on Mar 10", which is her own, and on 11 March it says 30 May. Should it count only loans that could then be asked for?
8. **Two volunteers with one name can't be told apart when a household is given to one.** "Change volunteer" offers "Malee" and "Malee", with no email. The wrong choice shows her that household's details and diary.

Two small things: a label with an invisible space after "WC-1" is accepted beside WC-1, and a household's name of 40 Latin letters with no space makes its page scroll sideways on a phone.

## 9 January 2027, a second look

**One small bug was found, on the page.** It saves nothing wrong.

### The bug: a visit's answer is refused however often it's tried again
Today is 1 March 2027. Kham has had WC-1 since 1 February and has offered it. Pim is waiting, so Malee's first screen says to ask Kham.

1. On that screen, Malee presses "It came back" and types a note.
2. The coordinator takes back the offer, with "Not spare after all".
3. Malee presses "Record the return".

**The right answer:** she's stopped once, is shown the loan as it now is, and her next press records the return. A household may return an item at any time (NOTES.md), the loan is still out, and she's its volunteer. That's what happens if she does the same on the household's page.

**What it did:** eight presses over four minutes, with a working network, were all refused. The message is "That didn't go through, because this has changed since you saw it. Please check it and try again." There's nothing to check, since the card still says that Kham could spare it. Cancel then takes away both her note and the card, as if the visit were done, while the book still has WC-1 with Kham. She has to find the household's page and start again.

The same happens if step 2 is a swap for an item that Pim rules out, or a continuing need on a loan whose guarantee had ended. After the need, the card still says that the guarantee has ended. An offer in step 2, which leaves Kham the one to ask, stops her only once. All four were seen in Chromium.

### What was tried
This left the rules for lending and asking to the first review, apart from reading them.
- **Accounts:** invitations that were repeated, expired, withdrawn or closed, and two coordinators demoting each other at once. Also restarting with ADMIN_EMAIL set to a closed, a volunteer's, an invited or a new address, and a mail relay that was down across a `kill -9` or refused one address.
- **The data folder:** each file cut short or removed, damage in the middle of the book, a link to it, and a second server on it. The server either had everything that was checked or refused to start. The log had no household's details, and a call from another site was refused.
- **A large book:** with 1,500 households, 150 items, over 3,000 loans, 300 waiting and a diary of 3,000 long notes, no list took over 0.1 s.
- **The page:** two volunteers sharing a phone, and a session or a role ending while a dialog was open. Also a reload, Back or no signal halfway through a form, a refusal that arrives after its dialog has gone, phones in far time zones, Thai sorting and search, and 1,200 random steps in Chromium.
- **Not tried:** `stet deploy docker` and out/backup, whose tool isn't on this machine. `stet release` passed, but couldn't do `--verify` for the same reason.

### For the owner to decide
Each of these was seen, and none breaks a rule in NOTES.md.

1. **One family can be in the book twice.** Somchai's Yai Thongdee is first in line. Malee can't see her, adds her too, and she's then also third. Nothing warns of it, and the two can't be joined, so a guarantee on one wouldn't cover the other.
2. **"Edit details" can give a place in line to someone else, and leaves no trace.** Malee overwrites Mae Pranee's name with another family's. They're then second in line, with Mae Pranee's notes, and the diary says nothing. Should a change of name go in the diary?
3. **Two answers are hard to take back, and their dialogs don't say so,** as a swap's does. "Still needed" on the wrong card guarantees that household for 90 days, for good. A return with "It needs repair" ticked has no "That was a mistake", unless the coordinator marks the item fit on the same day.
4. **Inviting an address again replaces the first invitation's name and role, without a word.** Ann is invited as a coordinator and given a household. Inviting "Bo" at the same address, as in a family that shares one, makes that account Bo, a volunteer, with Ann's household. And if the relay refuses an address, the list just says "Invited", and only the log says that no mail went.
5. **"Lend an item" doesn't start on the kind that the household is waiting for.** Ta Sawat is waiting for a walker, and one is on the shelf, but so is a wheelchair that's left over. Accepting the form as it opens lends him the wheelchair, with its guarantee, and he's still waiting. "Hand it over" offers only walkers.

Two small things: "Take Mae Pranee off the list?" doesn't say which of her two requests it means, and with no signal "Hand it over" opens an empty dialog that has no Cancel button.
