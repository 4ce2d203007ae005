# Reviews

## 9 January 2027, after swapping was added

**No bug was found.**

### What was tried
- **The built server:** a visitor, another volunteer, and four callers at once making about 2,200 random tries at every kind of change to a loan or a request. Nothing panicked or leaked, no household was suggested within its guarantee unless it offered, and the book was the same after `kill -9`. So was a book from each of four earlier releases, whose loans could then be swapped and canceled as NOTES.md says.
- **The page, in scenes:** double presses, lost and late replies, a restart with the clock set back, and odd dates, periods, labels and phone numbers. Also a swap, a return, a retired item or a new volunteer arriving while a dialog was open.
- **Chromium, at a phone's width:** the chosen item leaving the shelf, jumping between two households with a note half typed, and the longest text. The Thai was compared with the English, but not by a native speaker, or on a screen.

### For the owner to decide
Each of these was seen, and none breaks a rule in NOTES.md, but each could hurt someone. Today is 1 March 2027, and the period is 90 days.

1. **A request for a second item keeps a household from being asked, for as long as it waits.** Kham has had WC-1 since January 2026, and asks for a second, ruling out everything. Pim asks, and Boonmee's newer loan is suggested. Kham's request is never met and never lapses, so she's never visited. Should one that nothing suits still protect her?
2. **A volunteer can get round the line by undoing a return.** The shelf has only WC-2, which is kept for Pim. The volunteer records that Kham's WC-1 came back, lends WC-2 to Noi, who never asked, and undoes the return. Pim now has nothing on the shelf, and no coordinator was involved. An honest slip does the same. Should that undoing take the coordinator?
3. **Correcting a hand-over takes away "It didn't suit".** Pim has waited 28 days, and WC-1 is recorded as lent today. The volunteer corrects that to yesterday, by a return and a new loan. If WC-1 then doesn't suit, only an ordinary return is possible, and asking again puts Pim at the end of the line. Nothing warns of this.
4. **Canceling in the wrong order loses a request.** After a correction like that, the coordinator cancels the first loan and then the second. Pim is no longer in line, and can't be put back in her place. The other order keeps it.
5. **A mistaken guarantee can outlive the canceled loan.** Kham's loan from August 2025 is recorded with today's date, which is the form's default. The volunteer corrects it, and the coordinator cancels the wrong one. Kham is still guaranteed until 30 May 2027, and Pim waits for that. The cure is to cancel both and lend again, but there's none once a continuing need has repeated the day. A period that was mistyped as 900 days left a guarantee until August 2029 in that way.
6. **Asking can leave someone waiting when both could be helped.** Kham's WC-1 and Boonmee's WC-2 may both be asked for. Pim can use either, and Noi, behind her, only WC-1. Pim's request takes WC-1, Noi is told that there's nobody to ask, and Boonmee isn't asked.
7. **A waiting household can be told a day on which nothing will happen.** Kham is guaranteed WC-1 until 10 March, and asks for a second. Boonmee is guaranteed WC-2 until 30 May. Her request says "The next guarantee ends on Mar 10", which is her own, and on 11 March it says 30 May. Should it count only loans that could then be asked for?
8. **Two volunteers with one name can't be told apart when a household is given to one.** "Change volunteer" offers "Malee" and "Malee", with no email. The wrong choice shows her that household's details and diary.

Two small things: a label with an invisible space after "WC-1" is accepted beside WC-1, and a household's name of 40 Latin letters with no space makes its page scroll sideways on a phone.
