# Notes

## Rules that must always hold

### Asking
1. A household is never asked for an item within its guaranteed period for that kind, unless it offered that item.
2. Each waiting request points to at most one loan, and two never point to the same one.
3. Households that offered are asked first, and then those that have had the item longest. Each request, in line order, takes the first such loan that suits it and is left.
4. Nobody is asked for a request that the shelf meets, or for an item on behalf of a request that rules it out.
5. No two requests are told a day from the same loan, or from one that couldn't then be asked for on their behalf.
6. A loan is marked spare only by an offer of its item that's in its household's diary.

### Guarantees
7. A new loan is guaranteed for the whole period of its kind.
8. A continuing need starts the period again from that day, and takes back any offer of that item, but of no other.
9. Only canceling a loan shortens a household's guarantee, so no return, new loan or undoing does. The canceled loan then leaves no day behind, unless a continuing need repeated it or a loan that an earlier release saved carries it. A guarantee never falls below a day that a continuing need gave.

### Lending
10. An item is with one household at a time, and is never out while it's retired or in repair.
11. Going down the line, the shelf meets a request if it, and all those ahead that the shelf meets, can each have a different item that suits, in any arrangement. A volunteer's swap or loan, whatever its date, never costs a request that's still waiting its item from the shelf. Only the coordinator lends out of turn.
12. A request is never met by an item that it rules out, even by the coordinator.
13. A household has one place in each line, and keeps it until it's lent one or withdraws. A loan that's dated before the day that it asked never meets its request, and whoever records one is told that it's still waiting.
14. A request joins the end of its line, unless it comes back because the loan that met it is canceled or didn't suit. Neither of those, nor ruling items out, ever changes the order of the other households in line.
15. A swap is saved whole or not at all, so the household has exactly one of the two items. It never changes a guarantee, or the day from which the loan is counted.

### Who may see and do what
16. A visitor sees nothing. Only the coordinator can let someone in, by inviting them.
17. A volunteer sees the equipment, the waiting list with each request's next step, and the order of asking, with each household's volunteer. They see the name, address, phone number, notes and ruled-out items of their own households only.
18. Only a household's own volunteer or the coordinator records anything about it.
19. The coordinator sees and may record everything. Only they set the periods, keep the list of equipment, give a household to another volunteer, cancel a loan, and change anyone's name.
20. A household's records are never erased, and its diary is never changed. Its name, address and phone number can be overwritten.

## Other rules that a user would notice

### Guarantees
- A day is a day in Thailand, wherever the phone or the server is. A period of 90 days covers the day that it starts and the 90 after that.
- The periods are 90 days for a wheelchair, 60 for a walker and 120 for a bed until the coordinator sets them, to anything from 1 to 3,650. A household gets a new length the next time that its period starts.
- A loan's own day is its date plus the period when it was recorded, or the day that a continuing need on it gave. A household has one guarantee for each kind, which runs to the latest own day among its loans of that kind, even those that have come back. So one continuing need renews both of two wheelchairs.
- A loan's stated day is what that guarantee was when its period began, leaving out loans that have since been canceled.
- A continuing need can be recorded on a loan that's spare or past its stated day, even if no request points to it.

### Asking
- The oldest loan is the one that was lent first, whatever needs or swaps it has had. Among spare items, the oldest comes first too. Of two from the same day, the one that was recorded first is the older.
- A household that's waiting for a second item of a kind isn't asked for its first unless it offered that. It's then asked only on another's behalf, but what it gives back goes on the shelf for the whole line, and may meet its own request.
- A suggestion moves when an item is offered, returned or ruled out, or a guarantee ends.
- If a loan changes while a visit's answer is being typed, the next press is stopped, and the dialog shows the loan as it now is, with the typing still there. The press after that records the answer, or says why it can't be.
- Going down the line, each request with nothing on the shelf and nobody to ask takes the loan whose running guarantee ends first, or the older of two that end together, and is told that day. That leaves out spare items, items that it rules out, households that are waiting for that kind, and loans that a request ahead took. With none left, it's told that there's nobody to ask just now.

### Ruling items out
- A request can rule out items of its kind that aren't retired, when it's added or while it waits. Every other item suits it, including any that's added later. An item that's retired stays on the lists that it was on.
- The diary says which items were ruled out and which allowed again, by their labels on that day. A change is refused if the saved list isn't the one that the screen began from.
- If a request rules out every item that isn't retired, the list says that nothing suits it, and the coordinator's first screen counts these for each kind. One that rules nothing out, or that an item in repair would suit, is simply waiting.

### Lending and returning
- A loan can be dated in the past, back to 1980, and its period then runs from that day.
- The hand-over says which items may go on the date that's typed, and whether each of the others is ruled out or kept for the line. It doesn't say for whom.
- A loan that's dated before the household asked may be of an item that it rules out. It takes the coordinator if the item is kept for a request, even the household's own.
- A loan's date can't be edited. A volunteer corrects one by recording a return and lending the item again, which loses any spare mark.
- With no signal, a dialog for lending or swapping says that it's waiting, can be closed, and fills in when the signal returns.
- A household may return an item or take back an offer at any time.
- An item that's returned as needing repair, or is swapped as broken, is off the shelf until the coordinator says that it's fit to lend.
- A return can be undone on the same day, while the item is still on the shelf, unless it didn't suit, or the household has had it again since, by a loan or a swap, on a loan that isn't canceled. Undoing ignores the line.
- No item is given a label that counts as the same as another's. Of two such labels that an earlier release saved, each can stay as it is, or be changed to one that's free.

### Swapping a broken item
- On the household's page, a loan that's out can have its item swapped for another of that kind from the shelf, dated today. The choices are shown by label and note, and the page says if there's none.
- A swap never meets a request, so it takes the coordinator even if the item is kept for the same household's second.
- A household may be swapped an item that it ruled out. The page warns of one that's ruled out by the request that the loan met, or by the one that the household has waiting for that kind.
- The page says first that a swap can't be undone, and that any spare mark will go. It's refused if the loan has changed since the screen showed it.
- The diary gains one entry, with both labels and an optional note. Whatever is recorded on the loan afterwards is about the new item.

### Canceling a loan
- A coordinator can cancel a loan that's out, or one that has come back if its stated day is today or later. Their list gives each loan's stated day, and says so in place of the button if one has a continuing need.
- It takes a reason that isn't blank, and can't be undone. The diary gains an entry with the item, the coordinator and the reason, which is as private as a note.
- Before confirming, the coordinator sees what the guarantee will be, and whether the household goes back in line. If either has changed by the time they confirm, nothing is saved, and they're told.
- Nothing more can be recorded on a canceled loan. If it was out, its item is back on the shelf.

### A request that comes back
- The request that a loan met comes back if the loan is canceled, or if its return says that the item didn't suit. It has its first place, its date, its note and its list. If the household is in that line again, it has only the earlier place, and rules out whatever either request did.
- It stays away if the household has since withdrawn from that line, or been lent another of that kind, even one that then didn't suit. A swap doesn't count as another, and nor does a loan that's canceled or is dated before they asked. So if two loans were both mistakes and the first met a request, cancel the later one first, or the request is lost.
- A loan brings its request back only once, and one that was saved before canceling existed brings none back.
- A return can say that the item didn't suit if the request would come back, and the loan is dated at most 7 days ago, even after a swap. The request then rules that item out too, until it's allowed again, and the diary says what happened. The page says first that such a return can't be undone.

### People
- A coordinator changes names, including their own, where the people are listed. Two people may share one. A diary shows its authors by the names that they have now, but "Now looked after by" has the name of that day.
- A volunteer whose account is closed keeps their households until the coordinator gives each to another. An invitation can't be withdrawn while it has any.
- The page is in Thai or English, as the browser prefers or the person chooses. Thai shows Buddhist years, but a date is typed with the Western one.
