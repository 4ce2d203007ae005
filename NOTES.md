# Notes

## Open questions about the spec
There are none.

## Rules that must always hold

### Asking
1. A household is never asked for an item within its guaranteed period for that kind, unless it offered that item.
2. Each waiting request points to at most one loan, and two never point to the same one.
3. Households that offered are asked first, and then those that have had the item longest. Each request, in line order, takes the first such loan that suits it and is left.
4. Nobody is asked for a request that the shelf meets, or for an item on behalf of a request that rules it out.
5. No two requests are told a day from the same loan, or from one that couldn't then be asked for on their behalf.
6. A continuing need starts the period again from that day, and takes back any offer of that item. Another item that the household offered stays spare. A loan is marked spare only by an offer of its item that's in its household's diary.
7. A household's guarantee gets shorter only when a coordinator cancels one of its loans, and never falls below a day that a continuing need gave it. Recording a return and lending again, in either order, doesn't shorten it, and nor does undoing a return.
8. A canceled loan leaves no guarantee behind, unless a continuing need repeated its day, or a loan that an earlier release saved carries it.

### Lending
9. An item is with one household at a time, and isn't lent while it's retired or in repair.
10. A new loan is guaranteed for the whole period of its kind.
11. Going down the line, the shelf meets a request if it, and all those ahead that the shelf meets, can each have a different item that suits, in any arrangement. A volunteer's swap or loan, whatever its date, never costs a request that's still waiting its item from the shelf. Only the coordinator lends out of turn.
12. A request is never met by an item that it rules out, even by the coordinator.
13. A household has one place in each line, and keeps it until it's lent one or withdraws. A loan that's dated before the day that it asked never meets its request, and whoever records one is told that it's still waiting.
14. A request joins the end of its line, unless it comes back because the loan that met it is canceled or didn't suit. Neither of those, nor ruling items out, ever changes the order of the other households in line.
15. A swap never changes a household's guarantee, or the day from which its loan is counted.
16. A swap is saved whole or not at all, so the household has exactly one of the two items.

### Who may see and do what
17. A visitor sees nothing. Only the coordinator can let someone in, by inviting them.
18. A volunteer sees the equipment, the waiting list with each request's next step, and the order of asking, with each household's volunteer. They see the name, address, phone number, notes and ruled-out items of their own households only.
19. Only a household's own volunteer or the coordinator records anything about it: a request, what that rules out, a loan, a swap, an offer, a return or a continuing need.
20. The coordinator sees and may record everything. Only they set the periods, keep the list of equipment, give a household to another volunteer, cancel a loan, and change anyone's name.
21. What's written in a household's diary is never changed.

## Other rules that a user would notice

### Guarantees and asking
- A day is a day in Thailand, wherever the phone or the server is.
- A period of 90 days covers the day that it starts and the 90 after that. The household can be asked on the next.
- The periods are 90 days for a wheelchair, 60 for a walker and 120 for a bed until the coordinator sets them, to anything from 1 to 3,650.
- A new period, longer or shorter, doesn't change the loans that are out. A household gets the new length the next time that its period starts.
- A loan's own day is its date plus the period when it was recorded. A household has one guarantee for each kind, which runs to the latest own day among its loans of that kind, even those that have come back, or to any later day that a continuing need told it. So one continuing need renews both of two wheelchairs, and it can be asked about its walker while its bed is guaranteed.
- The oldest loan is the one that was lent first, and a continuing need doesn't make it any younger. Among spare items, the oldest comes first too. Of two from the same day, the one that was recorded first is the older.
- A household that's waiting for a second item of a kind isn't asked for its first unless it offered that. It's then asked only on another's behalf, but what it gives back goes on the shelf for the whole line, and may meet its own request.
- A loan's volunteer, who records the answer, is the one who looks after the household that has the item.
- A continuing need can be recorded when no request points to the loan, if the household could have been asked.
- A suggestion isn't fixed. It moves when an item is offered, returned or ruled out, or a guarantee ends.
- If a loan changes while a visit's answer is being typed, the next press is stopped, and the dialog shows the loan as it now is, with the typing kept. The press after that records the answer, or says why it can't be.
- Going down the line, each request with nothing on the shelf and nobody to ask takes the loan whose running guarantee ends first, or the older of two that end together, and is told that day. That leaves out spare items, items that it rules out, households that are waiting for that kind, and loans that a request ahead took. With none left, it's told that there's nobody to ask just now.

### Ruling items out
- A request can rule out items of its kind that aren't retired, when it's added or while it waits. Every other item suits it, including any that's added later.
- A change keeps the request's place, date and note. The diary says which items were ruled out and which allowed again, by their labels on that day. It's refused if the saved list isn't the one that the screen began from.
- An item that's retired stays on the lists that it was on, so it's still ruled out if it's put back in use.
- A request that rules out every item that isn't retired keeps its place, and the list says that nothing suits it. One in repair that suits leaves it simply waiting. The coordinator's first screen counts these for each kind. A request that rules nothing out is simply waiting, even if the village has none of its kind.
- The hand-over says which items may go on the date that's typed, and whether each of the others is ruled out or kept for the line. It doesn't say for whom.
- A loan that's dated before the household asked may be of an item that it rules out, since it doesn't meet the request. It takes the coordinator unless the item is left over, even if the shelf is only keeping it for that same household.

### An item that didn't suit
- Whoever records a return can say that the item didn't suit, if the loan met a request and is dated at most 7 days ago, and the request can come back as it would by canceling. Otherwise only an ordinary return is possible.
- The request comes back as it does by canceling, and rules that item out too. The guarantee stays, and the diary says what happened.
- Such a return can't be undone, and the page says so first. The item can be allowed again like any other.
- Canceling that loan afterwards takes away its guarantee, and leaves the line and the list as they are.

### Swapping a broken item
- On the household's page, a loan that's out can have its item swapped for another of that kind from the shelf, in one step dated today. The choices are shown by label and note, and the page says if there's none.
- The broken item is in repair until the coordinator says that it's fit to lend.
- The loan keeps its date, its guarantee and its place in the order of asking, apart from a spare mark. A swap isn't a continuing need, and doesn't count as being lent another.
- A spare mark doesn't pass to the new item. The page says so first, and the household can offer again.
- A swap doesn't come before the line, and never meets a request. So it takes the coordinator if the item is kept for a request, even the same household's for a second.
- A household may be swapped an item that it ruled out. The page warns of one that's ruled out by the request that the loan met, or by the one that the household has waiting for that kind.
- The diary gains one entry, with both labels and an optional note.
- Whatever is recorded on the loan afterwards is about the new item, including a return, its not suiting, and canceling. The 7 days for not suiting still count from the loan's date.
- A swap can't be undone, and the page says so first. It's refused if the loan has changed since the screen showed it.

### Loans and equipment
- A household that withdraws its request and asks again joins the end of the line.
- With no signal, a dialog for lending or swapping says that it's waiting, can be closed, and fills in when the signal returns.
- A loan can be dated in the past, back to 1980, and its period then runs from that day.
- A loan's date can't be edited. A volunteer corrects one by recording a return and lending the item again. That keeps the guarantee, and any place in line if the new date is before they asked. It doesn't keep a spare mark, and takes the coordinator if the item is then kept for a request, even the household's own.
- A household may return an item or take back an offer at any time.
- A volunteer can say that a returned item needs repair. It's then off the shelf until the coordinator says that it's fit to lend.
- No item is given a label that another has, whatever its capitals, and ignoring U+00AD, U+200B to U+200F, U+2060 and U+FEFF. Of two such labels that an earlier release saved, each can stay as it is, or be changed to one that's free.
- An item that's lent can't be retired or set aside.
- A return can be undone on the same day, while the item is still on the shelf, unless it didn't suit, or the household has had it again since, by a loan or a swap, on a loan that isn't canceled. Undoing ignores the line, so it can cost a request the item that the shelf seemed to have for it that day.

### Canceling a loan
- A coordinator can cancel a loan that's out, or one that has come back if the day that the household was told for it is today or later. A day that came from a loan that has since been canceled doesn't count, and isn't listed. It takes a reason that isn't blank, and can't be undone.
- A loan on which a continuing need was recorded can't be canceled. The coordinator's list says so in place of the button.
- A canceled loan gives no guarantee, is never asked about, and nothing more can be recorded on it. If it was out, its item is back on the shelf. If it had come back, the item stays as it is.
- The request that the loan met comes back to its first place, with its date, its note and its list. If the household is in that line again, it keeps only the earlier place, and rules out whatever either request did. The request doesn't come back if the household has since withdrawn from that line, or been lent another of that kind on a loan that isn't canceled, and isn't dated before it asked, even if that item then came back as not suiting. A loan that was saved before canceling existed brings none back.
- If two loans were both mistakes and the first met a request, cancel the later one first. The other way round, the request is lost.
- Before confirming, the coordinator sees what the guarantee will be, and whether the household goes back in line. If either has changed by the time they confirm, nothing is saved, and they're told.
- The diary keeps all that it had, and gains an entry with the item, the coordinator and the reason, which is as private as a note.

### People and records
- A coordinator changes names, including their own, where the people are listed. Two people may share one. A diary shows its authors by the names that they have now, but "Now looked after by" keeps the name of that day.
- A household's records are never erased. Its name, address and phone number can be overwritten, but its diary can't.
- A volunteer whose account is closed keeps their households until the coordinator gives each to another. An invitation can't be withdrawn while it has any.
- The page is in Thai or English, as the browser prefers or the person chooses. Thai shows Buddhist years, but a date is typed with the Western one.
