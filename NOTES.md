# Notes

## Open questions about the spec
Each has the answer that the app gives today.

- **Does a loan that's dated before the household asked keep a canceled loan's request from coming back?** No, even if it was recorded later. It would never have met that request, and says that they had the item already. So correcting which chair they have doesn't cost them their place, whether that's done before the canceling or after. The other answer is to count every loan that was recorded since.
- **If two loans were both mistakes, and the first met a request, does the order of canceling matter?** Yes. Cancel the later one first, and the request comes back with the earlier. The other way round it's lost, since the later loan still stands at first, and met no request itself. The coordinator is shown that before confirming. The other answer is for the later loan to take the request over.
- **Should a volunteer be able to make several earlier-dated loans on one turn?** They can today. Such a loan leaves the household at the front of the line, so the next item on the shelf is kept for it too. The other answer is to let only the coordinator record one while others wait.

## Rules that must always hold

### Asking
1. A household is never asked for an item within its guaranteed period for that kind, unless it offered that item.
2. Each waiting request points to at most one loan, and two never point to the same one.
3. Households that offered are asked first, and then those that have had the item longest.
4. Nobody is asked for a request that an item on the shelf can meet.
5. A continuing need starts the period again from that day, and takes back any offer. A loan is marked spare only by an offer that's in its household's diary.
6. A household's guarantee gets shorter only when a coordinator cancels one of its loans, and never falls below a day that a continuing need gave it. Recording a return and lending again, in either order, doesn't shorten it, and nor does undoing a return.

### Lending
7. An item is with one household at a time, and isn't lent while it's retired or in repair.
8. A new loan is guaranteed for the whole period of its kind.
9. Those who have waited longest are lent to first, unless the coordinator chooses otherwise. A household has one place in each line, and keeps it until it's lent one or withdraws. A loan that's dated before the day that it asked never meets its request, and whoever records one is told that it's still waiting.
10. A request joins the end of its line, unless it comes back because the loan that met it is canceled. Canceling a loan never changes the order of the other households in line.

### Who may see and do what
11. A visitor sees nothing. Only the coordinator can let someone in, by inviting them.
12. A volunteer sees the equipment, the waiting list and the order of asking, with each household's volunteer. They see the name, address, phone number and notes of their own households only.
13. Only a household's own volunteer or the coordinator records anything about it: a request, a loan, an offer, a return or a continuing need.
14. The coordinator sees and may record everything. Only they set the periods, keep the list of equipment, give a household to another volunteer, cancel a loan, and change anyone's name.
15. What's written in a household's diary is never changed.

## Other rules that a user would notice

### Guarantees and asking
- A day is a day in Thailand, wherever the phone or the server is.
- A period of 90 days covers the day that it starts and the 90 after that. The household can be asked on the next.
- The periods are 90 days for a wheelchair, 60 for a walker and 120 for a bed until the coordinator sets them, to anything from 1 to 3,650.
- A new period, longer or shorter, doesn't change the loans that are out. A household gets the new length the next time that its period starts.
- A household has one guarantee for each kind, which runs to the latest day on any of its loans of that kind, even one that has come back. So one continuing need renews both of two wheelchairs, and it can be asked about its walker while its bed is guaranteed.
- The oldest loan is the one that was lent first, and a continuing need doesn't make it any younger. Among spare items, the oldest comes first too. Of two from the same day, the one that was recorded first is the older.
- A household that's waiting for a second item of a kind isn't asked for its first unless it offered that. It's then asked only on another's behalf, but what it gives back is kept for the front of the line, which may be itself.
- A loan's volunteer, who records the answer, is the one who looks after the household that has the item.
- A continuing need can be recorded when no request points to the loan, if the household could have been asked.
- A suggestion isn't fixed. It moves when an item is offered or returned, or a guarantee ends.

### Loans and equipment
- A household that withdraws its request and asks again joins the end of the line.
- A loan can be dated in the past, back to 1980, and its period then runs from that day.
- A loan's date can't be edited. A volunteer corrects one by recording a return and lending the item again. That keeps the guarantee, and any place in line if the new date is before they asked. It doesn't keep a spare mark, and takes the coordinator if the item is then kept for someone who is waiting.
- A household may return an item or take back an offer at any time.
- A volunteer can say that a returned item needs repair. It's then off the shelf until the coordinator says that it's fit to lend.
- No two items have the same label, whatever its capitals. An item that's lent can't be retired or set aside.
- A return can be undone on the same day, while the item is still on the shelf, unless the household has been lent it again since, on a loan that isn't canceled.

### Canceling a loan
- A coordinator can cancel a loan that's out, or one that has come back if the last guaranteed day that was saved on that loan is today or later. It takes a reason that isn't blank, and can't be undone.
- A loan on which a continuing need was recorded can't be canceled. The coordinator's list says so in place of the button.
- A canceled loan gives no guarantee, is never asked about, and nothing more can be recorded on it. If it was out, its item is back on the shelf. If it had come back, the item stays as it is.
- The household's other loans keep the days that they were saved with, even one carried over from the canceled loan.
- The request that the loan met comes back to its first place, with its date and its note. If the household is in that line again, it keeps only the earlier place. The request doesn't come back if the household has since withdrawn from that line, or been lent another of that kind on a loan that isn't canceled. A loan that was saved before canceling existed brings none back.
- Before confirming, the coordinator sees what the guarantee will be, and whether the household goes back in line. If either has changed by the time they confirm, nothing is saved, and they're told.
- The diary keeps all that it had, and gains an entry with the item, the coordinator and the reason, which is as private as a note.

### People and records
- A coordinator changes names, including their own, where the people are listed. Two people may share one. A diary shows its authors by the names that they have now, but "Now looked after by" keeps the name of that day.
- A household's records are never erased. Its name, address and phone number can be overwritten, but its diary can't.
- A volunteer whose account is closed keeps their households until the coordinator gives each to another. An invitation can't be withdrawn while it has any.
- The page is in Thai or English, as the browser prefers or the person chooses. Thai shows Buddhist years, but a date is typed with the Western one.
