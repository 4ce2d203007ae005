# Notes

## Open questions about the spec
Each has the answer that the app gives today.

- **Whose is "its volunteer"?** The loan's, and not the waiting request's. A loan's volunteer is the one who looks after the household that has the item.
- **Does a new guaranteed period change the loans that are already out?** No, whether it's longer or shorter. A household keeps the date that it was told, and gets the new length the next time that its period starts.
- **Is the period the household's or the loan's?** The household's, for each kind. With two wheelchairs it has one guarantee, which runs to the latest day that it was told for either, and one continuing need renews both. But it can be asked about its walker while its bed is still guaranteed. One period for everything that it has would protect it more, and free fewer items.
- **Does a guarantee end when the item comes back?** No. The household keeps the day that it was told, for anything of that kind that it still has or is lent again. The book can't tell a real return from one that corrects a mistake. So a guarantee that's too long can't be corrected, though the household can still offer. That happens if an old loan is entered with today's date, which the form suggests, or if a period is mistyped. The other answer is to let the coordinator cancel a loan as a mistake.
- **Does a loan that was a mistake give a household its place in line back?** No. A loan to the wrong household meets that household's request. It has to ask again, at the end of the line, and only the coordinator can then lend to it sooner. Canceling a loan could put the place back too.
- **May a household that's waiting for a second item of a kind be asked for its first?** Not unless it offered that, although the spec says to ask about the oldest loan. So if everyone who has a wheelchair waits for another, nobody is asked. If it did offer, it's asked only on another's behalf, but what it gives back is kept for the front of the line, which may be itself. The other answers are to ask it like anyone else, or never while it's ahead in line.
- **May two people have the same name?** Yes, and each chooses their own, so a volunteer can call themselves "Coordinator". A diary shows its authors by the names that they have now. The other answer is for only the coordinator to set names.
- **Which loan is "the oldest"?** The one that was lent first. A continuing need starts the period again, but doesn't make the loan any younger. Among spare items, the oldest loan comes first too.
- **Can a continuing need be recorded when no request points to the loan?** Yes, if the household could have been asked. A suggestion can move while the volunteer is at the door, and the household's answer should still count.
- **Should a household's records ever be erased?** The spec doesn't say, and the app keeps them. Its name, address and phone number can be overwritten, but its diary can't.

## Rules that must always hold

### Asking
1. A household is never asked for an item within its guaranteed period for that kind, unless it offered that item.
2. Each waiting request points to at most one loan, and two never point to the same one.
3. Households that offered are asked first, and then those that have had the item longest.
4. Nobody is asked for a request that an item on the shelf can meet.
5. A continuing need starts the period again from that day, and takes back any offer. A loan is marked spare only by an offer that's in its household's diary.
6. A household's guarantee is never cut short, even by recording a return and lending again, in either order, or by undoing a return.

### Lending
7. An item is with one household at a time, and isn't lent while it's retired or in repair.
8. A new loan is guaranteed for the whole period of its kind.
9. Those who have waited longest are lent to first, unless the coordinator chooses otherwise. A household has one place in each line, and keeps it until it's lent one or withdraws. A loan that's dated before the day that it asked never meets its request, and whoever records one is told that it's still waiting.

### Who may see and do what
10. A visitor sees nothing. Only the coordinator can let someone in, by inviting them.
11. A volunteer sees the equipment, the waiting list and the order of asking, with each household's volunteer. They see the name, address, phone number and notes of their own households only.
12. Only a household's own volunteer or the coordinator records anything about it: a request, a loan, an offer, a return or a continuing need.
13. The coordinator sees and may record everything. Only they set the periods, keep the list of equipment, and give a household to another volunteer.
14. What's written in a household's diary is never changed.

## Other rules that a user would notice
- A day is a day in Thailand, wherever the phone or the server is.
- A period of 90 days covers the day that it starts and the 90 after that. The household can be asked on the next.
- A household that withdraws its request and asks again joins the end of the line.
- Of two loans from the same day, the one that was recorded first is the older.
- A suggestion isn't fixed. It moves when an item is offered or returned, or a guarantee ends.
- A loan can be dated in the past, back to 1980, and its period then runs from that day.
- A loan's date can't be edited. To correct one, record a return and lend the item again. That keeps the guarantee, and any place in line if the new date is before they asked. It doesn't keep a spare mark, and takes the coordinator if the item is then kept for someone who is waiting.
- The periods are 90 days for a wheelchair, 60 for a walker and 120 for a bed until the coordinator sets them, to anything from 1 to 3,650.
- A household may return an item or take back an offer at any time.
- A volunteer can say that a returned item needs repair. It's then off the shelf until the coordinator says that it's fit to lend.
- No two items have the same label, whatever its capitals. An item that's lent can't be retired or set aside.
- A return can be undone on the same day, while the item is still on the shelf, unless the household has been lent it again since.
- A volunteer whose account is closed keeps their households until the coordinator gives each to another. An invitation can't be withdrawn while it has any.
- The page is in Thai or English, as the browser prefers or the person chooses. Thai shows Buddhist years, but a date is typed with the Western one.
