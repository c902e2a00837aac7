# Notes

## Rules that must always hold
1. Nobody is named as a certain sender on a guess. The names on a card are taken as given, and ruling out any other name has to leave fewer gifts explained.
2. No parcel is paired with a promise mailed after it arrived, not even as a possibility. That goes by the first mailing day that the host gave, whatever the slack, and a parcel may arrive on that day.
3. Everyone who shared in a group gift appears exactly once in its thanks, whichever capitals or apostrophe each list uses.
4. If elimination can name the senders, they're named, and a pairing that's still possible is never hidden.
5. Without `--by-guest`, every parcel is in the report exactly once. With it or without, a promised gift that may not have come is never left out.
6. Without `--by-guest`, the question asked is the most useful one, by the answers that are weighed. Its answer settles at least as much as the report says, and the guest isn't asked about those parcels again.
7. Once a yes is written in as the report says, just the senders that it names are thanked for that parcel.
8. If a round's answers all agree with one best explanation, then once they're written in, no parcel has a choice of senders.
9. With `--by-guest`, each thanks that's owed is listed under its person exactly once, and no other is listed as owed.
10. Names under `thanked` are never evidence. Without `--by-guest`, the report is the same as with that column empty.
11. A postmark has to be within the slack of a promise's mailing days, so without `--slack`, or with 0, it has to be one of them. More slack never leaves fewer parcels explained.
12. A cell that counts as blank gives the same report as an empty one.
13. No report is printed from a list with a parcel that arrived after today.

## Other rules

### Reading the lists
- A list may be separated by commas, semicolons, tabs or bars, as its header shows. It has to be UTF-8.
- An unknown column is refused, since a misspelled one would lose its clues. So is a row with more cells than the header, even if they're blank.
- A row in which every cell counts as blank is skipped, as an empty row is. So is one with nothing but names under `thanked`.
- Punctuation is what Unicode calls so. That takes in *, # and ‼, even when it's drawn as an emoji, but not symbols such as +, ~ and <.
- The rows of a group pool their clues, and it's a mistake for them to disagree. Slack is counted from the mailing days that the rows share.
- A name under `thanked` is printed as the other columns spell it, even on a later row. It gets no warning, and may be under `not from` too.

### Who sent what
- A pairing is a parcel and the people who sent it. If Ann promised two books and two came, both are certainly hers, though nobody knows which is which.
- A promise pays for one parcel, so a gift that came in two boxes is listed as one parcel.
- A card fits a promise if it has one of the promise's senders on it, and no other guest who made a promise. Anyone else on the card is thanked too.
- A card that names all the senders of each promise that it fits takes one of them ahead of a parcel with no card. A card that may be from just one member of a group doesn't.
- A parcel only joins the thank-you list once all of its senders are known, so one with Ann's card waits while it might be her group's gift.
- When several promises compete for too few parcels, they're listed together. They may be lost if any of them is overdue, and then none of them makes a guest wait for thanks.

### Thanks
- The thanks for a parcel, and "with", give the names on the card first, and then the others in sorted order.
- With `--by-guest`, names are sorted by Unicode's numbers for their characters, capitals and the kind of apostrophe aside. So "Émile" comes after "Zoe".

### Questions
- Without `--by-guest`, a guest can be asked about every parcel that has a choice of senders with them in at least one choice, even if they're in all of them or on the card.
- The most useful question is the one whose least helpful answer adds the most gifts to the thank-you list. A tie goes to the one that leaves the fewest pairings open, and then to the guest who's listed first.
- An answer fits the lists if it agrees with some way of explaining the most gifts, even one in which a guest's promise goes to some other parcel than the one with their card. Each such answer is weighed as the report says to write it in, and an extra gift with the guest's card as a yes with just the card's names. Any other answer may settle less than the report says.
- If a guest could give some number of yeses in more than 5,000 ways, as with three among 33 parcels, only the yeses before that are weighed. Extra gifts don't count among those yeses. The stated gain still holds, but such a guest may be passed over for one who settles less.
- The line about groups follows "For a yes", once, if anyone who's asked shares a promise with someone else. Without `--by-guest`, such a guest's noes are all written in, as are those of a guest with several promises.
- A round asks a guest only about the parcels that have them in one choice and not in another, and starts with every guest who has such a parcel. From the last in sorted order to the first, each is dropped if those who remain still tell every two choices of each parcel apart. "Someone else" has nobody in it.
- With no parcel in doubt, the question is about the first gift that may be lost, and failing that about the first parcel that nothing explains.

### Warnings
- A parcel with a guest's card gets a warning that it's an extra gift if it fits no promise, even with the slack.
- A parcel's word gets a warning for each word among the promises that it's nearly the same as. Spaces and punctuation don't count as a difference there, a stroke as in "ł" or "ø" is an accent, and "ß" is "ss".
- A name's words end at spaces, punctuation and symbols. So "Rosa" is in "Rosa?", and "Mary" in "Mary-Jo".
- Two groups get no warning if their names differ in a space, a digit or punctuation, as "car seat" and "carseat" or "pool A" and "pool 1" do.
