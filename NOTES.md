# Notes

## Open questions about the spec
- Should a name in capitals without its accents be the same guest? Greek leaves them off, as in "ΝΙΚΟΣ" for "Νίκος", and French often does. Nobody is to be thanked twice because of capitals, but a missing accent is only to get a warning, which changes no report. For now those are two people, with the warning.

## Rules that must always hold
1. Nobody is named as a certain sender on a guess: ruling out that pairing has to leave fewer gifts explained.
2. No parcel is paired with a promise mailed after it arrived, not even as a possibility. That goes by the first mailing day that the host gave, whatever the slack.
3. Everyone who shared in a group gift appears exactly once in its thanks, whichever capitals or apostrophe each list uses.
4. If elimination can name the senders, they're named, and a pairing that's still possible is never hidden.
5. Without `--by-guest`, every parcel is in the report exactly once. With it or without, a promised gift that may not have come is never left out.
6. Without `--by-guest`, the question asked is the most useful one, by the answers that are weighed. Its answer settles at least as much as the report says, and the guest isn't asked about those parcels again.
7. A cell that counts as blank gives the same report as an empty one.
8. No report is printed from a list with a parcel that arrived after today.
9. With `--by-guest`, each thanks that's owed is listed under its person exactly once, and no other is listed as owed.
10. Names under `thanked` are never evidence. Without `--by-guest`, the report is the same as with that column empty.
11. If a round's answers all agree with one best explanation, then once they're written in, no parcel has a choice of senders.
12. Without `--slack`, or with 0, a postmark has to be one of the mailing days, and the report is as it was before that option.
13. More slack never leaves fewer parcels explained.
14. Once a yes is written in as the report says, just the senders that it names are thanked for that parcel.

## Other rules
- A pairing is a parcel and the people who sent it. If Ann promised two books and two came, both are certainly hers, though nobody knows which is which.
- A parcel is explained if it's paired with a promise. A promise pays for one parcel, so a gift that came in two boxes is listed as one parcel.
- The names on a card are taken as given, and the rule on certainty is about every other name.
- Without `--by-guest`, a guest can be asked about every parcel that has a choice of senders with them in at least one choice, even if they're in all of them or on the card. In a round, they're only asked about those that also have a choice without them.
- Each answer is weighed as the report says to write it in. For an extra gift with the guest's card, the answer is a yes with just the card's names.
- The most useful question is the one whose least helpful answer adds the most gifts to the thank-you list. A tie goes to the one that leaves the fewest pairings open, and then to the guest who's listed first.
- If a guest could give some number of yeses in more than 5,000 ways, as with three among 33 parcels, only the yeses before that are weighed. Extra gifts don't count among those yeses. The stated gain still holds, but such a guest may be passed over for one who settles less.
- An answer fits the lists if it agrees with some way of explaining the most gifts, even one in which a guest's promise goes to some other parcel than the one with their card. Any other answer may settle less than the report says.
- If a guest who's asked shares any promise with someone else, the line after "For a yes" says to put those who didn't share in the parcel under `not from`. A round has that line once. Without `--by-guest`, such a guest's noes are all written in, as are those of a guest with several promises.
- A mailing week starts on the date that's written, and a parcel that arrived on that first day may be paired with it.
- A parcel with a guest's card gets no warning that it's an extra gift, once the slack lets it fit a promise.
- The wait is 14 days unless `--wait` is given. A gift may still be in the mail on the 14th day after its last mailing day, and may be lost from the 15th.
- A card fits a promise if it has one of the promise's senders on it, and no other guest who made a promise. Anyone else on the card is thanked too.
- A card that names all the senders of each promise that it fits takes one of them ahead of a parcel with no card. A card that may be from just one member of a group doesn't.
- A parcel only joins the thank-you list once all of its senders are known, so one with Ann's card waits while it might be her group's gift.
- The rows of a group pool their clues, and it's a mistake for them to disagree, whatever the slack. Slack is counted from the mailing days that the rows share.
- A promise with no mailing date may be lost as soon as nothing that fits it has come.
- When several promises compete for too few parcels, they're listed together, and may be lost if any of them is overdue.
- With no parcel in doubt, the question is about the first gift that may be lost, and failing that about the first parcel that nothing explains.
- An unknown column is refused, since a misspelled one would lose its clues.
- A row may leave off its last cells, but one with more cells than the header is refused, even if they're blank.
- Punctuation is what Unicode calls so. That takes in *, # and ‼, even when it's drawn as an emoji, but not symbols such as +, ~ and <.
- A row in which every cell counts as blank is skipped, as an empty row is. So is one with nothing but names under `thanked`.
- A list may be separated by commas, semicolons, tabs or bars, as its header shows. It has to be UTF-8.
- The thanks give the names on the card first, and then the others in sorted order.
- In a warning, a name's words end at spaces, punctuation and symbols. So "Rosa" is in "Rosa?", and "Mary" in "Mary-Jo".
- A parcel's word gets a warning for each word among the promises that it's nearly the same as. Spaces and punctuation don't count as a difference there, a stroke as in "ł" or "ø" is an accent, and "ß" is "ss".
- Two groups get no warning if their names differ in a space, a digit or punctuation, as "car seat" and "carseat" or "pool A" and "pool 1" do.
- A name under `thanked` is printed as the other columns spell it, even on a later row. It gets no warning, and may be under `not from` too.
- With `--by-guest`, names are sorted by Unicode's numbers for their characters, capitals and the kind of apostrophe aside. So "Émile" comes after "Zoe".
- "With" gives a parcel's other senders in the order of its thanks.
- A guest may still wait on the 14th day after a parcel that they're owed for arrived, and is thanked from the 15th. A parcel that they've been thanked for doesn't count.
- A promise under "May be lost" makes nobody wait, even if it's only there because it's listed together with an overdue one.
- A round starts with every guest who's in one of a parcel's choices and not in another. From the last in sorted order to the first, each is dropped if those who remain still tell every two choices of each parcel apart. "Someone else" has nobody in it.
