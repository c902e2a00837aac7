# Reviews

## 2027-01-08, at a4f1b94
Two bugs were found, and neither is in the deduction itself. In the lists below, ` / ` separates rows, and today is 2027-01-07.

### What I tried
- About 62,000 random showers of up to six parcels and six promises, with groups, cards, `not from`, `thanked` and slack, through the built program and a separate brute-force model. They agreed on the senders, the choices, the missing gifts and the three sections of `--by-guest`. With sampled answers written in, each question settled as much as it said and wasn't asked again, and no round left a choice.
- About 5,000 random showers of 50 to 1,000 gifts, and some full of ties, for speed. None panicked.
- Odd text and files: a byte-order mark, line ends, quotes, separators, control characters, accents, emoji, repeated rows and headers, files cut short, links, pipes, a full disk, and the furthest dates with the largest `--wait` and `--slack`.
- The gaps that README.md and NOTES.md name.

### Bugs
**1. Two swapped letters get no warning, so the wrong guest is thanked, or one guest twice.**

| Parcels | Promises | What it prints |
|-|-|-|
| `gift,arrived,shop / rattle,2027-01-02,Esty` | `from,shop / Ann,Etsy / Bob,` | `Bob: rattle (row 2), deduced`, and Ann's gift may be lost |
| `gift,arrived,from / crib,2027-01-02,Ann; Micheal` | `from / Ann; Michael` | `Ann, Micheal and Michael: crib (row 2), deduced` |
| `gift,arrived,not from / crib,2027-01-02,Micheal` | `from / Michael` | `Michael: crib (row 2), deduced`, though he said no |

Spelling matters, so those reports may stand, but each should come with a warning. README.md promises one for "a word that's nearly the same in both lists", and `Etsi` and `Michal` do get one. For these three, nothing is written to standard error.

**2. Choosing the question takes up to minutes when guests sent two gifts each and one hasn't come.**

    { echo gift,arrived; seq -f 'gift %g,2027-01-02' 99; } > parcels.csv
    { echo from; seq -f 'Guest %g' 50; seq -f 'Guest %g' 50; } > promises.csv

README.md says that 100 gifts take "well under a second". This took 14 to 18 s, where 98 or 100 parcels took 0.5 s. If each guest promised a book and one other gift, and 50 books and 49 toys came, it took 10 s.

    { echo gift,arrived,shop; for s in Etsy Amazon Target; do seq -f "gift %g,2027-01-02,$s" 99; done; } > parcels.csv
    { echo from,shop; for s in Etsy Amazon Target; do for i in 1 2; do seq -f "$s guest %g,$s" 50; done; done; } > promises.csv

README.md says that 300 gifts can take ten seconds. This took 122 s, against 0.03 s with `--by-guest`.

### For the owner to decide
These aren't ruled out by SPEC.md, README.md or NOTES.md, but each could hurt a user, and none gets a warning.
1. **Should slack allow an early arrival?** This is the open question in NOTES.md. Ann said 2026-12-14 and Bob gave no date. With `--slack 3`, a rattle that was postmarked the 11th and came on the 13th is deduced to be Bob's, and Ann's gift may be lost. That's the harm that the ticket set out to end.
2. **Should a short row be refused?** Under `from,category,shop`, the row `Ann, Bob` makes Bob a category, and Ann is thanked alone. README.md names that gap for commas. It's likelier in a file that's separated by semicolons, where `Ann; Bob`, written as README.md shows it, does the same.
3. **Should a date that's a year out get a warning?** Ann said 2026-12-28 and Bob gave no date. An arrival typed as 2026-01-04 for 2027-01-04 is deduced to be Bob's. A postmark that's a year early does the same, and so does a promise that's a year late, which also stays under "Too soon to worry".
4. **Should more words count as blank?** With `N` under `group` for Ann, Bob and Cy, all three are thanked for one crib. `NA`, `TBD` or `don't know` as a guest's shop rules them out, and their parcel is deduced to be another guest's.
5. **Should a group that's split in other ways get a warning?** `car seat` and `carseat` are two gifts, as are the rows `Ann; Bob` and `Ann; Bob; Cy`. The spare promise then gets its guests thanked for an unrelated parcel.
6. **Should ditto marks be refused?** In a file that's typed by hand, `bib,2027-01-02," / fox,2027-01-02,"` is valid CSV for one row, so the fox is left out of the report.
7. **Is the limit of 5,000 answers acceptable?** With 33 parcels and no clues, ten of them Gran's and two Bob's, it asks Bob, which settles two. Asking Gran would settle ten.
