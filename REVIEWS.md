# Reviews

## 2027-01-08, at a4f1b94
Two bugs were found, and neither is in the deduction itself. In the lists below, ` / ` separates rows, and today is 2027-01-07.

### What I tried
- About 62,000 random showers of up to six parcels and six promises, with groups, cards, `not from`, `thanked` and slack, through the built program and a separate brute-force model. They agreed on the senders, the choices, the missing gifts and the three sections of `--by-guest`. With sampled answers written in, each question settled as much as it said and wasn't asked again, and no round left a choice.
- About 5,000 random showers of 50 to 1,000 gifts, and some full of ties, for speed. None panicked.
- Odd text and files: a byte-order mark, line ends, quotes, separators, control characters, accents, emoji, repeated rows and headers, files cut short, links, pipes, a full disk, and the furthest dates with the largest `--wait` and `--slack`.
- The gaps that README.md and NOTES.md name.

### Bugs
**1. Two swapped letters get no warning, so the wrong guest is thanked, or one guest twice.**

| Parcels | Promises | What it prints |
|-|-|-|
| `gift,arrived,shop / rattle,2027-01-02,Esty` | `from,shop / Ann,Etsy / Bob,` | `Bob: rattle (row 2), deduced`, and Ann's gift may be lost |
| `gift,arrived,from / crib,2027-01-02,Ann; Micheal` | `from / Ann; Michael` | `Ann, Micheal and Michael: crib (row 2), deduced` |
| `gift,arrived,not from / crib,2027-01-02,Micheal` | `from / Michael` | `Michael: crib (row 2), deduced`, though he said no |

Spelling matters, so those reports may stand, but each should come with a warning. README.md promises one for "a word that's nearly the same in both lists", and `Etsi` and `Michal` do get one. For these three, nothing is written to standard error.

**2. Choosing the question takes up to minutes when guests sent two gifts each and one hasn't come.**

    { echo gift,arrived; seq -f 'gift %g,2027-01-02' 99; } > parcels.csv
    { echo from; seq -f 'Guest %g' 50; seq -f 'Guest %g' 50; } > promises.csv

README.md says that 100 gifts take "well under a second". This took 14 to 18 s, where 98 or 100 parcels took 0.5 s. If each guest promised a book and one other gift, and 50 books and 49 toys came, it took 10 s.

    { echo gift,arrived,shop; for s in Etsy Amazon Target; do seq -f "gift %g,2027-01-02,$s" 99; done; } > parcels.csv
    { echo from,shop; for s in Etsy Amazon Target; do for i in 1 2; do seq -f "$s guest %g,$s" 50; done; done; } > promises.csv

README.md says that 300 gifts can take ten seconds. This took 122 s, against 0.03 s with `--by-guest`.

### For the owner to decide
These aren't ruled out by SPEC.md, README.md or NOTES.md, but each could hurt a user, and none gets a warning.
1. **Should slack allow an early arrival?** This is the open question in NOTES.md. Ann said 2026-12-14 and Bob gave no date. With `--slack 3`, a rattle that was postmarked the 11th and came on the 13th is deduced to be Bob's, and Ann's gift may be lost. That's the harm that the ticket set out to end.
2. **Should a short row be refused?** Under `from,category,shop`, the row `Ann, Bob` makes Bob a category, and Ann is thanked alone. README.md names that gap for commas. It's likelier in a file that's separated by semicolons, where `Ann; Bob`, written as README.md shows it, does the same.
3. **Should a date that's a year out get a warning?** Ann said 2026-12-28 and Bob gave no date. An arrival typed as 2026-01-04 for 2027-01-04 is deduced to be Bob's. A postmark that's a year early does the same, and so does a promise that's a year late, which also stays under "Too soon to worry".
4. **Should more words count as blank?** With `N` under `group` for Ann, Bob and Cy, all three are thanked for one crib. `NA`, `TBD` or `don't know` as a guest's shop rules them out, and their parcel is deduced to be another guest's.
5. **Should a group that's split in other ways get a warning?** `car seat` and `carseat` are two gifts, as are the rows `Ann; Bob` and `Ann; Bob; Cy`. The spare promise then gets its guests thanked for an unrelated parcel.
6. **Should ditto marks be refused?** In a file that's typed by hand, `bib,2027-01-02," / fox,2027-01-02,"` is valid CSV for one row, so the fox is left out of the report.
7. **Is the limit of 5,000 answers acceptable?** With 33 parcels and no clues, ten of them Gran's and two Bob's, it asks Bob, which settles two. Asking Gran would settle ten.

## 2027-01-08, a second review, at a7bb36f
Three more bugs were found, and again none is in the deduction itself. The code hasn't changed since the first review, so its bugs and questions are still open. As above, ` / ` separates rows, and today is 2027-01-07.

### What I tried
- About 8,000 random showers of 8 to 40 gifts, each followed through the built program for ten weeks, with true answers and thanks written in while parcels were still coming. Each week, the senders, the choices and the total of missing gifts agreed with a separate model, and shuffling the rows changed no sender or choice. Each question settled what it said, and no round left a choice. In the end, every sender had been thanked once, and nobody else had.
- Asking a guest whom the program doesn't consider, answers that don't fit the lists, and a promise that's added after an answer.
- Capitals and accents in German, Greek, French, Spanish and Turkish, plurals, nicknames, and row numbers after blank lines and cells of several lines.
- Today's date under 13 settings of `TZ`, other ways to write dates and options, odd file names, and the two lists swapped.
- 1,000 gifts with four names on each card, which took 3 to 5 s with `--by-guest`.

### Bugs
**1. A common plural, or a name without its accents, gets no warning, so the wrong guest is thanked, or one guest twice.**

| Parcels | Promises | What it prints |
|-|-|-|
| `gift,arrived,category / sundress,2027-01-02,dress` | `from,category / Ann,dresses / Bob,` | `Bob: sundress (row 2), deduced`, and Ann's gift may be lost |
| `gift,arrived,category / bow,2027-01-02,accessory` | `from,category / Ann,accessories / Bob,` | `Bob: bow (row 2), deduced`, and Ann's gift may be lost |
| `gift,arrived,from / crib,2027-01-02,Ann; Jose Garcia` | `from / Ann; José García` | `Ann, Jose Garcia and José García: crib (row 2), deduced` |

Each should come with a warning, which README.md promises for "a word that's nearly the same in both lists, such as `book` and `books`". Nothing is written to standard error. The first review's bug 1 breaks the same promise, but no letters are swapped here.

**2. A guest who's in all of a parcel's choices is never asked about it, even when that's the most useful question.**

| Parcels | Promises | What it asks |
|-|-|-|
| `gift,arrived / crib,2027-01-02 / pram,2027-01-02 / swing,2027-01-02` | `from / Gran; Ann / Gran; Bob / Gran; Cy` | Ann, whose answer settles one gift |
| `gift,arrived,from / crib,2027-01-02,Gran` | The same | Ann, whose no settles nothing |

It should ask Gran. The question is "alone or with others?", and a yes is written in with all of the parcel's senders. So any answer of hers that fits the lists settles every parcel. NOTES.md and README.md both say that the question goes to the guest whose least helpful answer settles the most. Add a promise from `Di` to the first case, and the program does ask Gran, and says that her answer "adds at least 3 gifts".

This may have been meant, since a test is called "it doesn't ask a guest who's sure to have shared in the parcel". But that loses nothing in the test's own case, and SPEC.md, README.md and NOTES.md make no such exception.

**3. A Turkish name in capitals is another guest, so one guest is thanked twice.**

With the parcels `gift,arrived,from / crib,2027-01-02,YILDIZ; Ann` and the promises `from / Yıldız; Ann`, it prints `YILDIZ, Ann and Yıldız: crib (row 2), deduced`, with no warning. It should print `Yıldız and Ann: crib (row 2)`, since `YILDIZ` is that name in capitals, and README.md says that capitals don't matter. `İpek` and `ipek` are two guests too.

### For the owner to decide
These are numbered on from the first review's. None gets a warning.

8. **Should the report say how to write "I sent it alone"?** The promises are `Ann; Bob` and `Cy`, and Ann is asked about a bib, which she sent as an extra by herself. The report says to put all of its senders under `from`. With `Ann` there, it prints `Ann and Bob: bib (row 2), deduced`, and their real gift is no longer under "May be lost". Only README.md says to put Bob under `not from`.
9. **Should every no be written down?** Ann has one promise, and says yes to a rattle and no to a fox. The report only asks for the yes to be written. If the host later adds a second promise from her, with no details, the fox is deduced to be hers.
10. **Should a line break in a cell separate names?** `Aunt Rosa`, typed on two lines of one cell, is thanked as "Aunt and Rosa". That's deliberate in the code, but README.md, NOTES.md and `--help` don't mention it.
11. **Should a repeated row get a warning?** With `Ann,toy` listed twice, and her card on a rattle, a stranger's fox is deduced to be hers too. A group's repeated row does get one. Likewise, if Ann's rattle is listed again without its card, Bob is thanked for it, and his own gift isn't listed as missing.
12. **Should more pairs of names get a warning?** The only promise is from `Gran`. If her quilt's card says `Grandma`, or a fox has `Grandma` under `not from`, the fox is deduced to be Gran's. And with `Zoë` on one of a group's rows and `Zoe` on another, both are thanked.
13. **Should "Ask next" move on from a lost gift?** Ann's book and Bob's toy may be lost, and nothing explains a bib. It only asks Ann whether hers was mailed, even with `--by-guest`. There's nowhere to write her yes, so the other two questions wait until her gift comes or her row is changed.
