# Reviews

## 8 January 2027, at 80e208a

I read the rules and the views, and then tried:

- Some 500 made-up papers against their known losses, each alone and with four kinds of library list, and some 970 with slips in the copies or the list. None panicked.
- Odd but ordinary lines to paste, and the limits that README.md names.
- On the page: marks, Undo and Redo, a download opened over its own shelf, a reload, full storage (it warns), and the notice on a phone.
- 1,734 weeklies with a library's list of 5,200, numbered in five ways. Each whole try took 10 to 15 s.

I found four bugs, and saw each on the page. In the inputs below, `;` separates lines.

### Bugs, worst first

**1. A "Likely" issue that's lost beside a pause gets a wrong date, given as if it were sure.**

- Input: a school-year monthly, with No. 1 in September and No. 10 in June. Paste Vols. 1 to 5, from `Sep 1950, 1, 1` to `Jun 1955, 5, 10`, without `Jun 1953, 3, 10`.
- Right: Vol. 3, No. 10 is wanted for June 1953, or as between May and September 1953. It follows May's No. 9, every other No. 10 is June's, and the paper never came out in July. A lost Vol. 3, No. 1, across the same summer break, does get "Between".
- Seen: the Wanted tab and the notice say "July 1953", and "Found it" fills that in. September 1952 to June 1953 is "100% complete". Marking July and August 1953 as "Nothing was printed", which is true, takes the lost issue off the list, and the whole run is then "100% complete".
- Also: with whole monthly Vols. 1 to 3 (1937 to 1939) and Vols. 5 and 6 (1947 and 1948), the notice asks for `Vol. 4, Nos. 1 to 12: July 1940 to June 1946`. No cover supports either date, and nothing says that they're guesses.

**2. An issue number with a thousands comma is shelved as No. 1.** A weekly whose numbers run on passes 1,000 in twenty years.

- Input: `7 January 1950 Vol. 20 No. 1,021; 14 January 1950 Vol. 20 No. 1,022; 28 January 1950 Vol. 20 No. 1,024; 4 February 1950 Vol. 20 No. 1,025`.
- Right: the numbers show as entered, as SPEC.md says, and No. 1023 is wanted, as it is without the commas. Or else the lines are refused, as they are with tabs between their cells.
- Seen: all four are shelved as "Vol. 20, No. 1", with the other figures as a note. The page says "100% complete", wants nothing, and reports that a number is used twice. `14 March 1950, 1,024` is read as Vol. 1, No. 024.

**3. A winter cover in the shelf's first year can drop out of the whole run, so a record can lower the count.** It takes a shelf that begins with a January issue and the winter cover numbered after it.

- Input: own `Winter 1950-51, 1, 2; March 1951, 1, 3; April 1951, 1, 4; May 1951, 1, 5`, which shows "4 of 4". Then record `January 1951, 1, 1` as known to exist.
- Right: "4 of 5". README.md says that no record changes how many issues the whole run holds, or hides a copy.
- Seen: "3 of 4" and "Copies 3". The winter's spine is still drawn, but the whole run is now just 1951, and From doesn't offer 1950. Owning all five gives "4 of 4".
- Also: own January, and record the winter as known. The Records tab calls it "Wanted", but the page goes from "4 of 5" to "100% complete", and the wanted list is empty.

**4. A choice of "3/4/1923 means" sticks to every later paste, until a reload.**

- Input: paste `1/2/1949, 1, 1` as known to exist, choose "March 4", and shelve it. Open the box again, and paste the copies `7/1/1950, 2, 1; 14/1/1950, 2, 2; 21/1/1950, 2, 3; 28/1/1950, 2, 4; 4/2/1950, 2, 5`.
- Right: five weekly copies, from 7 January to 4 February. README.md says that a paste goes the other way if more of its dates can be read so. After a reload, it does.
- Seen: three good lines are refused, and "Shelve 2 copies" offers the others as 1 July and 2 April 1950. The box does still show "March 4".

### For the owner to decide

README.md names or allows these, and you've accepted many of its limits already. I tried each, and each could mislead a volunteer.

Losses that show as "100% complete":

- Monthly Vol. 1, Nos. 1 to 9 (1950) and Vol. 3, Nos. 10 to 12 (1952) show a two-year pause. None of Vol. 2 is wanted.
- Without volumes, whole 1950 and 1952, each numbered 1 to 12, show 1951 as a pause.
- Three Decembers in a row that are lost show as pauses.
- With May's No. 5 lost and June misprinted as No. 5, May shows as a pause.
- Among Vols. 1 to 4, a December of Vol. 2 that's misprinted as No. 21 also hides the loss of Vol. 3, Nos. 11 and 12. README.md says only that the misprint isn't corrected.
- A new series' only copy, `May 1970, 1, 5`, fills the hole for the old series' May 1949. It is flagged.

Records:

- Without volumes, if we own October 1952, No. 10 and then November 1953, No. 11, a library's list of all the issues between is set aside.
- Two wrong years in a row in a library's list can pass for a series. The notice then asked for `Vol. 3, Nos. 13 to 17`, all of which we own.
- A library's line whose number is one too low or high can put that number on the notice twice, with two dates, and leave the real one off.

Others:

- A sheet with the columns Year, Month, Day, Volume and Issue has its heading refused, but its rows are taken. `1923, March, 14, 1, 5` is read as March 1923, Vol. 14, No. 1. Only the preview shows it.
- `Dec 2050` for the newest copy's `Dec 1950` shows a pause of 100 years, and isn't flagged.
- A weekly's known issue that gives only its month comes first in that month's part of the wanted list. So the notice reads No. 6, No. 5, No. 7, No. 8, where one line would do.
