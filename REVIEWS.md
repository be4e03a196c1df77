# Reviews

## 8 January 2027, at 80e208a

I read the rules and the views, and then tried:

- Some 500 made-up papers against their known losses, each alone and with four kinds of library list, and some 970 with slips in the copies or the list. None panicked.
- Odd but ordinary lines to paste, and the limits that README.md names.
- On the page: marks, Undo and Redo, a download opened over its own shelf, a reload, full storage (it warns), and the notice on a phone.
- 1,734 weeklies with a library's list of 5,200, numbered in five ways. Each whole try took 10 to 15 s.

I found four bugs, and saw each on the page. In the inputs below, `;` separates lines.

### Bugs, worst first

**1. A "Likely" issue that's lost beside a pause gets a wrong date, given as if it were sure.**

- Input: a school-year monthly, with No. 1 in September and No. 10 in June. Paste Vols. 1 to 5, from `Sep 1950, 1, 1` to `Jun 1955, 5, 10`, without `Jun 1953, 3, 10`.
- Right: Vol. 3, No. 10 is wanted for June 1953, or as between May and September 1953. It follows May's No. 9, every other No. 10 is June's, and the paper never came out in July. A lost Vol. 3, No. 1, across the same summer break, does get "Between".
- Seen: the Wanted tab and the notice say "July 1953", and "Found it" fills that in. September 1952 to June 1953 is "100% complete". Marking July and August 1953 as "Nothing was printed", which is true, takes the lost issue off the list, and the whole run is then "100% complete".
- Also: with whole monthly Vols. 1 to 3 (1937 to 1939) and Vols. 5 and 6 (1947 and 1948), the notice asks for `Vol. 4, Nos. 1 to 12: July 1940 to June 1946`. No cover supports either date, and nothing says that they're guesses.

**2. An issue number with a thousands comma is shelved as No. 1.** A weekly whose numbers run on passes 1,000 in twenty years.

- Input: `7 January 1950 Vol. 20 No. 1,021; 14 January 1950 Vol. 20 No. 1,022; 28 January 1950 Vol. 20 No. 1,024; 4 February 1950 Vol. 20 No. 1,025`.
- Right: the numbers show as entered, as SPEC.md says, and No. 1023 is wanted, as it is without the commas. Or else the lines are refused, as they are with tabs between their cells.
- Seen: all four are shelved as "Vol. 20, No. 1", with the other figures as a note. The page says "100% complete", wants nothing, and reports that a number is used twice. `14 March 1950, 1,024` is read as Vol. 1, No. 024.

**3. A winter cover in the shelf's first year can drop out of the whole run, so a record can lower the count.** It takes a shelf that begins with a January issue and the winter cover numbered after it.

- Input: own `Winter 1950-51, 1, 2; March 1951, 1, 3; April 1951, 1, 4; May 1951, 1, 5`, which shows "4 of 4". Then record `January 1951, 1, 1` as known to exist.
- Right: "4 of 5". README.md says that no record changes how many issues the whole run holds, or hides a copy.
- Seen: "3 of 4" and "Copies 3". The winter's spine is still drawn, but the whole run is now just 1951, and From doesn't offer 1950. Owning all five gives "4 of 4".
- Also: own January, and record the winter as known. The Records tab calls it "Wanted", but the page goes from "4 of 5" to "100% complete", and the wanted list is empty.

**4. A choice of "3/4/1923 means" sticks to every later paste, until a reload.**

- Input: paste `1/2/1949, 1, 1` as known to exist, choose "March 4", and shelve it. Open the box again, and paste the copies `7/1/1950, 2, 1; 14/1/1950, 2, 2; 21/1/1950, 2, 3; 28/1/1950, 2, 4; 4/2/1950, 2, 5`.
- Right: five weekly copies, from 7 January to 4 February. README.md says that a paste goes the other way if more of its dates can be read so. After a reload, it does.
- Seen: three good lines are refused, and "Shelve 2 copies" offers the others as 1 July and 2 April 1950. The box does still show "March 4".

### For the owner to decide

README.md names or allows these, and you've accepted many of its limits already. I tried each, and each could mislead a volunteer.

Losses that show as "100% complete":

- Monthly Vol. 1, Nos. 1 to 9 (1950) and Vol. 3, Nos. 10 to 12 (1952) show a two-year pause. None of Vol. 2 is wanted.
- Without volumes, whole 1950 and 1952, each numbered 1 to 12, show 1951 as a pause.
- Three Decembers in a row that are lost show as pauses.
- With May's No. 5 lost and June misprinted as No. 5, May shows as a pause.
- Among Vols. 1 to 4, a December of Vol. 2 that's misprinted as No. 21 also hides the loss of Vol. 3, Nos. 11 and 12. README.md says only that the misprint isn't corrected.
- A new series' only copy, `May 1970, 1, 5`, fills the hole for the old series' May 1949. It is flagged.

Records:

- Without volumes, if we own October 1952, No. 10 and then November 1953, No. 11, a library's list of all the issues between is set aside.
- Two wrong years in a row in a library's list can pass for a series. The notice then asked for `Vol. 3, Nos. 13 to 17`, all of which we own.
- A library's line whose number is one too low or high can put that number on the notice twice, with two dates, and leave the real one off.

Others:

- A sheet with the columns Year, Month, Day, Volume and Issue has its heading refused, but its rows are taken. `1923, March, 14, 1, 5` is read as March 1923, Vol. 14, No. 1. Only the preview shows it.
- `Dec 2050` for the newest copy's `Dec 1950` shows a pause of 100 years, and isn't flagged.
- A weekly's known issue that gives only its month comes first in that month's part of the wanted list. So the notice reads No. 6, No. 5, No. 7, No. 8, where one line would do.

## 8 January 2027, a second look, at 39edf7b

The code hasn't changed since the review above, so its bugs stand, and I don't repeat them. I looked where it didn't:

- Made-up papers of 13 kinds, with volumes from half a year to eight years long, against losses from none to 70%. Also quarterlies that begin in each season, with each way of writing a winter.
- Some 3,000 ghosts shelved as "Found it" would fill them in, and 30,000 jumbles of copies and known issues. None panicked.
- Some 115 more ways to write a line, and one issue entered twice in different words.
- On the built page: files in other encodings (refused, with a reason), two files in a row, two tabs editing one copy, a damaged save (it warns), a double click, the arrow keys, the slider and the pickers. A notice of 334 lines printed on five sheets. A century of 4,894 weeklies took about 2 s to shelve, and 1 s to change.

I found six more bugs, and saw each on the page. In the inputs, `;` separates lines.

### Bugs, worst first

**5. Where a volume lasts more than a year, losing its first year hides the loss.** Nothing in SPEC.md or README.md limits a volume to a year.

- Input: a quarterly with eight numbers to a volume. Paste Vols. 1 to 5, from `Spring 1950, 1, 1; Summer 1950, 1, 2` to `Winter 1959, 5, 8`, without 1954's four, which are Vol. 3, Nos. 1 to 4.
- Right: those four are wanted, and it's "36 of 40". The dates skip four seasons, the numbers skip four, and every other volume begins at No. 1. With only Nos. 1 to 3 lost, the page does want them.
- Seen: "100% complete", and nothing wanted. It says "The numbering goes back" from Vol. 2, No. 8 to Vol. 3, No. 5, and "No number is skipped". A monthly with 24 to a volume does the same without Vol. 3, Nos. 1 to 12.
- Also: without 1953 and 1954, it shows "Paused for 2 years" and "100% complete", with no flag at all, and a library's list of the eight lost issues adds none to the wanted list. README.md wants nothing across such a turn "unless the paper's numbers are seen to begin again, and the dates have room", and both are so here. Without Autumn 1952 to Winter 1954, it wants only "No. 3" and "No. 4" of the ten.

**6. A note that begins with a dash and a figure turns a copy into a combined issue, which hides losses.**

- Input: `Mar 1950 Vol. 1 No. 3; Apr 1950 Vol. 1 No. 4; May 1950 Vol. 1 No. 5 - 8 pages; Sep 1950 Vol. 1 No. 9; Oct 1950 Vol. 1 No. 10`.
- Right: "5 of 8", with Nos. 6 to 8 wanted, as it is with `(8 pages)`. Or else the line is refused, as `May 1950, 1, 5 - 8 pages` is.
- Seen: "100% complete" and "8 of 8", with no flag. May is shelved as No. 5 - 8, with the note "pages". In the same way, `Jan 1950 Vol. 1 No. 1 - 2 copies` fills a lost No. 2.
- Also, the other way round: `Jul 1950 Vol. 1 No. 7 to No. 8` is No. 7 with a note. Between June's No. 6 and September's No. 9, the No. 8 that we own is wanted.

**7. A whole quarterly with no volumes gets false ghosts, if its numbers run across New Year and its winters give one year.**

- Input: three whole school years, `Autumn 1950, 1; Winter 1950, 2; Spring 1951, 3; Summer 1951, 4`, and the same again up to `Summer 1953, 4`.
- Right: "12 of 12", with nothing wanted, as it is with a volume on each line. The numbers go 1 to 4 three times, and README.md says that a year stands in for a blank volume, beginning in the month of the No. 1s.
- Seen: "12 of 13". No. 2 is wanted for Winter 1953, as "Dates and numbers agree", though we own that issue as Winter 1952. The page also reports that Winter 1950 and Winter 1951 use one number twice.
- Also: `Spring 1950, 1; Summer 1950, 2; Autumn 1950, 3; Winter 1951, 4`, and so on to `Winter 1953, 4`, is "75% complete" with no flag. It wants four issues: our first winter, and Spring to Autumn 1953, which come after our newest copy.

**8. Typing a winter into "Nothing was printed" can take the wrong year's issue off the list.**

- Input: a quarterly that opens its year with a winter. Paste Vols. 1 to 3, from `Winter 1950, 1, 1; Spring 1950, 1, 2` to `Autumn 1952, 3, 4`, without Winter 1951 and Winter 1952. The page wants both, by those names. Press "Nothing was printed", and enter `Winter 1951` as the months.
- Right: Winter 1951 leaves the list, and Winter 1952 stays. Or else the form refuses the words, or says how it reads them.
- Seen: Winter 1952 leaves the list, and Winter 1951 stays. The form takes it without a word, and the mark is listed as "December 1951–February 1952".

**9. A second copy of a season cover counts as another issue, if its date is put in other words.**

- Input: all twelve issues of the quarterly in bug 8, and a second copy of `Winter 1951, 2, 1` entered as `Winter 1950-51, 2, 1`.
- Right: "12 of 12", with one spine for the two. They have the same numbers and name the same winter, and SPEC.md says that a duplicate fills nothing extra.
- Seen: "13 of 13", two spines, and "A number is used twice". So it is with `April 1951, 2, 2` beside `Spring 1951, 2, 2`, though `March 1951, 2, 2` is a duplicate.

**10. In a line with only spaces, a date that begins with its year loses its day to the volume.**

- Input: `1950 January 7 1 1; 1950 January 14 1 2; 1950 January 28 1 4; 1950 February 4 1 5`.
- Right: a weekly that wants Vol. 1, No. 3 for 21 January, as it is with commas. Or else the lines are refused, as `1950 May 14 Vol. 1 No. 5` is.
- Seen: the No. 1s of Vols. 7, 14, 28 and 4, "100% complete", and three numbering mistakes. `1950 January 7 No. 101` becomes Vol. 7, No. 101. `Dec-Jan 1961 - 62 1 4` likewise becomes Vol. 62, No. 1.

### For the owner to decide

README.md names or allows these, or you could fairly have wanted them. I tried each, and each could mislead a volunteer.

Losses that show as "100% complete", though with a numbering mistake:

- A new series' first issues are never wanted. After Vol. 3, No. 12 (December 1952), `Apr 1953, 1, 4` gets "No number is skipped", though the dates have room for just Nos. 1 to 3.
- Without volumes, a monthly whose numbers begin in September needs two No. 1s on the shelf. With two whole years but for September 1951, that issue isn't wanted.
- If only the Decembers of Vols. 1 to 10 survive, each one is "A number is used twice", and nothing is wanted.

Others:

- A second file that has no heading is read by the first file's. After a sheet headed `Date,Issue,Note`, the next file's `Jan 1960,11,1` is No. 11 with the note "1".
- A heading that stays in the box above a refused line, such as a sheet's "Total", also rules what's typed there later. Under Date, Issue and Volume, `Mar 1950, 7, 3` is Vol. 3, No. 7. Only the preview shows it.
- `5a` is taken for No. 5. An extra issue with the same month is a duplicate of No. 5, and a library's `May 1950, 1, 5a` is called owned.
- If two tabs edit one copy at once, both versions are saved, so the list has a copy that the boxes don't.
