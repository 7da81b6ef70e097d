# Reviews

## 2027-01-09, of 26e52fe

**No bug found.** There are some things for the owner to decide, below.

### What I tried
- 2,500 random files of ranges, exact figures, floors and ceilings, with many ties, and pay from 1 to
  a trillion. A separate script checked the medians and quartiles against the ads' limits, their
  order, the "beats" figures and the peaks in the SVG, and that `--quartiles` changes no ridge's
  shape. Nothing panicked. It found only the effects of rounding in item 6.
- 70 odd wordings of pay. Names such as C++ and C#, accents, control characters and markup. A
  byte-order mark, CRLF, stray quotes, a file cut short, the same file twice, and the program's table
  as its input.
- `--out` onto the ads by name, by both kinds of link and through a pipe. Each was refused.
- Eight files of 100,000 ads, in 40 to 20,000 roles. Two pictures, in Chromium.

### For the owner to decide
Each follows README.md or NOTES.md, but could hurt a user. Rows are `min,max,per` for one role, unless
they say otherwise.

1. **One mistyped ad can set a quartile, with no warning.** Take `50k,60k`, `52k,62k`, `55k,65k`,
   `54k,64k`, `70k,` and `75k,`, all yearly. The upper quartile is undetermined. Add
   `50000,60000,hour`, and it's "about 112,000,000", because both floors follow that one ad. Add
   `50000,999999,year` in its place, and it's "about 166,000". The table shows no limits beside a
   quartile, as it does for a median. This bears on the second open question in NOTES.md. Also, the
   bound of 5,000,000 a year only guards worded pay that has a sign or a code.
2. **Filtering the ads into their own file destroys them.**
   `grep -e ^role -e nurse ads.csv | tmp/main --out ads.csv` exits with 0, and ads.csv is then an SVG.
3. **Ads with no ceiling can be all but closed by the others.** With `60k,70k`, `50k,200k` and `50k,`,
   the upper quartile is "about 68,000" and an offer of 80k "beats 99%", though two of the three ads
   allow far more. The offer has its limits beside it (33% to 100%), and the quartile has none.
4. **Some wordings are misread without a warning.** "80-100,000 a year" is 80 to 100,000. "401k" is
   exactly 401,000. "$60,000+ commission" is exactly 60,000, though it may mean a floor. "$15.000
   hourly" is fifteen an hour, and "$20,000" is yearly even if it meant a month.
5. **A stand-in for an employer counts as a name.** Two ads from "Confidential", or from "-", with
   the same role, place and pay are one ad and a reposting. With a blank employer, both would count.
6. **Rounding can make the figures look wrong, by up to 0.5%.** A role with `100k,100.8k,year` is
   listed as "about 100,000" above one with `48.25,48.25,hour`, which is "100,360". With the hourly
   ads `15,15`, `28.50,` and `31,31`, the upper quartile is "about 64,500", though the highest ceiling
   is 64,480.
7. **A large file of floors is slow.** 100,000 ads in 40 roles, 95% of them floors, took 54 s. With
   one ad in 500 mistyped, such as yearly pay given as hourly, they took 118 s. With 15% floors and
   no mistakes, they took 3.5 s.

## 2027-01-09, of 02af6d3

**One small bug found,** in Turkish names. I looked where the review above didn't, and its seven
things to decide still stand. Five more follow, numbered on from them.

### What I tried
- Seven sets of 3,000 ads made from known salaries. With bands that hold the salary, the median came
  within 1% and the quartiles within 3%. With 30% of the ads as floors or ceilings set 10% from the
  salary, they were up to 10% too high or too low, since such ads follow the others.
- 3,000 random roles with their ads shuffled, repeated seven times, scaled by up to a million, and with
  one ad raised. Shuffling and repeating changed nothing, and scaling moved no median or quartile by
  over 3%.
- 90,000 worded ads made from known figures, under three settings of `--hours` and `--weeks`. Every one
  was read right.
- The median's line in 1,500 pictures, the ridges' areas in five, and three pictures in Chromium.
  Titles and names with characters that XML forbids. Names in capitals, in four languages.
- Joined files, UTF-16, CR alone, blank lines, cells of several lines and one of 18 MB, 16 odd amounts
  and 21 odd options. A full disk, a save that fails midway, a named pipe and broken links. No run
  panicked, and the failed save left the old file whole.
- Seven files of 100,000 ads, in 1 to about 60,000 roles. They took 2 to 47 s, and at most 435 MB.

### Bugs
1. **A Turkish name in capitals is taken for another name, so a reposting counts twice.** With
   `--table`:

       role,employer,min,max,per
       Mühendis,Arçelik,900k,900k,year
       Mühendis,ARÇELİK,900k,900k,year
       Mühendis,Vestel,600k,600k,year
       Mühendis,Beko,700k,700k,year

   The right answer is 3 ads, 1 reposting and a median of exactly 700,000. ARÇELİK is Arçelik in
   capitals, and NOTES.md says that names match whatever their case, and that an ad posted again counts
   once. The program gave 4 ads, 0 repostings and an undetermined median of 700,000 to 900,000, with no
   warning. Roles split too: `Mühendis` and `MÜHENDİS` get a row each, as do `Satış` and `SATIŞ`.
   German, Greek and Russian capitals matched.

### For the owner to decide
Rows are `min,max,per` for one role, unless they say otherwise.

8. **One exact ad can pull many wide ones to itself.** Ten ads for `60k,150k,year` have a median of
   "about 94,900" and an upper quartile of "about 112,000". Add one for exactly 65k, and those are
   "about 69,500" and "about 77,700". An offer of 75k goes from beating 15% to beating 69%. Every ad
   still has the same weight, and this is the sharing that SPEC.md asks for, but someone who bargains
   with the quartile would ask for far less. README.md warns of this only for open-ended ads.
9. **With `--pay`, joined files can lose ads.** The second file's headings count as an ad with no pay,
   and the run goes on. If its columns are in another order, its ads are misread:

       role,employer,salary
       Nurse,Alder,80k
       role,salary,employer
       Nurse,90k,Birch
       Nurse,95k,Cedar

   This gives a median of exactly 80,000 and "3 ads with no pay", and nothing on standard error.
   Without `--pay`, a second line of headings stops the run.
10. **A `min` of 1 that stands for "no floor" is taken at its word, and is slow.** `1,80000,year` and
    `1,90000,year` have quartiles of "about 139" and "about 4,430", and an offer of 20k "beats 93%".
    A role with only such an ad takes 0.1 s, so 1,000 of them took 114 s.
11. **A ridge can hide another's median line.** Role A is `80k,90k`, and role B is `100k,110k`,
    `80k,100k`, `65k,85k`, `110k,140k` and `65k,75k`, all yearly. B's median is about 90,100, but its
    line is wholly covered, and the only line across its ridge is A's, at 84,900. A line was wholly
    hidden in 116 of the 1,500 pictures. A hidden quartile is dotted, and a hidden median isn't.
12. **Small differences in punctuation make a new name.** The same ad from `Wendy's` and `Wendy’s`
    counts twice. `UX/UI` and `UX / UI` are two roles, though NOTES.md's "whatever their case and
    spacing" could be read as joining them.
