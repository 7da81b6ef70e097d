# Reviews

## 2027-01-09, of 26e52fe

**No bug found.** There are some things for the owner to decide, below.

### What I tried
- 2,500 random files of ranges, exact figures, floors and ceilings, with many ties, and pay from 1 to
  a trillion. A separate script checked the medians and quartiles against the ads' limits, their
  order, the "beats" figures and the peaks in the SVG, and that `--quartiles` changes no ridge's
  shape. Nothing panicked. It found only the effects of rounding in item 6.
- 70 odd wordings of pay. Names such as C++ and C#, accents, control characters and markup. A
  byte-order mark, CRLF, stray quotes, a file cut short, the same file twice, and the program's table
  as its input.
- `--out` onto the ads by name, by both kinds of link and through a pipe. Each was refused.
- Eight files of 100,000 ads, in 40 to 20,000 roles. Two pictures, in Chromium.

### For the owner to decide
Each follows README.md or NOTES.md, but could hurt a user. Rows are `min,max,per` for one role, unless
they say otherwise.

1. **One mistyped ad can set a quartile, with no warning.** Take `50k,60k`, `52k,62k`, `55k,65k`,
   `54k,64k`, `70k,` and `75k,`, all yearly. The upper quartile is undetermined. Add
   `50000,60000,hour`, and it's "about 112,000,000", because both floors follow that one ad. Add
   `50000,999999,year` in its place, and it's "about 166,000". The table shows no limits beside a
   quartile, as it does for a median. This bears on the second open question in NOTES.md. Also, the
   bound of 5,000,000 a year only guards worded pay that has a sign or a code.
2. **Filtering the ads into their own file destroys them.**
   `grep -e ^role -e nurse ads.csv | tmp/main --out ads.csv` exits with 0, and ads.csv is then an SVG.
3. **Ads with no ceiling can be all but closed by the others.** With `60k,70k`, `50k,200k` and `50k,`,
   the upper quartile is "about 68,000" and an offer of 80k "beats 99%", though two of the three ads
   allow far more. The offer has its limits beside it (33% to 100%), and the quartile has none.
4. **Some wordings are misread without a warning.** "80-100,000 a year" is 80 to 100,000. "401k" is
   exactly 401,000. "$60,000+ commission" is exactly 60,000, though it may mean a floor. "$15.000
   hourly" is fifteen an hour, and "$20,000" is yearly even if it meant a month.
5. **A stand-in for an employer counts as a name.** Two ads from "Confidential", or from "-", with
   the same role, place and pay are one ad and a reposting. With a blank employer, both would count.
6. **Rounding can make the figures look wrong, by up to 0.5%.** A role with `100k,100.8k,year` is
   listed as "about 100,000" above one with `48.25,48.25,hour`, which is "100,360". With the hourly
   ads `15,15`, `28.50,` and `31,31`, the upper quartile is "about 64,500", though the highest ceiling
   is 64,480.
7. **A large file of floors is slow.** 100,000 ads in 40 roles, 95% of them floors, took 54 s. With
   one ad in 500 mistyped, such as yearly pay given as hourly, they took 118 s. With 15% floors and
   no mistakes, they took 3.5 s.
