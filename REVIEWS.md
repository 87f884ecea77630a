# Reviews

## 2027-01-09, at f42e608

I found four bugs, all in what's printed, and no break of the spec's three rules or the ticket's two.

**What I tried,** in Chromium:

- 252 random families of two to eight children, with wishes, conflicts and breaks in free time,
  against a separate model. The passes, jobs and adults agreed with it, and each plan covered as
  much as any could. So did the groups, daily lists and total of the 127 that printed. Each of the
  75 suggestions that I pressed left fewer jobs open.
- Eight children with up to 20 adults. The Pickups step opened in about 0.1 s at worst.
- Double clicks and taps, changing earlier entries by keyboard, Undo and Redo, getting a form back
  after Start over, two tabs making a chain, a saved form cut short, and a killed browser.
- Five time zones, names in other scripts, markup in a name, and a full form printed to an A4 PDF.

### Bugs, worst first

Unless it says otherwise, the week is March 8, 2027. Mia was born on June 1, 2018, has a yes to the
first four questions, and is booked for Monday morning. One adult is approved and free all week.

1. **A phone number prints with its groups of digits in reverse order,** if the name before it is in
   Hebrew or Arabic, or the digits are Arabic.
   - Input: an adult named `דנה כהן` with the phone `+972 50 123 4567`, or `أحمد حسن` with
     `07700 900105`, or `Ana` with `٠٥٠ ١٢٣ ٤٥٦٧`.
   - Right answer: the number as it's dialed, since it's how the club reaches that adult. The form
     asks for the name "as on their ID", and README.md allows digits of any script.
   - What it did: it said "Ready to print". From left to right, the registration's "May go with" has
     `4567 123 50 972+`, `900105 07700` and the Arabic digits for `4567 123 050`. With both of the
     first two on a form, "If you're held up, call…" on the daily lists is reversed too. It shows
     only in what's drawn: the page's text has the right order.
2. **The registration can print a date of birth that nobody entered.**
   - Input: with Mia's date filled in, click its month and type `0931`, a slip for September 30, so
     that the field shows 09/31/2018. Go to Print.
   - Right answer: the printing is held up, as it is when an impossible date is typed into an empty
     field, or at least the last date that the parent entered stands.
   - What it did: it said "Ready to print", and printed "Born September 3, 2018", which is what the
     field held halfway through the typing. A notice does call the field invalid, but doesn't say
     that another date was saved.
3. **With a granted wish, the sheet gives the wrong reason for a child's group.** The last change's
   closing note mentions this wording.
   - Input: Mia also has a no to parallel skis and a yes to red runs. She chooses Leo, an Otter.
   - Right answer: she's an Otter because of her wish, and stays one however the conflict is
     settled. Her answers alone would make her a Fox until then.
   - What it did: the registration has her in the Otters, "In the easier group until the answers are
     settled", which tells the club that she's there for now, and for doubt about her skill. Her
     pass says "Easier group until settled". I settled it each way, and she stayed an Otter.
4. **A very long word in an adult's name overprints the registration's table.**
   - Input: the adult is `Ana Wolfeschlegelsteinhausenbergerdorff`, and a child has both lessons
     and no lunch club. Print on A4. Words of 23 letters still fit.
   - Right answer: the name wraps in its cell, as it does on a narrow screen.
   - What it did: the name runs over the next column's times and names, and is cut off at the
     page's edge in the last column.

### For the owner to decide

README.md names each of these. I tried them, and each could hurt a family.

- **Start over and then a reload lose the whole form.** It takes one click, with no question first,
  and after the reload there's no Undo and no copy.
- **A killed browser loses the latest entries, and says nothing.** I typed an allergy, and killed
  Chromium three seconds later. The form came back with the child and without the allergy.
- **A walk between stops over 45 minutes apart can fall in busy time.** Ana is busy 12:00–13:15. She
  collects a Chick at the Snow Garden at 11:45, and brings Mia to the Larch Chair at 13:30. That's
  an 18-minute walk and 15 free minutes before the drop-off. The form prints, and her list gives no
  walk.
- **Any six digits pass as a phone number.** `room 214, 8:00-17:00` prints as the only contact.
