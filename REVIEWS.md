# Reviews

Bugs 1 and 3 of the first review, and 1, 2 and 3 of the second, have been fixed. The rest stand.

## 2027-01-09, at f42e608

I found four bugs, all in what's printed, and no break of the spec's three rules or the ticket's two.

**What I tried,** in Chromium:

- 252 random families of two to eight children, with wishes, conflicts and breaks in free time,
  against a separate model. The passes, jobs and adults agreed with it, and each plan covered as
  much as any could. So did the groups, daily lists and total of the 127 that printed. Each of the
  75 suggestions that I pressed left fewer jobs open.
- Eight children with up to 20 adults. The Pickups step opened in about 0.1 s at worst.
- Double clicks and taps, changing earlier entries by keyboard, Undo and Redo, getting a form back
  after Start over, two tabs making a chain, a saved form cut short, and a killed browser.
- Five time zones, names in other scripts, markup in a name, and a full form printed to an A4 PDF.

### Bugs, worst first

Unless it says otherwise, the week is March 8, 2027. Mia was born on June 1, 2018, has a yes to the
first four questions, and is booked for Monday morning. One adult is approved and free all week.

1. **A phone number prints with its groups of digits in reverse order,** if the name before it is in
   Hebrew or Arabic, or the digits are Arabic.
   - Input: an adult named `דנה כהן` with the phone `+972 50 123 4567`, or `أحمد حسن` with
     `07700 900105`, or `Ana` with `٠٥٠ ١٢٣ ٤٥٦٧`.
   - Right answer: the number as it's dialed, since it's how the club reaches that adult. The form
     asks for the name "as on their ID", and README.md allows digits of any script.
   - What it did: it said "Ready to print". From left to right, the registration's "May go with" has
     `4567 123 50 972+`, `900105 07700` and the Arabic digits for `4567 123 050`. With both of the
     first two on a form, "If you're held up, call…" on the daily lists is reversed too. It shows
     only in what's drawn: the page's text has the right order.
2. **The registration can print a date of birth that nobody entered.**
   - Input: with Mia's date filled in, click its month and type `0931`, a slip for September 30, so
     that the field shows 09/31/2018. Go to Print.
   - Right answer: the printing is held up, as it is when an impossible date is typed into an empty
     field, or at least the last date that the parent entered stands.
   - What it did: it said "Ready to print", and printed "Born September 3, 2018", which is what the
     field held halfway through the typing. A notice does call the field invalid, but doesn't say
     that another date was saved.
3. **With a granted wish, the sheet gives the wrong reason for a child's group.** The last change's
   closing note mentions this wording.
   - Input: Mia also has a no to parallel skis and a yes to red runs. She chooses Leo, an Otter.
   - Right answer: she's an Otter because of her wish, and stays one however the conflict is
     settled. Her answers alone would make her a Fox until then.
   - What it did: the registration has her in the Otters, "In the easier group until the answers are
     settled", which tells the club that she's there for now, and for doubt about her skill. Her
     pass says "Easier group until settled". I settled it each way, and she stayed an Otter.
4. **A very long word in an adult's name overprints the registration's table.**
   - Input: the adult is `Ana Wolfeschlegelsteinhausenbergerdorff`, and a child has both lessons
     and no lunch club. Print on A4. Words of 23 letters still fit.
   - Right answer: the name wraps in its cell, as it does on a narrow screen.
   - What it did: the name runs over the next column's times and names, and is cut off at the
     page's edge in the last column.

### For the owner to decide

README.md names each of these. I tried them, and each could hurt a family.

- **Start over and then a reload lose the whole form.** It takes one click, with no question first,
  and after the reload there's no Undo and no copy.
- **A killed browser loses the latest entries, and says nothing.** I typed an allergy, and killed
  Chromium three seconds later. The form came back with the child and without the allergy.
- **A walk between stops over 45 minutes apart can fall in busy time.** Ana is busy 12:00–13:15. She
  collects a Chick at the Snow Garden at 11:45, and brings Mia to the Larch Chair at 13:30. That's
  an 18-minute walk and 15 free minutes before the drop-off. The form prints, and her list gives no
  walk.
- **Any six digits pass as a phone number.** `room 214, 8:00-17:00` prints as the only contact.

## 2027-01-09, a second look, at b5320cb

The code is as it was for the review above, so its four bugs still stand. I looked where it didn't,
and found five more. None is in the placing or the planning.

**What I tried,** on the released page in Chromium, with touch and high contrast emulated:

- 2,510 random presses at widths of 320 to 1280 pixels, with Undo and Redo among them. Nothing
  panicked, and all 416 times that I compared the screen with a freshly opened one, they agreed.
- Swiping to scroll, dragging the sliders and the adults' order, and using the sliders and the Ski
  with menu by keyboard. Japanese input, pasting two lines, and correcting or clearing a date.
- Going Back to the form after another tab changed it, with and without the browser's page cache.
  Full storage, and a form saved before drop-offs. Nothing was lost without a notice.
- Printing from a phone's screen in dark mode with notices showing, on A4 and A5. Six locales.
- Days that begin or end with lunch club, the rehearsal's words, and names that look alike.

### Bugs, worst first

The family is the one above: Mia is a Fox with Monday morning, in the week of March 8, 2027.

1. **Scrolling on a phone can change when an adult is free, and the sheets then send them.**
   - Input: Ana is free 8:00–11:00, and Ben, who is asked second, all day. Both are approved, so Ben
     collects Mia at 12:00. On the Adults step at 390 pixels, swipe straight up to scroll, with the
     finger coming down on the line of Ana's slider, near its right end and well clear of a thumb.
   - Right answer: the page scrolls, and nothing that was entered changes. The slider spans the
     card, so an ordinary swipe can begin on it.
   - What it did: it saved Ana as free 8:00–15:45, and the same swipe scrolled her hours out of
     sight. There was no notice. It said "Ready to print", with the 12:00 pickup on Ana's list, when
     she's busy, and none on Ben's. Undo mends it, if the parent notices.
2. **The registration gives only the wrong place for a day that begins with lunch club,** if the
   drop-off isn't planned. Every form that was saved before drop-offs has that setting.
   - Input: Mia has Monday's lunch club and afternoon lesson, and her drop-off is Not planned.
   - Right answer: a sheet says that she's due at the Clubhouse at 12:00, since the family has to
     get her there. With a planned drop-off, the daily list does say so.
   - What it did: it printed "Foxes, at the Larch Chair" and "12:00–13:30 → lesson". That's a
     16-minute walk from the Clubhouse, which no sheet names. Nor does her pass or the Sessions step
     say where lunch club meets. It shows only in the rehearsal, once that's moved to lunchtime.
3. **In high contrast mode, the chosen answers and an adult's free days can't be seen.**
   - Input: turn on forced colors, as a Windows contrast theme does. Answer Mia's questions, and
     make Ana free on Monday and Friday only.
   - Right answer: what's chosen looks different, as it does for approvals and sessions.
   - What it did: Yes, No and Not sure are drawn alike in all six rows, and so are Mon to Fri. Each
     press on a day turns it on or off unseen, and the plan goes by it.
4. **Two adults can have the same name,** which README.md rules out "whatever its capitals and
   spacing".
   - Input: `Ana O’Brien`, with the curly apostrophe that many phones type, is approved for Mia.
     `Ana O'Brien`, with a straight one, isn't. Or `Ayşe Yılmaz` and `AYŞE YILMAZ`, which is that
     name in capitals, or `Νίκος` and `ΝΙΚΟΣ`, or `山田 花子` and `山田花子`.
   - Right answer: the printing is held up, as it is for `Weiß` and `WEISS`. The staff go by the
     name, and only one of the two may have the child.
   - What it did: it said "Ready to print" for each pair.
5. **A button that settles a conflict runs off a small phone's screen.**
   - Input: at 320 pixels, press Try an example family, and scroll to Juno's query.
   - Right answer: its words wrap inside the box.
   - What it did: "Can’t ski a blue run with parallel skis yet" sticks out of the card and is cut
     off, and the page scrolls 20 pixels sideways. It can still be pressed.

### For the owner to decide

- **The rehearsal shows children with an adult who is busy.** Take the case above in which Ana is
  busy 12:00–13:15. At 12:30 it says of both children that they're "at the Snow Garden with Ana".
  README.md leaves that time to the family, but a parent could read this as its being covered.
- **A daily list's later pages don't say whose they are.** With three children out for lunch all
  week, Ana's list takes three A4 pages, and only the first has her name or the week. Everyone's
  lists print as one stack, so a page could go to the wrong adult.
