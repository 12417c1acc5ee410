# Reviews

## 2027-01-09, at 2a7e258
I found one small bug, in the layout on a phone. I found no lost data, no panic, and no break of the numbered rules in NOTES.md.

The examples use the four rooms and the people in TICKET.md: Yuki is a parent, Aki an adult and Ken a child.

### What I tried
- **The built server:** twelve presses of "Still wet" at once, a stranger's and a child's calls, times far in the past and future, a kill within the button's 30 minutes, data from two earlier releases, an ADMIN_NAME that's a child's or a demoted parent's, odd names of people and surfaces, and homes of 300 jobs.
- **The page, in scenes and in Chromium:** double taps, slow requests, lost replies, an outage, a hidden tab, Back, a reload while typing, forms whose room or job changed meanwhile, undoing a finish, the next year, sign-in links for odd names, a phone's width, and Japan's time zone.

### Bugs
1. **On a phone, one long word pushes every job's buttons off its room's page.**
   - *Input:* In Bath, list "Scrub the floor" on Floor. Then list "Clean the fan, see https://www.example.com/manuals/fan/cleaning_instructions.pdf" on Fan, dirtying Floor. Ken opens Bath's page, 390 px wide.
   - *Right answer:* The cards fit the screen, with Take in view, as they did before that job was listed. The title is within its limit, and the family works from phones.
   - *What it did:* Every card grew to 484 px. Text was cut off at the right, and Take for the unrelated Tub moved from x = 300 to x = 425, out of sight until the page is scrolled sideways. A surface named with 40 W's moved it to x = 599.

### For the owner to decide
I saw each of these. They're deliberate, or NOTES.md or README.md names them, but they could hurt someone. The worst is first.

1. **"Still wet" can be refused just when it's needed** (the open question in NOTES.md). Wax runs out at 10:00, and Aki takes Jars at 10:01. Ken's press is refused, the floor reads "Clean", and he's offered Door and Sink across it. Nothing tells Aki. The button's 30 minutes also run on meanwhile, so when Aki finishes at 10:31 it's gone, and Ken can't press again as README.md advises. Should a press be accepted anyway, or at least stop new jobs being taken there?
2. **A parent who is demoted keeps the links that they handed out.** A parent adds "Spare" as a parent, and keeps the link. Yuki makes them a child. They open the link, and are a parent again as Spare. Only a lock-out ends it. Should losing the role end it too?
3. **A lock-out opens a half-waxed floor, and nobody can say that it's wet.** Aki has Wax, and is locked out. Ken is at once offered all five jobs in Hall and behind it, and Hall's Floor has no "Still wet" button. Should the parent be asked, as when taking a job back?
4. **Another name for a surface makes a second one, which the rules treat as unrelated.** Aki finishes a 60-minute wax that was listed on Hall's "床", and Ken is offered Door, Sink, Jars and Mop straight away. The same goes for names that look alike: "Floor" with a pasted zero-width space or soft hyphen, and "Sink top" with two spaces. Should a new surface need confirming?
5. **Someone who is working on a surface isn't told that it's still wet.** Tub's time runs out, and Aki takes another job on it. Ken's press is accepted, and Aki's screen shows no warning.
6. **A screen that's up to date can have its first press refused.** Ken has Bath's page open while Aki takes Tub and hands it back. Ten minutes later Ken presses Take, and gets "That wasn't saved, because this has changed since you opened it." A second press works. "Take it back" and "Start the next year" are stopped the same way. "Still wet" is only stopped for 5 seconds, but those start when a hidden tab is shown again, so a press 2 seconds after that is refused if the time changed 20 minutes before.
7. **A very tangled plan is slow to draw.** With 300 jobs in one room and 42,855 reasons to wait, the server sends 6 MB in 0.1 seconds, and Waiting took 6 seconds to open in a desktop Chromium. A real home is unlikely to get near that.
