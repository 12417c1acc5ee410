# Reviews

## 2027-01-09, at 2a7e258
I found one small bug, in the layout on a phone. I found no lost data, no panic, and no break of the numbered rules in NOTES.md.

The examples use the four rooms and the people in TICKET.md: Yuki is a parent, Aki an adult and Ken a child.

### What I tried
- **The built server:** twelve presses of "Still wet" at once, a stranger's and a child's calls, times far in the past and future, a kill within the button's 30 minutes, data from two earlier releases, an ADMIN_NAME that's a child's or a demoted parent's, odd names of people and surfaces, and homes of 300 jobs.
- **The page, in scenes and in Chromium:** double taps, slow requests, lost replies, an outage, a hidden tab, Back, a reload while typing, forms whose room or job changed meanwhile, undoing a finish, the next year, sign-in links for odd names, a phone's width, and Japan's time zone.

### Bugs
1. **On a phone, one long word pushes every job's buttons off its room's page.**
   - *Input:* In Bath, list "Scrub the floor" on Floor. Then list "Clean the fan, see https://www.example.com/manuals/fan/cleaning_instructions.pdf" on Fan, dirtying Floor. Ken opens Bath's page, 390 px wide.
   - *Right answer:* The cards fit the screen, with Take in view, as they did before that job was listed. The title is within its limit, and the family works from phones.
   - *What it did:* Every card grew to 484 px. Text was cut off at the right, and Take for the unrelated Tub moved from x = 300 to x = 425, out of sight until the page is scrolled sideways. A surface named with 40 W's moved it to x = 599.

### For the owner to decide
I saw each of these. They're deliberate, or NOTES.md or README.md names them, but they could hurt someone. The worst is first.

1. **"Still wet" can be refused just when it's needed** (the open question in NOTES.md). Wax runs out at 10:00, and Aki takes Jars at 10:01. Ken's press is refused, the floor reads "Clean", and he's offered Door and Sink across it. Nothing tells Aki. The button's 30 minutes also run on meanwhile, so when Aki finishes at 10:31 it's gone, and Ken can't press again as README.md advises. Should a press be accepted anyway, or at least stop new jobs being taken there?
2. **A parent who is demoted keeps the links that they handed out.** A parent adds "Spare" as a parent, and keeps the link. Yuki makes them a child. They open the link, and are a parent again as Spare. Only a lock-out ends it. Should losing the role end it too?
3. **A lock-out opens a half-waxed floor, and nobody can say that it's wet.** Aki has Wax, and is locked out. Ken is at once offered all five jobs in Hall and behind it, and Hall's Floor has no "Still wet" button. Should the parent be asked, as when taking a job back?
4. **Another name for a surface makes a second one, which the rules treat as unrelated.** Aki finishes a 60-minute wax that was listed on Hall's "床", and Ken is offered Door, Sink, Jars and Mop straight away. The same goes for names that look alike: "Floor" with a pasted zero-width space or soft hyphen, and "Sink top" with two spaces. Should a new surface need confirming?
5. **Someone who is working on a surface isn't told that it's still wet.** Tub's time runs out, and Aki takes another job on it. Ken's press is accepted, and Aki's screen shows no warning.
6. **A screen that's up to date can have its first press refused.** Ken has Bath's page open while Aki takes Tub and hands it back. Ten minutes later Ken presses Take, and gets "That wasn't saved, because this has changed since you opened it." A second press works. "Take it back" and "Start the next year" are stopped the same way. "Still wet" is only stopped for 5 seconds, but those start when a hidden tab is shown again, so a press 2 seconds after that is refused if the time changed 20 minutes before.
7. **A very tangled plan is slow to draw.** With 300 jobs in one room and 42,855 reasons to wait, the server sends 6 MB in 0.1 seconds, and Waiting took 6 seconds to open in a desktop Chromium. A real home is unlikely to get near that.

## 2027-01-09, a second review, at fbdcc4d
I found two bugs, both when a job is handed back a second time, and one of them loses what someone wrote. I found no panic, and no break of the numbered rules in NOTES.md. The examples use the same four rooms and people.

### What I tried
I looked where the review above didn't.
- **The other rules in NOTES.md:** handing a job back several times, removing a job that was handed back or undone, removing a wet floor, and removing someone whose password was reset.
- **The page, in Chromium:** Enter, Tab, wide digits and Japanese composition in a job's form, leaving that form with dirt chosen, two parents in one form, Plan's search, filter and sorting, markup and control characters in names, a 320 px screen in dark mode, and starting the next year or removing a room with 300 jobs.
- **A home network, over plain HTTP:** copying a link, opening it where a parent is signed in, eight tabs, and being locked out or demoted with a screen open.
- **The built server:** 135 people, a restart while ADMIN_NAME's account has a new link, a second server on the same data, data behind a symbolic link, and a journal that's damaged, missing or cut short. A cut one was refused after a clean stop. After a kill it started without its last changes, and said so in the log.
- **Scenes:** the server's clock set forward and back, and a lost reply while a link is made or used.

I didn't try `stet release`, the Dockerfile or out/backup.

### Bugs
1. **Handing a job back erases the note that's already on it.**
   - *Input:* Ken takes Tub, and hands it back dry with the note "I poured bleach in. Do not use the acid cleaner!" Aki takes it, and hands it back dry, leaving the optional note empty. Yuki opens My job.
   - *Right answer:* Tub still shows Ken's note. NOTES.md says "A note that's left with a handed-back job stays until the job is done", and it isn't done.
   - *What it did:* Yuki was offered Tub with only "Aki handed this back." Ken's note was gone from Bath's page too, and Aki hadn't been told that it would go. It's also lost if the second hand-back is Ken's own.
2. **A job that someone handed back is their first offer again, once another person hands it back too.**
   - *Input:* The same two hand-backs. Ken then looks at My job.
   - *Right answer:* Door comes first and Tub last, as they did after his own hand-back. The first test in NOTES.md for the first offer is "not one that this person handed back", and five other jobs are ready.
   - *What it did:* "Next for you" was Tub, the job that he had just given up.

### For the owner to decide
I saw each of these. They could be meant, or NOTES.md names them, but they could hurt someone. The worst is first.

1. **Enter saves a job on a half-typed surface.** Yuki lists a 60-minute job in Hall, types "Flo" in "Surface it cleans", sees Floor as the only suggestion, and presses Enter. The job is saved at once on a new surface, "Flo". When Aki finishes it, Ken is still offered Door, Mop and Jars across the wet floor. In the next field, "Surfaces it dirties", the same key picks the suggestion. This is an easy way into item 4 above. Should Enter pick it here too?
2. **Of two parents who change a job's dirt, the later has to choose without seeing the other's change.** A job dirties Stove. Yuki adds Sink, while another edit adds Kitchen's Floor. Her form says only "This changed while you were editing", with "Keep mine" and "Use theirs". "Keep mine" drops Floor, which the form hadn't shown as chosen, and Mop is offered before the job is done. A clash over "Reached through" does name the other value. Should this one?
3. **Removing a half-done job calls what it dirtied clean.** Door is done. Aki takes a discovery that dirties it, and hands that back. Yuki removes the discovery, and Door is done again. Should the parent be asked, if the job had been started?
4. **Undoing a finish doesn't give back the jobs that it undid.** Aki finishes that discovery by mistake, and marks it as not done. Yuki removes it. Door stays "Dirtied again", and someone has to take it and finish it once more.

## 2027-01-09, what became of those
Nothing above is still open. The three bugs are fixed, and so are Enter on a half-typed surface, and the twins that invisible characters and spaces made. The owner has settled every other question as the app has it, and NOTES.md gives those rules.
