# Notes

## Open questions
None.

## Rules that must always hold
Each rule ends with the functions that keep it. `rules.check_turns` is in src/rules.stet, and so on.

A room is *behind* the one that it's reached through, and behind every room which that one is behind. A job is in the room whose surface it cleans, and *wets a floor* if it cleans that room's floor and has a drying time. A room, with every room behind it, is *closed* while its floor is drying, or while someone holds a job that wets it.

### Who may do what
| | Visitor | Child | Adult | Parent |
|-|-|-|-|-|
| See the rooms, the jobs and who is doing them | | yes | yes | yes |
| Take a job, and finish it or hand it back | | not an adult's | yes | yes |
| Add a discovery, or remove their own until it's been taken or changed | | yes | yes | yes |
| Say that a job isn't done after all | | their own | their own | any |
| Take a job back from someone else | | | | yes |
| List, change and remove rooms, surfaces and jobs, and change the layout | | | | yes |
| Say that a surface is still wet | | yes | yes | yes |
| Say that a surface has dried early | | | | yes |
| Add people, give roles, and start the next year | | | | yes |

1. Each person can do only what this table says, so nobody outside the family sees or changes anything. (`access.may`, `rules.check_visitors`, `rules.check_parents_only`, `rules.check_turns`, `rules.check_undoing`)
2. Locking someone out ends, for good, every unused link that they handed out, whatever their role is by then. The exception is a link from a release that didn't record its giver, which may run out its week. (`family.end_links_from`)

### The home and its plan
3. No job, room or surface is given a title or name that has nothing visible. A home never gets a second room, or a room a second surface, whose name differs only in width, case, spacing or invisible characters. (`rules.check_names`)
4. The surfaces that a job cleans and dirties exist, and so do their rooms. (`invariants.check_places`)
5. No room is behind itself, or behind one that doesn't exist. A room's floor is one of its own surfaces. (`invariants.check_doors`, `invariants.check_floors`)
6. Jobs that would wait on each other forever are refused, and so is one that dirties the surface it cleans. So while work is left, nobody is busy and nothing is drying, some job is ready. (`invariants.check_loops`, `schedule.some_job_is_ready`)

### The work
7. Two people never hold the same job, and nobody takes or finishes one in someone else's name. (`rules.check_turns`)
8. A child is never offered an adult's job, and never holds one. (`offers.for_person`, `invariants.check_children`)
9. Nobody is offered a job, or can take it, while its surface is drying, unfinished work would dirty that again, or its room is closed. (`schedule.Schedule.is_ready`, `rules.check_taking`)
10. Nobody ever holds a job in a closed room, unless only their own job closes it. (`rules.check_closed_rooms`)
11. A job keeps every hand-back, with its note unchanged, until it's finished or the next year starts. Until then it's never the first offer of someone who handed it back, while they could take one that they haven't. (`rules.check_hand_backs`, `offers.for_person`)
12. A surface only starts drying, or dries for longer, in two ways. A job on it is finished, or is handed back or taken back wet, which gives just that job's time. Or someone presses "Still wet", which gives just 15 minutes. Only a parent cuts that time short, with "Dry already", and no press of "Still wet" undoes that. (`rules.check_drying`)

### What everyone is shown
13. A waiting job shows all that it waits for, which is at least one thing. (`waits.are_explained`)
14. A room is never called finished while it has work left, is still drying, or would be dirtied by unfinished work. Otherwise it is, if it has a job, even while it's closed. (`room_state.of`)

## Other rules that people will notice

### Screens
- The screens are in English. Names and jobs can be written in any language.
- From 320 px up, any text within its limit fits every screen, with every button in view. A long word is broken across lines. Only Plan's table scrolls sideways, though a field of one line shows just as much as fits in it.
- If a job has changed since a screen was opened, the first press of Take, "Take it back" or "Start the next year" there may be stopped, even though the screen is up to date. A second press works. (`rules.check_revisions`)
- After a reload, the page only warns that a change may not have been saved if its reply hadn't come.

### Rooms
- One server is one home, of up to 40 rooms, 30 surfaces in each, and 300 jobs. A job dirties up to 20 surfaces.
- A room has one floor or none. Renaming the floor keeps it the floor, and removing it leaves none. A surface can be added and made the floor in one edit. A room with no floor is still closed by one that it's behind.
- A new room's floor is the Floor, Tatami or Ground that it starts with, and it's behind nothing. Changing its kind later doesn't change its floor.
- An edit that would put a room behind itself is refused, naming the rooms. So is one that would shut people in, naming them all. Nothing else in a refused edit is saved. Any other takes effect at once, so a room opens if its wet floor stops being its floor.
- A surface can't be removed while a job cleans or dirties it. Removing a room removes its jobs. That's refused if someone has one of those, or another room's job dirties that room. It's also refused if other rooms are behind it, naming one of them.
- The sample only goes in a home that has no rooms. Each of its rooms has its Floor or Tatami as its floor, and the Kitchen, Tatami room and Balcony are reached through the Living room.

### Names
- "Ｆｌｏｏｒ" and "floor" are one name, and so are "トイレ" and "ﾄｲﾚ". "①" and "1" aren't, and nor are "Sinktop" and "Sink top", or hiragana and katakana.
- The invisible characters include those that join emoji, or choose the form of an emoji or a kanji. So "❤️" and "❤" are one name, which is shown as it was first typed.
- A title or name that has nothing visible is refused in the same words as an empty one.
- A blank, or a pair of names, that an earlier release saved can be kept through an edit, with its jobs, or renamed to a name that's free. No other job can be put on a blank surface. A name that's typed exactly as one of a pair, or differs from it only in case, means that one, and any other spelling means the older.

### Planning
- A job can only be changed while it's still to do, and can't be removed while someone has it. (`rules.check_turns`)
- While the field for a job's surface is suggesting names, Enter picks the first, or the one that the arrows chose. It saves if the room has the typed name, or if nothing is suggested, as after Escape has closed the list.
- The surfaces that a job dirties are chosen from a list. A job isn't saved while a name is typed there but not chosen. If two parents change that list at once, the later chooses between their list and the other's, without being shown the other's.
- A loop is refused even if one of its jobs is finished, since that would have to be done again.
- The plan warns of a surface that a job dirties and none cleans. That doesn't stop its room from being finished, once the dirtying is done.
- A child's discovery needs an adult until a parent changes it. One can be added in a closed room, and waits there.
- A removed discovery leaves its surface, until a parent removes that, even into the next year. So anyone can use up a room's 30.
- Starting the next year undoes every job, removes the discoveries and the scores, and keeps the layout. It's refused while someone has a job.

### Taking a job
- A person holds one job at a time. They can choose any ready job that suits them, and not only the first.
- A job also waits while someone is cleaning its surface or one that it would dirty, and while one that it would dirty is drying. One that wets a floor waits while anyone holds a job in that room or behind it, but not for a floor that's drying behind it.
- The first job offered is chosen by these, in order:
  - not one that this person has handed back, which leaves out one that was taken back from them
  - the one that would close off the fewest other unfinished jobs, which is those in its room and behind it if it wets a floor, and otherwise none
  - not one that would wet a surface that has another job left which dries sooner
  - an adult's job, for an adult
  - the one that most jobs wait for directly
  - the one that dries longest
  - the one that was listed first
- A waiting job says which room's floor is drying and until when, or who is doing which job and where. Each wet surface, and each person in the way, is listed once. A job that would dirty it is a separate reason, even if its holder is in the way too. A job that's waiting to be redone lists only the dirt.
- That list has no limit. If 300 jobs nearly all wait for each other, it's 40,000 lines, and the Waiting screen takes over 15 seconds to open.
- The house and a closed room's own page say "Keep out", with who is wetting a floor on the way in, or else when the last such floor will be dry. A room opens by itself once nothing closes it.
- A job that wets a floor names the rooms that it closes, with its own first, while it's ready or someone has it.

### Finishing a job, and handing it back
- A person's score counts each time that they finished a job, even if it was dirtied again. Marking it as not done, or removing it, takes that away.
- If new work would dirty something that's already clean, the clean job has to be done again afterward, and so do any finished jobs that it would dirty in turn. If the new work is removed before it's done, they count as finished again, even if it had been begun. (`rules.check_undoing`)
- If new work would dirty what someone is cleaning, they're warned. They may hand the job back, or finish it and have it redone later.
- Marking a job as not done doesn't give back the jobs that finishing it undid, or its hand-backs.
- A job that's handed back or taken back is still to do, scores nothing, and undoes no other job.
- A job shows its hand-backs' notes oldest first, each with its writer's name. Someone who left no note at all, or none with anything visible, is named once, where they first handed it back.
- Someone who is locked out loses the job that they hold. Someone who is made a child loses it if it's an adult's.

### Drying
- Drying can last up to a day, so every time is shown with its weekday. It goes on if its job is then marked as not done, or removed.
- A job that has a drying time can't be handed back or taken back without saying whether its surface is wet. Yes starts the whole time from that moment, and the job itself waits too. A job with no drying time asks nothing, and starts none.
- While a surface is drying, "Still wet" adds its 15 minutes to the end. After that, they count from the press. The button lasts its 30 minutes from the new end, even over a restart, and a later press is refused. Finished jobs stay finished, and no score changes.
- A press is refused if it would put the end more than 24 hours away. So is one that would close a room in which someone has a job, even if it's the presser, or the job is on that floor. The floor then goes on counting as dry, and those people aren't told. Anyone else keeps their job and isn't warned, even if it cleans the surface or would dirty it.
- After "Dry already", the surface has no "Still wet" button until a job wets it again. That's so even if it arrives just after the time ran out.
- Either button is refused, saying so, if the time has changed since the presser's screen showed it. A time that has only run out hasn't changed. A time that changes on the screen counts as shown after 5 seconds in view, or at once for someone who has just pressed.

### Accounts
- A person signs in with their name, which can't be changed. Their link works once, within a week, and locking them out ends it.
- Someone whose link ends because its giver is locked out stays in the family with their role, and can be given a new one. The Family list shows them as not having used their link.
- A person's name can't have a slash or an invisible character, and some emoji and rare forms of kanji have one. Nor can it be "." or "..", or take over 64 bytes, as 17 emoji do. The name's field says which is wrong.
- A new link ends a person's old password. To give one to a parent who has a password, another parent first makes them an adult.
- Nobody changes their own role. Only someone who has never chosen a password can be removed, and anyone else is locked out instead.
