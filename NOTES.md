# Notes

A *matter* is one question before the city, such as a rezoning. It has one speakers' list, and as many *hearings* as it takes. A *card* is a registration that a clerk made at the desk, for someone with no account.

## Rules that always hold

### Who may do what
- **Visitors** see every matter, its running order and its record. Names, positions and gifts of minutes are public.
- **Residents** also register, withdraw, change their position, offer to be a spokesperson, and give or take back their minutes. Not even a clerk can do the last three for them, though a clerk can change a card's position or make it a spokesperson.
- **Clerks** also post matters, run hearings, recesses and speeches, add cards, check people in, stop a spokesperson's new gifts, remove people from a list and strike out duplicates. Nobody else can.
- **Admins** are clerks who also give out roles. Once one is disabled or demoted, no earlier invitation makes a new clerk or admin.
- Only clerks and the resident see a home address. Only clerks see email addresses.

### The list
- A resident is on a matter's list at most once. So is a card's name, whatever its case or accents.
- A newcomer never takes over the place or the gifts of someone who left.
- Nobody leaves a list except by withdrawing themselves, or on the public record.

### Turns
- No position gets two turns running while another has someone waiting, even across two hearings.
- Within a position, whoever has been carried over for longest goes first, and then whoever registered first. A change of position never alters how long anyone has waited.
- Everyone who is waiting is in the running order exactly once, and nobody else is.
- One person speaks at a time. Nobody is started or passed over unless they're next, and a hearing is open, has time left and isn't in recess.
- A resident can check themselves in only after their first missed call of a hearing. After a second, only a clerk can. Each hearing, and each new registration, starts afresh.
- Only closing a hearing carries people over. It can't be done during a speech, and drops nobody from the list.

### Minutes
- Everyone who speaks on a matter gets the same minutes of their own. A speech is allowed those and its donors', and no more.
- A resident's minutes are used only once on a matter. They can't be given, taken back, withdrawn, struck out or moved to another position while they're being spoken, or afterward.
- Once 30 seconds have passed since a speech started, by the server's clock and paused or not, its minutes are used for good.
- A gift leaves a spokesperson who is on the list only if its donor takes it back, or a clerk strikes the donor out on the public record.
- Minutes only go to someone with the same position, and neither of the two can change position while that person holds them. A change never hands a gift back, so one donor can hold a spokesperson to their position, unless the spokesperson withdraws.

### Clocks
- A speaker is charged for exactly the time that their clock ran. Time spoken and time paused make up the whole speech.
- A recess neither adds to a hearing's time nor takes from it, and no speaker's clock runs in one.
- A stopped clock stays stopped until a clerk acts, even through a restart.

### The record
- Every closed hearing, recorded speech with its time paused, finished recess, missed call, strike and removal is on the record, and never changes.
- A position's total is the sum of its speeches' rounded seconds, so it matches the figures on the page.

## Other rules that people will notice

### Accounts and registering
- An account needs a confirmed email address. It's listed under the name that it joined with, as that was typed, which can't be changed.
- Joining, inviting and the desk refuse a name that has no visible letter or digit, or has a control character, a line break, or a direction embedding, override or isolate. Any script will do.
- The desk refuses a name that's already on the list, and an account can't register under the name on a card.
- Disabling or demoting an admin deletes every unaccepted invitation to be a clerk or an admin, whoever sent it, even one that's disabled or has expired. Whoever did it is told how many. Someone who hasn't accepted isn't an admin yet, and disabling an admin who is already disabled ends nothing.

### Matters and hearings
- A matter can be reworded after people have taken sides. Their positions and speeches are then shown under the new title.
- A hearing can't be scheduled in the past. It can be opened early or late, and extended up to 12 hours in all, not counting recesses. It never closes by itself.
- People can register, give minutes and change position before, during and between hearings, until a clerk concludes the matter. That leaves those still waiting unheard, and is refused if their number has changed since the clerk was asked to confirm. Scheduling another hearing reopens the list as it was.

### Turns and missed calls
- Turns go For, Against, Neutral, and round again, skipping a position that has nobody waiting. A newcomer can therefore go ahead of people who hold another position.
- Someone who misses their call keeps their place, but isn't waiting until they're checked in, or the hearing closes and carries them over. If they give their minutes away meanwhile, they're listed only as a donor.
- A start that's undone uses no minutes and no turn, and isn't on the record.

### Gifts
- A gift is all of a resident's minutes. It goes to someone who has offered to be a spokesperson, up to the matter's limit on donors. Lowering that limit undoes no gift.
- A card can't give its minutes, and nor can someone who holds others'.
- A spokesperson speaks in their own place, even if a donor's was earlier. Minutes that a speech leaves unused are gone.
- A gift stays given if its spokesperson doesn't turn up, or leaves the list in any way. The donor is told on the page, and is listed but isn't waiting until they take it back, which restores their own place.

### Changing position
- A resident picks a position under "Your minutes" and confirms, as a clerk does for a card on the Registrations screen. They can do so any number of times, and the last choice to arrive stands. A refusal gives its reason, and picking the position that's already held is never refused.
- They go among those who hold it as if they'd first registered with it, even ahead of people who are already there. They keep being carried over, their missed calls and any offer to be a spokesperson. A donor whose spokesperson has left can change, and their minutes stay given.
- The change isn't on the record. A missed call keeps the position that was held then, and a later speech counts for the new one.

### Leaving a list
- Whoever withdraws, is removed or is struck out loses their place, and their home address is erased. A donor can be struck out, and their minutes then go to nobody, but they can't withdraw or be removed.
- Someone who registers again goes to the back of their position, without their earlier gifts or missed calls. If nobody else holds it, they can be next again at once, any number of times.
- A withdrawal isn't on the record. A clerk's removal of anyone but themselves is, and the clerk is told so before confirming. The resident's page says that a clerk removed them until they register again, even if the matter is concluded.
- To strike out a duplicate, a clerk names the registration on the same matter that it repeats, and confirms. That can be done at any stage, and can't be undone. That account can't register on the matter again, and its page says why, and to see a clerk, who can add a card if it was a mistake.

### Pauses and recesses
- A clerk can pause and resume a speech any number of times, even after the hearing's time is up. It takes one press, and a double click neither reverses it nor records the speech. The hearing's clock runs on, the speaker keeps the podium, and the speech can be recorded.
- A clerk can call a recess while a hearing is open and has time left, with an expected length of 1 to 120 minutes. A new length counts from when it's given. It lasts until a clerk resumes or closes the hearing. It pauses any speech, which stays paused afterward until a clerk resumes that too.
- A request to pause, resume, or call or change a recess is refused, with its reason, if it's already been done or was meant for an earlier speech, pause, recess or hearing. So is a new length from a screen that hasn't shown the last one.
- The desk, the running order and the room display show "Clock paused" by a frozen countdown, even in a recess. They and the list of hearings say "In recess, back about" the expected time, or "In recess, back shortly" once that has come, and a matter's heading says when time is expected to be up.

### Times on the screens
- Estimates assume that each speaker uses all their minutes, with 30 seconds between speakers. Someone who would start after time is up is "unlikely to be reached". Someone who would start in time but finish late is "borderline", and gets their full minutes if they're called.
- They also assume that a paused speaker resumes at once and uses what they have left, and that a recess ends when expected, or now if that's later. Every time that's shown follows that.
- Times are in the reader's own zone, and go by the server's clock, to within how long the page waited for its reply. Until a reply comes, the list of hearings and each of a matter's screens say that their times may be wrong. They say so again from when the device's clock changes or it wakes from sleep, until the next reply, which is asked for at once. The warning is held back for a second, and an outage alone doesn't bring it back.
- At 1024×768, 1280×720 and 1920×1080, everything on the room display fits without scrolling, and the countdown never shrinks. A long title or speaker's name is made smaller, any text that still doesn't fit ends in "…", and donors are counted if their names would take over 80 characters.

### The record and its download
- Time spoken, and each position's total, leave out pauses. A speech that was paused shows for how long in all, including any part in a recess. A recess is a row once it ends, with its start and true length. Each is rounded down to whole seconds, and no stretch counts as less than nothing if the server's clock is set back.
- A missed call is in its place among that hearing's speeches, even if the person returns or leaves. It counts as no speech or minutes.
- Strikes and removals are listed together, below the hearings. Each has its time, name and position. A strike also says whom it repeated, and any spokesperson on the list who lost its minutes.
- The download is offered once there's any row. It has the rows in the order that they happened, with a speech or a recess placed by its start. "Event" says what each is, and the last column, "Seconds stopped", is filled for speeches and recesses. Cells that don't apply are empty, as "Hearing" is for a strike or a removal while none is open.

### Data from earlier releases
- A name that would be refused today is kept. Its account can still register, and two people whose spellings now count as one keep their places.
- Missed calls and removals from before the app recorded them aren't on the record, and don't count against checking in. A speech from before it had pauses has 0 seconds stopped.
