# Notes

A *matter* is one question before the city, such as a rezoning. It has one speakers' list, and as many *hearings* as it takes.

## Open questions
Each says what the app does today.

- **Should an upgrade end the invitations that were open when an earlier release disabled or demoted an admin?** Nothing saved says when that happened, so they stay, and a link lasts a week at most. An admin can delete them on the People screen. The alternative is to end every invitation to be a clerk or an admin at the upgrade.

## Rules that always hold

### Who may do what
- **Visitors** see every matter, its running order and its record. Names, positions and gifts of minutes are public.
- **Residents** also register, withdraw, change their position, offer to be a spokesperson, and give or take back their own minutes.
- **Clerks** also post matters, schedule, open and close hearings, call and end recesses, pause, resume and record speeches, register people at the desk, check them in, stop a spokesperson's new gifts, remove them from a list and strike out duplicates. Nobody else can.
- **Admins** are clerks who also give out roles.
- Once an admin is disabled or demoted, no earlier invitation makes a new clerk or admin.
- Only the resident can switch on their offer to be a spokesperson. A clerk can do so for a card from the desk.
- Only the resident can change the position of an account's registration. Not even a clerk can. A clerk can do so for a card from the desk.
- Only clerks and the resident see a home address. Only clerks see email addresses.

### Turns
- No position gets two turns running while another has someone waiting, even across two hearings.
- Within a position, those carried over go first, and those carried longest go first of all. Otherwise it's first come, first heard.
- A change of position never alters how long anyone counts as having waited.
- Everyone who is waiting is in the running order exactly once, and nobody else is.
- A newcomer never takes over the place or the gifts of someone who left.
- A resident can check themselves in only after their first missed call of a hearing. After a second, only a clerk can. Each hearing, and each new registration, starts afresh.
- One person speaks at a time, and only starts while a hearing is open, has time left and isn't in recess.
- Only closing a hearing carries people over. It can't be done during a speech, and drops nobody from the list.

### Minutes
- A resident is on a matter's list at most once, and their minutes are used only once on that matter, however many hearings it takes.
- A desk card's name is registered only once on a matter, whatever its case or accents. Those who were listed before two spellings counted as one keep their places.
- Only that resident can give their minutes or take them back. Not even a clerk can.
- A gift leaves a spokesperson who is on the list only if its donor takes it back, or a clerk strikes the donor out on the public record.
- Minutes only go to someone with the same position, and neither of the two can change position while that person holds them.
- A change of position never hands a gift back. It's refused for a donor until they take their minutes back or their spokesperson leaves, and for a spokesperson until all their donors have taken theirs. So one donor can hold a spokesperson to their position, unless the spokesperson withdraws.
- Minutes can't be given, taken back, withdrawn or struck out while they're being spoken, or afterward.
- Once 30 seconds have passed since a speech started, by the server's clock and paused or not, its minutes are used for good.
- A speech is allowed the speaker's own minutes and their donors', and no more.
- Everyone who speaks on a matter gets the same minutes of their own.

### Clocks
- A speaker is charged for exactly the time that their clock ran. Time spoken and time paused make up the whole speech.
- A recess neither adds to a hearing's time nor takes from it. During one, nobody is called and no speaker's clock runs.
- A stopped clock stays stopped until a clerk acts, even through a restart.

### The record
- A recorded speech and a closed hearing never change.
- Nobody leaves a list except by withdrawing themselves, or on the public record.
- Every missed call, strike, removal and finished recess is on the record, and never changes. So is every recorded speech's paused time.
- A position's total is the sum of its speeches' rounded seconds, so it matches the figures on the page.

## Other rules that people will notice
- Turns go For, Against, Neutral, and round again, skipping a position that has nobody waiting. A newcomer can therefore go ahead of people who hold another position.
- A gift is all of a resident's minutes. It goes to someone who has offered to be a spokesperson, up to the matter's limit on donors. Lowering that limit undoes no gift.
- Minutes can't be passed on: someone who holds others' minutes can't give away their own.
- A gift stays given if its spokesperson leaves or doesn't turn up. The donor is told on the page, and gets their own place back when they take it back. Until then they're listed, but don't count as waiting.
- A spokesperson speaks in their own place, even if a donor's was earlier. Minutes that a speech leaves unused are gone.
- Withdrawing gives up a place and erases the home address. Earlier gifts don't follow someone who registers again.
- A clerk's removal of anyone but themselves, account or card, goes on the record, and the clerk is told so before confirming. It's otherwise like a withdrawal, so it's refused for a donor. The resident's page says that a clerk removed them until they register again, even if the matter is concluded. They then go to the back, though like anyone they're refused while a card from the desk has their name. A resident's own withdrawal isn't on the record, and nor are removals from before the app recorded them.
- To change position, a resident picks one under "Your minutes" and confirms, as a clerk does on the Registrations screen for a card from the desk. They go among those who hold it as if they'd first registered with it, even ahead of people who are already there. They keep the rest: being carried over, their missed calls and any offer to be a spokesperson.
- Position can be changed any number of times, before, during and between hearings, and in a recess. It's refused, with its reason, once that person's minutes are being spoken or have been, or while the matter is concluded. A donor whose spokesperson has left the list can change, and their minutes stay given.
- Picking the position that's already held changes nothing and isn't an error, even when a change would be refused. If two screens pick different positions, the one that arrives last stands.
- A change of position isn't a row on the record. A missed call keeps the position that was held then, and a later speech counts for the new one.
- Registering again clears someone's missed calls, which stay on the record. They go to the back of their position, so if nobody else holds it they can be next again at once, any number of times.
- Registration stays open during and between hearings, until a clerk concludes the matter.
- Someone registered at the desk has no account, so they can't give their minutes. They can be a spokesperson.
- The desk refuses a name that's already on the list, and an account can't register under the name on a card from the desk. README.md says which spellings count as one name, and each is shown as it was typed. A clerk registers a true namesake at the desk, with an initial.
- One account, with a confirmed email address, or one card from the desk counts as one resident, until a clerk strikes it out as a duplicate. The clerk names another registration on the same matter that it repeats, and confirms. That can be done at any stage of the matter, and can't be undone. After a mistaken strike, a clerk can register the person at the desk, where they go to the back and can't give their minutes.
- A registration that's struck out leaves the list, and its address is erased. Its minutes go to nobody, even if they were given away, and any gifts that it held stay given. That account can't register on the matter again, and its page says why, and to see a clerk.
- A clerk can only call the person who is next, and only while there's time left. If they aren't there, they're passed over until they're checked in, or the hearing closes. They keep their place, but don't count as waiting meanwhile. They can still give their minutes away, and are then listed only as a donor.
- Someone who missed their call is unheard, and is carried over like everyone else.
- A clerk can pause and resume the speech under way any number of times, even after the hearing's time is up. The hearing's clock runs on. The speaker keeps the podium, their minutes still count as being spoken, and the speech can be recorded.
- A clerk can call a recess while a hearing is open and has time left, with an expected length of 1 to 120 minutes. A new length counts from when it's given. The recess lasts until a clerk resumes or closes the hearing, whose end moves later by just that long.
- A recess pauses any speech, which stays paused until a clerk resumes it after the recess. Nobody is started or passed over meanwhile, and everything else works as usual. It's the same hearing afterward, with the same rotation and missed calls.
- A request to pause, resume, or call or change a recess is refused, with its reason, if it's already been done or was meant for an earlier speech, pause, recess or hearing. So is a new length from a screen that hasn't shown the last one.
- Pausing or resuming takes one press, and a double click neither reverses it nor records the speech.
- The desk, the running order and the room display show "Clock paused" by a frozen countdown. In a recess, they and the list of hearings say "In recess, back about" the expected time, or "In recess, back shortly" once that has come. A speech that the recess paused is shown too, and a matter's heading says when time is expected to be up.
- At 1024×768, 1280×720 and 1920×1080, everything on the room display fits without scrolling, and the countdown never shrinks. A long title or speaker's name is made smaller, any text that still doesn't fit ends in "…", and donors are counted if their names would take over 80 characters.
- If the server's clock is set back, no stretch of speaking, pause or recess counts as less than nothing.
- The record's time spoken, and each position's total, leave out pauses. A speech that was paused shows for how long in all, including any part in a recess. A recess is a row once it ends, with its start and true length. Each of those is rounded down to whole seconds.
- The record shows each missed call in its place among that hearing's speeches, even if the person returns or leaves. It counts as no speech or minutes. Calls that were missed before the app recorded them don't appear, or count against checking in.
- The record lists strikes and removals together, below the hearings. Each has its time, name and position. A strike also says whom it repeated, and any spokesperson on the list who lost its minutes.
- The download has the record's rows in the order that they happened, with a speech or a recess placed by its start. "Event" says what each row is, such as "Removed by a clerk", and the last column, "Seconds stopped", is filled for speeches and recesses. It's 0 for a speech from before the app had pauses. Cells that don't apply are empty, as "Hearing" is for a strike or a removal while none is open. It's offered once there's any row.
- A start that's undone uses no minutes and no turn, and isn't on the record.
- A hearing can't be scheduled in the past. It can be opened early or late, its length runs from when it's opened, and a clerk can extend it, up to 12 hours in all, not counting recesses. It never closes by itself.
- Estimates assume that each speaker uses all their minutes, with 30 seconds between speakers. Someone who would start after time is up is "unlikely to be reached". Someone who would start in time but finish late is "borderline", and gets their full minutes if they're called.
- Estimates assume that a paused speaker resumes at once and uses what they have left. In a recess, they assume that the hearing resumes when expected, or now if that's later, with the time that it had left. Every time shown follows that, so a recess alone changes nobody's mark.
- Disabling or demoting an admin deletes every unaccepted invitation to be a clerk or an admin, whoever sent it, even one that's disabled or has expired. Whoever did it is told how many. Invitations to residents stay. Someone who hasn't accepted isn't an admin yet, and disabling an admin who is already disabled ends nothing.
- Joining, inviting and the desk refuse a name that has no visible letter or digit, or has a control character, a line break, or a direction embedding, override or isolate. Any script will do. An account that already has such a name keeps it and can still register, though a clerk can disable it.
- A resident is listed under the name that they joined with, which can't be changed.
- A matter can be reworded after people have taken sides. Their positions and speeches are then shown under the new title.
- Concluding a matter stops registration, gifts and changes of position, and leaves those still waiting unheard. It's refused if their number has changed since the clerk was asked to confirm. Scheduling another hearing reopens the list as it was.
- Times are shown in the reader's own time zone.
- A page goes by the server's time, to within how long it waited for the reply. Until a reply comes, the list of hearings and each of a matter's screens say that their times may be wrong. They say so again from when the device's clock changes or it wakes from sleep, until the next reply, which is asked for at once. The warning is held back for a second, so that a fast connection never shows it. An outage alone doesn't bring it back.
