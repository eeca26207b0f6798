# Speaking Time

A speakers' list for city hearings. Residents register as for, against or neutral, can change position without losing their place, and may give their minutes to a spokesperson. Anyone can follow the running order live, with estimated times and a mark on those who are unlikely to be reached. A clerk opens each hearing, times the speeches and closes it, which carries everyone unheard into the next. They can pause a speaker's clock for questions, and stop the hearing's for a recess. There's also a display for the chamber's projector, and a public record of speeches, recesses, missed calls, removals and duplicates that were struck out, which anyone can download.

A clerk can undo a start only while less than 30 seconds have passed, by the server's clock, paused or not. After that the speech stands, and has to be recorded.

A card from the desk has no account, so only its name stops its resident from being heard twice. Spacing, punctuation, apostrophes and case don't count, so I, İ, ı and i are one letter. Nor do accents on Latin and Greek letters, and a Latin letter such as ł, ø or æ counts as its plain spelling. Other scripts' marks do count. **Spelling can't settle every name.** Müller and Mueller, Bob and Robert, Lee Ann and Ann Lee, or a name in two scripts or with look-alike letters, count as two people, until a clerk strikes one out. Lê and Le, or Ann E. Lee and Anne Lee, count as one, so a clerk registers the second at the desk with an initial.

[SPEC.md](SPEC.md) is the brief, and [NOTES.md](NOTES.md) has the rules.

## Starting it
It's written in Stet, and its tests and `stet run --watch` need Node 22.15 or later. Some tests need Chromium.

    ADMIN_EMAIL=you@example.com ADMIN_PASSWORD=a-long-password stet run --watch

Open http://127.0.0.1:8081, sign in with those, and choose **Post a matter**. Residents join with a code that's mailed to them, which `stet run` prints. The server also starts with no settings, but then nobody is in charge.

On the People screen, an admin makes someone a clerk, and clerks invite or disable residents. Any admin can demote or disable another, which ends every open invitation to be a clerk or an admin.

## What's proved
`stet prove --thorough` proves all of this, for calls that don't panic. It takes Stet's store and sign-in on trust.

Three limits apply throughout:
- **A resident is one account, or one card from the desk.** Someone who has two can be heard twice, unless a clerk strikes one out.
- **A position is whichever one the person picked.** Someone can change theirs to be heard sooner.
- **A clerk can remove anyone who still holds their minutes,** though only on the record. The rules on places and turns are about those who are on the list.

### Of every change
No call to the server can break these, and they're also checked at every save. They say nothing of what another release saved, with one exception. Each registration takes a numbered ticket, and a release won't start if a registration or a gift has a ticket that hasn't been issued.

**Minutes**
- Only the resident can give their minutes or take them back, and they only go to a spokesperson with the same position. The one other way that a gift ends is that a clerk strikes its donor out, on the record.
- Neither a donor nor their spokesperson can change position while both are on the list, so no gift ends up with another position than its donor's.
- Only the resident can switch on their account's offer to be a spokesperson.
- No gift takes a spokesperson over the limit on donors, and minutes are never passed on.
- An account is on a matter's list at most once, and can't return once the record has it as struck out.
- A donor can't also speak, and a speech is allowed exactly its speaker's and its donors' minutes.
- Minutes never move to or from a speech that has begun. A start can only be undone in its first 30 seconds, so after that its minutes are used for good.
- The minutes for each resident don't change once someone has spoken.
- No new registration leaves a card from the desk sharing its name with anyone else on its list. Which spellings count as one name is only tested. Two accounts may share a name.

**Turns**
- Only someone who is waiting is called, and only while the podium is free. Those waiting are exactly those who hold their minutes, haven't spoken, and either haven't missed their call at this hearing or have been checked in since.
- No speech has the same position as the one before it, even from an earlier hearing, while another position has someone waiting.
- Within a position, whoever has been carried over for longest goes first, and then whoever registered first.
- A clerk can only pass over someone whom those rules allow to be called, while a hearing is open, has time left and isn't in recess.
- Once the record has two missed calls for a registration at one hearing, only a clerk can check it in during that hearing. Someone who withdraws and registers again starts afresh.
- Nobody can pass as carried over. A newcomer's ticket comes after everyone else's, so they can't take over the place or the gifts of someone who left.

**Positions**
- Only the resident can change the position of an account's registration, and only a clerk that of a card from the desk.
- A change of position edits nothing else in that registration. Everyone keeps their ticket, and has been carried over as many times as before.
- Nobody's position changes while their minutes are being spoken, or afterward.

**Clocks,** which go by the server's
- A speaker's clock starts at nothing. A pause adds just the time since it was last started or resumed, and a resumption adds none. The time charged is never less than nothing, or more than the whole speech.
- A recess only begins while a hearing is open and has time left, and its start never changes. As it finishes, the hearing's end moves by exactly as long as it lasted. Each hearing starts with no recess.
- In a recess nobody is started or passed over, and no speaker's clock runs.

**Hearings and the record**
- Only clerks change matters, hearings, recesses and speeches, and a resident only changes their own registration.
- A matter's hearing number starts at 1, and goes up by one exactly when an open hearing closes. A close needs a free podium, and puts that hearing on the record.
- Nobody is dropped from the list by a close, or by any other change to a matter or a speech.
- A hearing's time runs from when it's opened, and its length is never cut, though a clerk can close it early. A speech only starts while it has time left.
- A speech is saved with its speaker's matter and position, the open hearing, the next turn and the time. After that it can only be paused, resumed, ended or canceled.
- Nobody is passed over without that going on the record. A missed call, a strike or a removal is only saved as it happens, by a clerk, with the true names, position, hearing and time.
- A registration only leaves a list by its own account's call, or with a strike or a removal on the record. Nobody's own withdrawal is recorded as a removal.
- A notice is saved for an account exactly when a clerk removes it, and goes exactly when it registers on that matter again. That its page shows the notice is only tested.
- A recess is saved for the record exactly when it finishes, even by a close, with its true start and end.
- Recorded speeches, their speakers' names and time paused, finished recesses, missed calls, strikes, removals and closed hearings never change.
- A concluded matter takes no registration, gift or change of position.
- A home address is saved as its resident's, and removed when they leave the list. It can stay in the server's files for a day after that, and in any backup.

### Of particular calls
- **Gifts.** A gift that the rules allow is always accepted, and goes to the person named. A donor who can sign in can always take it back until the speech begins.
- **A change of position** by the right person is accepted exactly when their minutes are unspoken, the matter isn't concluded, and no gift joins them to another person on the list. They can always pick the position that they already hold. A change saves the position that was picked, and changes no other registration, no hearing and nothing on the record.
- **The running order that the server sends** has everyone who is waiting exactly once, and nobody else. It keeps the rules above on who goes first, and has each person's true name, position, minutes and mark for being carried over. No donor is listed among those who missed their call. The rest of that reply is only tested: who's at the podium, the donors' names, that it lists everyone who missed their call or whose spokesperson left, and who has room for a gift.
- **The rotation** gives a position that has someone waiting at least one of every three turns. That's proved of the function that orders the list.
- **The podium** accepts a start or a pass exactly when it's free, the hearing has time left and isn't in recess, and that person is first in the running order. That's whoever has waited longest in the next position round, going For, Against, Neutral.
- **An undo** is accepted exactly when that speech is under way, and started less than 30 seconds ago.
- **A pause or a resumption** is accepted exactly when the clerk's screen is up to date on that speech and its pauses, it hasn't been done already, and it wouldn't restart a clock in a recess. A paused clock reads the same at any later time, and runs on from there once it's resumed.
- **A recess** can be called exactly when the hearing is open, has time left and isn't in recess. While it lasts, it can be ended or given a new length, which counts from then. Each is refused if it was meant for another recess, and a new length is refused from a screen that hasn't shown the last one.
- **Resuming the hearing** changes no speech or registration. It leaves just the time that was left, unless the server's clock was set back to before the recess.
- **A strike** is accepted exactly when it names another registration on the same matter, and the duplicate's minutes aren't being spoken and haven't been. It removes that registration and its address, and changes no other. It goes on the record, which isn't proved for a clerk who strikes out their own. It's only tested that the record calls it a strike, which is what keeps that account off the list, and names the original whom the clerk picked.
- **The record that the server sends** has every missed call, strike and removal that's saved, with its names, position, hearing and time, and every finished recess, with its hearing, start and length. It has each recorded speech of someone on the list, with its start, its time spoken, and the rest as its time paused, each rounded down. A speech's name, position, hearing, donors and minutes allowed are only tested there, as are the order of the rows and that there are no others.
- **Estimates.** The first speaker starts once the hearing has begun or is expected back, and anyone at the podium has had the time that they have left. Each speech lasts its speaker's minutes, with 30 seconds between. Someone is marked unlikely exactly when they wouldn't start before the hearing's end, and borderline exactly when they'd start before it and finish after. However long a recess runs, it changes nobody's mark by itself. That's proved for the 5,000 years from 1970, as is the time left on resuming. The clock and the data that a screen passes in, and how it draws the answer, are only tested.
- **A page's clock** is set by each reply to no earlier than the server's reading, and no later than that plus the wait for it. That's proved of the function that picks the setting. Timing the wait, and keeping time between replies, are only tested.
- **A saved home address** can only be opened through one function, which refuses all but its resident and the clerks. That no copy of it gets out is only tested.

## What's checked at run time
These aren't proved, but a save that breaks one is refused: only a clerk can set someone else's name, or erase someone else's address, and no new account or card from the desk has a blank or disguised name. Which names count as that is only tested.

## What's only tested
`stet test --thorough --scripts` covers the rest:
- That each rule for changes refuses a bad one, by breaking it on purpose.
- That other fair requests are accepted, that the rest of the running order goes For, Against, Neutral, and that the record shows what happened. The server is compared with a plain model on generated evenings.
- That no reply gives away a home address or an email address, even once its owner has taken a gift and spoken. This doesn't cover mail, or how long a reply takes.
- The countdowns, totals and lists on each screen, and the download, against answers that were worked out by hand.
- That disabling or demoting an admin ends the invitations to be a clerk or an admin, and that other changes of role or access end nobody else's, on generated changes to accounts.
- That case and accents don't count in a name, and that other scripts' marks do, on each of Unicode's cased letters, accents and marks. Also that two cards which an earlier release told apart can both be heard.
- That the room display fits three sizes of projector, with the longest texts and 50 donors. That's measured in Chromium, with the fonts of the machine that runs the test.
- That a page keeps the server's time or warns that it may not have it, when its device's clock is wrong or changes, and on slow or broken connections.
- People acting at once. Each of eighteen races is run in every order of arrival, and in a sample of the ways that its calls can overlap.
- Accounts and roles, screens that are out of date, the reason for each refusal, double clicks, lost replies, restarts, and a hearing with a list of 3,000 on the built server.

## Reading the code
| Where | What |
|-|-|
| src/rows.stet, state.stet, safeguards.stet | What's saved, and the rules that every change has to pass |
| src/rotation.stet, lineup.stet | The order of turns, and who is waiting for one |
| src/access.stet | Who may see and do what |
| src/names.stet | Which names are accepted, and which spellings count as one |
| src/matters, hearings, registration, gifts, duplicates, podium, board and record.stet | What the page calls. Pauses are in podium.stet, recesses in hearings.stet, and removals and changes of position in registration.stet |
| site/src/ | The page, from app.stet. The estimates are in timetable.stet and turns.stet, and the server's time in clock.stet |
| share/ | The types that both sides use, how a speaker's clock and a hearing's are read, and the limit on undoing a start |
| src/chamber.tests | The helpers that the tests share |

The page uses Stet's look, data table, dialogs, menus, combobox, toasts and icons. It leaves out these parts:
- Tabs, since each of a matter's screens has its own address, so they're links.
- The combobox for choosing a spokesperson, since only a few people offer, and a donor should see all their places at once.
- Sortable lists, since nobody may reorder the speakers.
- Shortcuts, since recording a speech can't be undone, and a stray key shouldn't do it.

## Putting it online
Stet's pages are experimental, and `stet doc KNOWN.pages` lists their known bugs.

For a hosting service, run `stet release --verify --target x86_64-linux-gnu` and then `stet deploy docker`, which adds a Dockerfile and out/backup. Ship everything in out/, and give it these settings. `stet doc DEPLOY BACKUPS` has the rest.
- HOST=0.0.0.0 serves other machines, and PORT is 8080 by default. HOSTS lists the names that people call it by, separated by commas, such as notes.example.com or a router's nas.lan or nas.fritz.box. The server refuses any other, apart from an address or a local name such as localhost.
- STET_BEHIND_PROXY=https says that a proxy in front of it handles TLS. With no proxy, as on a local network, set it to `none`. Passwords and cookies then travel unencrypted.
- DATA is the folder that it saves in, which has to be on a disk that lasts. After the first start, set DATA_THERE=1, so that it won't start empty if that disk is missing. Back it up with `out/backup --from FOLDER --to NEW_FOLDER`, and never with cp.
- ADMIN_EMAIL and ADMIN_PASSWORD add an admin. Use an address that's yours, since its mail can reset the password. If no admin can sign in, a new address adds another.
- SMTP is the mail relay's HOST:PORT, and SMTP_LOGIN is user:password@HOST if it needs a login. MAIL_FROM is the sender's address, and SITE_URL is where a mail's links lead.

### Upgrading
Back up the data first, since an earlier release may refuse it once a newer one has saved to it. Afterward, have an admin check the People screen, and delete any invitation that shouldn't stand. An upgrade ends none, so those that were open when an earlier release disabled or demoted an admin still work, for up to a week.
