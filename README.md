# Speaking Time

Speaking Time keeps the speakers' list for a city's hearings, when more residents want to speak than an evening can hold. Residents register on a *matter* as for, against or neutral, and may give their minutes to a spokesperson. The three positions take turns. A clerk opens each hearing, times the speeches and closes it, which carries everyone unheard into the next.

Anyone can follow the running order live, with estimated times and a mark on those who are unlikely to be reached. There's also a display for the chamber's projector, and a public record to download. [SPEC.md](SPEC.md) is the brief, and [NOTES.md](NOTES.md) has the rules.

## Running a hearing
The app is written in Stet. Start it from this folder, and it saves its data in data/.

    ADMIN_EMAIL=you@example.com ADMIN_PASSWORD=a-long-password stet run

1. Open http://127.0.0.1:8080, choose **Sign in or join**, and sign in with that address and password.
2. Choose **Post a matter**, give it the title Mill Street, and press **Post**.
3. Under **Registrations**, add Ann (For), Bo (For) and Cy (Against), each with any home address. Each gets a *card*, which is a registration for someone with no account.
4. Under **Clerk's desk**, enter any time tomorrow and a place, and press **Schedule**. The order is Ann, Cy, Bo, since positions take turns.
5. Set the length to 6 minutes, and press **Open the hearing**. Everyone has three minutes, so Bo is marked "Unlikely to be reached".
6. Press **Start their time** for Ann, and **End and record** when she's done. Do the same for Cy.
7. Press **Close the hearing**. It says that 1 person will be carried over, so press **Close it**.

**Speakers** now shows Bo as "Carried over" to hearing 2, and **Record** lists Ann's and Cy's speeches.

Residents can also join and register by themselves, with a code that's mailed to them, which `stet run` prints. On the People screen, clerks invite or disable residents, and admins make clerks and can demote or disable each other.

## The limit on spelling
A card has no account, so only its name stops its resident from being heard twice. Spacing, punctuation, apostrophes and case don't count, so I, İ, ı and i are one letter. Nor do accents on Latin and Greek letters, and a Latin letter such as ł, ø or æ counts as its plain spelling. Other scripts' marks do count.

**Spelling can't settle every name.** Müller and Mueller, Bob and Robert, Lee Ann and Ann Lee, or a name in two scripts or with look-alike letters, count as two people, until a clerk strikes one out. Lê and Le, or Ann E. Lee and Anne Lee, count as one, so a clerk adds an initial to the second one's card, as for a true namesake.

## What's proved
`stet prove --thorough` proves what follows, for calls that don't panic. It takes Stet's store and sign-in on trust, and three more limits apply throughout:
- **A resident is one account, or one card.** Someone who has two can be heard twice, unless a clerk strikes one out. Two accounts may share a name.
- **A position is whichever one the person picked.** Someone can change theirs to be heard sooner.
- **A clerk can remove anyone who still holds their minutes,** though only on the record. The rules on places and turns are about those who are on the list.

### No call to the server can break these
The rules behind them are also checked at every save. They say nothing of what another release saved, except that a release won't start if a registration or a gift has a ticket number that hasn't been issued.

- **Roles.** Only clerks change matters, hearings, recesses and speeches, and a resident changes only their own registration. Only the resident can change their account's position, or switch on its offer to be a spokesperson.
- **The list.** An account is on a list at most once, and can't return once the record has it as struck out. No new registration leaves a card sharing its name. Nobody can pass as carried over, or take over the place or the gifts of someone who left. A concluded matter takes no registration, gift or change of position.
- **Turns.** Only someone who is waiting is called or passed over, while the podium is free and the hearing is open, has time left and isn't in recess. No position gets two turns running while another has someone waiting, even across hearings. Within a position, whoever has been carried over for longest goes first, and then whoever registered first. After a registration's second missed call at a hearing, only a clerk can check it in there.
- **Gifts.** Only the resident can give their minutes or take them back, though a gift also ends if a clerk strikes its donor out. Minutes go only to a spokesperson with the same position who is under the limit on donors, and are never passed on.
- **Minutes.** A donor can't also speak, and a speech is allowed exactly its speaker's and its donors' minutes. They never move to or from a speech that has begun, and a start can only be undone in its first 30 seconds. The minutes for each resident are fixed once someone has spoken.
- **Positions.** A change of position costs nobody their wait. It can't happen once that person's minutes are being spoken, or while a gift joins them to someone on the list.
- **Clocks.** By the server's clock, a speaker is charged for just the time that their own clock ran, and it never runs in a recess. A hearing runs from its opening, its length is never cut, and a recess moves its end by exactly as long as it lasted.
- **Closing.** A close needs a free podium, goes on the record, moves the matter on by exactly one hearing, and drops nobody.
- **The record.** Every finished recess and missed call goes on the record, and nobody leaves a list except by their own call or on the record. Those rows and the speeches are saved as they happen, with their true details, and never change once they're recorded. A notice is saved for a resident whom a clerk removes, until they register again.
- **Addresses.** A home address is removed when its resident leaves the list, though it can stay in the server's files for a day, and in any backup. Only one function can open it, which refuses all but its resident and the clerks.

### Fair requests are accepted, and replies are right
- Giving minutes, taking them back, changing position, striking out, starting, passing over, undoing a start, pausing, resuming, and calling, changing or ending a recess are each accepted exactly when their rules allow. A gift goes to the person named, and a change saves the position that was picked.
- The running order that the server sends has everyone who is waiting exactly once, and nobody else, with their true names, positions, minutes and marks for being carried over. It keeps the rules on turns, and the podium calls whoever is first in it. The function that orders it gives a position with someone waiting at least one turn in three.
- The record that the server sends has every saved missed call, strike, removal and finished recess. It has each recorded speech of someone on the list, with its start, its time spoken and its time paused.
- The function that makes the estimates gives each speaker their minutes, with 30 seconds between, and marks them by the hearing's end. A recess by itself changes nobody's mark, and the hearing resumes with the time that it had left. Those two are proved for the 5,000 years from 1970.
- The function that sets a page's clock picks a time no earlier than the server's reading, and no later than that plus the wait for it.

## What's only tested
Three rules aren't proved, but are checked at every save: only a clerk can set someone else's name, only a clerk can erase someone else's address, and no new account or card has a blank or disguised name.

`stet test --thorough --scripts` covers the rest. It needs Node 22.15 or later, and Chromium.
- Each rule for changes is broken on purpose, to show that it refuses a bad one.
- The server is compared with a plain model on generated evenings. That covers the other fair requests, and that the order goes For, Against, Neutral after its first speaker.
- The rest of the running order is only tested: who's at the podium, the donors' names, who has room for a gift, and the lists of those who missed their call or whose spokesperson left.
- So is the rest of the record that's sent: the order of its rows, that it has no others, and each speech's name, position, hearing, donors and minutes allowed.
- It's only tested that a strike is recorded as a strike, which is what keeps that account off the list, and names the original whom the clerk picked. So is that it's recorded at all when a clerk strikes out their own registration.
- Everything that a screen shows is only tested, against answers that were worked out by hand. That includes the example above, the download, the notices, what the estimates are given, and keeping the server's time on a wrong clock or a slow connection.
- The room display is measured on three sizes of projector, with the longest texts, in the fonts of the machine that runs the test.
- Which spellings count as one name is tried on each of Unicode's cased letters, accents and marks. Which names count as blank or disguised is only tested too.
- Tests check that no reply gives away a home address or an email address. They don't cover mail, or how long a reply takes.
- Eighteen races are each run in every order of arrival, and in a sample of the ways that their calls can overlap.
- Other tests cover accounts, roles and invitations, screens that are out of date, the reason for each refusal, double clicks, lost replies, restarts, an earlier release's data, and a list of 3,000 on the built server.

## Reading the code
`stet run --watch` serves the app at http://127.0.0.1:8081, and rebuilds it as you edit.

| Where | What |
|-|-|
| src/rows.stet, state.stet | What's saved |
| src/safeguards.stet, safeguards/ | The rules that every change has to pass, by subject |
| src/access.stet, names.stet | Who may see and do what, and which names are accepted or count as one |
| src/rotation.stet, lineup.stet | The order of turns, and who is waiting for one |
| src/matters, hearings, registration, gifts, duplicates, podium, board and record.stet | What the page calls. Pauses are in podium.stet, recesses in hearings.stet, and removals and changes of position in registration.stet |
| src/incidents.stet | How a missed call, a strike or a removal gets on the record |
| site/src/ | The page, from app.stet. The state of the room is in room.stet, the estimates in timetable.stet and turns.stet, and the server's time in clock.stet |
| share/ | The types and the clocks that both sides use |
| src/chamber.tests, scenes.tests | The helpers and the starting points that the tests share |

The page uses Stet's look, data table, dialogs, menus, combobox, toasts and icons. It has no tabs, since each of a matter's screens has its own address, and no sortable lists, since nobody may reorder the speakers. It has no shortcuts, since a stray key shouldn't record a speech for good. A spokesperson isn't chosen from a combobox, since a donor should see all their places at once.

## Putting it online
Stet's pages are experimental, and `stet doc KNOWN.pages` lists their known bugs.

For a hosting service, run `stet release --verify --target x86_64-linux-gnu` and then `stet deploy docker`, which adds a Dockerfile and out/backup. Ship everything in out/, and give it these settings. `stet doc DEPLOY BACKUPS` has the rest.
- HOST=0.0.0.0 serves other machines, and PORT is 8080 by default. HOSTS lists the names that people call it by, separated by commas, such as notes.example.com or a router's nas.lan or nas.fritz.box. The server refuses any other, apart from an address or a local name such as localhost.
- STET_BEHIND_PROXY=https says that a proxy in front of it handles TLS. With no proxy, as on a local network, set it to `none`. Passwords and cookies then travel unencrypted.
- DATA is the folder that it saves in, which has to be on a disk that lasts. After the first start, set DATA_THERE=1, so that it won't start empty if that disk is missing. Back it up with `out/backup --from FOLDER --to NEW_FOLDER`, and never with cp.
- ADMIN_EMAIL and ADMIN_PASSWORD add an admin. Use an address that's yours, since its mail can reset the password. If no admin can sign in, a new address adds another.
- SMTP is the mail relay's HOST:PORT, and SMTP_LOGIN is user:password@HOST if it needs a login. MAIL_FROM is the sender's address, and SITE_URL is where a mail's links lead.

### Upgrading
Back up the data first, since an earlier release may refuse it once a newer one has saved to it. Afterward, have an admin check the People screen, and delete any invitation that shouldn't stand. An upgrade ends none, so those that were open when an earlier release disabled or demoted an admin still work, for up to a week.
