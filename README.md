# Speaking Time

A speakers' list for city hearings. Residents register as for, against or neutral, and may give their minutes to a spokesperson. Anyone can follow the running order live, with estimated times and a mark on those who are unlikely to be reached. A clerk opens each hearing, times the speeches and closes it, which carries everyone unheard into the next. There's also a display for the chamber's projector, and a public record to download.

[SPEC.md](SPEC.md) is the brief, and [NOTES.md](NOTES.md) has the rules and the open questions.

## Starting it
It's written in Stet, and its tests and `stet run --watch` need Node 22.15 or later.

    ADMIN_EMAIL=you@example.com ADMIN_PASSWORD=a-long-password stet run --watch

Open http://127.0.0.1:8081, sign in with those, and choose **Post a matter**. Residents join with a code that's mailed to them, which `stet run` prints. The server also starts with no settings, but then nobody is in charge.

On the People screen, an admin makes someone a clerk, and clerks invite or disable residents. Any admin can demote or disable another.

## What's proved
`stet prove --thorough` shows that no call to the server can break these, taking Stet's store on trust. They're also checked at every save.
- Only the resident can give their minutes or take them back, and they only go to a spokesperson with the same position.
- Minutes never move to or from a speech that has begun. A donor can't also speak, and a speech is allowed exactly its speaker's and its donors' minutes. So minutes are used only once.
- No speech gives a position two turns running while another has someone waiting, or goes ahead of someone waiting in that position who has been carried over for longer. Everyone who holds their minutes and hasn't missed their call counts as waiting. Finding which position spoke last is only tested.
- Nobody can pass as carried over, and closing a hearing drops nobody.
- Only clerks change matters, hearings and speeches, and a resident only changes their own registration.
- A speech only starts while a hearing has time left. Recorded speeches and closed hearings never change, and nor do the minutes for each resident once someone has spoken.

These are proved of the functions that work them out. What's passed to them, and how their answers are drawn, is only tested.
- The running order has everyone who is waiting exactly once, and keeps both rules about turns. A position with someone waiting never sits out three turns in a row.
- Nobody is marked likely unless their estimated speech ends in time, and they're marked unlikely exactly when it wouldn't start in time.
- A saved home address can only be opened through one function, which refuses all but its resident and the clerks.

## What's only tested
`stet test --thorough --scripts` covers the rest:
- That fair requests are accepted, by comparing the server with a plain model on generated evenings.
- That a resident registers once on a matter, and one person speaks at a time. The store's unique indexes also enforce both.
- The limit on donors, and that minutes aren't passed on.
- That no reply gives away a home address or an email address.
- The estimated times, countdowns, totals and lists on each screen, against answers that were worked out by hand.
- People acting at once, screens that are out of date, lost replies, restarts, and a list of 3,000 on the built server.

## Reading the code
| Where | What |
|-|-|
| src/rows.stet, state.stet, safeguards.stet | What's saved, and the rules that every change has to pass |
| src/rotation.stet, lineup.stet | The order of turns, and who is waiting for one |
| src/access.stet | Who may see and do what |
| src/matters, hearings, registration, gifts, podium, board and record.stet | What the page calls |
| site/src/ | The page, from app.stet. The estimates are in timetable.stet and turns.stet |
| share/ | The types that both sides use |
| src/chamber.tests | The helpers that the tests share |

The page uses Stet's look, data table, dialogs, menus, toasts and icons. It leaves out these parts:
- Tabs, since each of a matter's screens has its own address, so they're links.
- The combobox, since only a few people offer to be a spokesperson, and a donor should see all their places at once.
- Sortable lists, since nobody may reorder the speakers.
- Shortcuts, since recording a speech can't be undone, and a stray key shouldn't do it.

## Putting it online
Stet's pages are experimental, and `stet doc KNOWN.pages` lists their known bugs.

For a hosting service, run `stet release --verify --target x86_64-linux-gnu` and then `stet deploy docker`, which adds a Dockerfile and out/backup. Ship everything in out/, and give it these settings. `stet doc DEPLOY BACKUPS` has the rest.
- HOST=0.0.0.0 serves other machines, and PORT is 8080 by default. HOSTS lists the names that people call it by, separated by commas, such as notes.example.com or a router's nas.lan or nas.fritz.box. The server refuses any other, apart from an address or a local name such as localhost.
- STET_BEHIND_PROXY=https says that a proxy in front of it handles TLS. With no proxy, as on a local network, set it to `none`. Passwords and cookies then travel unencrypted.
- DATA is the folder that it saves in, which has to be on a disk that lasts. After the first start, set DATA_THERE=1, so that it won't start empty if that disk is missing. Back it up with `out/backup --from FOLDER --to NEW_FOLDER`, and never with cp.
- ADMIN_EMAIL and ADMIN_PASSWORD add an admin. Use an address that's yours, since its mail can reset the password. If no admin can sign in, a new address adds another.
- SMTP is the mail relay's HOST:PORT, and SMTP_LOGIN is user:password@HOST if it needs a login. MAIL_FROM is the sender's address, and SITE_URL is where a mail's links lead.
