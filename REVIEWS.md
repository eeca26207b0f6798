# Reviews

Bugs 1 to 3 below have since been fixed. So have three of the points for the owner: a disabled admin's invitations, removals without a trace, and accents and apostrophes in names.

## 2027-01-08, at f41bf9a

Two bugs, both seen on the built server.

### Bugs, worst first

**1. A Turkish name in capitals counts as another person, who is heard twice.**
- Input: a clerk registers `AYŞE YILMAZ` at the desk, opens a hearing and records her speech. She then joins as `Ayşe Yılmaz`, and registers on the same matter.
- Right answer: she's refused, as Ann Lee would be after a card for ANN LEE. NOTES.md says that case doesn't count in a name and that any script will do, and SPEC.md that a resident's minutes are used only once.
- What it did: it accepted her, and gave her three more minutes. The record has both speeches. The desk also takes `ALİ DEMİR` after `Ali Demir`, and `ipek kaya` after `İpek Kaya`.

**2. A long name or title pushes the speaker's clock off the room display.**
- Input: a matter titled `Application to rezone 400 to 460 Mill Street from light industrial to mixed use, with a height variance`. `Christopher Montgomery` starts with four donors' minutes, and a clerk calls a recess. Open the display in Chromium at 1280×720.
- Right answer: the countdown and "Clock paused" are on the screen. NOTES.md says that the display shows both, and nobody scrolls a projector.
- What it did: "Clock paused" is below the bottom edge, and can't be read. With a one-line title and the name `Christopher Montgomery, Mill Street Residents' Association`, the lower half of the countdown is gone too, and it's much the same at 1920×1080. There, a name of 90 characters cuts off a running countdown, with no recess or donors. Everything fitted at 1024×768.

### For the owner to decide
The rules allow each of these, and most look deliberate. I tried each, and each could hurt someone.
- **Changing position can jump the queue.** After an Against speech, the last of four waiting changed from Against to Neutral, and was next. So one side can take two turns running under two labels. The record doesn't show the change.
- **A clerk can remove a resident without a trace.** The record has no row, and the resident isn't told. A clerk who then adds a card under that name, with another position, has in effect changed their position, and their account is refused if it registers again.
- **Two accounts are two residents, even under one name.** Both were heard. Both can also offer to be a spokesperson, and a donor can only tell them apart by their place.
- **Accents count in a name.** The desk takes `Jose` after `José`, and `ΝΙΚΟΣ` after `Νίκος`, though Greek capitals drop their accents. It also takes `OʼNeil` (U+02BC) after `O'Neil`.
- **A wrong start that's noticed after 30 seconds uses up everyone's minutes,** even if it was paused at once. A spokesperson and her donor lost six minutes to a speech of 0 seconds.
- **One absent person can hold up the list.** The only Neutral withdrew and registered again after each missed call, and was next again each of four times.
- **One donor can hold a spokesperson to their position,** as NOTES.md asks about. If a clerk disables that donor's account, nobody can take the gift back, and the minutes still count for the spokesperson.
- **A donor whose spokesperson has left is never called** until they see that on the page and take their minutes back.
- **A mistaken strike can't be undone,** and that account stays off the list.
- **A matter can be reworded to mean its opposite** after people have spoken, and they can't then change position.
- **An erased home address stays in the data folder for a while.** It was there after its resident withdrew, and gone after a restart. The store's guide says up to a day, and longer in backups.

### What else I tried, and found right
- **The server,** against a separate model of the rules: 12,000 random steps on 60 matters, with `kill -9` among them, comparing what was refused, the running order and the record's rows. Also 150 races of a gift, two changes of position and a start; a change repeated after a restart; calls by visitors, residents and a demoted clerk; and joining or inviting an address that's taken.
- **The page, in Chromium:** the estimates and marks through a speech, a change of position, a recess and a pause; changing position on a phone, offline and at the desk; double clicks, double taps and a held Enter on the podium's buttons; a Close that another clerk had overtaken; and the display through a restart.
- **Odd and large input:** markup, formulas and right-to-left text in names, through the strike dialog and the download; hearings in the year 9999 and as the clocks change; and each of a matter's lists with 3,000 people on it.

## 2027-01-08, a second review, at 5b644ca

One small bug, seen in Chromium on the built server. The code hasn't changed since the review above, so its two bugs are still open.

### Bug

**3. On a slow connection, a device whose clock is wrong shows the wrong countdown and marks, with no warning.**
- Input: Ann (For), Bo (Against), Cy (For) and Dee (Against) have three minutes each. A 12-minute hearing opens, and Ann starts at once. A visitor opens the running order with the page's `Date` 4 minutes fast, and Chromium's network latency set to 3,100 ms.
- Right answer: what every other screen showed 80 seconds in, which was "1:34 left", Cy likely and Dee borderline. Or else the page says that its times may be wrong. README.md says that the clocks go by the server's, and someone who is told that they won't be reached may go home.
- What it did: it showed "2:27 over", Cy borderline and Dee "Unlikely to be reached". It was still wrong a minute later, when I stopped. With a latency of 2,500 ms it was right.
- Also, on a fast connection: the desk's clock was an hour fast, and was put right during a speech. Its countdown jumped back to "3:00 left" and stood there for nearly a minute, while the room display ran down to 2:06.

### For the owner to decide
None of these breaks a rule. I tried each, and each could hurt someone.
- **A disabled admin's invitations still work.** One invited a second address as an admin, and was then disabled. The link still made an admin. The People screen lists such invitations, but not who sent them.
- **A speaker is charged while the server is down,** and the clerk can't pause them then. After 40 seconds of outage, the record had a speech of 40 seconds for good.
- **The room display can turn into a sign-in form.** It did so in mid-speech, when the projector was signed in as a clerk who changed their password elsewhere. It's public, so it needn't be signed in.
- **A page that's left open through an upgrade can be wrong without saying so.** A display from before pauses (102d723) counted down through a 90-second pause, until it was reloaded.
- **One press opens a hearing, however early, and that can't be undone.** One that was set for June opened in January, with no question. Nor can a scheduled hearing go back to "Date to be announced", except by opening and closing it, which goes on the record.
- **"Add 5 minutes" can add no time that's usable.** After a speech had run more than five minutes past the hearing's end, the desk still said "Time is up" once it was pressed.
- **"Stop new gifts" doesn't last.** The resident can switch their offer straight back on.
- **A gift that arrives while its spokesperson is confirming "Leave the list?" isn't mentioned.** They left, and the donor had nobody to speak for them.
- **The home address of someone who was heard can never be erased,** by them or by a clerk, even once the matter is concluded.
- **An invited resident can't choose or correct their name.** They're listed under whatever the clerk typed.
- **An initial can make two people one.** The desk refuses `Anne Lee` after `Ann E. Lee`. The other way round, it takes `علی` after `علي` (a Persian keyboard's last letter), and `Ka'iulani` after `Kaʻiulani`.

### What else I tried, and found right
- **Upgrades,** in mid-speech, from the data of two earlier releases (d038163 and 102d723). The order and the record were kept, and pauses, missed calls and changes of position then worked.
- **The data folder:** a second server on it, and its log cut short, emptied or with a bit flipped. The server refused to start, or said in its log what it had dropped.
- **Accounts:** a clerk acting on an admin or an admin's invitation, 100 races of two admins demoting each other, a link used twice, joining on a phone after a wrong code, and an invitation opened in someone else's browser. No address was left on the screen or in the browser's local or session storage after a sign-out.
- **The clerks' screens:** rows that move under an open menu or question, retyping in the strike dialog, two clerks editing a matter or its schedule, the desk's form on a slow connection, and signing in again in mid-speech.
- **Sizes and scripts:** a matter's screens from 320 to 1,024 pixels wide, searching for names in several scripts, the download in three other time zones, and 500 matters of 100 people each, with 3,000 invited accounts.

I couldn't try `stet deploy docker`, its backups, or the last step of `stet release --verify`, since their tools aren't installed here. The release itself passed.
