# Reviews

## 2027-01-08, at f41bf9a

Two bugs, both seen on the built server.

### Bugs, worst first

**1. A Turkish name in capitals counts as another person, who is heard twice.**
- Input: a clerk registers `AYŞE YILMAZ` at the desk, opens a hearing and records her speech. She then joins as `Ayşe Yılmaz`, and registers on the same matter.
- Right answer: she's refused, as Ann Lee would be after a card for ANN LEE. NOTES.md says that case doesn't count in a name and that any script will do, and SPEC.md that a resident's minutes are used only once.
- What it did: it accepted her, and gave her three more minutes. The record has both speeches. The desk also takes `ALİ DEMİR` after `Ali Demir`, and `ipek kaya` after `İpek Kaya`.

**2. A long name or title pushes the speaker's clock off the room display.**
- Input: a matter titled `Application to rezone 400 to 460 Mill Street from light industrial to mixed use, with a height variance`. `Christopher Montgomery` starts with four donors' minutes, and a clerk calls a recess. Open the display in Chromium at 1280×720.
- Right answer: the countdown and "Clock paused" are on the screen. NOTES.md says that the display shows both, and nobody scrolls a projector.
- What it did: "Clock paused" is below the bottom edge, and can't be read. With a one-line title and the name `Christopher Montgomery, Mill Street Residents' Association`, the lower half of the countdown is gone too, and it's much the same at 1920×1080. There, a name of 90 characters cuts off a running countdown, with no recess or donors. Everything fitted at 1024×768.

### For the owner to decide
The rules allow each of these, and most look deliberate. I tried each, and each could hurt someone.
- **Changing position can jump the queue.** After an Against speech, the last of four waiting changed from Against to Neutral, and was next. So one side can take two turns running under two labels. The record doesn't show the change.
- **A clerk can remove a resident without a trace.** The record has no row, and the resident isn't told. A clerk who then adds a card under that name, with another position, has in effect changed their position, and their account is refused if it registers again.
- **Two accounts are two residents, even under one name.** Both were heard. Both can also offer to be a spokesperson, and a donor can only tell them apart by their place.
- **Accents count in a name.** The desk takes `Jose` after `José`, and `ΝΙΚΟΣ` after `Νίκος`, though Greek capitals drop their accents. It also takes `OʼNeil` (U+02BC) after `O'Neil`.
- **A wrong start that's noticed after 30 seconds uses up everyone's minutes,** even if it was paused at once. A spokesperson and her donor lost six minutes to a speech of 0 seconds.
- **One absent person can hold up the list.** The only Neutral withdrew and registered again after each missed call, and was next again each of four times.
- **One donor can hold a spokesperson to their position,** as NOTES.md asks about. If a clerk disables that donor's account, nobody can take the gift back, and the minutes still count for the spokesperson.
- **A donor whose spokesperson has left is never called** until they see that on the page and take their minutes back.
- **A mistaken strike can't be undone,** and that account stays off the list.
- **A matter can be reworded to mean its opposite** after people have spoken, and they can't then change position.
- **An erased home address stays in the data folder for a while.** It was there after its resident withdrew, and gone after a restart. The store's guide says up to a day, and longer in backups.

### What else I tried, and found right
- **The server,** against a separate model of the rules: 12,000 random steps on 60 matters, with `kill -9` among them, comparing what was refused, the running order and the record's rows. Also 150 races of a gift, two changes of position and a start; a change repeated after a restart; calls by visitors, residents and a demoted clerk; and joining or inviting an address that's taken.
- **The page, in Chromium:** the estimates and marks through a speech, a change of position, a recess and a pause; changing position on a phone, offline and at the desk; double clicks, double taps and a held Enter on the podium's buttons; a Close that another clerk had overtaken; and the display through a restart.
- **Odd and large input:** markup, formulas and right-to-left text in names, through the strike dialog and the download; hearings in the year 9999 and as the clocks change; and each of a matter's lists with 3,000 people on it.
