# Reviews

## 8 January 2027, of 6fb89b4

**What I tried,** on the built page in Chromium. About 680 random bookings, series, removals, extensions and earlier last dates in a five-part and a two-part hall agreed with a separate model of the fits, the resetting times, the offers and Undo. By hand: changes during the day, typed and impossible dates, 29 February and the year 9999, odd titles and head counts, shortcuts under a dialog, time zones, midnight, printing, broken backups and storage, full storage with two tabs, and up to 250 bookings a day. I didn't try touch. I found no double booking, no offer that's too small, and no fault in ending a series sooner.

### Bugs, worst first

Each was seen on Monday 1 March 2027. The first two use the sample rooms, with the sample day cleared.

**1. A booking made after its hall has been put back gets no time to set it out again.**

- **Input.** At 07:00, book Brunch: Great Hall, 09:00–10:00, cabaret for 60. The list has the caretaker put the hall back at 10:00, closing both walls and changing all three parts. At 14:00, book Party: Great Hall, 14:15–15:00, cabaret for 60.
- **Right answer.** By the page's own list the hall has been put back, so Party needs 75 minutes, from 13:00. The page should count them, ask how the hall stands, or at least warn. SPEC.md has the resetting follow the previous layout, and README.md gives no such limit.
- **What it did.** It said "It fits, with no resetting", and saved with no warning. The 10:00 jobs left the list, and Party's line says "Nothing to move". Sixty people come to three closed rooms with the wrong furniture. If Party asks for Oak at 14:00 instead, it's offered the Great Hall from that very minute. The sample day has it too: Ivy is put back to U-shape at 18:00, and at 19:00 a classroom there "fits, with no resetting".

**2. Told that a room hasn't been set out, the page keeps that setup at a time that has passed, with no warning.**

- **Input.** Book in cabaret Quiz (Oak, 09:00–10:00, 6 people), Bingo (Elm, 09:00–10:50, 6) and Lunch (Oak + Elm, 11:00–12:00, 50). At 10:30, remove Quiz. To "Has the room been set out?" answer "No, just remove it", and then press "Remove it, and keep its setup".
- **Right answer.** Oak is still in theatre, and Lunch depends on its being changed. The page should warn that this should have begun at 08:45, or give the job a time that's still to come. README.md says "It warns when it's too late".
- **What it did.** At 10:30 it said "Nobody has to move if the caretaker still sets out Oak as cabaret for 09:00", and then reported success. The list has that job at 08:45, and the only job left for Lunch is opening the wall at 10:50. The same happens at 09:00, and through "Remove this and later ones".

**3. In a large, busy building, each letter of a title freezes the page for seconds.**

- **Input.** Six halls of five parts, each part like Oak. On each weekday for three weeks, every part has theatre bookings at 08:00, 10:40, 13:20 and 16:00 for 70 minutes, and from 18:40 to 20:55. That's 150 a day. On Tuesday, press New booking, choose cabaret for 60, and type the title "Board lunch".
- **Right answer.** The letters appear at once, since a title has no bearing on what fits. They take 0.1 s each in a series' form, with a year of weekdays.
- **What it did.** The head count took 10 s to get "It can't be fitted in on any weekday in the next two weeks", and the title took another 146 s. Each such wait is 3.5 s with four of those halls, and 43 s with ten. With six halls and only that day full, it's 1 s a letter.

### For the owner to decide

These look deliberate, but could hurt. I saw each of them.

- **Should moving a booking that's set out ask, as removing it does?** Party has Oak in cabaret from 09:10, and Talk follows at 11:00 in theatre. At 09:10, move Party to 15:00. Talk's line becomes "Nothing to move", though Oak is in cabaret, and there's no warning. Undoing Party's booking at 09:10 does the same. Clearing the sample day at 09:30 leaves nobody to close the Great Hall's walls.
- **Should turning the page move a meeting whose form has been changed?** Open Training of 2 March, extend it to 13 April, look at 7 April with the top bar, and save. The meeting of 2 March is now on 7 April. The form showed the new date, but the message is only "Saved 3 meetings".
- **Should "this and later ones" replace all of their equipment?** Give 16 March a video link. Then add a screen from 2 March on. 16 March loses its video link, and neither the list nor the message says so.
- **Should it say when there's nothing to copy?** Save a head count of 24 to one meeting, reopen it, and save "this and later ones". It says "Saved 5 meetings", and the other four are still for 20.
- **Should an early setup follow its booking out of the hall?** Move Lunch to the Garden Suite on the same day, and the caretaker still sets out Oak for it, and puts Oak back.
- **Should moving a meeting past the last date move that date?** End Training on 16 March, and move a meeting to the 25th. Its form still says the 16th, and 20 March is refused with "adds no meeting".
- **Should a diary that can't be read stay within reach?** One change, even if it's undone, takes the notice away. After that, the page has no way to download the old bookings.
