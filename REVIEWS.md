# Reviews

## 8 January 2027, of 6fb89b4

**What I tried,** on the built page in Chromium. About 680 random bookings, series, removals, extensions and earlier last dates in a five-part and a two-part hall agreed with a separate model of the fits, the resetting times, the offers and Undo. By hand: changes during the day, typed and impossible dates, 29 February and the year 9999, odd titles and head counts, shortcuts under a dialog, time zones, midnight, printing, broken backups and storage, full storage with two tabs, and up to 250 bookings a day. I didn't try touch. I found no double booking, no offer that's too small, and no fault in ending a series sooner.

### Bugs, worst first

Each was seen on Monday 1 March 2027. The first two use the sample rooms, with the sample day cleared.

**1. A booking made after its hall has been put back gets no time to set it out again.**

- **Input.** At 07:00, book Brunch: Great Hall, 09:00–10:00, cabaret for 60. The list has the caretaker put the hall back at 10:00, closing both walls and changing all three parts. At 14:00, book Party: Great Hall, 14:15–15:00, cabaret for 60.
- **Right answer.** By the page's own list the hall has been put back, so Party needs 75 minutes, from 13:00. The page should count them, ask how the hall stands, or at least warn. SPEC.md has the resetting follow the previous layout, and README.md gives no such limit.
- **What it did.** It said "It fits, with no resetting", and saved with no warning. The 10:00 jobs left the list, and Party's line says "Nothing to move". Sixty people come to three closed rooms with the wrong furniture. If Party asks for Oak at 14:00 instead, it's offered the Great Hall from that very minute. The sample day has it too: Ivy is put back to U-shape at 18:00, and at 19:00 a classroom there "fits, with no resetting".

**2. Told that a room hasn't been set out, the page keeps that setup at a time that has passed, with no warning.**

- **Input.** Book in cabaret Quiz (Oak, 09:00–10:00, 6 people), Bingo (Elm, 09:00–10:50, 6) and Lunch (Oak + Elm, 11:00–12:00, 50). At 10:30, remove Quiz. To "Has the room been set out?" answer "No, just remove it", and then press "Remove it, and keep its setup".
- **Right answer.** Oak is still in theatre, and Lunch depends on its being changed. The page should warn that this should have begun at 08:45, or give the job a time that's still to come. README.md says "It warns when it's too late".
- **What it did.** At 10:30 it said "Nobody has to move if the caretaker still sets out Oak as cabaret for 09:00", and then reported success. The list has that job at 08:45, and the only job left for Lunch is opening the wall at 10:50. The same happens at 09:00, and through "Remove this and later ones".

**3. In a large, busy building, each letter of a title freezes the page for seconds.**

- **Input.** Six halls of five parts, each part like Oak. On each weekday for three weeks, every part has theatre bookings at 08:00, 10:40, 13:20 and 16:00 for 70 minutes, and from 18:40 to 20:55. That's 150 a day. On Tuesday, press New booking, choose cabaret for 60, and type the title "Board lunch".
- **Right answer.** The letters appear at once, since a title has no bearing on what fits. They take 0.1 s each in a series' form, with a year of weekdays.
- **What it did.** The head count took 10 s to get "It can't be fitted in on any weekday in the next two weeks", and the title took another 146 s. Each such wait is 3.5 s with four of those halls, and 43 s with ten. With six halls and only that day full, it's 1 s a letter.

### For the owner to decide

These look deliberate, but could hurt. I saw each of them.

- **Should moving a booking that's set out ask, as removing it does?** Party has Oak in cabaret from 09:10, and Talk follows at 11:00 in theatre. At 09:10, move Party to 15:00. Talk's line becomes "Nothing to move", though Oak is in cabaret, and there's no warning. Undoing Party's booking at 09:10 does the same. Clearing the sample day at 09:30 leaves nobody to close the Great Hall's walls.
- **Should turning the page move a meeting whose form has been changed?** Open Training of 2 March, extend it to 13 April, look at 7 April with the top bar, and save. The meeting of 2 March is now on 7 April. The form showed the new date, but the message is only "Saved 3 meetings".
- **Should "this and later ones" replace all of their equipment?** Give 16 March a video link. Then add a screen from 2 March on. 16 March loses its video link, and neither the list nor the message says so.
- **Should it say when there's nothing to copy?** Save a head count of 24 to one meeting, reopen it, and save "this and later ones". It says "Saved 5 meetings", and the other four are still for 20.
- **Should an early setup follow its booking out of the hall?** Move Lunch to the Garden Suite on the same day, and the caretaker still sets out Oak for it, and puts Oak back.
- **Should moving a meeting past the last date move that date?** End Training on 16 March, and move a meeting to the 25th. Its form still says the 16th, and 20 March is refused with "adds no meeting".
- **Should a diary that can't be read stay within reach?** One change, even if it's undone, takes the notice away. After that, the page has no way to download the old bookings.

## 8 January 2027, a second review, of 91a0b4f

The code is the same as above, so bugs 1 to 3 are still open.

**What I tried,** on the built page in Chromium, where the first review didn't look. By hand: emulated touch on a phone and a tablet, double clicks on offers, shortcuts from the form's fields, printing to PDF from each screen, dividing and removing rooms, restoring the same backup twice and undoing that, and a year's series among 7,830 bookings, where no step took over a second. About 8,400 random clicks, drags and keys in two tabs gave no panic and no repeated id, and each of 285 Undos and Redos among them gave back the diary exactly. I didn't have a real touch screen or a printer.

### Bugs, worst first

Each was seen at 07:00 on Monday 1 March 2027, with the sample rooms.

**4. A tap that slips a little moves the booking, and saves it.**

- **Input.** On the sample day, on a touch screen 390 pixels wide, tap Client call (Fern, 09:30–11:00), letting the finger slip 8 pixels to the right before it lifts. Then press Cancel in the form that opens, and reload.
- **Right answer.** Client call is still at 09:30. The page says "Tap a booking for its details, and then you can drag it", and the browser itself took this touch as a tap. A real swipe from the same spot, of 20 pixels or more, changes nothing.
- **What it did.** It saved Client call at 09:45–11:15, and then opened its form as any tap does. The message was "“Client call” has Fern 09:45–11:15", which doesn't say that it moved. It was still there after Cancel and the reload. Slips of 7, 10 and 14 pixels did the same, and so did a tablet. At the booking's right end, a slip to the left cut it to 10:45. At its top edge, a slip of 11 pixels upward gave it the whole Garden Suite.

**5. On a day with 84 lines in its setup list, the browser's Print gives empty pages.**

- **Input.** Book each of Oak, Elm, Ash, Fern, Ivy and Library for 4 people in its usual layout, for 45 minutes on every hour from 07:00 to 20:00. That's 84 bookings. Use the browser's Print from the Board or from Rooms.
- **Right answer.** The caretaker's whole list, which SPEC.md asks for. With 83 bookings, the same Print gives it on four pages.
- **What it did.** It printed five pages with the headings and not one line, with no warning. A day of 84 bookings with furniture to change did the same. Printing from the Setup list screen gave every line.

### For the owner to decide

I saw each of these.

- **Should dividing a room keep its bookings in the whole of it?** Interviews has the Library from 14:00. Give the Library a folding wall, with parts East and West of 4 seats each. Interviews now has East alone, with no message, and another group can book West at 14:00.
- **Should a new usual layout wait until tomorrow?** Party has Oak in cabaret at 11:00, and Oak is usually in theatre. At 10:00, make cabaret its usual layout. Party's line becomes "Nothing to move", with no warning, though nobody has been asked to change Oak.
- **Should the setup list say that a move hasn't been saved?** A drag usually saves at once, but not if that booking's form is open. Click Client call, drag it to 08:30, and go to Setup list. The board had it at 08:30, and the list has it at 09:30, with no word of the open form.
