# Reviews

## 2027-01-08, of 65b4cb6
Three small bugs, all around corrections. None gives a wrong countdown or deadline, or loses saved data. The cases use the ticket's plan, in which Ed read 30 minutes at 09:00 and sent 4 at 09:05.

### What I tried
- The built page in Chromium against a separate model, with the device's clock 13 minutes slow and the zone at UTC+8:45. The 528 rows from 30 random plans, with reports and corrections, all agreed, as did the restart lists.
- Corrections from a visitor, a disabled person and each role; to a line that isn't a reading; and eight at once. Three claims at once, and `kill -9` during an outage.
- Odd numbers in "Correct" ("1,440", "2,4", "24.5", "２５", "1e2"), and a 360-pixel screen. Readings and corrections while offline or with replies lost, and typing another meanwhile.
- A mail relay that defers, refuses or hangs on some addresses. The others were mailed within about a second, and a held-up mail had the corrected number.
- 200 servers, each waiting for all before it. A correction was on the screen in 0.13 s, and the restart list in 0.33 s.

### Bugs
1. **An open "Correct" dialog can go back to an old number, and then can never be saved.**
   - Input: Ed presses "Correct" on his 4. A manager corrects it to 42, and Ed's dialog says 42. While it's still open, a newer reading comes in, and Ann claims, starts and stops the four servers, which adds 12 lines to the log. Ed types 24 and saves, four times.
   - Right: the dialog still says 42, and 24 is saved, at the latest when he sends it again. NOTES.md says that it "shows the reading's present number", and that a sender who is stopped "can send it again".
   - Seen: it goes back to "It says 4 min". Every press is refused, from the second on with "That reading has just been corrected to 42 min. Check it, and send yours again if that's wrong." After Cancel, the reading has no "Correct", so the record keeps 42.
2. **A correction that's changed back doesn't stop "Power is back" or "New power failure".**
   - Input: Ed presses "Power is back". While its question is open, a manager corrects the 4 to 24, and then to 4 again. Ed presses "End the outage".
   - Right: it's refused. NOTES.md says so if "its reading has been corrected since", and says the same of an answer to "Is this a new power failure?".
   - Seen: the outage ends. In the same way, "New power failure" closed an outage whose reading had gone from 30 to 3 to 30. The number is the one that he saw, so the owner may prefer to reword the two rules.
3. **Two people who make the same correction get an error.**
   - Input: Ed presses "Correct" on his 4. A manager corrects it to 24, and Ed's dialog says 24. Ed saves 24.
   - Right: nothing changes and the dialog closes, as it does for any number that the reading already has. NOTES.md says that a correction is stopped after someone else's "unless they agree".
   - Seen: it stays open, with "That wasn't saved, because this has changed since you opened it. Please check it and try again."

### For the owner to decide
README.md or NOTES.md names each of these, so none is a bug. I tried them, and they could hurt. The worst is first.
1. **A second failure within 30 minutes, if nobody pressed "Power is back".** All four were reported stopped at 09:00, and a reading of 12 came at 09:25. Nobody was asked or mailed, and the board said "Every server has been reported stopped." Any that had been started again would crash. Should a reading ask once all are stopped?
2. **A server that's started without a claim.** The power came back at 09:12 and failed at 09:40. Dispatch and Files were "Still off", with no time allowed for them, and Database said "Start now", though it must wait if Dispatch is running. Should someone have to confirm "Still off"?
3. **A reading that's sent without its age.** At 09:15 Ed sent 25, which he'd read at 09:05. Sending it again as 10 minutes old got "there's a newer reading, which still stands", and the battery still ran out at 09:40 in place of 09:30. He has to read the display again, or correct the number to one that it never showed. Should a reading's sender be able to withdraw it?
4. **A first reading that's too high stays in the mail.** Administrators were told "299 min of battery left", and heard nothing when 300 was corrected to 30, as the ticket asks. Anyone who trusts the mail won't open the board in time. Should a large drop be mailed?
5. **A stopped server can miss the restart list.** Dispatch was reported stopped, and then a manager freed its claim, or "New power failure" was chosen. Either way, "Power is back" gave no list, so nothing says to start it. Should it be listed as "Unsure"?
6. **Names that mislead.** With "ann" taken, Bo could rename himself "аnn" with a Cyrillic а, or "nna" with U+202B and U+200F to reverse it. As "Unclaimed", his claim was shown as "Unclaimed". The owner has already kept the limit on direction characters.

A server that's stopping out of turn still makes another "Late" beside "8 min of battery to spare". That errs early.
