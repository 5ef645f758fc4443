# Reviews

## 2027-01-08, of 65b4cb6
Three small bugs, all around corrections. None gives a wrong countdown or deadline, or loses saved data. The cases use the ticket's plan, in which Ed read 30 minutes at 09:00 and sent 4 at 09:05.

### What I tried
- The built page in Chromium against a separate model, with the device's clock 13 minutes slow and the zone at UTC+8:45. The 528 rows from 30 random plans, with reports and corrections, all agreed, as did the restart lists.
- Corrections from a visitor, a disabled person and each role; to a line that isn't a reading; and eight at once. Three claims at once, and `kill -9` during an outage.
- Odd numbers in "Correct" ("1,440", "2,4", "24.5", "２５", "1e2"), and a 360-pixel screen. Readings and corrections while offline or with replies lost, and typing another meanwhile.
- A mail relay that defers, refuses or hangs on some addresses. The others were mailed within about a second, and a held-up mail had the corrected number.
- 200 servers, each waiting for all before it. A correction was on the screen in 0.13 s, and the restart list in 0.33 s.

### Bugs
1. **An open "Correct" dialog can go back to an old number, and then can never be saved.**
   - Input: Ed presses "Correct" on his 4. A manager corrects it to 42, and Ed's dialog says 42. While it's still open, a newer reading comes in, and Ann claims, starts and stops the four servers, which adds 12 lines to the log. Ed types 24 and saves, four times.
   - Right: the dialog still says 42, and 24 is saved, at the latest when he sends it again. NOTES.md says that it "shows the reading's present number", and that a sender who is stopped "can send it again".
   - Seen: it goes back to "It says 4 min". Every press is refused, from the second on with "That reading has just been corrected to 42 min. Check it, and send yours again if that's wrong." After Cancel, the reading has no "Correct", so the record keeps 42.
2. **A correction that's changed back doesn't stop "Power is back" or "New power failure".**
   - Input: Ed presses "Power is back". While its question is open, a manager corrects the 4 to 24, and then to 4 again. Ed presses "End the outage".
   - Right: it's refused. NOTES.md says so if "its reading has been corrected since", and says the same of an answer to "Is this a new power failure?".
   - Seen: the outage ends. In the same way, "New power failure" closed an outage whose reading had gone from 30 to 3 to 30. The number is the one that he saw, so the owner may prefer to reword the two rules.
3. **Two people who make the same correction get an error.**
   - Input: Ed presses "Correct" on his 4. A manager corrects it to 24, and Ed's dialog says 24. Ed saves 24.
   - Right: nothing changes and the dialog closes, as it does for any number that the reading already has. NOTES.md says that a correction is stopped after someone else's "unless they agree".
   - Seen: it stays open, with "That wasn't saved, because this has changed since you opened it. Please check it and try again."

### For the owner to decide
README.md or NOTES.md names each of these, so none is a bug. I tried them, and they could hurt. The worst is first.
1. **A second failure within 30 minutes, if nobody pressed "Power is back".** All four were reported stopped at 09:00, and a reading of 12 came at 09:25. Nobody was asked or mailed, and the board said "Every server has been reported stopped." Any that had been started again would crash. Should a reading ask once all are stopped?
2. **A server that's started without a claim.** The power came back at 09:12 and failed at 09:40. Dispatch and Files were "Still off", with no time allowed for them, and Database said "Start now", though it must wait if Dispatch is running. Should someone have to confirm "Still off"?
3. **A reading that's sent without its age.** At 09:15 Ed sent 25, which he'd read at 09:05. Sending it again as 10 minutes old got "there's a newer reading, which still stands", and the battery still ran out at 09:40 in place of 09:30. He has to read the display again, or correct the number to one that it never showed. Should a reading's sender be able to withdraw it?
4. **A first reading that's too high stays in the mail.** Administrators were told "299 min of battery left", and heard nothing when 300 was corrected to 30, as the ticket asks. Anyone who trusts the mail won't open the board in time. Should a large drop be mailed?
5. **A stopped server can miss the restart list.** Dispatch was reported stopped, and then a manager freed its claim, or "New power failure" was chosen. Either way, "Power is back" gave no list, so nothing says to start it. Should it be listed as "Unsure"?
6. **Names that mislead.** With "ann" taken, Bo could rename himself "аnn" with a Cyrillic а, or "nna" with U+202B and U+200F to reverse it. As "Unclaimed", his claim was shown as "Unclaimed". The owner has already kept the limit on direction characters.

A server that's stopping out of turn still makes another "Late" beside "8 min of battery to spare". That errs early.

## 2027-01-08, a second review, of 89b2eca
Five bugs. The first three can give a wrong board, and the last two are small. The code hasn't changed since the review above, so its findings stand too. The cases use the ticket's plan.

### What I tried
This looked where the first review didn't, on the built server and in Chromium. All of it held up, apart from what's listed below.
- The plan's forms, by keyboard and mouse, with a reload, Back, and two people editing one server.
- Pressing twice, by mouse, touch and Enter, and on a slow link. Questions left open through Back, or while one outage ended and another began.
- Invitations that were repeated, disabled, or sent to odd addresses. Two managers demoting each other at once, 30 times. A reused ADMIN_EMAIL, and missing or wrong mail settings.
- An open board through a demotion, an ended session, a server restart and 45 seconds offline. A device's clock jumping forward, and in a scene, the server's being set back.
- Upgrading from three earlier releases in mid-outage, with an old tab open. A second server on the same data, and a store that was cut short, which loads its whole lines and warns.
- History with 206 outages, sorting its tables, very long names, and readings in German and Arabic locales.

I couldn't try out/backup, since `stet deploy docker` needs a tool that this machine lacks.

### Bugs
1. **A server that's typed into "Must stop first", but not picked, is dropped without a word.**
   - Input: under "Add a server", Ann types Mail, 5 and Storage in the first three fields, and presses Tab. The field still says "Storage". She presses Save. Later Ed sends a reading of 22.
   - Right: Mail waits for Storage, or the form says that Storage hasn't been chosen. The plan then needs 25 minutes, so Dispatch is "Late" at once. SPEC.md says that a deadline leaves time for everything that must stop after it.
   - Seen: Mail is saved as waiting for nothing, with no notice, and the plan needs 20 minutes. The board has none late and "1 min of battery to spare", and Mail is "Ready" while Storage is running.
2. **Pressing "Claim" a second time reports the server stopped, or back up.**
   - Input: Ann presses the left half of "Claim" on Dispatch. She presses the same spot again 0.6 seconds later on a phone, or a second later with a mouse on a link that takes 0.7 seconds to answer.
   - Right: she holds Dispatch, and it's still running. She only meant to claim it, and the deadlines and the order rest on what's reported.
   - Seen: "Stopped" has taken that spot, and asks nothing. Everyone's board has Dispatch "Stopped", and Database "Ready" to stop ahead of it. She can take that back if she notices. On a restart list with only Dispatch, the second tap lands on "Back up" and ends the list, which can't be undone, though Dispatch is off. A true double click, or a second tap within half a second, is dropped.
3. **If a device's clock jumps forward, a reading that's been typed is dated too early, and can be set aside.**
   - Input: the countdown follows 30, read at 09:00. Ed's device is 10 minutes slow, which the page allows for. At 09:05 he types 12, and the form says "This counts from 09:05". The device then puts its clock right, and he sends the reading 70 seconds after typing it.
   - Right: it's dated 09:05, and the battery runs out at 09:17. NOTES.md says that a reading is timed from when it's typed.
   - Seen: it's dated 08:55, and he's told "Logged, but there's a newer reading, which still stands". The battery still runs out at 09:30 on every board. His own countdown was also 10 minutes short for about a minute after the jump.
4. **A wrong address for the mail relay gives no warning at start-up.**
   - Input: start with good MAIL_FROM and SITE_URL, and SMTP set to a port where nothing listens.
   - Right: a warning. README.md says that if a mail setting "is missing or wrong", nobody is mailed, "so look for that warning in the log after each start". Rewording that may be enough.
   - Seen: the log says nothing of mail until one fails, which may be an outage's. A missing setting does give the warning.
5. **"Send this again" is advice that gets refused.**
   - Input: Ed types 14. While his link is down, Ann presses "Power is back" too soon. He sends it, and is told "The power has been reported back. If it's still off, send this again." The 14 is still in the form, so he presses "Start the countdown".
   - Right: doing as he's told starts the countdown, or else the first message asks for a fresh reading. NOTES.md does say that this reading is refused.
   - Seen: "The power was reported back after that reading. If it's off, read the display again." Both messages are then on the screen, and there's no countdown until he types a number afresh.

### For the owner to decide
README.md or NOTES.md names the first four, and an owner could fairly want the rest. I tried each. The worst is first.
1. **Setting the server's clock back also shuts out new readings.** README.md only says that it adds time. It went back 10 minutes, two minutes after a reading of 30. Two minutes later a fresh 8 got "there's a newer reading", and the countdown stood at 30:00. Should a reading be followed when the countdown's is dated in the future?
2. **A disabled holder looks like any other.** Ann claimed Dispatch and was then disabled. Its row still said "Ready" and "Ann", it wasn't counted as unclaimed, and another administrator could neither claim nor free it. Should the board mark it, or let an administrator take it?
3. **An age that's left in the form dates a fresh reading.** At 09:10 Ed typed 25, read 2 minutes before, and didn't send it. At 09:20 he typed 4 over the 25 and left the 2. It was dated 09:08, so a reading of 18 from 09:13 stood, and the countdown said 11:00. The form does show the time. Should an old age be cleared?
4. **One person can hold more than they can stop.** Ann held ten servers of 5 minutes each, with 10 minutes of battery. All were "Ready", with 4 minutes to spare. Should the board warn of that?
5. **A session ends 30 days after signing in, even if it's in use.** An open board then turns into the sign-in form, so a wall screen would miss an outage, and Ed may need his password in the dark. Should sessions last longer?
6. **A clash in "Must stop first" doesn't show the other person's choice.** A manager made Files wait for Database while Ann was adding Dispatch. She was offered "Keep mine" or "Use theirs", and keeping hers removed a wait that she never saw. Should it be shown?

Two lesser things: a slow device shows a wrong countdown until the server's time arrives, which took 1.6 seconds on a slow link, and a very long name with no spaces is drawn over its row's status and deadline.
