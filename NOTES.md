# Notes

## Open questions
None.

## Rules that always hold
Who may see and do what:

| | Observer | Electrician | Administrator | Manager |
|-|-|-|-|-|
| See the board, the restart list, the plan and past outages | yes | yes | yes | yes |
| Enter a reading, correct one of their own, or say that the power is back | | yes | yes | yes |
| Change the plan, and read how to stop or start a server | | | yes | yes |
| Claim a server and report on it, or say that one that's "Still off" is running | | | yes | yes |
| See email addresses, and invite or disable observers and electricians | | | yes | yes |
| Correct someone else's reading, free someone else's claim, say that all are running, and give out roles | | | | yes |

- Nobody sees anything without an invitation.
- A server's deadline leaves enough time for it and for everything that must stop after it, of those that count as running, and is no earlier than that needs.
- Servers never wait for each other in a circle, or for one that isn't in the plan. Nor is a server saved without a wait that its form was showing.
- Nobody can take a name that's in use, or give one to a second server.
- The countdown follows the newest reading in the log, as last corrected, and runs from when the battery was read. So an older one that's entered late never replaces it. Of two from the same instant, the lower counts.
- No reading is dated in the future. A change to a device's clock never changes the time that one is saved with, within README.md's limits, and time that the device spends asleep still counts.
- Every correction is in the log, with who made it and both numbers. It never changes the reading's time or sender, a claim, or a report on a server.
- A reading taken over 30 minutes after the countdown's never joins or closes that outage unless its sender chose so.
- "Power is back", or an answer to "Is this a new power failure?", only counts if the countdown's reading has the time and number that the person saw. So a correction that's changed back stops neither.
- There's only one outage at a time, and it ends only with a record in History. Every outage that starts is mailed, unless it's over before the mail can go.
- Only one administrator holds a server, in an outage or on a restart list, and nobody can take it from them or claim it in another's name. Only they can report on it, and a report is dated when it's made.
- A claimed server is in the plan, and no claim outlasts its outage or its restart list. A press that was meant for one that has ended is refused.
- Pressing twice on one spot never makes a report that the first press didn't.
- A server on a restart list is never forgotten. It's on every later list until it's reported running or removed, or a "New power failure" is declared.
- A server begins an outage as stopped only if it was reported stopped, and nobody has since claimed it for restarting or said that it's running.
- An outage's log and its restart's log are only ever added to. Its record and its own log don't change once it has ended. People are shown by their current names.

## Other rules
### Names
- Two names are the same if they differ only by case, by invisible characters, by spaces at the ends, or by the kind or number of spaces between words. Characters that are drawn as a gap, such as the blank Braille cell, count as spaces. A name with nothing visible in it is refused.
- A name is checked just when it's new or is changed at all. So two that were saved alike block no other edit, but neither can be changed to another form of that name.
- People may change their own names. A rename or an invitation that takes another's gets "Someone else has that name." Invited and disabled people count, and a name is free again once its owner changes it or their invitation is withdrawn.
- A manager who's added at start-up is called "Manager", or else the first of "Manager 2", "Manager 3" and so on that's free.

### The plan
- A plan has up to 200 servers, each of which takes 1 to 240 minutes. An optional safety margin, of up to an hour, brings every deadline forward.
- It can be changed during an outage or a restart, which moves the deadlines or the order, and is logged. A server can't be removed while it's claimed or another waits for it.
- While "Must stop first" holds text that hasn't been picked, saving gets "Pick a server from the list, or clear this.", and all that was typed stays. Spaces alone count as empty.

### Readings
- A reading is from 0 to 1,440 minutes, and is timed from when it's typed. A "minutes since it was read", of 1 to 720, counts back from when that was typed. After ten minutes the board asks for a fresh reading, and an outage can have any number.
- If the number was last changed over two minutes after such an age, or after one that the page can't time, the reading gets "Check how long ago this was read." Both fields stay, and it goes once the age is typed again or cleared.
- A reading is refused if it's over a day old. One that's up to 30 seconds ahead of the server's clock counts as read now.
- One that was taken before the last outage ended can't start another, and its sender is told to read the display again. If it was taken since, on a screen that still showed the outage, they're told to send it again, which then starts one. Either message goes when they next send a reading.
- The page asks first if a new reading is over ten minutes more than twice what's expected.
- "Is this a new power failure?" takes the place of that question. It gives the last reading's date and time, the new number and what was expected. Until it's answered, nothing is saved and what was typed stays. Answering doesn't change the reading's time.
- "Same outage" keeps every claim and report. "New power failure" closes the old outage and starts another from the reading, both or neither. The old one goes to History as it stood, with "End not reported" and no countdown at its end, and its log says who closed it and why.
- If an answer no longer counts, its sender is told that their reading joined the outage that's going on. They're asked again if it's over 30 minutes after that outage's reading too.

### Correcting a reading
- "Correct" shows the reading's present number and its time, and asks only for the right number. It can be used any number of times until the outage is over, and giving the number that the reading already has does nothing.
- The countdown is then worked out as if that number had been entered, and the person is told if it follows another reading. The reading's own line in the log keeps the number that was sent. Nobody is mailed.
- A correction is stopped if someone else has changed that number since its sender was shown it. The sender is told and can send it again, within README.md's limit on an open dialog. One that's already on its way is accepted if it agrees.

### Stopping servers
- A server is "Late" once its start time has passed, and "Stopping late" if it has started but can't finish in time. It's "Will be late" if what it waits for can't be off by its start time, and "Start now" in the last three minutes before that time, if it's waiting for nothing. Otherwise it's "Waiting" or "Ready". Once started it's "Stopping", and "Slow to stop" if it has overrun its planned time but can still finish in time.
- Reporting that a server has started to stop is optional.
- Any number of servers can be stopping at once, even if one administrator holds them all, and the deadlines assume so.
- A server that has stopped out of turn adds no time to others' deadlines. Those after it still wait for those before it.

### Claims, in an outage or on the restart list
- A holder is shown how to stop or start their server, and can take back a report until the outage or the list ends. Releasing a server takes back its reports too.
- A report that's out of turn needs a warning, which names all that the server waits for, and the log says so. Someone who has started to stop a server isn't warned again.
- A holder who is demoted or disabled can't report, and keeps their claims until a manager frees them.
- On the board, a second press on the same spot is ignored until two seconds after the first one's result is shown, if it would claim, release or report on a server, or say yes to a question. An ignored press doesn't start the two seconds again. The same spot is within 24 pixels, or for the keyboard, wherever the page has left the focus.
- Pressing something that reports nothing, such as a menu's button or Cancel, ends that wait, unless the first press is still unanswered. Sending a reading or a correction is never held up.

### The restart list
- "Power is back" lists a server as "Off" if it counted as stopped, and as "Unsure" if it was only stopping, or was left unfinished on the previous list. If the countdown is at zero just then, every server is listed as "Unsure". If none is listed, there's no list.
- Servers are shown, and start, in the reverse of the plan as it now stands. One is "Waiting" while any listed server that must stop after it, however indirectly, isn't back up. Otherwise it's "Ready".
- A waiting server's row names the highest three that it waits for, in the list's order, and says how many more there are.
- Each begins unclaimed. Once it's "Back up" it stays claimed, and its row leaves out "Off" or "Unsure".
- Removing a server from the plan takes it off the list. One that's added isn't listed.
- The list ends when all that are left on it are back up, or when a manager confirms "All are running", and the outage's report then gives that time. A reading that starts an outage ends it too. The report has the restart's log however the list ended.

### Still off
- A server begins an outage as "Still off" just if it was listed as "Off", nobody has claimed it on that list, no manager has said that all are running, and the reading was taken at most 30 minutes after "Power is back". A claim counts even if it was released, but not if it arrived after the reading. Every other server counts as running.
- It has no holder, can't be claimed, and isn't counted as unclaimed. It counts as stopped on the board, in the deadlines and in History, where it's marked "Still off".
- "It's running" is logged, counts as back up, and makes it an ordinary unclaimed server.

### Mail, times and History
- Administrators and managers are mailed once when an outage starts, and once with the servers' names when a restart list opens. A mail that's held up is tried again at least every 15 seconds or so, and is dropped once its outage or list has ended.
- Times are on the 24-hour clock, in the reader's own zone, and are rounded down to the minute.
- The board has the last 12 log entries of an outage or a restart, and the report has the last 2,000 of each. History lists the last 200 outages. Nothing older is deleted.
