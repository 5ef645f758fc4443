# Notes

## Open questions
None.

## Rules that always hold
Who may see and do what:

| | Observer | Electrician | Administrator | Manager |
|-|-|-|-|-|
| See the board, the restart list, the plan and past outages | yes | yes | yes | yes |
| Enter a reading, correct one of their own, or say that the power is back | | yes | yes | yes |
| Change the plan, and read how to stop or start a server | | | yes | yes |
| Claim a server and report on it, or say that one that's "Still off" is running | | | yes | yes |
| See email addresses, and invite or disable observers and electricians | | | yes | yes |
| Correct someone else's reading, free someone else's claim, say that all are running, and give out roles | | | | yes |

- Nobody sees anything without an invitation.
- A server's deadline leaves enough time for it and for everything that must stop after it, of those that count as running, and is no earlier than that needs.
- A server begins an outage as stopped only if it was reported stopped, and nobody has since claimed it for restarting or said that it's running.
- A server on a restart list is never forgotten. It's on every later list until it's reported running or removed, or a "New power failure" is declared.
- A server is never saved without a wait that its form was showing.
- Servers never wait for each other in a circle, or for one that isn't in the plan.
- The countdown runs from when the battery was read, and not from when the reading was entered.
- A change to a device's clock never changes the time that a reading is saved with. Time that the device spends asleep still counts.
- An older reading that's entered late never replaces a newer one. Of two from the same instant, the lower counts.
- The countdown only follows a reading that someone entered, and that's in the log. It goes by each reading's number as it was last corrected.
- Only the person who entered a reading, while they may enter readings, or a manager, can correct it. Its time never changes.
- Every correction is in the log, with who made it and both numbers.
- A correction changes no claim, and no report on a server.
- No reading is dated in the future, where it would block the true ones.
- A reading taken over 30 minutes after the countdown's never joins or closes that outage unless its sender chose so.
- There's only one outage at a time, and it ends only with a record in History. Every outage that starts is mailed, unless it's over before the mail can go.
- "Power is back" is refused if the countdown has moved to another reading since it was pressed, or its reading now has another number. A correction that's changed back doesn't stop it.
- Only one administrator holds a server, in an outage or on a restart list. Nobody can take it from them, or claim it in another's name. Only they or a manager can free it.
- Only the administrator who holds a server can report on it, and a report is dated when it's made.
- Pressing twice on one spot never makes a report that the first press didn't.
- Nobody can take a name that's in use, or give one to a second server.
- A claimed server is in the plan, and no claim outlasts its outage or its restart list. A press that was meant for one that has ended is refused.
- An outage's log and its restart's log are only ever added to. Its record and its own log don't change once it has ended. People are shown by their current names.

## Other rules
- A server that another waits for can't be removed until that's changed.
- A server isn't added or edited while "Must stop first" holds text that hasn't been picked. The field says "Pick a server from the list, or clear this.", and all that was typed stays. Spaces alone count as empty.
- Two names are the same if they differ only by case, by invisible characters, by spaces at the ends, or by the kind or number of spaces between words. Characters that are drawn as a gap, such as the blank Braille cell, count as spaces. A name with nothing visible in it is blank, and is refused.
- People may change their own names. A name that another person has is refused, on a rename or an invitation, with "Someone else has that name." Invited and disabled people count, and a name is free again once its owner changes it or their invitation is withdrawn.
- A new or changed name, of a person or a server, is refused if it has U+202E in it, which reverses the text after it. Other characters that set the text's direction are allowed.
- A manager who's added at start-up is called "Manager", or else the first of "Manager 2", "Manager 3" and so on that's free.
- Names that are already saved stay as they are, and block no other edit. A name is checked whenever it's changed at all, so of two that were saved alike, neither can be changed to another form of that name.
- A plan has up to 200 servers, each of which takes 1 to 240 minutes. An optional safety margin, of up to an hour, brings every deadline forward.
- The first reading starts an outage. The page asks first if a new one is over ten minutes more than twice what's expected.
- The sender of a reading that was taken over 30 minutes after the countdown's is asked "Is this a new power failure?", with the date and time of that one. Until they answer, nothing is saved and what they typed stays. Answering doesn't change the reading's time. This question gives the number and what was expected, and takes the place of the one about a mistyped reading.
- "Same outage" keeps every claim and report. "New power failure" closes the old outage and starts another from the reading, both or neither. The old one goes to History as it stood, with "End not reported" and no countdown at its end, and its log says who closed it and why.
- An answer counts for nothing if the countdown has moved to another reading since the question was asked, or its reading now has another number. A correction that's changed back doesn't stop it. The sender is then told that their reading joined the outage that's going on, or is asked again if it's over 30 minutes after that reading too.
- Administrators may enter readings, since the electrician may have only a radio. There's no limit on how many an outage has.
- A reading is refused if it's over a day old, or if it would start an outage from before the last one ended. One that's up to 30 seconds ahead of the server's clock counts as read now.
- If a reading arrives after "Power is back" and was taken before it, its sender is told to read the display again. If it was taken since, on a screen that still showed the outage, they're told to send it again, which then starts an outage. Either message goes when they next send a reading.
- Reporting that a server has started to stop is optional. Its holder can take back either report.
- On the board, a second press on the same spot is ignored until two seconds after the first one's result is shown, if it would claim, release or report on a server, or say yes to a question. The same spot is within 24 pixels on the screen, or for the keyboard, wherever the page has left the focus. A press anywhere else works at once. So does any press after the person has pressed something that reports nothing, such as a menu's button or Cancel, unless the first is still unanswered. Sending a reading or a correction is never held up, so a reading can be sent again at once.
- A server that's released during an outage counts as running again.
- A holder who is demoted or disabled can't report, and keeps their claims until a manager frees them.
- The plan can be changed during an outage or a restart, which moves the deadlines or the order, and is logged. A claimed server can't be removed.
- Any number of servers can be stopping at once, even if one administrator holds them all, and the deadlines assume so.
- A server may be stopped before one that it waits for, after a warning, and the log says so.
- One that's stopping out of turn adds all of its time to the deadlines before it, since its start could be taken back. So one of those can show as "Late" while the summary has battery to spare.
- Once it has stopped out of turn, it adds no time to others' deadlines. Those after it still wait for those before it.
- A reading is timed from when it's typed, and not from when it's sent. A "minutes since it was read" above 0 counts back from when that was typed, even if the number is changed in the next two minutes. After ten minutes the board asks for a fresh one.
- If that age is above 0 and the number was last changed over two minutes after it, or was changed after an age that the page can't time, the reading is refused with "Check how long ago this was read." Both fields stay, and it goes once the age is typed again or cleared.
- Times are on the 24-hour clock, in the reader's own zone, and are rounded down to the minute.
- The board has the last 12 log entries of an outage or a restart, and the report has the last 2,000 of each. History lists the last 200 outages. Nothing older is deleted.
- Administrators and managers are mailed when an outage starts. A mail that's held up is tried again at least every 15 seconds or so, and is dropped once the outage is over.
- A server is "Late" once its start time has passed, and "Stopping late" if it has started but can't finish in time. It's "Will be late" if what it waits for can't be off by its start time, and "Start now" in the last three minutes before that time, if it's waiting for nothing. Otherwise it's "Waiting" or "Ready". Once started it's "Stopping", and "Slow to stop" if it has overrun its listed time but can still finish in time.

### Correcting a reading
- "Correct" is beside the countdown, and on each reading in the board's log, for those who may use it. It shows the reading's present number and its time, and asks only for the right number, from 0 to 1,440.
- The countdown is then worked out as if that number had been entered. So correcting an older reading doesn't move it, and of two from one instant the lower still counts. The person is told if the countdown follows another reading.
- The reading stays its sender's, whoever corrects it, and its own line in the log keeps the number that was sent. Nobody is mailed.
- A reading can be corrected any number of times, until its outage is over. Giving the number that it already has does nothing.
- A correction is stopped if someone else has changed that number since its sender was shown it. The sender is told, and can send it again. The server accepts one that agrees with the change, but an open "Correct" dialog refuses even the number that someone else has just corrected to. That dialog can't be saved at all if their correction, and the reading, have left the board.

### The restart list
- "Power is back" lists a server as "Off" if it counted as stopped, and as "Unsure" if it was only stopping, or was left unfinished on the previous list. If the countdown is at zero just then, every server is listed as "Unsure". It makes no difference that it touched zero earlier, and was raised by a newer reading or a correction. If none is listed there's no list, and outages that ended before there were lists have none.
- Administrators and managers are mailed the listed servers' names once. A mail that's held up is dropped once its list has ended.
- Servers are shown, and start, in the reverse of the plan as it now stands. One is "Waiting" while any listed server that must stop after it, however indirectly, isn't back up. Otherwise it's "Ready".
- A waiting server's row names those that it waits for, in the list's order. If there are more than three, it names the highest three and says how many more there are. The warning about reporting out of turn names them all.
- A row leaves out "Off" or "Unsure" while its server is back up.
- Each begins unclaimed. Its holder is shown how to start it, reports "Back up", and can take that back while the list is open. Reporting out of turn needs a warning, and the log says so.
- A server stays claimed once it's back up. As in an outage, releasing it takes back its report.
- Removing a server from the plan takes it off the list. One that's added isn't listed.
- The list ends when all on it are back up, even if that's because the last of the others was removed, or when a manager confirms "All are running". The outage's report then gives that time. It has the restart's log however the list ended.
- A reading starts an outage as usual, which ends the list and its claims. A claim that only arrives after that is refused, and doesn't keep its server from being "Still off".

### Still off
- A server begins an outage as "Still off" just if it was listed as "Off", nobody has claimed it on that list, no manager has said that all are running, and the reading was taken at most 30 minutes after "Power is back". A claim counts even if it was released. Every other server counts as running.
- It has no holder, can't be claimed, and isn't counted as unclaimed. It counts as stopped on the board, in the deadlines and in History, where it's marked "Still off".
- Any administrator can report "It's running". That's logged, counts as back up, and makes it an ordinary unclaimed server.
- "New power failure" starts with every server running, and forgets what was off or unfinished.
