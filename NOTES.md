# Notes

## Open questions
- **Should a name be refused if it has a character that reverses the text after it?** For now that character is ignored like any other invisible one. So "eeL nnA" after U+202E counts as a different name from "Ann Lee", though a browser draws it the same. It takes intent, as look-alike letters do.

## Rules that always hold
Who may see and do what:

| | Observer | Electrician | Administrator | Manager |
|-|-|-|-|-|
| See the board, the plan and past outages | yes | yes | yes | yes |
| Enter a reading, or say that the power is back | | yes | yes | yes |
| Change the plan, and read how to stop a server | | | yes | yes |
| Claim a server, and report on it | | | yes | yes |
| See email addresses, and invite or disable observers and electricians | | | yes | yes |
| Free someone else's claim, and give out roles | | | | yes |

- Nobody sees anything without an invitation.
- A server's deadline leaves enough time for it and for everything that must stop after it, and is no earlier than that needs.
- Servers never wait for each other in a circle, or for one that isn't in the plan.
- The countdown runs from when the battery was read, and not from when the reading was entered.
- An older reading that's entered late never replaces a newer one. Of two from the same instant, the lower counts.
- The countdown only follows a reading that someone entered, and that's in the log.
- No reading is dated in the future, where it would block the true ones.
- A reading taken over 30 minutes after the countdown's never joins or closes that outage unless its sender chose so.
- There's only one outage at a time, and it ends only with a record in History. Every outage that starts is mailed, unless it's over before the mail can go.
- "Power is back" is refused if the countdown has moved to another reading since it was pressed.
- Only one administrator holds a server. Nobody can take it from them, or claim it in another's name. Only they or a manager can free it.
- Only the administrator who holds a server can report on it, and a report is dated when it's made.
- Nobody can take a name that's in use, or give one to a second server.
- A claimed server is in the plan, and no claim outlasts its outage.
- An outage's log is only ever added to, and its record doesn't change once it has ended. People are shown by their current names.

## Other rules
- A server that another waits for can't be removed until that's changed.
- Two names are the same if they differ only by case, by invisible characters, by spaces at the ends, or by the kind or number of spaces between words. Characters that are drawn as a gap, such as the blank Braille cell, count as spaces. A name with nothing visible in it is blank, and is refused.
- People may change their own names. A name that another person has is refused, on a rename or an invitation, with "Someone else has that name." Invited and disabled people count, and a name is free again once its owner changes it or their invitation is withdrawn.
- A manager who's added at start-up is called "Manager", or else the first of "Manager 2", "Manager 3" and so on that's free.
- Names that are already saved stay as they are, and block no other edit. A name is checked whenever it's changed at all, so of two that were saved alike, neither can be changed to another form of that name.
- A plan has up to 200 servers, each of which takes 1 to 240 minutes. An optional safety margin, of up to an hour, brings every deadline forward.
- The first reading starts an outage. A mistyped reading is corrected by sending a new one. The page asks first if one is over ten minutes more than twice what's expected.
- The sender of a reading that was taken over 30 minutes after the countdown's is asked "Is this a new power failure?", with the date and time of that one. Until they answer, nothing is saved and what they typed stays. Answering doesn't change the reading's time. This question gives the number and what was expected, and takes the place of the one about a mistyped reading.
- "Same outage" keeps every claim and report. "New power failure" closes the old outage and starts another from the reading, both or neither. The old one goes to History as it stood, with "End not reported" and no countdown at its end, and its log says who closed it and why.
- An answer counts for nothing if the countdown has moved to another reading since the question was asked. The sender is then told that their reading joined the outage that's going on, or is asked again if it's over 30 minutes after that reading too.
- Administrators may enter readings, since the electrician may have only a radio. There's no limit on how many an outage has.
- A reading is refused if it's over a day old, or if it would start an outage from before the last one ended. One that's up to 30 seconds ahead of the server's clock counts as read now.
- Reporting that a server has started to stop is optional. Its holder can take back either report.
- A released server counts as running again, and each outage starts with every server running.
- A holder who is demoted or disabled can't report, and keeps their claims until a manager frees them.
- The plan can be changed during an outage, which moves the deadlines and is logged. A claimed server can't be removed.
- Any number of servers can be stopping at once, even if one administrator holds them all, and the deadlines assume so.
- A server may be stopped before one that it waits for, after a warning, and the log says so.
- One that's stopping out of turn adds all of its time to the deadlines before it, since its start could be taken back. So one of those can show as "Late" while the summary has battery to spare.
- Once it has stopped out of turn, it adds no time to others' deadlines. Those after it still wait for those before it.
- A reading is timed from when it's typed, and not from when it's sent. A "minutes since it was read" above 0 counts back from when that was typed, even if the number is changed later. After ten minutes the board asks for a fresh one.
- Times are on the 24-hour clock, in the reader's own zone, and are rounded down to the minute.
- The board has an outage's last 12 log entries, and its report has the last 2,000. History lists the last 200 outages. Nothing older is deleted.
- Administrators and managers are mailed when an outage starts. A mail that's held up is tried again at least every 15 seconds or so, and is dropped once the outage is over.
- A server is "Late" once its start time has passed, and "Stopping late" if it has started but can't finish in time. It's "Will be late" if what it waits for can't be off by its start time, and "Start now" in the last three minutes before that time, if it's waiting for nothing. Otherwise it's "Waiting" or "Ready". Once started it's "Stopping", and "Slow to stop" if it has overrun its listed time but can still finish in time.
