# Minutes of Battery Left

A power outage board for a mine's server room. An electrician on site types in the minutes on the battery's display, and the board works backward to give each server a last safe time to start stopping. A mistyped number can be corrected. Administrators in the city are mailed, claim servers and report them stopped, while everyone sees what's running late. When the power is back, a restart list shows what to start and in what order, and if it fails again soon, the board remembers what's still off. Afterward, a report compares how long each server took with the plan.

    ADMIN_EMAIL=you@example.com ADMIN_PASSWORD=a-long-password stet run --watch

Sign in with those at http://127.0.0.1:8081, list the servers under Plan, and invite the others under People. Mail is printed until you set up a relay. It needs Node 22.15 or later. NOTES.md has the roles, the rules and any open questions.

Its limits:
- A reading that's taken over 30 minutes after the countdown's brings up "Is this a new power failure?". A second failure within those 30 minutes still joins the first, unless "Power is back" is pressed.
- "New power failure" starts with every server running, and forgets what was off.
- A server that's started without a claim can be taken for "Still off", and is then given no time to stop. So claim a server before you start it, and press "It's running" if the board has it wrong.
- A device can't tell a sleep from a change to its clock, so the page asks the server. If the device slept, and its date jumped both before and after a number was typed with no answer from the server in between, the page can't tell when that was. It refuses the reading and asks for a fresh one. It does the same if the server's times from before and after the typing don't add up, as when the server's own clock was changed.
- A reading is timed to within a few seconds, plus what a request to the server takes. A clock that's set back during a sleep, by just the length of that sleep, hides it from the page, which can then misdate a reading if it can't reach the server or there's another jump. While it can't reach the server, a jump forward also shortens that device's own countdown.
- A reading's time can't be corrected, and "Correct" is only offered for the countdown's reading and those in the board's last 12 log entries.
- A session ends 30 days after signing in, even if it's in use.
- Nobody can take a name that's in use, but look-alike letters, such as a Latin and a Cyrillic A, count as different. U+202E is refused, but other characters that set the text's direction aren't.

## What's proved, and what's tested
`stet prove --thorough` shows what follows. The proofs about the server take Stet's store and its sign-in on trust, and a claim says nothing of a call that panics.

**The board's figures,** for every plan and set of claims, and any reading from 1970 to the year 10,000. They suppose that each server takes its listed time, and that one which has overrun it is about to finish. "In time" allows for the safety margin.
- Each server is paired with its own claim and deadline, and counts as stopped only if it's reported so or is still off.
- A server's deadline leaves enough time for it, and for every chain that must follow it, before the battery runs out. That includes a chain through a server that stopped out of turn. No deadline is earlier than that and the safety margin need.
- The deadlines and the countdown run from when the battery was read.
- Each status is given just when NOTES.md says, so a server is never "Late" before its deadline. The forecast of when it will be off is the soonest that's possible.
- A server waits for something just while anything before it, however far back, is still running.
- If the board counts none as late, every running server can be off in time. This leaves out a stop that's dated after the page's clock.
- If it shows one as late, or as going to be, then some server can't be off in time, unless one is stopping out of turn.

A server that's stopping out of turn still counts for its full time. So the deadlines before it can be earlier than they need be, and can show a false "Late".

These proofs are of the arithmetic, in `forecast.jobs`, `forecast.work_forward` and `Reading.time_left`. That the page gives it the right facts and draws its answers is only tested. The figures take a reported stop as true until the outage is ended or closed, however old it is, and "Still off" as true until someone says otherwise.

**The restart list's order,** for every plan and list. This too is only the arithmetic, in `restart_order.starts`.
- Each listed server in the plan has one row, and the rows are in the reverse of the plan's order.
- A server waits just while any listed server that must stop after it, however indirectly, isn't back up.

**Every change that the server can save,** by any route. These are also checked at run time.
- The countdown follows the newest reading in the outage's log, with its number as last corrected. Of two from the same instant, it follows the lower. It never moves to an older reading, or to one that's dated in the future. That the page sends a reading's true time is only tested.
- The countdown only starts or moves when a reading is logged or corrected. A correction never changes its time, and the reading stays its sender's.
- A reading is only corrected during its outage, by a manager, or by the person who entered it while they may enter readings.
- Every correction has a line in the log, with who made it and both numbers. The log has no correction that wasn't made.
- A correction changes no claim, no report on a server and no "Still off", and doesn't end the outage.
- An outage ends only with a line in its log and a record in History, which has its start, its last reading, and each server, claim and "Still off" as they stood. The record has an end time just if the power was reported back. Another outage can take its place only by starting over 30 minutes after its last reading, and then has no claims.
- A server has at most one holder, who claimed it themselves as an administrator or a manager. Only they can report on it, while they keep that role, and a report is dated when it's made. Until the outage ends, only they or a manager can release it.
- Each claim is saved under its own server's id, that server is in the plan, and no claim outlasts its outage. A new release also checks these on the saved rows before it starts.
- A claim on the restart list has one holder in the same way, and ends with its list. A list only opens as its outage ends.
- A server only comes to be listed as "Off" if it was reported stopped, and the countdown was above zero when "Power is back" was pressed. It may have touched zero earlier. This is proved until someone claims the server on the list. That claiming it leaves "Off" or "Unsure" as it was is only tested.
- A server only begins an outage as "Still off" if it was listed as "Off", nobody has claimed it since, and the reading is from at most 30 minutes after "Power is back". Nobody holds it then.
- A listed server stays listed, through any number of outages, until it's reported back up or running, a manager says that all are running, it's removed from the plan, or a new power failure is declared. Whenever there's no outage, it's on an open list.
- Nobody below an administrator can change the plan, and an observer can't start or end an outage, move its countdown, or change the restart list.
- No person is given a blank name or another person's, and no server a blank name or another server's. Nor is either given one with U+202E in it. Names that don't change are left alone. Telling whether a name is blank or has that character, and whether two are the same, is only tested.
- Log entries and the records of past outages are never edited or removed, and nothing is added to an outage's own log once it has ended.

**Today's routes.** A route that's added later needs claims of its own.
- During an outage, a reading from an electrician or above is never refused if it's from the last day. Nor is one that starts an outage, unless it was taken before the last one ended, or was meant for one that's over.
- Once a reading is saved, the countdown follows just what was entered if that's the newest, and otherwise stays as it was.
- A reading gets "Is this a new power failure?" just if it was taken over 30 minutes after the countdown's, and it changes nothing until that's answered. Only "New power failure" closes the outage, which otherwise keeps every claim and report.
- That answer only counts if the countdown's reading has the same number and time as when it was asked. Otherwise the sender is asked again, or is told that their reading joined the outage. That the page asks, and sends what the person chose, is only tested.
- A reading that starts an outage queues its mail, and no other does. Whom that goes to, and sending it, are only tested.
- A correction to a number from 0 to 1,440, from someone who may make it, is refused by the server only if its outage is over, or if it would replace a number that they hadn't seen. It gives that reading the number that was sent, keeps its time, corrects no other and queues no mail. Giving the number that it already has changes nothing. The page's part is only tested: who is offered "Correct", the number that it shows, and what it sends.
- An electrician or above can end an outage just if the countdown's reading has the same number and time as the one that they saw. That the page sends the one that they saw is only tested.
- Ending an outage lists just the servers that NOTES.md says, each as "Off" or "Unsure" as it says, and unclaimed. It opens the list and queues its mail just if any is listed.
- A reading that ends a list drops the servers that are back up, and marks as "Still off" just those that NOTES.md says. "New power failure" drops them all. An administrator's "It's running" is accepted just for a server that's still off in the outage that they meant, and drops that one alone.
- On the restart list, an administrator's claim on a free server is accepted, as is its holder's report, undo or release from an up-to-date screen. A report has to be confirmed just when the server is waiting, and ends the list just if it's the last. Only a manager can say that all are running, which drops every server. Each of these is refused if it was meant for another list, and a server can't be removed while it's claimed.
- In an outage, an administrator's claim on a free server is accepted, unless that's still off. So is its holder's report, undo or release, from an up-to-date screen, and it changes no other claim. A report has to be confirmed just when something before that server is still running, unless it's the stop of one that has started.
- The board is sent the saved plan, reading, claims, restart list and servers that are still off, and never two claims on one server.
- A server's instructions, for stopping or for starting, make no difference to what a query tells anyone below an administrator, even in a refusal. That covers the queries that src/privacy.stet lists. They're deleted with their server.
- The function that edits a plan loses or alters no other server. The one that removes a server refuses just if another waits for it.
- The function that sets a person's name refuses just if it's a new one that's blank, has U+202E in it or is someone else's, and changes nobody else's.

**Checked at run time.** A plan's order is checked whenever one is made or loaded. It's proved that a plan which passes has no circle, and that no server in it waits for one that's missing.

**Only tested,** by `stet test --thorough --scripts`, which also needs Python 3 and Chromium:
- All that the page does, such as timing a reading, keeping the server's time when a device sleeps or its clock is changed, and showing each deadline and warning when it should. That includes refusing a leftover age, saving just the waits that a form shows, and ignoring a second press on one spot.
- That someone is only told to send a reading again if it's then accepted.
- The names of the servers that one waits for, and the "battery needed" figures.
- That a manager who's added at start-up gets in, and that a withdrawn invitation frees its name.
- That a valid edit to the plan is accepted and saved as it was entered, that a manager can free a claim, and that a reading from before the last outage ended can't start another.
- That removing the last unfinished server ends a restart list, and that a holder is shown the right instructions.
- Whose name is shown beside a reading, a claim or a line in a log.
- What the logs say of claims, reports and edits, and what History shows, including when all were back up. Generated outages, corrections and restarts are compared with a plain model, in src/routes.tests.
- That a change is saved once through races, lost replies and crashes.
- That each route is told the caller's true role, who can see what, and the mail. Email addresses are kept from outsiders, and no write copies instructions to where they could see them.

## The code
The code calls one of the mine's servers a *machine*.
- share/ has the arithmetic, which both sides use. Start with plan.stet, deadlines.stet, forecast.stet and restart_order.stet. What the board promises is in share/proofs/forecast.stet.
- src/ is the server. state.stet has what's saved, state_rules.stet, correction_rules.stet and restart_rules.stet the rules, and access.stet who may do what.
- site/ is the page, which starts in site/src/app.stet. timing.stet works out when a reading was typed, and second_press.stet guards the board's buttons.

The page uses Stet's look, data_table, dialog, menus, toasts and MultiSelect. It leaves these parts out:
- data_table for the board's servers, which are a timeline with a shared axis and instructions under a row, and whose order shouldn't change. The restart list has the same rows, without the timeline. People is the starter's plain list.
- sortable and tree_view, since the order is worked out, and a server can wait for several others.
- tabs, since the board's buttons only filter one list.
- relative_time, which goes by the device's clock.

## Putting it online
Host it away from the mine, so that it doesn't run on the battery that it's counting down. Keep that host's clock right, since every countdown goes by it, and setting it back during an outage adds time and shuts out new readings. Stet's pages are experimental. After a deploy, have the people on site reload the page, since an old tab may have its reading refused until they do. Everyone else should reload too, since an old tab can't show what a release adds, such as a correction in the log.

For a hosting service, run `stet release --verify --target x86_64-linux-gnu` and then `stet deploy docker`, which adds a Dockerfile and out/backup. Ship everything in out/, and give it these settings. `stet doc DEPLOY BACKUPS` has the rest.
- HOST=0.0.0.0 serves other machines, and PORT is 8080 by default. HOSTS lists the names that people call it by, separated by commas, such as battery.example.com. The server refuses any other, apart from an address or a local name such as localhost.
- STET_BEHIND_PROXY=https says that a proxy in front of it handles TLS. With no proxy, as on a local network, set it to `none`. Passwords and cookies then travel unencrypted.
- DATA is the folder that it saves in, which has to be on a disk that lasts. After the first start, set DATA_THERE=1, so that it won't start empty if that disk is missing. Back it up with `out/backup --from FOLDER --to NEW_FOLDER`, and never with cp.
- ADMIN_EMAIL and ADMIN_PASSWORD add the first manager. Use an address that's yours, since its mail can reset the password. If no manager can sign in, a new address adds another. Managers can demote or disable each other.
- SMTP is the mail relay's HOST:PORT, and SMTP_LOGIN is user:password@HOST if it needs a login. MAIL_FROM is the sender's address, and SITE_URL is where a mail's links lead. If one is missing or malformed, the board still runs but nobody is mailed of an outage, so look for that warning in the log after each start. A relay that can't be reached gives no warning at start-up.
