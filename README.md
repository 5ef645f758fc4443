# Minutes of Battery Left

This is a power outage board for a mine's server room. When the power fails, an electrician on site types in the minutes on the battery's display. The board works backward from that to give each server a last safe time to start stopping. Administrators in the city are mailed, claim servers and report them stopped, while everyone sees what's running late. When the power is back, a restart list shows what to start and in what order, and History keeps a report.

## Try an outage
You need Stet, and Node 22.15 or later. Start the board from this folder:

    ADMIN_EMAIL=you@example.com ADMIN_PASSWORD=a-long-password stet run --watch

1. Open http://127.0.0.1:8081, and sign in with that address and password. You're a manager, so you can play every part.
2. Go to Plan, and use "Add a server" for each of these. Pick the last column's servers from the field's list.

   | Name | Minutes it takes to stop | Must stop first |
   |-|-|-|
   | Dispatch | 4 | |
   | Files | 3 | |
   | Database | 10 | Dispatch |
   | Storage | 6 | Database and Files |

3. Go to Board, type 30 under "Minutes on the display", and press "Start the countdown". If you did that at 09:00, the battery runs out at 09:30, and these deadlines appear:

   | Server | Status | Last safe time |
   |-|-|-|
   | Dispatch | Ready | Start by 09:10 |
   | Database | Waiting | Start by 09:14 |
   | Files | Ready | Start by 09:21 |
   | Storage | Waiting | Start by 09:24 |

   Dispatch has to start 20 minutes before the end, since Database and then Storage stop after it.
4. Press "Claim" on Dispatch, wait a few seconds, and press "Stopped". Database is now "Ready".
5. Press "Power is back", and then "End the outage". Dispatch is on the restart list, to be claimed and reported back up.

In a real outage, send a new reading every few minutes, and press "Correct" if one was mistyped. Invite the others under People. Mail is printed in the terminal until you set up a relay. NOTES.md has the roles and the rules.

## Limits
- A second power failure within 30 minutes of the last reading joins the first, unless someone pressed "Power is back". After that long, the board asks whether it's a new one.
- A server that's started without a claim can be taken for "Still off" in the next outage, and is then given no time to stop. So claim a server before you start it, and press "It's running" if the board has it wrong. Answering "New power failure" forgets what was off, and starts with every server running.
- A server that's stopping out of turn still counts for its full time, since its start could be taken back. So one before it can show a false "Late".
- A reading's time can't be corrected. "Correct" is only offered for the countdown's reading and those in the board's last 12 log entries.
- An open "Correct" dialog refuses the number that someone else has just corrected to. It can't be saved at all if their correction, and the reading, have left the board.
- A device can't tell a sleep from a change to its clock without asking the server. If it slept, and its date jumped both before and after a number was typed with no answer from the server in between, the page asks for a fresh reading. It does the same if the server's times don't add up, as when the server's own clock was changed.
- A reading is timed to within a few seconds, plus what a request takes. A clock that's set back during a sleep, by just that sleep's length, can misdate one if the server can't be reached or there's another jump. While the server can't be reached, a jump forward also shortens that device's own countdown.
- A session ends 30 days after signing in, even if it's in use.
- Names with look-alike letters, such as a Latin and a Cyrillic A, count as different. Of the characters that set the text's direction, only U+202E is refused.

## What's proved, and what's tested
`stet prove --thorough` proves these main points. The claims in the code give their exact conditions, and say more. The proofs take Stet's store and its sign-in on trust, and say nothing of a call that panics.
- **Deadlines.** Each leaves enough time for its server and all that must stop after it, and is no earlier than that and the safety margin need. No server is "Late" before its deadline. This supposes that servers take their planned times, and that reports and "Still off" are true.
- **The restart order.** A server waits just while a listed one that must stop after it isn't back up.
- **The countdown.** It runs from when the battery was read, and follows the newest reading in the log, as last corrected. During an outage, an electrician's reading from the last day is never refused by the server.
- **Claims.** A server has at most one holder. Only they can report on it, and only they or a manager can release it. An administrator's claim on a free server is accepted, unless it's "Still off".
- **Records.** Logs and past outages are never edited, every correction is logged, and an outage only ends with a record in History. A server stays on the restart lists until it's reported running or removed, or a new power failure is declared.
- **Roles.** An observer can't report on the power. Nobody below an administrator can change the plan, or learn a server's instructions from one of the queries in src/privacy.stet.

The rules about saved data are also checked on every change. That no servers wait for each other in a circle is checked whenever a plan is made or loaded.

All that the page does is only tested, such as drawing the deadlines, timing a reading and ignoring a second press. So are sending the mail, saving an edit to the plan as it was entered, what the logs and History show, and each route's being told the caller's true role. So is saving a change once through races, lost replies and crashes. `stet test --thorough --scripts` runs the tests, and also needs Python 3 and Chromium.

## Putting it online
Host it away from the mine, so that it doesn't run on the battery that it's counting down. Keep that host's clock right, since every countdown goes by it. Setting it back during an outage adds time, and also shuts out new readings until it has caught up with the countdown's. Stet's pages are experimental. After a deploy, have everyone reload the page, since an old tab may have its reading refused, and can't show what a release adds.

For a hosting service, run `stet release --verify --target x86_64-linux-gnu` and then `stet deploy docker`, which adds a Dockerfile and out/backup. Ship everything in out/, and give it these settings. `stet doc DEPLOY BACKUPS` has the rest.
- HOST=0.0.0.0 serves other machines, and PORT is 8080 by default. HOSTS lists the names that people call it by, separated by commas, such as battery.example.com. The server refuses any other, apart from an address or a local name such as localhost.
- STET_BEHIND_PROXY=https says that a proxy in front of it handles TLS. With no proxy, as on a local network, set it to `none`. Passwords and cookies then travel unencrypted.
- DATA is the folder that it saves in, which has to be on a disk that lasts. After the first start, set DATA_THERE=1, so that it won't start empty if that disk is missing. Back it up with `out/backup --from FOLDER --to NEW_FOLDER`, and never with cp.
- ADMIN_EMAIL and ADMIN_PASSWORD add the first manager. Use an address that's yours, since its mail can reset the password. If no manager can sign in, a new address adds another. Managers can demote or disable each other.
- SMTP is the mail relay's HOST:PORT, and SMTP_LOGIN is user:password@HOST if it needs a login. MAIL_FROM is the sender's address, and SITE_URL is where a mail's links lead. If one is missing or malformed, the board still runs but nobody is mailed of an outage, so look for that warning in the log after each start. A relay that can't be reached gives no warning at start-up.

## The code
The code calls one of the mine's servers a *machine*. AGENTS.md says how to work on it.
- share/ has the arithmetic, which both sides use. What the board promises is in share/proofs/forecast.stet.
- src/ is the server. state.stet has what's saved and names its rules, and access.stet says who may do what.
- site/ is the page, which starts in site/src/app.stet.

The page uses Stet's look, data_table, dialog, menus, toasts and MultiSelect. It leaves these parts out:
- data_table doesn't draw the board's servers, which are a timeline in a fixed order with instructions under a row. Nor does it draw the restart list, which has the same rows, or People, which is the starter's plain list.
- sortable and tree_view don't fit, since the order is worked out, and a server can wait for several others.
- tabs isn't needed, since the board's buttons only filter one list.
- relative_time goes by the device's clock.
