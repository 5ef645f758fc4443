# Minutes of Battery Left

A power outage board for a mine's server room. An electrician on site types in the minutes on the battery's display, and the board works backward to give each server a last safe time to start stopping. Administrators in the city are mailed, claim servers and report them stopped, while everyone sees what's running late. Afterward, a report compares how long each server took with the plan.

    ADMIN_EMAIL=you@example.com ADMIN_PASSWORD=a-long-password stet run --watch

Sign in with those at http://127.0.0.1:8081, list the servers under Plan, and invite the others under People. Mail is printed until you set up a relay. It needs Node 22.15 or later. NOTES.md has the roles, the rules and the open questions.

## What's proved, and what's tested
`stet prove --thorough` shows these for every plan and reading:
- A server's deadline leaves enough time for it, and for every chain of running servers that must follow it, before the battery runs out. That's counted from when the battery was read, and supposes that each takes its listed time.
- No deadline is earlier than that and the safety margin need.

It shows these for every change that the server can save, taking Stet's store on trust:
- An older reading never replaces a newer one, no reading that's logged is newer than the countdown's, and the countdown's isn't dated in the future.
- A server has at most one holder, who claimed it themselves as an administrator or a manager. Nobody else can report on it. Until the outage ends, only they or a manager can release it.
- Nobody below an administrator can change the plan, and an observer can't start or end an outage, or move its countdown.
- Log entries and the records of past outages are never edited or removed.

That a plan has no circle is checked whenever one is made or loaded.

The rest is only tested, by `stet test --thorough --scripts`, which also needs Python 3. That includes:
- All that the page does, such as timing a reading, setting its clock by the server's, and drawing the deadlines.
- The forecast of what's late, and the warning about stopping out of turn.
- That a valid reading, claim or edit is accepted, and saved once as it was entered, through races, lost replies and crashes.
- Who can see what, and the mail. The one function that can open a server's instructions is proved to give them only to administrators and managers. That it's told the caller's true role is tested.

## The code
The code calls one of the mine's servers a *machine*.
- share/ has the arithmetic, which both sides use. Start with plan.stet, deadlines.stet and forecast.stet.
- src/ is the server. state.stet has what's saved, state_rules.stet the rules, and access.stet who may do what.
- site/ is the page, which starts in site/src/app.stet.

The page uses Stet's look, data_table, dialog, menus, toasts and MultiSelect. It leaves these parts out:
- data_table for the board's servers, which are a timeline with a shared axis and instructions under a row, and whose order shouldn't change. People is the starter's plain list.
- sortable and tree_view, since the order is worked out, and a server can wait for several others.
- tabs, since the board's buttons only filter one list.
- relative_time, which goes by the device's clock.

## Putting it online
Host it away from the mine, so that it doesn't run on the battery that it's counting down. Stet's pages are experimental.

For a hosting service, run `stet release --verify --target x86_64-linux-gnu` and then `stet deploy docker`, which adds a Dockerfile and out/backup. Ship everything in out/, and give it these settings. `stet doc DEPLOY BACKUPS` has the rest.
- HOST=0.0.0.0 serves other machines, and PORT is 8080 by default. HOSTS lists the names that people call it by, separated by commas, such as battery.example.com. The server refuses any other, apart from an address or a local name such as localhost.
- STET_BEHIND_PROXY=https says that a proxy in front of it handles TLS. With no proxy, as on a local network, set it to `none`. Passwords and cookies then travel unencrypted.
- DATA is the folder that it saves in, which has to be on a disk that lasts. After the first start, set DATA_THERE=1, so that it won't start empty if that disk is missing. Back it up with `out/backup --from FOLDER --to NEW_FOLDER`, and never with cp.
- ADMIN_EMAIL and ADMIN_PASSWORD add the first manager. Use an address that's yours, since its mail can reset the password. If no manager can sign in, a new address adds another. Managers can demote or disable each other.
- SMTP is the mail relay's HOST:PORT, and SMTP_LOGIN is user:password@HOST if it needs a login. MAIL_FROM is the sender's address, and SITE_URL is where a mail's links lead.
