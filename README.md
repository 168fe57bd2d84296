# Whose Job Is It

A parish directory of who looks after each lamp, hedge and drain, built from what the authorities actually replied.

- **Residents** search it with no account, and get the contact who alone has accepted the job. Where there's none, they see why.
- **Councillors** record each body's dated reply, and keep working notes that residents never see.
- **The desk** shows the council which referrals go in a circle, what's claimed twice, whom nobody has asked yet and who is late. It drafts the letter for each.
- **The clerk** invites the councillors, and is the only one who can strike someone else's entry.

NOTES.md has the rules, and the questions that the brief leaves open.

## Starting it
    ADMIN_EMAIL=clerk@example.com ADMIN_PASSWORD=a-long-password stet run --watch

Open http://127.0.0.1:8081, choose "Council sign-in", and sign in with those as the clerk. Name the parish under Parish, and invite councillors under People. `stet run` prints the invitations in place of mailing them. It and `stet test` need Node 22.15 or later.

## What's proved and what's tested
Proved, by `stet prove`:
- Of a thing's entries, only each body's latest dated reply that isn't struck counts. A responsible body is named exactly when it alone accepts, and it's that body. Fetching the entries, and filling in the phone number and the like, are only tested.
- Every circle that's found is a real one. That none is missed is only tested, against a plain model.
- A body that a counting reply points to, and that nobody has asked, is always found, and no body that has been asked is found with it. Putting these on the desk is only tested.
- The directory and each thing's page are the same for a visitor whatever the working notes are, and only a function that takes a signed-in user can open a note. That no other route gives one away is tested.
- No mutation strikes someone else's entry or note unless the clerk makes it, records in someone else's name, rewords or erases a reply, dates one after today, or names a thing or a body that isn't listed. Nor does one let a councillor change someone else's thing or body, or the parish's details. That the allowed changes succeed, and which day it is in England, are only tested.

That names are unique is checked on every save. Everything else is only tested, including all that the page shows, waits, suggestions, letters and accounts. The tests also cover people acting at once, lost replies, crashes and screens that are behind.

## Reading the code
Start with src/records.stet for the data, src/verdict.stet and src/runaround.stet for the reasoning, src/state.stet for the rules, and src/access.stet for who may do what. The page starts in site/src/app.stet. src/village.tests has a made-up parish for tests and screenshots.

The page uses Stet's look, data_table, dialog, menus, toasts, avatar and icons. It leaves out combobox, since a parish's few bodies fit a plain select, and tabs, since the trail and the correspondence are meant to be read side by side. The directory and the desk are cards, and not tables, so they don't use data_table.

## Putting it online
Stet's pages are experimental. After a change to the saved types, run `stet accept`.

For a hosting service, run `stet release --verify --target x86_64-linux-gnu` and then `stet deploy docker`, which adds a Dockerfile and out/backup. Ship everything in out/, and give it these settings. `stet doc DEPLOY BACKUPS` has the rest.
- HOST=0.0.0.0 serves other machines, and PORT is 8080 by default. HOSTS lists the names that people call it by, separated by commas, such as notes.example.com or a router's nas.lan or nas.fritz.box. The server refuses any other, apart from an address or a local name such as localhost.
- STET_BEHIND_PROXY=https says that a proxy in front of it handles TLS. With no proxy, as on a local network, set it to `none`. Passwords and cookies then travel unencrypted.
- DATA is the folder that it saves in, which has to be on a disk that lasts. After the first start, set DATA_THERE=1, so that it won't start empty if that disk is missing. Back it up with `out/backup --from FOLDER --to NEW_FOLDER`, and never with cp.
- ADMIN_EMAIL and ADMIN_PASSWORD add the first clerk. Use an address that's yours, since its mail can reset the password. If no clerk can sign in, a new address adds another. Any clerk can demote or disable another.
- SMTP is the mail relay's HOST:PORT, and SMTP_LOGIN is user:password@HOST if it needs a login. MAIL_FROM is the sender's address, and SITE_URL is where a mail's links lead. Without these, nobody can be invited.
