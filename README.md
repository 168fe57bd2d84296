# Whose Job Is It

A parish directory of who looks after each lamp, hedge and drain, built from what the authorities actually replied.

- **Residents** search it with no account, and get the contact who alone has accepted the job. Where there's none, they see why.
- **Councillors** record each body's dated reply, and keep working notes that residents never see.
- **The desk** shows the council which referrals go in a circle, what's claimed twice, whom nobody has asked yet and who is late. It drafts the letter for each, and offers one letter to a body that it has several things for.
- **One letter can cover up to 500 things.** Choose "One letter about many" in the directory and tick them. Then record a reply or an enquiry, or draft a letter. Each of its entries leads to the list, where it can be struck whole.
- **Each thing says when it was last updated,** on its card and its page. For residents, and on any printout, that's the date on its latest reply or enquiry. The council's screens also count working notes and strikes, so they may have a later date.
- **The clerk** invites the councillors, and is the only one who can strike someone else's entry.

A reply has a date but no time. So of a body's replies on one day, the last to be recorded counts, even if it came first. Whoever records one in place of a different answer is told, and can put that right by recording the other again.

NOTES.md has the rules.

## Searching
The directory and the list for ticking have one rule.
1. It looks for the whole search, starting at the start of a word, within a thing's name, its place, its kind or the name of its responsible body. The last word may be unfinished. If any listed thing has it, just those that do are found.
2. Only if none has it, it looks for each word separately, anywhere in those. The page then says that these are looser matches.

A kind is known both by its name on a thing's page and by its button's name. A chosen kind only narrows what the search has found. Case, accents, extra spaces and the kind of apostrophe make no difference, and an empty search finds everything.

No search can always tell what was meant. **A road with nothing listed in it, or a road typed with other words, can still bring up things elsewhere.** If nothing is listed in Church Street, "Church Street" finds the street lamps in Church Lane, and "high street lamps" can find those of Barset Highways. Both are called looser matches, so read the list before ticking all of it. "High Street" also finds "Upper High Street", which isn't called looser.

## Starting it
    ADMIN_EMAIL=clerk@example.com ADMIN_PASSWORD=a-long-password stet run --watch

Open http://127.0.0.1:8081, choose "Council sign-in", and sign in with those as the clerk. Name the parish under Parish, and invite councillors under People. `stet run` prints the invitations in place of mailing them. It and `stet test` need Node 22.15 or later, the tests of printouts and phone layouts need Chromium, and test/largest_letter.py needs Python 3.9.

## What's proved and what's tested
Proved, by `stet prove`:
- **The contact.** The directory lists just the things that haven't been taken out. It and a thing's page give a contact exactly when one body alone accepts, going by each body's latest dated reply that isn't struck. The name is that body's. The date, the reference and each part of the contact are from that acceptance, with blanks filled from the address book.
- **The status** that they give is the first of these that's true: settled, claimed twice, a circle, a body to ask, a reply awaited, a dead end, and not started.
- **The desk** has just the listed things that aren't settled, or that have a circle. It has every circle, however long, and until a thing is settled, every rival claimant and every unasked body that a counting reply points to. It reports none of those falsely. Its suggestions, that it misses no awaited body, and the names and addresses in its letters are only tested.
- **A wait,** on the desk or on a thing's page, is from the earliest enquiry that the body hasn't answered and that isn't struck. A next step also has the date of the latest, just when there's more than one. Another enquiry never makes a wait shorter. Counting the days, and what's overdue, are only tested.
- **A thing's page** shows the council every entry, with its body, date, answer, words and reference, and under the position that it's saved by. A strike by that position changes that entry and no other. A visitor is shown the same of just the entries that aren't struck. A reply is marked as standing just when it counts, and a body on the trail as in a circle just when it is. The council's next steps are proved as the desk's are. Which bodies the trail has, the rest of what it says of them, the bylines and the order of the list are only tested.
- **Recording a letter about many things** succeeds just when it has 1 to 500 things, each once, is all reply or all enquiry, and each entry would be accepted on its own. Then each of those things gains one entry in the recorder's name, with the letter's body, date, words and reference, its own answer or else the one for all, and the contact if it's an acceptance. No other entry changes, and the letter is saved as just those entries. A refusal changes nothing. "I've sent it" saves a letter about just the things that the page sends, as an enquiry dated today. That the page sends what was ticked or drafted, whom a refusal names, and what the recorder is told beyond the count, are only tested.
- **Striking a letter** succeeds just for its recorder or the clerk, while any of it is unstruck. Then all of its entries are struck, with the reason unless they already were. No other entry changes, and nor does an earlier strike. How many it says will go, or went, is only tested.
- **A letter's list** has each of its things, and rightly says which have been taken out, which entries are struck and which replies count. The answers that it shows, and the link and count on an entry, are only tested.
- **A draft about many things** is made from just the things that the page sends, in order of number. It has the date that a wait began just where that body is awaited, and otherwise a referral just where a counting reply points to it. Whose referral, the address, the wording, the desk's offers and what a body owes a reply about are only tested.
- **A search** with no kind chosen finds each thing in the list by its own name and by its own place, and not as a looser match. Unless the matches are marked as looser, each has the whole search within its name, its place, a name of its kind or its body's name. A chosen kind leaves just the things of that kind among those found. The rest of the rule is only tested, against a model: where a word starts, which spellings count as the same, that no other match is missed, and which the looser matches are. It's also only tested that both screens search just the listed things and say when matches are looser, and that "Tick all that match" adds just what was found.
- **When a thing was last updated.** The directory and a thing's page give residents the latest date on a reply or an enquiry that isn't struck, and none if there's none. Only someone who is signed in is also sent the council's date, which is the latest of that, the day of each strike and the day of each working note that's there. A card and its page are sent the same dates. Recording a reply or an enquiry, singly or as a letter about many things, makes neither date earlier for any thing. That's only tested of "I've sent it". It's also only tested that a date is never after today, which relies on the server's clock not being set back, and that the screen and the printout each draw the right one.
- **What visitors can't learn.** The directory and each thing's page, and their refusals, are the same for a visitor whatever the working notes are, whoever recorded an entry and when, whichever entries came in one letter, whatever the councillors are called, and whatever has been struck and why. Only a function that takes a signed-in user can open a note. That no other route gives these away is only tested. So is hiding who added a thing or a body, a thing that's been taken out, and the contact of a body that isn't responsible.
- **What no mutation does.** None strikes someone else's entry or note unless the clerk makes it, records in someone else's name, rewords or erases an entry, dates one after today, names a thing or a body that isn't listed, adds an entry to a thing that's been taken out, leaves a gap in a thing's positions, changes what a letter covers, puts an earlier entry in a new letter, or saves a contact of over 2,000 bytes. Nor does one let a councillor change someone else's thing or body, or the parish's details, or change their name to one that another account has. Only the clerk's can rename a body, or rename or move a thing, that someone else's entry is about, even a struck one. Which names count as the same is only tested. These are also checked on every save.
- **What's allowed goes through.** A valid reply or enquiry that's recorded singly is saved as it was sent, and a strike succeeds for the entry's author and for the clerk. That the other allowed changes succeed is only tested.

The proofs are about what the server's queries and mutations return and save, and what the page's search returns, in calls that don't panic. They take Stet's store and sign-in on trust. Which day it is in England is only tested.

Checked as it runs: that no body or thing is listed twice, and that no body refers the parish to itself, on every save. A new release also won't start on saved entries that have a gap, or that name an unlisted thing or body. Nor will it on two bodies, or two things, whose names it takes to be the same, so rename one in the release that's serving.

Everything else is only tested, including all that the page draws, what a printout leaves out, each body's score, the wording of letters and accounts. Generated runs compare a parish that records and strikes letters whole with one that does it an entry at a time. The tests also cover lost replies, crashes, screens that are behind and people acting at once. A race is tried in a sample of orders: under 20 where three councillors sign in, about 40 in the shorter ones in src/races.tests, and over 150 on the store alone.

## Reading the code
Start with src/records.stet for the data, src/verdict.stet and src/runaround.stet for the reasoning, src/state.stet for the rules, src/access.stet for who may do what, src/bulk_letters.stet for a letter about many things, src/updates.stet for when a thing was last updated, and src/public_record.stet for what a visitor may know. The longer proofs are in src/proofs/. The page starts in site/src/app.stet, and its search is in site/src/finding.stet. src/village.tests has a made-up parish for tests and screenshots.

The page uses Stet's look, data_table, dialog, menus, toasts, avatar and icons. It leaves out combobox, since a parish's few bodies fit a plain select, and tabs, since the trail and the correspondence are meant to be read side by side. The directory and the desk are cards, and not tables, so they don't use data_table. Nor does the list for ticking things, which has to use the directory's own search and kinds. It leaves out MultiSelect too, since 500 chips wouldn't fit a phone. What a letter did is a panel, and not a toast, since it may link to hundreds of things.

## Putting it online
Stet's pages are experimental. After a change to the saved types, run `stet accept`.

For a hosting service, run `stet release --verify --target x86_64-linux-gnu` and then `stet deploy docker`, which adds a Dockerfile and out/backup. Ship everything in out/, and give it these settings. `stet doc DEPLOY BACKUPS` has the rest.
- HOST=0.0.0.0 serves other machines, and PORT is 8080 by default. HOSTS lists the names that people call it by, separated by commas, such as notes.example.com or a router's nas.lan or nas.fritz.box. The server refuses any other, apart from an address or a local name such as localhost.
- STET_BEHIND_PROXY=https says that a proxy in front of it handles TLS. With no proxy, as on a local network, set it to `none`. Passwords and cookies then travel unencrypted.
- DATA is the folder that it saves in, which has to be on a disk that lasts. After the first start, set DATA_THERE=1, so that it won't start empty if that disk is missing. Back it up with `out/backup --from FOLDER --to NEW_FOLDER`, and never with cp.
- ADMIN_EMAIL and ADMIN_PASSWORD add the first clerk. Use an address that's yours, since its mail can reset the password. If no clerk can sign in, a new address adds another. Any clerk can demote or disable another.
- SMTP is the mail relay's HOST:PORT, and SMTP_LOGIN is user:password@HOST if it needs a login. MAIL_FROM is the sender's address, and SITE_URL is where a mail's links lead. Without these, nobody can be invited.
